// Which screen is showing.
import ./hand
import ./rules/blocks { BlockId }
import ./workshop

pub table Screen | label: Str {
  bench          | "Story"
  chart          | "Chart"
  sheets         | "Sheets"
}

pub var showing = Screen.bench

pub fn show(screen: Screen) {
  hand.put_down()
  @showing = screen
  Window.scroll_to("top")
}

pub fn open_on_bench(at: Int, block: BlockId? = none) {
  show(:bench)
  workshop.open_scene(at)
  hand.select(block)
}

pub action print_sheets() {
  skip if running

  // A number that's being typed is only stored once its field has lost the focus.
  Window.focus("print")
  await next_draw()
  show(:sheets)
  await next_draw()
  Window.print()
}

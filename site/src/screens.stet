// Which screen is showing.
import widgets/toasts
import ./hand
import ./rules/blocks { BlockId }
import ./rules/ticks
import ./workshop

pub table Screen | label: Str {
  bench          | "Story"
  chart          | "Chart"
  sheets         | "Sheets"
}

pub var showing = Screen.bench

// The one shoot day that's being printed, counting from 0.
pub var day_to_print: Size? = none

pub fn show(screen: Screen) {
  hand.put_down()
  @showing = screen
  @day_to_print = none
  Window.scroll_to("top")
}

pub fn open_on_bench(at: Int, block: BlockId? = none) {
  show(:bench)
  workshop.open_scene(at)
  hand.select(block)
}

pub action print_sheets() {
  skip if running

  // A number that's being typed is only stored once its field has lost the focus.
  Window.focus("print")
  await next_draw()
  show(:sheets)
  await next_draw()
  if ticks.shot_count(workshop.book) == workshop.scenes.size {
    toasts.show("Every scene is shot.")
  } else {
    Window.print()
  }
}

pub action print_day(day: Size) {
  skip if running

  @day_to_print = day
  await next_draw()
  Window.print()
}

// Some browsers return from `print` before they've read the page.
task print_every_day_again {
  run while @day_to_print is not none

  await Window.wait_for(["afterprint"])
  @day_to_print = none
}

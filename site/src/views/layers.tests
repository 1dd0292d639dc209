import test_tabs { BrowserTab, css, open_tab }
import ./helpers { open_days, total }

with test_tabs

// The blocks on the outlines in a part of the page, as they're drawn. The last is on top.
fn drawn(tab: BrowserTab, part: Str) -> List<Int> {
  List.filled_by(tab.count(css("{part} .piece")), at => {
    id = tab.attribute(css("{part} :nth-child({at + 1} of .piece)"), "data-block") else ""
    id.to_int() else panic("each piece has a number")
  })
}

fn drawn_on_forearm(tab: BrowserTab, part: Str) -> List<Int> {
  drawn(tab, "{part} [data-side=front]").filter(id => id == 14 or id >= 18)
}

// The blocks in one of a sheet's lists. The sample's scenes have the ids 1 to 9, in story order.
fn listed(tab: BrowserTab, scene: Int, list: Str) -> List<Int> {
  tab.texts(css("#sheet-{scene} {list} .block-number")).filter_map(it => it.to_int())
}

fn put_on_forearm(tab: BrowserTab, shape: Str, scene: Str) {
  for step in ["Story", "Open Sc {scene}", "Add {shape}", "Place on Right forearm"] {
    tab.click(step)
  }
}

// The gash is #18, and Sc 26's wrap is #14.
fn bandage_a_gash() -> BrowserTab {
  tab = open_tab("/")
  put_on_forearm(tab, "Gash", "21A")
  for step in ["Open Sc 26", "Close block", "Edit #14 Flour-sack wrap", "Claims the spot"] {
    tab.click(step)
  }

  tab
}

test "a bandage is drawn over a wound that was entered later, and is added after it" {
  tab = bandage_a_gash()
  expect drawn_on_forearm(tab, ".board") == [18, 14]
  tab.click(css(".tag[data-block='18'] .disc"))
  expect tab.value("Block name") == "Gash"

  tab.click("Sheets")
  for sheet in ["#sheet-6", "#sheet-7"] { expect drawn_on_forearm(tab, sheet) == [18, 14] }
  expect listed(tab, 6, ".add") == [1, 3, 4, 10, 5, 9, 11, 12, 18, 8, 14, 15]
  expect listed(tab, 6, ".look") == [1, 3, 4, 5, 8, 9, 10, 11, 12, 14, 15, 18]
}

test "scales go under a wound and its bandage, and mud over them, whichever came first" {
  tab = bandage_a_gash()
  put_on_forearm(tab, "Splatter", "17")
  put_on_forearm(tab, "Scales", "26")
  expect drawn_on_forearm(tab, ".board") == [20, 18, 14, 19]
  tab.click("Sheets")
  expect drawn_on_forearm(tab, "#sheet-6") == [20, 18, 14, 19]
  expect listed(tab, 6, ".add") == [1, 3, 4, 10, 20, 5, 9, 11, 12, 18, 8, 14, 15, 19]
}

test "the sample's wounds are added before its costume" {
  tab = open_days()
  expect listed(tab, 8, ".add") == [1, 3, 4, 10, 5, 11, 12, 16, 15, 17]
  expect total(tab) == "74 changes"
}

// What the page tests share: ways to open the page, steps to take, and readings of its screens.
import test_tabs { BrowserTab, css, open_tab }

pub const sample_days = "8 44 3 | 26 12 17 | 38 33 21A"

pub fn open_days() -> BrowserTab {
  tab = open_tab("/")
  tab.click("Sheets")
  tab
}

pub fn press_each(tab: BrowserTab, labels: [Str]) {
  for label in labels { tab.click(label) }
}

pub fn press_keys(tab: BrowserTab, keys: [Str]) {
  for key in keys { tab.press(key) }
}

// Opens a block's fields in the open scene, whatever it's called there.
pub fn edit_block(tab: BrowserTab, block: Int) {
  tab.click(css(".wearing [aria-label^='Edit #{block} ']"))
}

// Each day's scene numbers, as in `sample_days`.
pub fn days(tab: BrowserTab) -> Text {
  List
    .filled_by(tab.count(css(".day")), day => {
      tab.texts(css(".day:nth-child({day + 1}) .scene-button strong")).join(" ").replace("Sc ", "")
    })
    .join(" | ")
}

pub fn names(tab: BrowserTab) -> List<Text> {
  List.filled_by(tab.count(css(".day")), day => tab.value("Name of day {day + 1}"))
}

pub fn total(tab: BrowserTab) -> Text { tab.texts(css(".total strong")).join("") }

// Moves a scene by the keys, one place for each.
pub fn move(tab: BrowserTab, scene: Str, keys: [Str]) {
  tab.focus("Move Sc {scene}")
  press_keys(tab, ["space"] + keys + ["space"])
}

// Sets one of a block's fields in a scene, and comes back to the sheets.
pub fn alter(tab: BrowserTab, scene: Str, block: Int, field: Str, value: Str) {
  tab.click("Dress Sc {scene}")
  edit_block(tab, block)
  tab.type(field, value)
  tab.click("Sheets")
}

pub fn type_schedule(tab: BrowserTab, text: Str) {
  tab.click("Type a schedule")
  tab.type(css("textarea"), text)
  tab.click("Apply")
}

// Presses each of these scenes' boxes, as in "8 44".
pub fn tick(tab: BrowserTab, scenes: Str) {
  for scene in scenes.split(' ') { tab.click("Shot: Sc {scene}") }
}

// The heading of each page that would be printed.
pub fn printed(tab: BrowserTab) -> Text {
  tab.set_printing(true)
  pages = tab.texts(css("h3")).join(",").replace("Sc ", "")
  tab.set_printing(false)
  pages
}

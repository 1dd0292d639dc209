// What the tests of shoot days read from the Sheets screen.
import test_tabs { BrowserTab, css, open_tab }

pub const sample_days = "8 44 3 | 26 12 17 | 38 33 21A"

pub fn open_days() -> BrowserTab {
  tab = open_tab("/")
  tab.click("Sheets")
  tab
}

pub fn press_each(tab: BrowserTab, labels: [Str]) {
  for label in labels { tab.click(label) }
}

// Each day's scene numbers, as in `sample_days`.
pub fn days(tab: BrowserTab) -> Text {
  List
    .filled_by(tab.count(css(".day")), day => {
      tab.texts(css(".day:nth-child({day + 1}) .scene-button strong")).join(" ").replace("Sc ", "")
    })
    .join(" | ")
}

pub fn names(tab: BrowserTab) -> List<Text> {
  List.filled_by(tab.count(css(".day")), day => tab.value("Name of day {day + 1}"))
}

pub fn total(tab: BrowserTab) -> Text { tab.texts(css(".total strong")).join("") }

// Moves a scene by the keys.
pub fn move(tab: BrowserTab, scene: Str, keys: [Str]) {
  tab.focus("Move Sc {scene}")
  for key in ["space"] + keys + ["space"] { tab.press(key) }
}

// Sets one of a block's fields in a scene, and comes back to the sheets.
pub fn alter(tab: BrowserTab, scene: Str, block: Int, field: Str, value: Str) {
  tab.click("Dress Sc {scene}")
  tab.click(css(".wearing [aria-label^='Edit #{block} ']"))
  tab.type(field, value)
  tab.click("Sheets")
}

// Presses each of these scenes' boxes, as in "8 44".
pub fn tick(tab: BrowserTab, scenes: Str) {
  for scene in scenes.split(' ') { tab.click("Shot: Sc {scene}") }
}

// The heading of each page that would be printed.
pub fn printed(tab: BrowserTab) -> Text {
  tab.set_printing(true)
  pages = tab.texts(css("h3")).join(",").replace("Sc ", "")
  tab.set_printing(false)
  pages
}

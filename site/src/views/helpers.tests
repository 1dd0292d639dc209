// What the page tests share: ways to open the page, steps to take, and readings of its screens.
import json
import test_tabs { BrowserTab, TabStorageArea, TestFile, css, open_blank_tab, open_tab }
import ../rules/book { Book }

// Opens the sample, on Sheets.
pub fn open_sheets() -> BrowserTab {
  tab = open_tab("/")
  tab.click("Sheets")
  tab
}

// Opens the page in a browser that has this text saved as its book.
pub fn open_saved(saved: Str, area: TabStorageArea = :unsent, browser: Str = "tab") -> BrowserTab {
  tab = open_tab("/", browser: browser)
  tab.store(area, "book", saved)
  tab.reload()
  tab
}

pub fn open_book(book: Book) -> BrowserTab { open_saved(json.encode(book)) }

// The screen is a tablet's, unless it's given another size.
pub fn open_touch_screen(width: Int = 1180, height: Int = 900, browser: Str = "tab") -> BrowserTab {
  tab = open_blank_tab(browser: browser)
  tab.add_touch_screen()
  tab.resize(width, height)
  tab.visit("/")
  tab
}

pub fn press_each(tab: BrowserTab, labels: [Str]) {
  for label in labels { tab.click(label) }
}

pub fn press_keys(tab: BrowserTab, keys: [Str]) {
  for key in keys { tab.press(key) }
}

// Picks an item from the book's menu.
pub fn choose(tab: BrowserTab, item: Str) { press_each(tab, ["Book menu", item]) }

pub fn start_new_book(tab: BrowserTab) {
  choose(tab, "New book")
  tab.click("Replace")
}

pub fn save_to_file(tab: BrowserTab) -> TestFile {
  choose(tab, "Save to a file")
  [file] = tab.downloads() else panic("one file is saved")
  file
}

// This stops short of the question, which a damaged file never gets to.
pub fn offer_file(tab: BrowserTab, contents: [u8]) {
  tab.add_file("book.json", "application/json", contents)
  choose(tab, "Open a file…")
  tab.drop_files(css(".drop-zone"), ["book.json"])
}

pub fn open_file(tab: BrowserTab, contents: [u8]) {
  offer_file(tab, contents)
  tab.click("Replace")
}

// Opens a block's fields in the open scene, whatever it's called there.
pub fn edit_block(tab: BrowserTab, block: Int) {
  tab.click(css(".wearing [aria-label^='Edit #{block} ']"))
}

// Sets one of a block's fields in a scene, and comes back to the sheets.
pub fn alter(tab: BrowserTab, scene: Str, block: Int, field: Str, value: Str) {
  tab.click("Dress Sc {scene}")
  edit_block(tab, block)
  tab.type(field, value)
  tab.click("Sheets")
}

// Moves a scene by the keys, one place for each.
pub fn move(tab: BrowserTab, scene: Str, keys: [Str]) {
  tab.focus("Move Sc {scene}")
  press_keys(tab, ["space"] + keys + ["space"])
}

pub fn type_schedule(tab: BrowserTab, text: Str) {
  tab.click("Type a schedule")
  tab.type(css("textarea"), text)
  tab.click("Apply")
}

// Presses each of these scenes' boxes, as in "8 44".
pub fn tick(tab: BrowserTab, scenes: Str) {
  for scene in scenes.split(' ') { tab.click("Shot: Sc {scene}") }
}

// The text that the browser has saved as its book.
pub fn stored_book(tab: BrowserTab) -> Text? { tab.stored(:unsent, "book") }

// The newest is first.
pub fn notices(tab: BrowserTab) -> List<Text> { tab.texts(css(".toast > span")) }

pub const sample_days = "8 44 3 | 26 12 17 | 38 33 21A"

// Each shoot day's scene numbers, as in `sample_days`.
pub fn shoot_days(tab: BrowserTab) -> Text {
  List
    .filled_by(tab.count(css(".day")), day => {
      tab.texts(css(".day:nth-child({day + 1}) .scene-button strong")).join(" ").replace("Sc ", "")
    })
    .join(" | ")
}

pub fn day_names(tab: BrowserTab) -> List<Text> {
  List.filled_by(tab.count(css(".day")), day => tab.value("Name of day {day + 1}"))
}

pub fn total(tab: BrowserTab) -> Text { tab.texts(css(".total strong")).join("") }

// The selector for a scene's sheet, which is found by the scene's number.
pub fn sheet(scene: Str) -> Text { ".sheet:has([aria-label='Dress Sc {scene}'])" }

// The text of each part of a scene's sheet that a selector matches.
pub fn on_sheet(tab: BrowserTab, scene: Str, selector: Str) -> List<Text> {
  tab.texts(css("{sheet(scene)} {selector}"))
}

// The heading of each page that would be printed.
pub fn printed(tab: BrowserTab) -> Text {
  tab.set_printing(true)
  pages = tab.texts(css("h3")).join(",").replace("Sc ", "")
  tab.set_printing(false)
  pages
}

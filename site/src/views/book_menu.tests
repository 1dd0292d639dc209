import json
import test_tabs { css, open_tab }
import ./helpers { choose, offer_file, open_file, save_to_file, start_new_book, stored_book }

with test_tabs

test "a new book is bare on every screen, and can be undone" {
  tab = open_tab("/")
  start_new_book(tab)
  expect tab.texts(css(".scene-button")) == ["Sc 1 Day 1"]
  expect tab.is_visible("Nothing yet. Put each block on in the scene where it begins.")
  tab.click("Chart")
  expect tab.is_visible("Blocks show here once they’re on the creature.")
  tab.click("Sheets")
  expect tab.is_visible("Nothing to change.") and tab.is_visible("The creature is bare.")
  tab.click("Undo")
  expect tab.count(css(".sheet")) == 9
}

test "the book is kept if its replacement is declined" {
  tab = open_tab("/")
  choose(tab, "New book")
  tab.click("Cancel")
  expect tab.value("Creature") == "Mossback" and tab.is_disabled("Undo")
}

test "a book that's saved to a file opens in another browser" {
  tab = open_tab("/")
  tab.type("Creature", "Grendel")
  saved = save_to_file(tab)
  expect saved.name == "Grendel continuity.json"

  other = open_tab("/", browser: "trailer")
  open_file(other, saved.body)
  expect stored_book(other) == saved.text()
  expect stored_book(tab) == saved.text()
  expect other.value("Creature") == "Grendel"
}

const whole_copies: Str = embed "../rules/golden/whole_copies.json"

test "a file that an earlier version of the page saved is opened" {
  tab = open_tab("/")
  open_file(tab, whole_copies)
  tab.click("Open Sc 21A")
  expect tab.texts(css(".wearing li")).has("5 Stake gash Right thigh · Scabbed")
}

test "a file that isn't a sound book is refused" {
  set_time_limit(120s)
  backward = json.encode(sample.book()).replace(`"day":30`, `"day":2`)
  healing_horn = json.encode(sample.book()).replace(`"shape":"gash"`, `"shape":"horn"`)
  for contents in ["", "\{}", backward, healing_horn] {
    tab = open_tab("/")
    offer_file(tab, contents)
    expect tab.is_visible("book.json isn’t a continuity book, or is damaged.")
    expect tab.is_disabled("Undo")
  }
}

test "a book that has the highest ids can still be added to" {
  saved =
    json.encode(sample.book()).replace(`"id":9,`, `"id":1000000,`).replace(`[17,`, `[1000000,`)
  tab = open_tab("/")
  open_file(tab, saved)
  tab.click("Add a scene after Sc 3")
  expect tab.value("Scene") == "45" and tab.count(css(".scene-button")) == 10
  tab.click("Add Gash")
  tab.click("Place on Jaw")
  tab.press("escape")
  expect tab.texts(css(".wearing li")).last() == "17 Gash Jaw · Fresh Begins"
}

test "the help lists the shortcuts" {
  tab = open_tab("/")
  choose(tab, "How it works")
  expect tab.has_text(css("dialog"), "Next scene in the story")
  tab.click("Close")
  expect tab.count(css("dialog")) == 0
}

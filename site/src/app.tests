import json
import test_tabs { css, open_tab }
import ./rules/sample
import ./views/helpers { on_sheet, open_saved, press_each, printed, start_new_book, type_schedule }

with test_tabs

// test/page_breaks.mjs checks that it prints on three pages.
test "README.md's example runs as shown" {
  tab = open_tab("/")
  start_new_book(tab)
  press_each(tab, ["Add Gash", "Place on Left thigh", "Add a scene after Sc 1"])
  tab.type("Story day", "4")
  tab.press("enter")
  tab.click("Sheets")
  type_schedule(tab, "2, 1")
  expect on_sheet(tab, "2", ".changes :is(h4, h5, li)")
    == ["Changes from the bare creature", "Add", "1 Gash Left thigh · Scabbed"]
  expect on_sheet(tab, "1", ".changes :is(h4, h5, li)")
    == ["Changes from Sc 2", "Change stage", "1 Gash Left thigh · Scabbed → Fresh"]
  expect tab.texts(css(".ready li")) == ["1 Gash Left thigh · Scabbed, then Fresh Goes on once"]
  expect printed(tab) == "Shoot day 1,2,1"
}

test "a burst of typing is one step to undo, in the scene where it was typed" {
  tab = open_tab("/")
  expect tab.is_disabled("Undo") and tab.is_disabled("Redo")
  tab.click("Open Sc 8")
  for title in ["T", "Tr", "Trap"] { tab.type("What happens", title) }
  tab.type("Creature", "Grendel")
  tab.click("Open Sc 44")

  tab.click("Undo")
  expect tab.value("Creature") == "Mossback" and tab.value("What happens") == "Trap"
  tab.click("Undo")
  expect tab.value("What happens") == "The trappers’ pit" and tab.is_disabled("Undo")
  tab.click("Redo")
  expect tab.value("What happens") == "Trap"
}

test "the book is still there after a reload" {
  tab = open_tab("/")
  tab.type("Film", "Beowulf")
  tab.reload()
  expect tab.value("Film") == "Beowulf" and tab.value("Creature") == "Mossback"
}

test "two tabs share the book, and neither can undo the other's work" {
  (first, second) = (open_tab("/"), open_tab("/"))
  first.click("Open Sc 8")
  first.type("Film", "Beowulf")
  second.click("Open Sc 8")
  second.click("Delete scene")
  second.click("Delete")
  expect second.value("Film") == "Beowulf"
  expect first.value("Scene") == "3" and first.is_disabled("Undo")
}

test "a saved book that can't be read is reported, and isn't thrown away" {
  healing_horn = json.encode(sample.book()).replace(`"shape":"gash"`, `"shape":"horn"`)
  saved: Str = each("damaged", healing_horn)
  tab = open_saved(saved)
  expect tab.has_text(css(".alert"), "couldn’t be read")
  tab.type("Film", "Beowulf")
  expect tab.stored(:unsent, "book.unread") == saved
}

test "a book that an earlier version of the page saved is opened, and can be worked on" {
  tab = open_saved(json.encode(sample.book()).replace("Mossback", "Grendel"), area: :local)
  expect tab.value("Creature") == "Grendel" and tab.value("Scene") == "3"
  tab.type("Film", "Beowulf")
  tab.reload()
  expect tab.value("Creature") == "Grendel" and tab.value("Film") == "Beowulf"
}

test "an earlier version's book that can't be read is reported, and is left where it is" {
  tab = open_saved("damaged", area: :local)
  expect tab.has_text(css(".alert"), "couldn’t be read")
  tab.type("Film", "Beowulf")
  expect tab.count(css(".alert")) == 0 and tab.stored(:local, "book") == "damaged"
}

test "a first visit opens on a dressed scene, and a saved book on its first" {
  tab = open_tab("/")
  expect tab.value("Scene") == "17"
  tab.type("Film", "Beowulf")
  tab.reload()
  expect tab.value("Scene") == "3"
}

test "each field has the limit on its length that README.md gives" {
  tab = open_tab("/")
  tab.click("Edit #5 Stake gash")
  fields = ["Scene", "What happens", "Block name", "For the crew", "Creature", "Film"]
  expect fields.map(field => tab.attribute(field, "maxlength") else "none").join(" ")
    == "8 80 40 300 40 60"
}

test "a deleted block's number goes to the next block, if it was the highest" {
  tab = open_tab("/")
  press_each(tab, ["Open Sc 38", "Edit #17 Roofing-iron guard", "Delete block", "Add Gash"])
  tab.click("Place on Belly")
  expect tab.texts(css(".inspector .block-number")) == ["17"]
}

// This has every sheet laid out. test/every_width.mjs checks what a visitor's browser does.
test "every screen fits a phone and a tablet" {
  width = each(360, 820)
  tab = open_tab("/")
  tab.resize(width, 800)
  tab.click("Edit #5 Stake gash")
  for screen in ["Story", "Chart", "Sheets"] {
    expect tab.bounding_box(css("[role=tablist]")).width > 140.0
    tab.click(screen)
    expect not tab.overflows_horizontally(css("html"))
  }
}

// A chart's heading has its scene's title for a tip, and the keyboard finds that under Story.
test "every tip is on something that the keyboard can reach" {
  tab = open_tab("/")
  for step in ["Add Gash", "Edit #5 Stake gash", "Chart", "Sheets"] {
    tab.click(step)
    expect tab.count(css("[data-tip]")) > 0
    expect tab.texts(css("[data-tip]:not(button, input, .scene-header, :has(input[data-tip]))"))
      == []
  }
}

test "random use never breaks the page" {
  set_time_limit(120s)
  open_tab("/").run_random_steps(80)
}

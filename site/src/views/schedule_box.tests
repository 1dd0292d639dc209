import test_tabs { BrowserTab, css, open_tab }
import ./helpers {
  day_names, move, open_file, open_sheets, press_each, sample_days, save_to_file, shoot_days, total,
  type_schedule,
}

with test_tabs

const sample_lines = "Forest: 8, 44, 3\nStudio: 26, 12, 17\nHigh country: 38, 33, 21A"

fn box_text(tab: BrowserTab) -> Text {
  tab.click("Type a schedule")
  text = tab.value(css("textarea"))
  tab.click("Cancel")
  text
}

test "the box opens with the schedule, and applying it unedited changes nothing" {
  tab = open_sheets()
  expect box_text(tab) == sample_lines
  tab.type("Name of day 1", " Call  6:30: ")
  tab.click("Type a schedule")
  tab.click("Apply")
  expect day_names(tab)[0] == " Call  6:30: " and shoot_days(tab) == sample_days
  tab.click("Undo")
  expect box_text(tab) == sample_lines and tab.is_disabled("Undo")
}

test "an unedited box doesn't take back what another tab has done since it opened" {
  (first, second) = (open_sheets(), open_sheets())
  first.click("Type a schedule")
  second.click("Join day 3 to the day before")
  first.click("Apply")
  expect shoot_days(second) == "8 44 3 | 26 12 17 38 33 21A" and first.is_disabled("Undo")
}

test "a typed schedule is one step to undo, and outlasts a reload and a file" {
  set_time_limit(120s)
  tab = open_sheets()
  type_schedule(tab, "Mon 6:30 call: 21a , 17\n\n3, 8,")
  expect shoot_days(tab) == "21A 17 | 3 8 | 44 26 12 38 33" and total(tab) == "66 changes"
  expect day_names(tab) == ["Mon 6:30 call", "", "Not yet scheduled"]
  expect tab.is_visible("5 scenes were left out, and went into day 3, “Not yet scheduled”.")
  tab.click("Undo")
  expect box_text(tab) == sample_lines and tab.is_disabled("Undo")

  typed = "Mon 6:30 call: 21A, 17\n3, 8\nNot yet scheduled: 44, 26, 12, 38, 33"
  tab.click("Redo")
  tab.reload()
  tab.click("Sheets")
  expect box_text(tab) == typed

  file = save_to_file(tab)
  other = open_tab("/", browser: "trailer")
  open_file(other, file.body)
  other.click("Sheets")
  expect box_text(other) == typed
}

test "a refusal names every mistake, keeps the text and changes nothing" {
  tab = open_sheets()
  type_schedule(tab, "A: 8, 99\nB: 3, 8\nC:")
  expect tab.texts(css(".mistakes li")) == [
    "Line 1: no scene has the number “99”.",
    "Line 2: Sc 8 is listed again.",
    "Line 3: this day has no scenes.",
  ]
  expect tab.value(css("textarea")) == "A: 8, 99\nB: 3, 8\nC:"

  tab.type(css("textarea"), "")
  tab.click("Apply")
  expect tab.texts(css(".mistakes li")) == ["The box is empty. List at least one scene."]
  tab.press("escape")
  expect box_text(tab) == sample_lines and tab.is_disabled("Undo")
}

test "scenes that share a number are named in place of the box, and can still be dragged" {
  tab = open_sheets()
  tab.resize(1366, 1000)
  tab.click("Dress Sc 12")
  tab.type("Scene", "21a")
  press_each(tab, ["Sheets", "Type a schedule"])
  expect tab.count(css("textarea")) == 0
  expect tab.texts(css(".flaws li div")) == [
    "Sc 21a Chained at the sawmill 3 of 9 in the story. Its number is shared.",
    "Sc 21A Crossing the braided river 5 of 9 in the story. Its number is shared.",
  ]

  tab.click("Close")
  tab.drag("Move Sc 21a", "Move Sc 44")
  tab.drag("Move Sc 21A", "Move Sc 17")
  expect shoot_days(tab) == "8 21a 44 3 | 26 21A 17 | 38 33"

  press_each(tab, ["Type a schedule", "Edit scene 3 in the story"])
  expect tab.value("What happens") == "Chained at the sawmill"
}

test "moving a scene in the story leaves the box's lines as they were" {
  tab = open_tab("/")
  press_each(tab, ["Open Sc 38", "Put back #8"])
  move(tab, "38", ["up"])
  press_each(tab, ["Move", "Sheets"])
  expect box_text(tab) == sample_lines
}

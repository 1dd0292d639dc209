import test_tabs { BrowserTab, css, wait }
import ./helpers {
  day_names, move, on_sheet, open_sheets, open_touch_screen, press_each, sample_days, shoot_days,
  total,
}

with test_tabs

// What a sheet's changes are from, and how many there are.
fn changes(tab: BrowserTab, scene: Str) -> Text {
  heading = on_sheet(tab, scene, ".changes h4").join("")
  "{on_sheet(tab, scene, ".changes li").size} {heading.replace("Changes ", "")}"
}

test "each day starts from the bare creature, and counts its own setups" {
  tab = open_sheets()
  expect shoot_days(tab) == sample_days and total(tab) == "74 changes"
  expect tab.texts(css(".scene-button .aside"))
    == [7, 9, 7, 11, 10, 7, 10, 5, 8].map(n => "{n} changes")
  expect on_sheet(tab, "26", "dl div") == ["Story day 6", "Shoot day 2 Studio", "Setup 1 of 3"]
  expect changes(tab, "26") == "11 from the bare creature"
  expect on_sheet(tab, "26", "h5") == ["Add"]
}

test "the keys move a scene to the start of the next day, as one step" {
  tab = open_sheets()
  move(tab, "3", ["right", "up", "up"])
  expect shoot_days(tab) == "8 44 | 3 26 12 17 | 38 33 21A" and tab.is_focused("Move Sc 3")
  expect changes(tab, "3") == "4 from the bare creature" and changes(tab, "26") == "9 from Sc 3"
  tab.click("Undo")
  expect shoot_days(tab) == sample_days and tab.is_disabled("Undo")
}

test "a scene can be dragged to the end of one day, or the start of another" {
  tab = open_sheets()
  tab.resize(1366, 1000)
  for (scene, onto, y, wanted) in [
    ("3", "26", 4.0, "8 44 | 3 26 12 17 | 38 33 21A"),
    ("38", "44", 48.0, "8 44 38 | 3 26 12 17 | 33 21A"),
  ] {
    tab.point_at("Move Sc {scene}", 8.0, 8.0)
    tab.pointer_down()
    for x in [20.0, 10.0] { tab.point_at("Show the sheet for Sc {onto}", x, y) }
    tab.pointer_up()
    expect shoot_days(tab) == wanted
  }
}

test "a day goes when its last scene is moved out" {
  tab = open_sheets()
  for scene in ["17", "12", "26"] { move(tab, scene, ["right"]) }
  expect shoot_days(tab) == "8 44 3 | 26 38 12 33 17 21A" and tab.is_focused("Move Sc 26")
  expect on_sheet(tab, "26", ".shoot-day dd") == ["2 High country"]
}

test "story order sorts within each day" {
  tab = open_sheets()
  tab.click("Use story order")
  expect shoot_days(tab) == "3 8 44 | 12 17 26 | 21A 33 38" and total(tab) == "63 changes"
}

test "a day goes on without a deleted scene, and a new scene goes last in the last day" {
  tab = open_sheets()
  press_each(tab, ["Dress Sc 26", "Delete scene", "Delete", "Add a scene after Sc 21A", "Sheets"])
  expect shoot_days(tab) == "8 44 3 | 12 17 | 38 33 21A 45"
  expect changes(tab, "12").ends_with("from the bare creature")
}

test "naming a day is one step to undo, and the name is on its sheets and outlasts a reload" {
  tab = open_sheets()
  for name in ["S", "Stage ", "Stage  B "] { tab.type("Name of day 2", name) }
  tab.type("Name of day 3", "")
  expect on_sheet(tab, "12", ".shoot-day dd") == ["2 Stage B"]
  expect on_sheet(tab, "38", ".shoot-day dd") == ["3"]
  tab.click("Undo")
  expect day_names(tab) == ["Forest", "Stage  B ", "High country"]
  tab.click("Undo")
  expect day_names(tab) == ["Forest", "Studio", "High country"] and tab.is_disabled("Undo")

  tab.click("Redo")
  tab.reload()
  tab.click("Sheets")
  expect day_names(tab) == ["Forest", "Stage  B ", "High country"]
}

test "a day that's joined to the one before takes its name, and follows on from its last look" {
  tab = open_sheets()
  expect tab.count(css("[aria-label^='Join day']")) == 2
  tab.click("Join day 2 to the day before")
  expect shoot_days(tab) == "8 44 3 26 12 17 | 38 33 21A"
    and day_names(tab) == ["Forest", "High country"]
  expect changes(tab, "26") == "9 from Sc 3" and tab.is_focused("Show day 1")
  expect on_sheet(tab, "38", ".shoot-day dd") == ["2 High country"]
  tab.click("Undo")
  expect shoot_days(tab) == sample_days and tab.is_disabled("Undo")
}

test "a new day starts at a scene, goes if that's deleted, and comes back with it" {
  tab = open_sheets()
  expect tab.count(css("[aria-label^='Start a new day']")) == 6
  tab.click("Start a new day at Sc 3")
  expect shoot_days(tab) == "8 44 | 3 | 26 12 17 | 38 33 21A" and total(tab) == "71 changes"
  expect day_names(tab) == ["Forest", "", "Studio", "High country"] and tab.is_focused("Show day 2")

  press_each(tab, ["Dress Sc 3", "Delete scene", "Delete", "Sheets"])
  expect shoot_days(tab) == "8 44 | 26 12 17 | 38 33 21A"
  tab.click("Undo")
  expect shoot_days(tab) == "8 44 | 3 | 26 12 17 | 38 33 21A"
  tab.click("Undo")
  expect shoot_days(tab) == sample_days and tab.is_disabled("Undo")
}

test "the days fit their column, on a laptop and a phone, however long their names" {
  tab = open_sheets()
  tab.type("Name of day 2", "Stage".repeat(40))
  for width in [1366, 360] {
    tab.resize(width, 800)
    expect not tab.overflows_horizontally(css(".days"))
    expect not tab.overflows_horizontally(css("#day-2"))
      and not tab.overflows_horizontally(css("html"))
  }
}

test "on a phone, a finger at the list's edge scrolls it to a day that's out of sight" {
  tab = open_touch_screen(width: 390, height: 800)
  tab.click("Sheets")
  bottom = tab.bounding_box(css(".days")).height
  expect tab.bounding_box("Move Sc 21A").y > tab.bounding_box(css(".sheets")).y

  tab.finger_down("Move Sc 8", 8.0, 8.0)
  wait(1s)
  for y in [120.0, bottom - 4.0] { tab.finger_move(css(".days"), 40.0, y) }
  wait(3s)
  tab.finger_up()
  expect shoot_days(tab) == "44 3 | 26 12 17 | 38 33 21A 8"
}

import test_tabs { BrowserTab, css, open_tab }
import ./helpers {
  move, on_sheet, open_file, open_saved, open_sheets, open_touch_screen, press_each, press_keys,
  printed, sample_days, save_to_file, shoot_days, start_new_book, tick, total, type_schedule,
}

with test_tabs

// The ticked scenes' numbers, in filming order.
fn ticked(tab: BrowserTab) -> Text {
  tab.texts(css(".scene-button strong"))
    .filter(scene => tab.is_checked("Shot: {scene}"))
    .join(" ")
    .replace("Sc ", "")
}

fn count(tab: BrowserTab) -> List<Text> { tab.texts(css(".shot-count")) }

test "ticks are counted, and each tick or untick is one step to undo" {
  tab = open_sheets()
  expect tab.texts(css(".shot-box")) == List.filled(9, Text("Shot"))
  tick(tab, "8 44 3")
  expect ticked(tab) == "8 44 3" and count(tab) == ["3 of 9 scenes shot"]
  tick(tab, "44")
  expect ticked(tab) == "8 3" and count(tab) == ["2 of 9 scenes shot"]

  for wanted in ["8 44 3", "8 44", "8", ""] {
    tab.click("Undo")
    expect ticked(tab) == wanted
  }

  expect count(tab) == [] and tab.is_disabled("Undo")
  tab.click("Redo")
  expect ticked(tab) == "8" and count(tab) == ["1 of 9 scenes shot"]
}

test "undo goes back 200 steps, and no further" {
  set_time_limit(180s)
  tab = open_sheets()
  for _ in 0..201 { tick(tab, "8") }
  for _ in 0..199 { tab.click("Undo") }
  expect count(tab) == [] and not tab.is_disabled("Undo")
  tab.click("Undo")
  expect count(tab) == ["1 of 9 scenes shot"] and tab.is_disabled("Undo")
}

test "Space ticks a scene without lifting it, and the keys undo that" {
  tab = open_sheets()
  tab.focus("Move Sc 12")
  press_keys(tab, ["tab", "tab", "space", "down"])
  expect ticked(tab) == "12" and shoot_days(tab) == sample_days and tab.is_focused("Shot: Sc 12")
  tab.press("ctrl+z")
  expect ticked(tab) == "" and tab.is_disabled("Undo")
}

test "the word beside the box ticks it too, by a mouse or a finger" {
  tab = open_touch_screen(width: 1280, height: 800)
  tab.click("Sheets")
  label = css(".shot-box:has([aria-label='Shot: Sc 44'])")
  foot = tab.bounding_box(label).height - 10.0
  tab.point_at(label, 12.0, foot)
  tab.pointer_down()
  tab.pointer_up()
  expect ticked(tab) == "44"
  tab.finger_down(label, 12.0, foot)
  tab.finger_up()
  expect ticked(tab) == "" and shoot_days(tab) == sample_days
}

test "a finger can tick and untick a scene, and the box stays under it" {
  tab = open_touch_screen(width: 320, height: 800)
  tab.click("Sheets")
  box = css(".shot-box:has([aria-label='Shot: Sc 44'])")
  place = tab.bounding_box(box)
  expect place.width >= 40.0 and place.height >= 40.0

  tab.tap(box)
  expect ticked(tab) == "44" and tab.bounding_box(box) == place
  tab.tap("Shot: Sc 44")
  expect ticked(tab) == "" and shoot_days(tab) == sample_days
}

test "ticks outlast a reload, and go with the book in its file" {
  tab = open_sheets()
  tick(tab, "26 12 17")
  tab.reload()
  tab.click("Sheets")
  expect ticked(tab) == "26 12 17"

  file = save_to_file(tab)
  start_new_book(tab)
  tab.click("Sheets")
  expect ticked(tab) == "" and count(tab) == []
  open_file(tab, file.body)
  tab.click("Sheets")
  expect ticked(tab) == "26 12 17"
}

test "a tick goes with its scene to another day, and comes back with a deleted one" {
  tab = open_sheets()
  tick(tab, "3 12")
  move(tab, "3", ["right"])
  press_each(tab, ["Use story order", "Dress Sc 12", "Delete scene", "Delete", "Sheets"])
  expect shoot_days(tab) == "8 44 | 3 17 26 | 21A 33 38"
  expect ticked(tab) == "3" and count(tab) == ["1 of 8 scenes shot"]
  tab.click("Undo")
  expect ticked(tab) == "3 12"
}

test "a shot scene keeps its place and its sheet, with its outlines and look but no changes" {
  tab = open_sheets()
  (pages, looks, tags) = (tab.texts(css("h3")), tab.texts(css(".look")), tab.texts(css(".tag")))
  tick(tab, "8 44 3")
  expect shoot_days(tab) == sample_days and tab.texts(css("h3")) == pages
  expect tab.texts(css(".look")) == looks and tab.texts(css(".tag")) == tags
  expect tab.texts(css(".sheet:has(header .badge) h3")) == ["Sc 8", "Sc 44", "Sc 3"]
  expect on_sheet(tab, "8", "header .badge") == ["Shot"]
    and on_sheet(tab, "8", ".look li").size == 7
  expect on_sheet(tab, "8", ".tag").size == 7 and on_sheet(tab, "8", "dd") == ["1", "1 Forest"]
  expect on_sheet(tab, "8", ".changes")
    == ["This scene is shot, so it has no changes and isn’t printed."]

  expect tab.texts(css("#day-1 .scenes .badge")) == ["Shot", "Shot", "Shot"]
  expect tab.texts(css("#day-1 .ready :is(p, li)")) == ["Nothing. This day’s scenes are all shot."]
  expect tab.texts(css(".total")) == ["51 changes over 6 setups"]
}

test "the list after a shot scene runs from the scene before that" {
  tab = open_sheets()
  tick(tab, "44")
  expect on_sheet(tab, "3", ".changes h4") == ["Changes from Sc 8"]
  expect on_sheet(tab, "3", ".changes :is(h5, li)") == [
    "Remove",
    "5 Stake gash Left thigh · Fresh",
    "6 Pit clay Right shin · Wet",
    "7 Clay splash Left flank · Wet",
  ]
  expect on_sheet(tab, "8", "dd").last() == "1 of 2" and on_sheet(tab, "3", "dd").last() == "2 of 2"
  expect tab.texts(css(".day:first-child .aside")) == ["7 changes", "3 changes"]
  expect tab.texts(css("#day-1 dd")) == ["2", "10"] and total(tab) == "61 changes"

  // The left horn would have come off for Sc 44, and the gash would have been a scar.
  ready = tab.texts(css("#day-1 .ready li"))
  expect ready.map(line => Text(line.cut(' ').0)).join(" ") == "1 2 3 4 5 6 7"
  expect ready.all(line => line.ends_with("Goes on once") and not line.contains("Scar"))
}

test "a day's first unticked scene starts from the bare creature, until that's unticked again" {
  tab = open_sheets()
  before = tab.texts(css(".filming"))
  tick(tab, "26")
  expect on_sheet(tab, "12", ".changes :is(h4, h5)") == ["Changes from the bare creature", "Add"]
  look = on_sheet(tab, "12", ".look li")
  expect look.size == 9
    and on_sheet(tab, "12", ".add li") == [1, 2, 3, 4, 5, 9, 8, 6, 7].map(id => look[id - 1])
  expect on_sheet(tab, "17", ".changes h4") == ["Changes from Sc 12"]
  tick(tab, "26")
  expect tab.texts(css(".filming")) == before
}

test "a day that's all shot isn't printed, and the others keep their numbers" {
  tab = open_sheets()
  tick(tab, "8 44 3")
  expect tab.count(css("#day-1 button")) == 0
  tab.click("Print this day: day 2")
  expect printed(tab) == "Shoot day 2,26,12,17"
  tab.click("Print sheets")
  expect printed(tab) == "Shoot day 2,26,12,17,Shoot day 3,38,33,21A"

  for _ in 0..3 { tab.click("Undo") }
  expect printed(tab) == "Shoot day 1,8,44,3,Shoot day 2,26,12,17,Shoot day 3,38,33,21A"
  expect tab.count(css("#day-1 button")) == 1
}

test "a typed schedule keeps the ticks" {
  tab = open_sheets()
  tick(tab, "8 44 3")
  type_schedule(tab, "Studio: 26, 12, 17\nHigh country: 38, 33, 21A\nForest: 3, 8, 44")
  expect ticked(tab) == "3 8 44" and printed(tab) == "Shoot day 1,26,12,17,Shoot day 2,38,33,21A"
}

test "on paper, a day that's partly shot reads just as a day of its other scenes would" {
  tab = open_sheets()
  tick(tab, "44 26 17")
  expect printed(tab) == "Shoot day 1,8,3,Shoot day 2,12,Shoot day 3,38,33,21A"

  plain = open_tab("/", browser: "trailer")
  plain.click("Sheets")
  type_schedule(plain, "Forest: 8, 3\nStudio: 12\nHigh country: 38, 33, 21A")
  for it in [tab, plain] { it.set_printing(true) }
  expect tab.texts(css("article")) == plain.texts(css("article"))[..9]
}

test "a scene that's added in place of a shot one isn't ticked" {
  tab = open_tab("/")
  start_new_book(tab)
  press_each(tab, ["Add a scene after Sc 1", "Sheets"])
  press_each(tab, ["Start a new day at Sc 2", "Shot: Sc 2"])
  expect printed(tab) == "Shoot day 1,1"
  press_each(tab, ["Dress Sc 2", "Delete scene", "Add a scene after Sc 1", "Sheets"])
  expect ticked(tab) == "" and count(tab) == [] and printed(tab) == "Shoot day 1,1,2"
}

// test/page_breaks.mjs checks that no print dialog opens.
test "asking to print when every scene is shot says so" {
  tab = open_sheets()
  tick(tab, "8 44 3 26 12 17 38 33")
  tab.click("Print sheets")
  expect not tab.is_visible("Every scene is shot.") and printed(tab) == "Shoot day 3,21A"

  tick(tab, "21A")
  expect count(tab) == ["9 of 9 scenes shot"]
  if each(false, true) { tab.press("ctrl+p") } else { tab.click("Print sheets") }
  expect tab.is_visible("Every scene is shot.") and printed(tab) == ""
}

test "two tabs keep each other's ticks" {
  (first, second) = (open_sheets(), open_sheets())
  tick(first, "8")
  tick(second, "26")
  tick(first, "33")
  expect ticked(first) == "8 26 33" and ticked(second) == "8 26 33"
}

const no_ticks: Str = embed "../rules/golden/no_ticks.json"

test "a book that was saved before there were ticks opens with none" {
  tab = open_saved(no_ticks.replace("Mossback", "Grendel"))
  tab.click("Sheets")
  expect tab.value("Creature") == "Grendel" and total(tab) == "74 changes"
  expect ticked(tab) == "" and count(tab) == []
}

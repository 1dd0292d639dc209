import test_tabs { BrowserTab, css, open_tab }
import ./helpers { move, press_each, press_keys, sample_days, shoot_days }

with test_tabs

fn story_order(tab: BrowserTab) -> Text {
  tab.texts(css(".scene-button strong")).join(",").replace("Sc ", "")
}

fn story_days(tab: BrowserTab) -> Text {
  tab.texts(css(".scene-button .aside")).join(",").replace("Day ", "")
}

fn question(tab: BrowserTab) -> Text { tab.texts(css("dialog :is(h2, p)")).join(" ") }

const sample_story = "3,8,12,17,21A,26,33,38,44"

test "a new scene follows the open one, on its day and with its look" {
  tab = open_tab("/")
  tab.click("Open Sc 12")
  before = tab.texts(css(".tag"))
  tab.click("Add a scene after Sc 12")
  expect story_order(tab) == "3,8,12,45,17,21A,26,33,38,44"
  expect story_days(tab) == "1,1,2,2,3,4,6,10,12,30"
  expect tab.value("Scene") == "45" and tab.is_focused("What happens")
  expect tab.texts(css(".tag")) == before
}

test "a later day takes along the scenes that it passes, and says so" {
  tab = open_tab("/")
  tab.click("Open Sc 12")
  tab.type("Story day", "6")
  tab.press("enter")
  expect story_days(tab) == "1,1,6,6,6,6,10,12,30"
  expect tab.is_visible("2 later scenes moved to day 6 too.")
}

test "a day that's too early, or isn't a day, changes nothing" {
  tab = open_tab("/")
  tab.click("Open Sc 26")
  for day in ["3", "0", "", "100000"] {
    tab.type("Story day", day)
    tab.focus("Scene")
    expect tab.value("Story day") == "6"
  }

  expect tab.has_text(css(".toasts"), "The scene before is on day 4.")
  expect tab.is_disabled("Undo")
}

test "a day that's typed and left goes to the scene it was typed in" {
  tab = open_tab("/")
  tab.click("Open Sc 26")
  tab.type("Story day", "7")
  tab.click("Open Sc 33")
  expect story_days(tab) == "1,1,2,3,4,7,10,12,30"
}

test "a scene can be moved in the story" {
  tab = open_tab("/")
  move(tab, "12", ["down"])
  expect story_order(tab) == "3,8,17,12,21A,26,33,38,44"
  expect tab.is_visible("Sc 12 is now on day 3, to fit its new place.")
}

test "scenes can be deleted down to the last one, and brought back" {
  set_time_limit(120s)
  tab = open_tab("/")
  tab.click("Open Sc 12")
  tab.click("Delete scene")
  tab.click("Delete")
  expect tab.is_visible("Deleted Sc 12 and its 2 changes to the creature. Undo brings it back.")
  expect tab.value("Scene") == "8"
  for _ in 0..7 {
    tab.click("Delete scene")
    tab.click("Delete")
  }

  expect story_order(tab) == "44" and tab.is_disabled("Delete scene")
  for _ in 0..8 { tab.click("Undo") }
  expect story_order(tab) == sample_story
}

test "deleting a scene says what happens in it, and waits for a yes" {
  tab = open_tab("/")
  tab.click("Open Sc 21A")
  tab.click("Delete scene")
  expect question(tab)
    == "Delete Sc 21A? #13 Soaked through begins there. #6 Pit clay and #7 Clay splash come off there."
  if each(false, true) { tab.press("escape") } else { tab.click("Cancel") }
  expect question(tab) == "" and story_order(tab) == sample_story and tab.is_disabled("Undo")

  tab.click("Delete scene")
  tab.click("Delete")
  expect story_order(tab) == "3,8,12,17,26,33,38,44"
  tab.click("Undo")
  expect story_order(tab) == sample_story and tab.is_disabled("Undo")
}

test "a new scene is deleted at once, unless a block has changed in it" {
  tab = open_tab("/")
  tab.click("Add a scene after Sc 17")
  tab.click("Delete scene")
  expect question(tab) == "" and story_order(tab) == sample_story

  tab.click("Add a scene after Sc 17")
  tab.click("Edit #5 Stake gash")
  tab.type("Block name", "Stitched gash")
  tab.click("Delete scene")
  expect question(tab) == "Delete Sc 45? #5 Stitched gash changes there."
}

test "a scene goes at once if all that it took off has gone already" {
  tab = open_tab("/")
  press_each(tab, ["Open Sc 38", "Delete scene", "Delete", "Open Sc 44", "Delete scene"])
  expect question(tab) == "" and story_order(tab) == "3,8,12,17,21A,26,33"
}

test "a yes deletes nothing if another tab has changed the story since the question" {
  (first, second) = (open_tab("/"), open_tab("/"))
  first.click("Open Sc 21A")
  first.click("Delete scene")
  second.click("Add a scene after Sc 17")
  first.click("Delete")
  expect story_order(first) == "3,8,12,17,45,21A,26,33,38,44"
  expect first.is_visible("The story changed while you were being asked, so nothing was done.")
}

test "the shortcuts can't turn a question to another scene, or undo anything behind it" {
  tab = open_tab("/")
  tab.type("What happens", "Dogs")
  tab.click("Delete scene")
  press_keys(tab, ["]", "ctrl+z"])
  tab.click("Delete")
  expect story_order(tab) == "3,8,12,21A,26,33,38,44"
  tab.click("Undo")
  expect tab.value("What happens") == "Dogs"
}

test "the shortcut for printing drops the question before a deletion, as a no, and says so" {
  tab = open_tab("/")
  press_each(tab, ["Open Sc 8", "Delete scene"])
  expect question(tab).starts_with("Delete Sc 8?")
  tab.press("ctrl+p")
  expect question(tab) == "" and shoot_days(tab) == sample_days
  expect tab.is_visible("This page changed before you could answer “Delete Sc 8?”")
}

test "a move that would leave a piece on for good asks first, whichever scene is moved" {
  (scene, key): (Str, Str) = each(("21A", "down"), ("26", "up"))
  tab = open_tab("/")
  move(tab, scene, [key])
  expect question(tab)
    == "Move Sc {scene}? After this move, taking off #13 Soaked through in Sc 26 would have no effect."
  if key == "up" { tab.press("escape") } else { tab.click("Cancel") }
  expect story_order(tab) == sample_story and story_days(tab) == "1,1,2,3,4,6,10,12,30"
  expect question(tab) == "" and tab.is_disabled("Undo")
  expect tab.is_visible("Sc {scene} wasn’t moved.") and tab.is_focused("Move Sc {scene}")

  move(tab, scene, [key])
  tab.click("Move")
  expect story_order(tab) == "3,8,12,17,26,21A,33,38,44"
  tab.click("Undo")
  expect story_order(tab) == sample_story and tab.is_disabled("Undo")
}

test "a scene that's dragged asks too, and goes back after a no" {
  tab = open_tab("/")
  tab.drag("Move Sc 21A", "Move Sc 33")
  expect question(tab).contains("#13 Soaked through")
  tab.click("Cancel")
  expect story_order(tab) == sample_story and tab.is_disabled("Undo")
}

test "a move that loses nothing asks nothing" {
  tab = open_tab("/")
  move(tab, "3", ["down"])
  expect question(tab) == "" and story_order(tab) == "8,3,12,17,21A,26,33,38,44"
}

test "a move names each change and taking-off that it would strand" {
  tab = open_tab("/")
  tab.click("Edit #5 Stake gash")
  tab.type("For the crew", "Stitched")
  move(tab, "8", ["down", "down", "down"])
  expect question(tab)
    == "Move Sc 8? After this move, changing #5 Stake gash in Sc 17, taking off #6 Pit clay in Sc 21A"
      + " and taking off #7 Clay splash in Sc 21A would have no effect."
}

test "a move asks first if a block that's put back would be on already" {
  tab = open_tab("/")
  tab.click("Open Sc 38")
  tab.click("Put back #8")
  move(tab, "38", ["up"])
  expect question(tab)
    == "Move Sc 38? After this move, #8 Iron shackle (put back in Sc 38) would be on there already."
  tab.click("Cancel")
  expect story_order(tab) == sample_story

  move(tab, "38", ["up"])
  tab.click("Move")
  expect story_order(tab) == "3,8,12,17,21A,26,38,33,44"
  for (scene, count) in [("38", 1), ("33", 0), ("44", 0)] {
    tab.click("Open Sc {scene}")
    expect tab.count(css(".wearing [aria-label='Edit #8 Iron shackle']")) == count
  }
}

test "one question names both what a move would strand and what would be on already" {
  tab = open_tab("/")
  tab.click("Open Sc 38")
  tab.click("Put back #8")
  move(tab, "38", ["up", "up"])
  expect question(tab)
    == "Move Sc 38? After this move, taking off #14 Flour-sack wrap in Sc 38 would have no effect."
      + " Also, #8 Iron shackle (put back in Sc 38) would be on there already."
}

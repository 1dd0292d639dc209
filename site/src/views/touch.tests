import test_tabs { BrowserTab, css, wait }
import ./helpers { notices, open_touch_screen, press_each, stored_book, tick }

with test_tabs

// Each scene's number and story day, as in "3@1 8@1".
fn dated_scenes(tab: BrowserTab) -> Text {
  numbers = tab.texts(css(".scene-button strong")).map(it => it.replace("Sc ", ""))
  days = tab.texts(css(".scene-button .aside")).map(it => it.replace("Day ", ""))
  List.filled_by(numbers.size, at => "{numbers[at]}@{days[at]}").join(" ")
}

fn drag_above(tab: BrowserTab, scene: Str, other: Str) {
  tab.finger_down("Move Sc {scene}", 10.0, 10.0)
  tab.finger_move("Move Sc {other}", 10.0, -5.0)
  tab.finger_up()
  wait(1s)
}

test "a day that's typed is stored before a finger moves its scene" {
  tab = open_touch_screen()
  tab.type("Story day", "5")
  drag_above(tab, "17", "8")
  moved = "3@1 17@1 8@1 12@2 21A@5 26@6 33@10 38@12 44@30"
  expect dated_scenes(tab) == moved and tab.value("Story day") == "1"
  expect notices(tab)
    == ["Sc 17 is now on day 1, to fit its new place.", "1 later scene moved to day 5 too."]

  tab.tap("Open Sc 3")
  expect dated_scenes(tab) == moved and tab.value("Scene") == "3"
}

test "a yes to a finger's move counts, though a day was being typed" {
  tab = open_touch_screen()
  tab.type("Story day", "4")
  drag_above(tab, "44", "38")
  tab.tap("Move")
  expect dated_scenes(tab) == "3@1 8@1 12@2 17@4 21A@4 26@6 33@10 44@12 38@12"
  expect notices(tab) == ["Sc 44 is now on day 12, to fit its new place."]
}

data Point { target: Text, x: F64, y: F64 }

fn on(target: Str, x: F64 = 10.0, y: F64 = 10.0) -> Point { Point { target, x, y } }

fn drag(tab: BrowserTab, from: Point, to: Point, by_finger: Bool) {
  if by_finger {
    tab.finger_down(from.target, from.x, from.y)
    wait(1s)
    tab.finger_move(to.target, to.x, to.y)
    tab.finger_up()
  } else {
    tab.point_at(from.target, from.x, from.y)
    tab.pointer_down()
    wait(1s)
    tab.point_at(to.target, to.x, to.y)
    tab.pointer_up()
  }

  wait(1s)
}

// Where each thing on Story that can be dragged is pressed, and where it's let go.
fn drags() -> List<(Point, Point)> {
  front = css("[data-side=front]")
  [
    (on("Move Sc 17"), on("Move Sc 12", y: -5.0)),
    (on("Move Sc 44"), on("Move Sc 38", y: -5.0)),
    (on("Move Sc 17"), on("Move Sc 17", y: 18.0)),
    (on("Open Sc 17"), on("Open Sc 21A", y: 45.0)),
    (on("Add Burn"), on(front, x: 0.0, y: 262.0)),
    (on(front, x: 48.0, y: 364.0), on(front, x: 0.0, y: 262.0)),
    (on("Size", x: 70.0), on("Size", x: 110.0)),
    (on("Turn", x: 70.0), on("Turn", x: 20.0)),
  ]
}

// The notices, and the book at each step back to the start.
fn outcome(day: Str, from: Point, to: Point, by_finger: Bool) -> List<Text> {
  tab = open_touch_screen(browser: "{by_finger}")
  tab.click("Sheets")
  tick(tab, "26 44")
  tab.reload()
  press_each(tab, ["Open Sc 17", "Edit #8 Iron shackle"])
  tab.type("Story day", day)
  drag(tab, from, to, by_finger)
  if tab.count(css("dialog")) > 0 { tab.click("Move") }
  var found = notices(tab)
  loop {
    found.push(stored_book(tab) else "")
    if tab.is_disabled("Undo") { break }
    tab.click("Undo")
  }

  tab.close()
  found
}

// Day 6 takes Sc 21A along and changes Sc 26, and day 1 is refused.
test "after a day is typed, every drag gives the same story and notices by finger as by mouse" {
  set_time_limit(120s)
  (day, (from, to)): (Str, (Point, Point)) = (each("6", "1"), drags()[each(0..8)])
  expect outcome(day, from, to, true) == outcome(day, from, to, false)
}

// The open block's size and turn.
fn sliders(tab: BrowserTab) -> (Text, Text) { (tab.value("Size"), tab.value("Turn")) }

test "sliding Size and then Turn is two steps to undo by mouse, and one by finger" {
  by_finger = each(false, true)
  tab = open_touch_screen()
  press_each(tab, ["Open Sc 33", "Edit #16 Tussock burn"])
  drag(tab, on("Size", x: 70.0), on("Size", x: 110.0), by_finger)
  drag(tab, on("Turn", x: 70.0), on("Turn", x: 20.0), by_finger)
  (size, turn) = sliders(tab)
  expect size != "130" and turn != "0"
  if not by_finger {
    tab.click("Undo")
    expect sliders(tab) == (size, "0")
  }

  tab.click("Undo")
  expect sliders(tab) == ("130", "0") and tab.is_disabled("Undo")
}

test "a finger that only scrolls leaves a day that's being typed" {
  tab = open_touch_screen(height: 500)
  tab.type("Story day", "2")
  tab.finger_down("Open Sc 12", 40.0, 30.0)
  tab.finger_move("Open Sc 12", 40.0, -60.0)
  tab.finger_up()
  wait(1s)
  expect tab.is_focused("Story day") and tab.is_disabled("Undo")
}

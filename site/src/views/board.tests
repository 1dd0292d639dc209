import random
import test_tabs { BrowserTab, css, open_tab, wait }
import ../rules/blocks { Block }
import ../rules/book { Book }
import ../rules/carry
import ../rules/versions { Version }
import ./helpers { open_book, press_keys }

with test_tabs

// Where a block is drawn in the open scene, or nothing if it isn't.
fn place_of(tab: BrowserTab, id: Int) -> Text {
  for side in ["front", "back"] {
    piece = css("[data-side={side}] .piece[data-block='{id}'] > g")
    if tab.count(piece) > 0 {
      return "{side} {(tab.attribute(piece, "transform") else "").cut(')').0.replace("translate(", "")}"
    }
  }

  ""
}

// Points at a place in a figure, in the units of its drawing.
fn point(tab: BrowserTab, side: Str, x: F64, y: F64) {
  tab.point_at(css("[data-side={side}]"), x, y)
}

fn lift(tab: BrowserTab, selector: Str) {
  tab.hover(css(selector))
  tab.pointer_down()
  point(tab, "front", 0.0, 280.0)
}

test "a block that's placed shows in its own and later scenes, and not in earlier ones" {
  tab = open_tab("/")
  tab.click("Open Sc 12")
  tab.click("Add Gash")
  tab.click("Place on Left knee")
  expect place_of(tab, 18) == "front 54 414" and tab.count(css(".spot")) == 0
  tab.press("]")
  expect place_of(tab, 18) == "front 54 414"
  tab.click("Open Sc 8")
  expect place_of(tab, 18) == ""
}

test "Escape, or a second press, puts a shape down" {
  tab = open_tab("/")
  tab.click("Add Gash")
  expect tab.count(css(".spot")) == 51
  tab.press("escape")
  expect tab.count(css(".spot")) == 0
  for _ in 0..2 { tab.click("Add Gash") }
  expect tab.count(css(".spot")) == 0 and tab.is_disabled("Undo")
}

test "a shape that's dragged from the tray lands on the nearest spot" {
  tab = open_tab("/")
  lift(tab, "[aria-label='Add Bite']")
  point(tab, "back", -108.0, 258.0)
  expect tab.is_visible("Let go to put it here: Left elbow")
  tab.pointer_up()
  expect place_of(tab, 18) == "back -115 250" and tab.count(css(".spot")) == 0
}

test "a carried piece that's dragged moves from this scene on" {
  tab = open_tab("/")
  tab.click("Open Sc 17")
  lift(tab, ".tag[data-block='5'] .disc")
  point(tab, "back", 0.0, 124.0)
  tab.pointer_up()
  expect place_of(tab, 5) == "back 0 124"
  tab.press("]")
  expect place_of(tab, 5) == "back 0 124"
  tab.click("Open Sc 12")
  expect place_of(tab, 5) == "front 48 364"
}

test "a drag that's canceled, ends off the creature or ends where it began changes nothing" {
  tab = open_tab("/")
  tab.click("Open Sc 17")
  lift(tab, "[aria-label='Add Bite']")
  tab.press("escape")
  tab.pointer_up()
  for (x, y) in [(-190.0, 540.0), (48.0, 364.0)] {
    lift(tab, ".tag[data-block='5'] .disc")
    point(tab, "front", x, y)
    tab.pointer_up()
  }

  expect tab.is_disabled("Undo") and tab.count(css(".spot")) == 0
}

test "a piece can be dragged to the very next spot, on the smallest outline" {
  tab = open_tab("/")
  tab.resize(1280, 640)
  point(tab, "front", 27.0, 51.0)
  tab.pointer_down()
  point(tab, "front", 0.0, 54.0)
  tab.pointer_up()
  expect place_of(tab, 10) == "front 0 54"
}

test "a slow tap on a piece's number selects it, and doesn't move it to the spot beside that" {
  tab = open_tab("/")
  tab.finger_down(css("[data-side=front]"), 172.0, 364.0)
  wait(1s)
  tab.finger_up()
  expect tab.value("Block name") == "Stake gash" and tab.value("Spot") == "left_thigh"
}

// One scene, with a piece on every spot that's large enough to reach over its neighbours.
fn covered_book() -> Book {
  var covered = Book()
  for at, spot in Spot.all {
    var block = Block(:burn, spot)
    (block.design.size, block.design.claims_spot) = (200, false)
    covered.apply(0, :record(at + 1, :begin(Version(block))))
  }

  covered
}

test "a press that slips a little selects a piece and moves none, wherever it lands" {
  set_time_limit(120s)
  (side, covered) = (each(Side.all), covered_book())
  tab = open_book(covered)
  var rng = random.new(1)
  for tag in layout.tags(carry.looks(covered.story.scenes)[0], side) {
    (x, y, reach) = if rng.below(2) == 0 { (tag.x, tag.y, 8) } else { (tag.spot.x, tag.spot.y, 20) }
    (across, down) = (F64(x - reach + rng.below(2 * reach)), F64(y - reach + rng.below(2 * reach)))
    point(tab, side.name, across, down)
    tab.pointer_down()
    point(tab, side.name, across + [-8.0, 8.0][rng.below(2)], down + [-8.0, 8.0][rng.below(2)])
    tab.pointer_up()
    expect tab.value("Block name") == "Burn" and tab.is_disabled("Undo")
    tab.press("escape")
  }
}

test "a block that's undone while it's being dragged stays gone" {
  tab = open_tab("/")
  tab.click("Add Gash")
  tab.click("Place on Jaw")
  lift(tab, ".tag[data-block='18'] .disc")
  tab.press("ctrl+z")
  tab.pointer_up()
  expect place_of(tab, 18) == "" and tab.is_disabled("Undo")
}

test "a block can be placed and named with the keyboard alone" {
  tab = open_tab("/")
  tab.focus("Add Note")
  press_keys(tab, ["enter", "tab", "enter", "tab"])
  expect place_of(tab, 18) == "front 0 54" and tab.is_focused("Block name")
}

test "a block can be placed by tapping on a phone" {
  tab = open_tab("/")
  tab.resize(390, 800)
  tab.tap("Add Burn")
  tab.tap("Place on Left cheek")
  expect place_of(tab, 18) == "front 25 103" and tab.value("Block name") == "Burn"
}

test "the spots that are claimed are marked, but not one that only has mud" {
  tab = open_tab("/")
  tab.click("Open Sc 8")
  tab.click("Add Gash")
  expect tab.count(css(".spot.claimed")) == 5
  expect tab.attribute("Place on Left thigh", "data-tip") == "Left thigh, already claimed"
  expect tab.attribute("Place on Right shin", "data-tip") == "Right shin"
}

import random
import test_tabs { BrowserTab, css, open_tab }
import ../rules/blocks { Block, Kind, Shape }
import ../rules/book { Book }
import ../rules/spots { Spot }
import ../rules/versions { Version }
import ./helpers { on_sheet, open_book, open_sheets, press_each, sheet, total, type_schedule }

with test_tabs

// The blocks on the outlines in a part of the page, as they're drawn. The last is on top.
fn drawn(tab: BrowserTab, part: Str) -> List<Int> {
  List.filled_by(tab.count(css("{part} .piece")), at => {
    id = tab.attribute(css("{part} :nth-child({at + 1} of .piece)"), "data-block") else ""
    id.to_int() else panic("each piece has a number")
  })
}

fn drawn_on_forearm(tab: BrowserTab, part: Str) -> List<Int> {
  drawn(tab, "{part} [data-side=front]").filter(id => id == 14 or id >= 18)
}

// The blocks in one of a sheet's lists.
fn listed(tab: BrowserTab, scene: Str, list: Str) -> List<Int> {
  on_sheet(tab, scene, "{list} .block-number").filter_map(it => it.to_int())
}

fn put_on_forearm(tab: BrowserTab, shape: Str, scene: Str) {
  press_each(tab, ["Story", "Open Sc {scene}", "Add {shape}", "Place on Right forearm"])
}

// The gash is #18, and Sc 26's wrap is #14.
fn bandage_a_gash() -> BrowserTab {
  tab = open_tab("/")
  put_on_forearm(tab, "Gash", "21A")
  press_each(tab, ["Open Sc 26", "Close block", "Edit #14 Flour-sack wrap", "Claims the spot"])
  tab
}

test "a bandage is drawn over a wound that was entered later, and is added after it" {
  tab = bandage_a_gash()
  expect drawn_on_forearm(tab, ".board") == [18, 14]
  tab.click(css(".tag[data-block='18'] .disc"))
  expect tab.value("Block name") == "Gash"

  tab.click("Sheets")
  for scene in ["26", "33"] { expect drawn_on_forearm(tab, sheet(scene)) == [18, 14] }
  expect listed(tab, "26", ".add") == [1, 3, 4, 10, 5, 9, 11, 12, 18, 8, 14, 15]
  expect listed(tab, "26", ".look") == [1, 3, 4, 5, 8, 9, 10, 11, 12, 14, 15, 18]
}

test "scales go under a wound and its bandage, and mud over them, whichever came first" {
  tab = bandage_a_gash()
  put_on_forearm(tab, "Splatter", "17")
  put_on_forearm(tab, "Scales", "26")
  expect drawn_on_forearm(tab, ".board") == [20, 18, 14, 19]
  tab.click("Sheets")
  expect drawn_on_forearm(tab, sheet("26")) == [20, 18, 14, 19]
  expect listed(tab, "26", ".add") == [1, 3, 4, 10, 20, 5, 9, 11, 12, 18, 8, 14, 15, 19]
}

test "a list that adds a wound under a bandage that stays on doesn't say to lift the bandage" {
  tab = open_tab("/")
  put_on_forearm(tab, "Gash", "33")
  tab.click("Sheets")
  type_schedule(tab, "26, 33")
  expect listed(tab, "33", ".remove") == [8] and listed(tab, "33", ".add") == [16, 18]
  expect not listed(tab, "33", ".changes").has(14)
  expect drawn_on_forearm(tab, sheet("33")) == [18, 14]
  expect on_sheet(tab, "33", ".clash-warning")
    == ["Right forearm is claimed by #14 Flour-sack wrap and #18 Gash."]
}

test "the sample's wounds are added before its costume" {
  tab = open_sheets()
  expect listed(tab, "38", ".add") == [1, 3, 4, 10, 5, 11, 12, 16, 15, 17]
  expect total(tab) == "74 changes"
}

const skin_out: List<Kind> = [:prosthetic, :wound, :costume, :mud, :note]

// Block n has the nth shape. Each begins in one of two scenes, in no order, on the front or the
// back.
fn heaped_book(seed: Int, shapes: [Shape]) -> Book {
  var rng = random.new(seed), heaped = Book(), places = List.filled_by(shapes.size, at => at)
  heaped.apply(1, :insert("2"))
  rng.shuffle(edit places)
  for at in places {
    block = Block(shapes[at], [Spot.belly, :waist, :nape][rng.below(3)])
    heaped.apply(rng.below(2), :record(at + 1, :begin(Version(block))))
  }

  heaped
}

test "however blocks are numbered, each outline and each Add goes from the skin out" {
  set_time_limit(120s)
  seed = each(1..=4)
  var shapes = Shape.all.flat_map(shape => [shape, shape]), rng = random.new(seed)
  rng.shuffle(edit shapes)
  tab = open_book(heaped_book(seed, shapes))
  tab.click("Open Sc 2")
  var orders = ["front", "back"].map(side => drawn(tab, ".board [data-side={side}]"))
  expect orders.flatten().size == shapes.size
  tab.click("Sheets")
  for scene in ["1", "2"] {
    for side in ["front", "back"] { orders.push(drawn(tab, "{sheet(scene)} [data-side={side}]")) }
    orders.push(listed(tab, scene, ".add"))
    expect listed(tab, scene, ".look") == listed(tab, scene, ".look").sorted()
  }

  for ids in orders {
    expect ids.size > 1
    expect ids == skin_out.flat_map(kind => ids.filter(id => shapes[id - 1].kind == kind).sorted())
  }
}

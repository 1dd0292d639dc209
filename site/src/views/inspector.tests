import test_tabs { BrowserTab, css, open_tab, wait }
import ./helpers { edit_block, on_sheet, open_saved, press_each }

with test_tabs

// Opens a block's fields in a scene of the sample.
fn inspect(scene: Str, block: Str) -> BrowserTab {
  tab = open_tab("/")
  tab.click("Open Sc {scene}")
  tab.click("Edit {block}")
  tab
}

// A block's row in each of these scenes, without its number.
fn rows(tab: BrowserTab, id: Int, scenes: [Str]) -> List<Text> {
  tab.press("escape")
  scenes.map(scene => {
    tab.click("Open Sc {scene}")
    tab.texts(css(".wearing li"))
      .filter_map(row => row.strip_prefix("{id} ").map(it => Text(it)))
      .join("")
  })
}

// What one of the open block's fields holds in each of these scenes.
fn values(tab: BrowserTab, field: Str, scenes: [Str]) -> List<Text> {
  scenes.map(scene => {
    tab.click("Open Sc {scene}")
    tab.value(field)
  })
}

// Types in one of the open block's fields, in another scene.
fn set(tab: BrowserTab, scene: Str, field: Str, value: Str) {
  tab.click("Open Sc {scene}")
  tab.type(field, value)
}

const from_8: List<Str> = ["8", "12", "17", "21A", "26", "33", "38", "44"]

test "an edit to a carried wound applies from that scene on, and it goes on healing" {
  tab = inspect("17", "#5 Stake gash")
  expect tab.is_visible("Carried from Sc 8. Edits apply from Sc 17 to the end of the story.")
  tab.type("Block name", "Stitched gash")
  tab.type("Spot", "Left knee")
  expect rows(tab, 5, ["12", "17", "21A"]) == [
    "Stake gash Left thigh · Clotted",
    "Stitched gash Left knee · Clotted Altered",
    "Stitched gash Left knee · Scabbed",
  ]
}

test "an edit where a block begins lasts until that setting's next change" {
  tab = inspect("26", "#5 Stake gash")
  tab.type("Block name", "Stitched gash")
  tab.click("Go to Sc 8")
  expect tab.is_visible(
    "Begins in this scene. Edits to its name apply until the change in Sc 26. Other edits apply from Sc 8 to the end of the story."
  )
  tab.type("Block name", "Cut")
  expect rows(tab, 5, ["21A", "33"])
    == ["Cut Left thigh · Scabbed", "Stitched gash Left thigh · Scabbed"]
}

test "a wound that's moved stays moved in a scene that only gave it a note" {
  set_time_limit(120s)
  tab = inspect("26", "#5 Stake gash")
  tab.type("For the crew", "Mould G5")
  set(tab, "8", "Spot", "Right thigh")
  expect values(tab, "Spot", from_8) == List.filled(8, Text("right_thigh"))
  expect values(tab, "For the crew", from_8)
    == List.filled(4, Text("Silicone, mould G4")) + List.filled(4, Text("Mould G5"))
}

test "a scene keeps its own spot until that's set back to the one that it came in with" {
  set_time_limit(120s)
  tab = inspect("26", "#5 Stake gash")
  tab.type("Spot", "Right thigh")
  for spot in ["Right thigh", "Belly"] { set(tab, "8", "Spot", spot) }
  expect values(tab, "Spot", from_8)
    == List.filled(4, Text("belly")) + List.filled(4, Text("right_thigh"))
  set(tab, "26", "Spot", "Belly")
  set(tab, "8", "Spot", "Waist")
  expect values(tab, "Spot", from_8) == List.filled(8, Text("waist"))
}

test "a wound that's fresh again, and a piece that's put back, follow the earlier scenes" {
  set_time_limit(120s)
  tab = inspect("33", "#5 Stake gash")
  tab.click("Fresh again here")
  set(tab, "8", "Spot", "Right thigh")
  expect rows(tab, 5, ["33", "38"])
    == ["Stake gash Right thigh · Fresh Begins", "Stake gash Right thigh · Clotted"]
  press_each(tab, ["Open Sc 44", "Put back #8", "Edit #8 Iron shackle"])
  set(tab, "12", "Spot", "Right wrist")
  expect rows(tab, 8, ["12", "26", "33", "38", "44"]) == [
    "Iron shackle Right wrist Begins",
    "Iron shackle Right wrist",
    "",
    "",
    "Iron shackle Right wrist Begins",
  ]
}

test "longer timings run on through a scene that only gave a wound a note" {
  tab = inspect("33", "#5 Stake gash")
  tab.type("For the crew", "Stitched")
  set(tab, "8", "Days Scabbed", "20")
  expect rows(tab, 5, ["21A", "26", "33", "38", "44"]) == [
    "Stake gash Left thigh · Scabbed",
    "Stake gash Left thigh · Scabbed",
    "Stake gash Left thigh · Scabbed Altered",
    "Stake gash Left thigh · Scabbed",
    "Stake gash Left thigh · Scar",
  ]
}

// The page saved this after #5 had a crew note in Sc 26, and was then moved in Sc 8.
const whole_copies: Str = embed "../rules/golden/whole_copies.json"

test "a book of whole copies opens as it was, and edits then pass through its later versions" {
  set_time_limit(120s)
  tab = open_saved(whole_copies, area: each(:unsent, :local))
  tab.click("Open Sc 8")
  tab.click("Edit #5 Stake gash")
  spots = List.filled(4, Text("right_thigh")) + List.filled(4, Text("left_thigh"))
  expect values(tab, "Spot", from_8) == spots
  set(tab, "8", "Size", "150")
  tab.reload()
  tab.click("Open Sc 8")
  tab.click("Edit #5 Stake gash")
  expect values(tab, "Size", from_8) == List.filled(8, Text("150"))
  expect values(tab, "Spot", from_8) == spots
}

test "a wound that's fresh again still begins there once its first scene has gone" {
  tab = inspect("33", "#5 Stake gash")
  tab.click("Fresh again here")
  tab.type("Block name", "Reopened")
  tab.click("Open Sc 8")
  tab.click("Delete scene")
  tab.click("Delete")
  expect rows(tab, 5, ["26", "33", "38"])
    == ["", "Reopened Left thigh · Fresh Begins", "Reopened Left thigh · Clotted"]
}

test "the panel names each setting that the scene changes, until it's set back" {
  set_time_limit(120s)
  tab = inspect("26", "#5 Stake gash")
  expect tab.count(css(".changed")) == 0
  for (field, name) in [
    ("Block name", "name"), ("Size", "size"), ("Turn", "turn"), ("For the crew", "crew note"),
    ("Days Fresh", "Fresh days"), ("Days Clotted", "Clotted days"),
    ("Days Scabbed", "Scabbed days"),
  ] {
    was = tab.value(field)
    tab.type(field, "60")
    expect tab.texts(css(".changed")) == ["This scene changes its {name}."]
    tab.type(field, was)
    expect tab.count(css(".changed")) == 0
  }

  tab.click("Fresh again here")
  expect tab.texts(css(".changed")) == ["This scene changes none of its settings."]
  tab.click("Leaves a mark")
  tab.click("Claims the spot")
  tab.type("Spot", "Jaw")
  expect tab.texts(css(".changed"))
    == ["This scene changes its spot, “Claims the spot” and “Leaves a mark”."]
  tab.click("Open Sc 8")
  expect tab.count(css(".changed")) == 0
}

test "the panel says how far an edit to each setting goes" {
  tab = inspect("12", "#8 Iron shackle")
  expect tab.is_visible(
    "Begins in this scene. Edits apply from Sc 12 until it comes off, in Sc 33."
  )
  press_each(tab, ["Open Sc 44", "Put back #8"])
  tab.type("Block name", "Rusty shackle")
  expect tab.texts(css(".changed")) == ["This scene changes its name."]
  set(tab, "26", "Size", "150")
  tab.type("Turn", "90")
  tab.click("Open Sc 12")
  expect tab.texts(css(".scope")) == [
    "Begins in this scene. Edits to its size and turn apply until the change in Sc 26."
      + " Edits to its name apply until the change in Sc 44."
      + " Other edits apply from Sc 12 until it comes off, in Sc 33, and again once it’s put back.",
  ]

  // The change in Sc 26 has no effect once the shackle is off by then.
  press_each(tab, ["Open Sc 17", "Take off here", "Open Sc 12", "Edit #8 Iron shackle"])
  expect tab.texts(css(".scope")) == [
    "Begins in this scene. Edits to its name apply until the change in Sc 44."
      + " Other edits apply from Sc 12 until it comes off, in Sc 17, and again once it’s put back.",
  ]
}

test "an edit that's typed back leaves no change behind" {
  tab = inspect("17", "#5 Stake gash")
  for name in ["Stake gashed", "Stake gash"] { tab.type("Block name", name) }
  expect rows(tab, 5, ["17"]) == ["Stake gash Left thigh · Clotted"]
}

test "size and turn are drawn" {
  tab = inspect("8", "#5 Stake gash")
  tab.type("Size", "150")
  tab.type("Turn", "-45")
  expect tab.attribute(css(".piece[data-block='5'] > g"), "transform")
    == "translate(48 364) rotate(-45) scale(1.5 1.5)"
}

test "the stages show their story days, and can be lengthened" {
  tab = inspect("17", "#11 Dog claws")
  expect tab.texts(css(".stages small"))
    == ["from day 3", "from day 4", "from day 6", "from day 13"]
  for (stage, days) in [("Fresh", "2"), ("Clotted", "5"), ("Scabbed", "1"), ("Fresh", "0")] {
    tab.type("Days {stage}", days)
    tab.focus("Block name")
  }

  expect tab.texts(css(".stages small"))
    == ["from day 3", "from day 5", "from day 10", "from day 11"]
  tab.click("Open Sc 26")
  expect tab.texts(css(".stages [aria-current] b")) == ["Clotted"]
  tab.click("Leaves a mark")
  expect rows(tab, 11, ["33", "38"]) == ["Dog claws Left chest · Scabbed", ""]
}

test "a scar doesn't scab again in a scene that only gave it a note for the crew" {
  tab = inspect("33", "#5 Stake gash")
  tab.type("For the crew", "Stitched")
  tab.click("Go to Sc 8")
  tab.type("Days Scabbed", "1")
  tab.press("enter")
  expect rows(tab, 5, ["21A", "26", "33"]) == [
    "Stake gash Left thigh · Scabbed",
    "Stake gash Left thigh · Scar",
    "Stake gash Left thigh · Scar Altered",
  ]
}

test "a bruise that has faded doesn't come back in a scene that only renamed it" {
  tab = inspect("33", "#9 Rifle-butt bruise")
  tab.type("Block name", "Old bruise")
  tab.click("Go to Sc 12")
  for stage in ["Purple", "Yellowing"] { tab.type("Days {stage}", "1") }
  tab.press("enter")
  expect rows(tab, 9, ["21A", "26", "33"]) == ["Rifle-butt bruise Right ribs · Yellowing", "", ""]
}

test "longer timings can't undo healing, and the panel says why" {
  tab = inspect("44", "#5 Stake gash")
  expect tab.count(css(".ahead")) == 0
  tab.type("Days Fresh", "40")
  tab.press("enter")
  expect tab.texts(css(".stages [aria-current] b")) == ["Scar"]
  expect tab.has_text(css(".ahead"), "healing never goes back")
  expect rows(tab, 5, ["44"]) == ["Stake gash Left thigh · Scar Altered"]
}

test "days that are typed and left go to the block they were typed for" {
  tab = inspect("17", "#11 Dog claws")
  tab.type("Days Fresh", "9")
  tab.click(css(".tag[data-block='12'] .disc"))
  expect tab.value("Days Fresh") == "1"
  expect rows(tab, 11, ["33"]) == ["Dog claws Left chest · Fresh"]
}

test "days that are typed are kept when Escape closes the block" {
  tab = inspect("17", "#11 Dog claws")
  tab.type("Days Fresh", "9")
  expect rows(tab, 11, ["33"]) == ["Dog claws Left chest · Fresh"]
}

test "too many days go back to the number from before, and the field follows Undo" {
  tab = inspect("17", "#11 Dog claws")
  tab.type("Days Scabbed", "12")
  tab.focus("Block name")
  tab.type("Days Scabbed", "345")
  tab.focus("Block name")
  expect tab.value("Days Scabbed") == "12" and tab.is_visible("from day 18")
  for _ in 0..2 { tab.click("Undo") }
  expect tab.value("Days Scabbed") == "7" and tab.is_disabled("Undo")
}

type Exit = escape | finger_drag | reload

test "whatever is typed about a block is kept, however its panel goes away" {
  set_time_limit(120s)
  exit = each(Exit.all)
  tab = inspect("17", "#11 Dog claws")
  for field in [
    "Block name", "For the crew", "Size", "Turn", "Days Fresh", "Days Clotted", "Days Scabbed",
  ] {
    tab.type(field, "60")
    match exit {
      :escape => tab.press("escape")
      :finger_drag => {
        tab.finger_down("Add Bite", 10.0, 10.0)
        wait(1s)
        tab.finger_up()
        tab.press("escape")
      }
      :reload => tab.reload()
    }

    tab.click("Open Sc 17")
    edit_block(tab, 11)
    expect tab.value(field) == "60"
  }
}

test "a wound that's fresh again heals from there, until that change is dropped" {
  tab = inspect("33", "#5 Stake gash")
  tab.click("Fresh again here")
  expect rows(tab, 5, ["26", "38", "33"]) == [
    "Stake gash Left thigh · Scabbed",
    "Stake gash Left thigh · Clotted",
    "Stake gash Left thigh · Fresh Begins",
  ]
  tab.click("Edit #5 Stake gash")
  tab.click("Drop this change")
  expect rows(tab, 5, ["38"]) == ["Stake gash Left thigh · Scar"]
}

test "taking a wound off drops that scene's change, which Undo brings back and Keep on doesn't" {
  tab = inspect("33", "#5 Stake gash")
  tab.click("Fresh again here")
  set(tab, "17", "Block name", "Stitched gash")
  tab.click("Take off here")
  expect rows(tab, 5, ["17", "26", "33"]) == ["", "", "Stake gash Left thigh · Fresh Begins"]
  press_each(tab, ["Open Sc 17", "Keep on #5"])
  expect rows(tab, 5, ["17"]) == ["Stake gash Left thigh · Clotted"]
  press_each(tab, ["Undo", "Undo"])
  expect rows(tab, 5, ["17", "33"])
    == ["Stitched gash Left thigh · Clotted Altered", "Stitched gash Left thigh · Fresh Begins"]
}

test "a scene that goes from one end of the half turn to the other holds its turn" {
  tab = inspect("3", "#4 Lichen plates")
  tab.type("Turn", "180")
  set(tab, "38", "Turn", "-180")
  expect tab.texts(css(".changed")) == ["This scene changes its turn."]
  set(tab, "3", "Turn", "90")
  tab.click("Sheets")
  for (scene, turn) in [("33", 90), ("38", 180), ("44", 180)] {
    expect on_sheet(tab, scene, ".look li")
      .has("4 Lichen plates Right shoulder (Scales, 120% size, turned {turn}°)")
  }
}

test "a piece that's taken off stays on in the earlier scenes" {
  tab = inspect("17", "#3 Back ridge")
  tab.click("Take off here")
  expect rows(tab, 3, ["12", "17", "44"]) == ["Back ridge Upper spine", "", ""]
}

test "a block that's deleted where it begins leaves no trace" {
  tab = inspect("12", "#8 Iron shackle")
  tab.click("Delete block")
  expect rows(tab, 8, ["12", "17", "33"]) == ["", "", ""]
  expect not tab.has_text(css(".gone"), "shackle") and tab.has_text(css(".gone"), "Left horn")
}

test "a piece that gives up its claim is no longer flagged" {
  tab = inspect("38", "#17 Roofing-iron guard")
  expect tab.count(css(".clash-warning")) == 1
  tab.click("Claims the spot")
  expect tab.count(css(".clash-warning")) == 0 and tab.count(css(".tag.clash")) == 0
}

test "the keyboard is told what claiming a spot means" {
  tab = inspect("38", "#17 Roofing-iron guard")
  tab.press_in("Spot", "tab")
  wait(1s)
  expect tab.is_visible("Untick it for a piece that’s meant to go over another.")
}

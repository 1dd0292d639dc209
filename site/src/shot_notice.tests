import test_tabs { BrowserTab, css, open_tab, wait }
import ./views/helpers { move, open_days, tick }

with test_tabs

fn press_each(tab: BrowserTab, labels: [Str]) {
  for label in labels { tab.click(label) }
}

fn open_with_shot(scenes: Str) -> BrowserTab {
  tab = open_days()
  tick(tab, scenes)
  tab.click("Story")
  tab
}

fn notices(tab: BrowserTab) -> List<Text> {
  tab.texts(css(".toast > span")).filter(text => text.starts_with("This changes"))
}

const take_off_gash: List<Str> = ["Open Sc 12", "Edit #5 Stake gash", "Take off here"]
const only_26 = "This changes the look of Sc 26, which is shot."
const only_44 = "This changes the look of Sc 44, which is shot."
const both = "This changes the look of Sc 26 and Sc 44, which are shot."

test "an edit is made, and names the shot scenes that it changes, in story order" {
  tab = open_with_shot("8 44 26")
  press_each(tab, take_off_gash)
  expect notices(tab) == [both] and tab.is_visible("Keep on #5")

  for step in ["Undo", "Redo"] {
    tab.click(step)
    expect notices(tab) == []
  }
}

test "with no scene shot, there's no notice" {
  tab = open_tab("/")
  press_each(tab, take_off_gash)
  expect notices(tab) == [] and tab.is_visible("Keep on #5")
}

test "a new day, a deletion and a move each name just the shot scenes that they change" {
  tab = open_with_shot("8 44 26")
  match each("day", "deletion", "move") {
    "day" => {
      tab.type("Story day", "6")
      tab.press("enter")
    }
    "deletion" => press_each(tab, ["Open Sc 12", "Delete scene", "Delete"])
    else => move(tab, "17", ["down"])
  }

  expect notices(tab) == [only_26]
}

test "a new name gives a notice only if a shot scene has the block" {
  tab = open_with_shot("8 44 26")
  press_each(tab, ["Open Sc 21A", "Edit #13 Soaked through"])
  tab.type("Block name", "Drenched")
  expect notices(tab) == []
  press_each(tab, ["Close block", "Edit #8 Iron shackle"])
  tab.type("Block name", "Cuff")
  expect notices(tab) == [only_26]
}

test "typing a crew note leaves one notice, and the cursor where it was" {
  tab = open_with_shot("8 44 26")
  press_each(tab, ["Open Sc 33", "Edit #16 Tussock burn"])
  tab.type("For the crew", each("Mould B2", "Mould "))
  expect notices(tab) == [only_44] and tab.is_focused("For the crew")
}

test "past five, the shot scenes are counted" {
  (shot, named): (Str, Str) = each(
    ("44 38 33 26 21A", "Sc 21A, Sc 26, Sc 33, Sc 38 and Sc 44"),
    ("44 38 33 26 21A 17", "Sc 17, Sc 21A, Sc 26, Sc 33, Sc 38 and 1 more"),
    ("44 38 33 26 21A 17 12 8 3", "Sc 12, Sc 17, Sc 21A, Sc 26, Sc 33 and 2 more"),
  )

  tab = open_with_shot(shot)
  press_each(tab, take_off_gash)
  expect notices(tab) == ["This changes the look of {named}, which are shot."]
}

test "a notice takes the place of the last, and outlasts an edit that changes no shot scene" {
  tab = open_with_shot("8 44 26")
  press_each(tab, take_off_gash + ["Edit #8 Iron shackle", "Delete block"])
  expect notices(tab) == [only_26]
  tab.click("Add a scene after Sc 12")
  expect notices(tab) == [only_26]
  wait(1m)
  tab.type("What happens", "A quiet night")
  expect notices(tab) == []
}

test "typing is one edit, so a scene that it passes through and leaves as it was isn't named" {
  tab = open_with_shot("38")
  tab.click("Edit #11 Dog claws")

  // After the first key it's a scar in Sc 38, and after the second it's scabbed again.
  tab.type("Days Scabbed", "1")
  expect notices(tab) == ["This changes the look of Sc 38, which is shot."]
  tab.press("2")
  expect tab.value("Days Scabbed") == "12" and notices(tab) == []
}

test "opening a book gives no notice" {
  tab = open_with_shot("8 44 26")
  press_each(tab, ["Book menu", "Save to a file"] + take_off_gash)
  expect notices(tab) == [both]
  tab.add_file("book.json", "application/json", tab.downloads()[0].body)
  press_each(tab, ["Book menu", "Open a file…"])
  tab.drop_files(css(".drop-zone"), ["book.json"])
  press_each(tab, ["Replace", "Open Sc 44"])
  expect notices(tab) == [] and tab.is_visible("Edit #5 Stake gash")
}

import random
import test_tabs { BrowserTab, css, open_tab, wait }
import ./rules/blocks { Look }
import ./rules/book { Book }
import ./rules/carry
import ./rules/saved_books { read }
import ./views/helpers {
  edit_block, move, notices, open_file, open_sheets, press_each, save_to_file, stored_book, tick,
}

with test_tabs

fn open_with_shot(scenes: Str) -> BrowserTab {
  tab = open_sheets()
  tick(tab, scenes)
  tab.click("Story")
  tab
}

fn shot_notices(tab: BrowserTab) -> List<Text> {
  notices(tab).filter(text => text.starts_with("This changes"))
}

const take_off_gash: List<Str> = ["Open Sc 12", "Edit #5 Stake gash", "Take off here"]
const only_26 = "This changes the look of Sc 26, which is shot."
const only_44 = "This changes the look of Sc 44, which is shot."
const both = "This changes the look of Sc 26 and Sc 44, which are shot."

test "an edit is made, and names the shot scenes that it changes, in story order" {
  tab = open_with_shot("8 44 26")
  press_each(tab, take_off_gash)
  expect shot_notices(tab) == [both] and tab.is_visible("Keep on #5")

  for step in ["Undo", "Redo"] {
    tab.click(step)
    expect shot_notices(tab) == []
  }
}

test "with no scene shot, there's no notice" {
  tab = open_tab("/")
  press_each(tab, take_off_gash)
  expect shot_notices(tab) == [] and tab.is_visible("Keep on #5")
}

test "a new day, a deletion and a move each name just the shot scenes that they change" {
  tab = open_with_shot("8 44 26")
  match each("day", "deletion", "move") {
    "day" => {
      tab.type("Story day", "6")
      tab.press("enter")
    }
    "deletion" => press_each(tab, ["Open Sc 12", "Delete scene", "Delete"])
    else => move(tab, "17", ["down"])
  }

  expect shot_notices(tab) == [only_26]
}

test "a new name gives a notice only if a shot scene has the block" {
  tab = open_with_shot("8 44 26")
  press_each(tab, ["Open Sc 21A", "Edit #13 Soaked through"])
  tab.type("Block name", "Drenched")
  expect shot_notices(tab) == []
  press_each(tab, ["Close block", "Edit #8 Iron shackle"])
  tab.type("Block name", "Cuff")
  expect shot_notices(tab) == [only_26]
}

test "a shot scene's own number, title and day aren't its look, and nor is its being deleted" {
  tab = open_with_shot("44")
  tab.click("Open Sc 44")
  for (field, text) in [("Scene", "44B"), ("What happens", "Home at last"), ("Story day", "31")] {
    tab.type(field, text)
    tab.press("enter")
    expect notices(tab) == []
  }

  expect tab.texts(css(".scene-button")).last() == "Sc 44B Day 31 Home at last"
  press_each(tab, ["Delete scene", "Delete"])
  expect notices(tab) == ["Deleted Sc 44B and its 1 change to the creature. Undo brings it back."]
}

test "typing a crew note leaves one notice, and the cursor where it was" {
  tab = open_with_shot("8 44 26")
  press_each(tab, ["Open Sc 33", "Edit #16 Tussock burn"])
  tab.type("For the crew", each("Mould B2", "Mould "))
  expect shot_notices(tab) == [only_44] and tab.is_focused("For the crew")
}

test "past five, the shot scenes are counted" {
  (shot, named): (Str, Str) = each(
    ("44 38 33 26 21A", "Sc 21A, Sc 26, Sc 33, Sc 38 and Sc 44"),
    ("44 38 33 26 21A 17", "Sc 17, Sc 21A, Sc 26, Sc 33, Sc 38 and 1 more"),
    ("44 38 33 26 21A 17 12 8 3", "Sc 12, Sc 17, Sc 21A, Sc 26, Sc 33 and 2 more"),
  )

  tab = open_with_shot(shot)
  press_each(tab, take_off_gash)
  expect shot_notices(tab) == ["This changes the look of {named}, which are shot."]
}

test "a notice takes the place of the last, and outlasts an edit that changes no shot scene" {
  tab = open_with_shot("8 44 26")
  press_each(tab, take_off_gash + ["Edit #8 Iron shackle", "Delete block"])
  expect shot_notices(tab) == [only_26]
  tab.click("Add a scene after Sc 12")
  expect shot_notices(tab) == [only_26]
  wait(1m)
  tab.type("What happens", "A quiet night")
  expect shot_notices(tab) == []
}

test "a notice stays for its full time, even if it reads like the last" {
  tab = open_with_shot("44")
  press_each(tab, take_off_gash)
  wait(8s)
  press_each(tab, ["Edit #3 Back ridge", "Take off here"])
  wait(8s)
  expect shot_notices(tab) == [only_44]
}

test "typing is one edit, so a scene that it passes through and leaves as it was isn't named" {
  tab = open_with_shot("38")
  tab.click("Edit #11 Dog claws")

  // After the first key it's a scar in Sc 38, and after the second it's scabbed again.
  tab.type("Days Scabbed", "1")
  expect shot_notices(tab) == ["This changes the look of Sc 38, which is shot."]
  tab.press("2")
  expect tab.value("Days Scabbed") == "12" and shot_notices(tab) == []
}

test "by a finger, each slide is an edit of its own" {
  tab = open_with_shot("44")
  tab.click("Open Sc 33")
  for block in [16, 14] {
    tab.tap(css(".tag[data-block='{block}'] .disc"))
    tab.finger_down("Size", 10.0, 8.0)
    tab.finger_up()
    expect tab.value("Size") == "50"
      and shot_notices(tab) == if block == 16 { [only_44] } else { [] }
    wait(1m)
  }
}

test "the notice doesn't cover the note that's being typed" {
  (width, height) = each((390, 800), (820, 1100), (1280, 620), (1280, 800))
  tab = open_with_shot("44")
  press_each(tab, ["Open Sc 33", "Edit #16 Tussock burn"])
  tab.resize(width, height)
  tab.type("For the crew", "Mould B2")
  expect not tab.bounding_box(css(".toast")).overlaps(tab.bounding_box("For the crew"))
}

test "opening a book gives no notice" {
  tab = open_with_shot("8 44 26")
  file = save_to_file(tab)
  press_each(tab, take_off_gash)
  expect shot_notices(tab) == [both]
  open_file(tab, file.body)
  tab.click("Open Sc 44")
  expect shot_notices(tab) == [] and tab.is_visible("Edit #5 Stake gash")
}

// Every way that the page has to edit the story.
type EditKind =
  | place
  | rename
  | move_block
  | claim_spot
  | resize
  | turn
  | note
  | retime
  | leave_mark
  | take_off
  | renew
  | drop_change
  | put_back
  | retitle
  | set_day
  | add_scene
  | move_scene
  | delete_scene

// This does nothing if the open scene or its block hasn't got that control.
fn make_edit(tab: BrowserTab, kind: EditKind, n: Int) {
  match kind {
    :place => press_each(tab, ["Add Bruise", "Place on Jaw"])
    :rename => fill(tab, "[aria-label='Block name']", ["Hero", "", "Horn "][n % 3])
    :move_block => fill(tab, ".inspector select", "Nape")
    :claim_spot => press_any(tab, [css(".claims input")])
    :resize => fill(tab, "[aria-label=Size]", "{100 + n % 5 * 10}")
    :turn => fill(tab, "[aria-label=Turn]", ["180", "-180", "15"][n % 3])
    :note => fill(tab, ".inspector textarea", ["Foam ", " "][n % 2])
    :retime => fill(tab, ".stages li:nth-child({n % 3 + 1}) input", "{n % 20 + 1}")
    :leave_mark => press_any(tab, [css(".stages [type=checkbox]")])
    :take_off => press_any(tab, ["Take off here", "Delete block"])
    :renew => press_any(tab, ["Fresh again here"])
    :drop_change => press_any(tab, ["Drop this change"])
    :put_back => {
      press_any(tab, ["Close block"])
      press_any(tab, [css(".gone > :nth-child(1 of .piece-row) button")])
    }
    :retitle => tab.type("What happens", "Dusk")
    :set_day => {
      tab.type("Story day", "{n % 12 + 1}")
      tab.press("enter")
    }
    :add_scene => tab.click(css(".scene-list > button"))
    :move_scene => move(tab, tab.value("Scene"), List.filled(n % 3 + 1, ["up", "down"][n % 2]))
    :delete_scene => tab.click("Delete scene")
  }

  press_any(tab, [css("dialog .danger")])
}

fn fill(tab: BrowserTab, selector: Str, text: Str) {
  if tab.count(css(selector)) > 0 { tab.type(css(selector), text) }
}

fn press_any(tab: BrowserTab, targets: [Str]) {
  if targets.first_where(target => tab.count(target) > 0) is some(target) { tab.click(target) }
}

fn saved(tab: BrowserTab) -> Book {
  read(stored_book(tab) else "") else panic("the page has saved a book")
}

// The shot scenes that are in both books and look different, in the later one's order.
fn spoilt(was: Book, now: Book) -> List<Text> {
  var filmed_as = Map<Int, Look>(), labels = List<Text>()
  for at, look in carry.looks(was.story.scenes) { filmed_as[was.story.scenes[at].id] = look }
  for at, look in carry.looks(now.story.scenes) {
    scene = now.story.scenes[at]
    if was.shot.has(scene.id) and filmed_as.get(scene.id) is some(filmed) and filmed != look {
      labels.push(scene.label())
    }
  }

  labels
}

test "whatever the edit, its notice names just the shot scenes whose look it changed" {
  set_time_limit(120s)
  (seed, shot): (Int, Str) = each((1, "8 26 44"), (2, "3 17 21A 33 38"), (3, "12 26 33 44"))
  var rng = random.new(seed), kinds = EditKind.all.flat_map(kind => [kind, kind]), told = 0
  rng.shuffle(edit kinds)
  tab = open_with_shot(shot)
  for kind in kinds {
    was = saved(tab)
    at = rng.below(was.story.scenes.size)
    tab.click("Open {was.story.scenes[at].label()}")
    worn = carry.looks(was.story.scenes)[at].keys()
    press_any(tab, ["Close block"])
    if not worn.is_empty() { edit_block(tab, worn[rng.below(worn.size)]) }

    make_edit(tab, kind, rng.below(60))
    named = shot_notices(tab).map(text => {
      Text(text.cut_text("look of ").1 else "").cut_text(", which").0.replace(" and ", ", ")
    })

    wanted = spoilt(was, saved(tab))
    expect named == if wanted.is_empty() { [] } else { [wanted.join(", ")] }
    told += named.size
    tab.hover("Undo")
    wait(1m)
  }

  expect told >= kinds.size / 3
}

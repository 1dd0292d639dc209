import random
import test_tabs { BrowserTab, css, open_tab, wait }
import ../rules/blocks { Block, Shape }
import ../rules/book { Book }
import ../rules/carry
import ../rules/dressing
import ../rules/sample
import ../rules/scenes { SceneId }
import ../rules/spots { Spot }
import ../rules/versions { Version }
import ./helpers { alter, move, on_sheet, open_book, sheet }

with test_tabs

// The sample, with its days joined into one. shoot_days.tests has them apart.
fn open_one_day() -> BrowserTab {
  var joined = sample.book()
  joined.film_in([schedule.ShootDay { name: "", scenes: joined.filmed_ids() }])
  tab = open_book(joined)
  tab.click("Sheets")
  tab
}

const sample_order: List<Text> = ["8", "44", "3", "26", "12", "17", "38", "33", "21A"]

fn order(tab: BrowserTab) -> Text { tab.texts(css(".sheet h3")).join(",").replace("Sc ", "") }

fn lines(tab: BrowserTab, scene: Str, list: Str) -> List<Text> { on_sheet(tab, scene, "{list} li") }

// A line's number, spot, size and turn, which are all that a piece has to come off for.
fn placing(line: Str) -> Text {
  spots = Spot.all.filter(spot => line.contains(spot.label)).map(spot => spot.label)
  words = line.replace("(", " ").replace(")", " ").replace(",", " ").replace("-180°", "180°")
  measures = words.words().list().filter(word => word.ends_with("%") or word.ends_with("°"))
  "{line.cut(' ').0} {spots.join(" ")} {measures.join(" ")}"
}

fn stage_in(line: Str) -> Text { (line.cut_text(" · ").1 else "").cut(' ').0 }

// Does to each look what the next sheet's words say, as a crew would, and checks the result.
fn follow_the_sheets(tab: BrowserTab, scenes: [Text]) {
  var worn = List<Text>()
  for scene in scenes {
    for line in lines(tab, scene, ".remove") {
      _ = worn.remove(worn.find_where(it => it.starts_with(line)) else panic("{line} isn't on"))
    }

    for line in lines(tab, scene, ".restage") {
      (before, some(stage)) = line.cut_text(" → ") else panic("{line} has no new stage")
      at = worn.find_where(it => it.starts_with(before)) else panic("{before} isn't on")
      worn[at] = worn[at].replace(before, "{before.cut_text(" · ").0} · {stage}")
    }

    worn.extend(lines(tab, scene, ".add"))
    for line in lines(tab, scene, ".notes") {
      at = worn.find_where(it => it.cut(' ').0 == line.cut(' ').0) else panic("{line} isn't on")
      expect worn[at] != line and placing(worn[at]) == placing(line)
      expect stage_in(worn[at]) == stage_in(line)
      worn[at] = line
    }

    expect worn.sorted() == lines(tab, scene, ".look").sorted()
  }
}

test "a sheet says what to remove, restage and add after the setup before" {
  tab = open_one_day()
  expect order(tab) == "8,44,3,26,12,17,38,33,21A"
  expect on_sheet(tab, "12", "dd") == ["2", "1", "5 of 9"]
  expect on_sheet(tab, "12", ".changes h4") == ["Changes from Sc 26"]
  expect lines(tab, "12", ".remove") == [
    "10 Snapped horn Left temple",
    "11 Dog claws Left chest · Scabbed",
    "12 Dog bite Right calf · Scabbed",
    "14 Flour-sack wrap Right forearm",
    "15 Ada’s whistle Throat",
  ]
  expect lines(tab, "12", ".restage") == [
    "5 Stake gash Left thigh · Scabbed → Clotted",
    "9 Rifle-butt bruise Right ribs · Yellowing → Red",
  ]
  expect lines(tab, "12", ".add") == [
    "2 Left horn Left temple (Horn)",
    "6 Pit clay Right shin · Tacky (Caked mud, 130% size)",
    "7 Clay splash Left flank · Tacky (Splatter, 130% size)",
  ]
  expect on_sheet(tab, "12", ".tag").sorted() == ["1", "2", "3", "4", "5", "6", "7", "8", "9"]
  expect tab.texts(css(".sheet:has(.clash-warning) h3")) == ["Sc 38"]
}

test "following each printed list gives exactly the next look, even for altered pieces" {
  tab = open_one_day()
  tab.click("Dress Sc 17")
  tab.click("Edit #5 Stake gash")
  tab.type("For the crew", "Stitched")
  tab.click("Open Sc 33")
  tab.type("Turn", "90")
  tab.click("Sheets")
  follow_the_sheets(tab, sample_order)
  expect lines(tab, "33", ".look")
    .has("5 Stake gash Left thigh · Scabbed (Gash, turned 90°) Stitched")
}

// Every line about one block among the changes, in filming order, after its scene and its list.
fn changes_to(tab: BrowserTab, block: Int) -> List<Text> {
  var found = List<Text>()
  for scene in sample_order {
    for list in ["remove", "restage", "add", "notes"] {
      for line in lines(tab, scene, ".{list}") {
        if line.strip_prefix("{block} ") is some(rest) { found.push("{scene} {list}: {rest}") }
      }
    }
  }

  found
}

test "a piece that's renamed stays on, and is only replaced once its size differs too" {
  tab = open_one_day()
  alter(tab, "38", 4, "Block name", "Mossy plates")
  expect changes_to(tab, 4) == [
    "8 add: Lichen plates Right shoulder (Scales, 120% size)",
    "44 notes: Mossy plates Right shoulder (Scales, 120% size)",
    "3 notes: Lichen plates Right shoulder (Scales, 120% size)",
    "38 notes: Mossy plates Right shoulder (Scales, 120% size)",
    "33 notes: Lichen plates Right shoulder (Scales, 120% size)",
  ]
  expect on_sheet(tab, "44", "h5") == ["Remove", "Change stage", "Add", "Stays on, new notes"]

  alter(tab, "38", 4, "Size", "150")
  expect changes_to(tab, 4).map(line => Text(line.cut(':').0)).join(", ")
    == "8 add, 44 remove, 44 add, 3 remove, 3 add, 38 remove, 38 add, 33 remove, 33 add"
}

test "new notes count as one change" {
  tab = open_one_day()
  tab.click("Use story order")
  alter(tab, "33", 4, "Block name", "Mossy plates")
  alter(tab, "33", 4, "For the crew", "Mist them")
  expect tab.texts(css(".scene-button .aside"))
    == [4, 3, 5, 7, 6, 6, 3, 5, 4].map(n => "{n} changes")
}

test "half a turn is the same either way" {
  tab = open_one_day()
  alter(tab, "3", 4, "Turn", "180")
  alter(tab, "38", 4, "Turn", "-180")
  expect changes_to(tab, 4)
    == ["8 add: Lichen plates Right shoulder (Scales, 120% size, turned 180°)"]
  follow_the_sheets(tab, sample_order)
}

test "a wound with a new note and a new stage is under both, and stays on" {
  tab = open_one_day()
  alter(tab, "26", 5, "For the crew", "Mould G5")
  alter(tab, "8", 5, "Spot", "Right thigh")
  changes = changes_to(tab, 5)
  expect changes.filter(line => line.starts_with("44 ")) == [
    "44 restage: Stake gash Right thigh · Fresh → Scar",
    "44 notes: Stake gash Right thigh · Scar (Gash, turned 30°) Mould G5",
  ]

  // It's only off for Sc 3, which comes before the pit.
  expect changes
      .map(line => Text(line.cut(':').0))
      .filter(step => step.ends_with("add") or step.ends_with("remove"))
    == ["8 add", "3 remove", "26 add"]
}

// Eight scenes in a shuffled order, where a few blocks come, go and change on two spots. Each
// alteration is to one field, so that a sheet which left that field out would be caught.
fn busy_book(seed: Int) -> Book {
  var rng = random.new(seed), busy = Book()
  for at in 1..8 {
    busy.apply(at, :insert("{at + 1}"))
    busy.apply(at, :set_day(busy.story.scenes[at].day + rng.below(4)))
  }

  for at in 0..8 {
    for index, shape in [Shape.horn, :armour, :gash, :bruise, :splatter, :note] {
      id = index + 1
      spot = [Spot.jaw, :nape][rng.below(2)]
      worn = carry.worn_after(busy.story.scenes[..at])
      var block = copy (worn.get(id) else {
        busy.apply(at, :record(id, :begin(Version(Block(shape, spot)))))
        continue
      }).block

      match rng.below(10) {
        0 => block.design.name = [shape.label, "", "Hero", "Hero "][rng.below(4)]
        1 => block.design.detail = ["", " ", "Foam"][rng.below(3)]
        2 => block.design.size = 100 + 10 * rng.below(3)
        3 => block.design.turn = [0, 15, 180, -180][rng.below(4)]
        4 => block.design.claims_spot = not block.design.claims_spot
        5 => block.design.spot = spot
        6 => {
          busy.apply(at, :record(id, :end))
          continue
        }
        else => {}
      }

      busy.apply(at, dressing.alteration(busy.story.scenes, at, id, block))
    }
  }

  var ids = busy.story.ids()
  rng.shuffle(edit ids)
  busy.film_in([schedule.ShootDay { name: "", scenes: ids }])
  busy
}

fn numbers_of(book: Book, ids: [SceneId]) -> List<Text> {
  ids.map(id => book.story.scenes[book.place_of(id)].number)
}

// Whether a printed line says that its piece claims its spot. Blocks 1 to 4 usually do.
fn claims(line: Str) -> Bool {
  line.contains("claims the spot") or (line < "5" and not line.contains("shares the spot"))
}

test "a busy book's sheets can be followed, waste no work, and warn of each clash that they list" {
  set_time_limit(120s)
  busy = busy_book(each(1..=6))
  tab = open_book(busy)
  tab.click("Sheets")
  scenes = numbers_of(busy, busy.order)
  expect order(tab) == scenes.join(",")
  follow_the_sheets(tab, scenes)

  // This has each piece of the look before, with its spot, size and turn.
  var before = List<Text>()
  for scene in scenes {
    expect not lines(tab, scene, ".add").any(line => before.has(placing(line)))
    look = lines(tab, scene, ".look")
    before = look.map(line => placing(line))

    warnings = on_sheet(tab, scene, ".clash-warning")
    for spot in ["Jaw", "Nape"] {
      rivals = look.filter(line => line.contains(spot) and claims(line))
      warning = warnings.filter(it => it.starts_with(spot)).join("")
      expect warning.bytes.count(c => c == '#') == if rivals.size > 1 { rivals.size } else { 0 }
      expect warning == "" or rivals.all(line => warning.contains("#{line.cut(' ').0} "))
    }
  }
}

test "each day of a busy book can be followed from the bare creature, with just what's ready" {
  set_time_limit(120s)

  // The second of each pair has the places in the filming order that are shot.
  (seed, shot): (Int, List<Int>) =
    each((7, []), (8, []), (9, []), (7, [0, 2, 6]), (8, [1, 2, 4, 5]))
  var busy = busy_book(seed)
  busy.film_in(schedule.split(busy.days, schedule.Slot { day: 0, place: 5 }))
  for at in shot { ticks.tick(edit busy, busy.order[at], true) }
  tab = open_book(busy)
  tab.click("Sheets")
  for index, day in busy.days {
    left = numbers_of(busy, day.scenes.filter(id => not busy.is_shot(id)))
    follow_the_sheets(tab, left)

    var ready = List<Text>()
    for line in tab.texts(css("#day-{index + 1} .ready li")) {
      times = match line.cut_text("Goes on ").1 else "" {
        "once" => 1
        "twice" => 2
        words => words.cut(' ').0.to_int() else panic("{line} has no count")
      }

      for _ in 0..times { ready.push(placing(line)) }
    }

    added = left.flat_map(scene => lines(tab, scene, ".add")).map(line => placing(line))
    expect not ready.is_empty() and added.sorted() == ready.sorted()
  }
}

test "typing that can't be seen on paper changes no sheet" {
  (field, typed): (Str, Str) = each(
    ("Block name", "Right horn "),
    ("Block name", "Right \u{a0}ho\u{200b}rn"),
    ("For the crew", " \n"),
  )

  tab = open_one_day()
  before = tab.texts(css(".sheet"))
  tab.click("Dress Sc 17")
  tab.click("Edit #1 Right horn")
  tab.type(field, typed)
  expect tab.value(field) == typed
  tab.click("Sheets")
  expect tab.texts(css(".sheet")) == before
}

test "a new filming order changes the lists, and no scene's look" {
  tab = open_one_day()
  looks = sample_order.map(scene => lines(tab, scene, ".look"))
  move(tab, "8", ["down", "down"])
  expect order(tab) == "44,3,8,26,12,17,38,33,21A"
  expect sample_order.map(scene => lines(tab, scene, ".look")) == looks
  expect on_sheet(tab, "44", ".changes h4") == ["Changes from the bare creature"]
  follow_the_sheets(tab, ["44", "3", "8", "26", "12", "17", "38", "33", "21A"])
}

test "a scene can be moved earlier, and the order outlasts edits to the story and a reload" {
  tab = open_one_day()
  move(tab, "26", ["up", "up"])
  tab.click("Dress Sc 12")
  tab.click("Delete scene")
  tab.click("Delete")
  tab.click("Add a scene after Sc 8")
  tab.reload()
  tab.click("Sheets")
  expect order(tab) == "8,26,44,3,17,38,33,21A,45"
}

test "the changes are counted for each setup, and in all" {
  tab = open_one_day()
  tab.click("Use story order")
  expect order(tab) == "3,8,12,17,21A,26,33,38,44"
  expect tab.texts(css(".scene-button .aside"))
    == [4, 3, 5, 7, 6, 6, 2, 5, 4].map(n => "{n} changes")
  expect tab.texts(css(".total")) == ["42 changes over 9 setups"]
}

test "a sheet leads back to its scene" {
  tab = open_one_day()
  tab.click("Dress Sc 26")
  expect tab.value("Scene") == "26"
}

test "printing from any screen gives the sheets and nothing else" {
  tab = open_tab("/")
  tab.click("Print sheets")
  expect tab.is_visible("Use story order") and tab.is_visible("Undo")
  tab.set_printing(true)
  expect order(tab) == "8,44,3,26,12,17,38,33,21A"
  expect not tab.is_visible("Use story order") and not tab.is_visible("Undo")
}

test "a day that's still being typed is on the sheets that the keys print" {
  tab = open_tab("/")
  tab.click("Open Sc 44")
  tab.type("Story day", "31")
  tab.press("ctrl+p")
  expect on_sheet(tab, "44", "dd") == ["31", "1 Forest", "2 of 3"]
}

test "pressing a scene brings its sheet to the top" {
  tab = open_one_day()
  tab.click("Show the sheet for Sc 38")
  wait(1s)
  expect 0.0 <= tab.bounding_box(css(sheet("38"))).y < 30.0
}

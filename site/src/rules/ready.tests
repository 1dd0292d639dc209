import random
import ./blocks { Block, Shape }
import ./book { Book }
import ./schedule { ShootDay, Slot }
import ./spots { Spot }
import ./versions { Version }

// Eight scenes in three shuffled days, where three blocks come and go in a few forms.
fn three_day_book(seed: Int) -> Book {
  var rng = random.new(seed), made = Book()
  for at in 1..8 {
    made.apply(at, :insert(""))
    made.apply(at, :set_day(made.story.scenes[at].day + rng.below(3)))
  }

  for at in 0..8 {
    for index, shape in [Shape.horn, :gash, :bruise] {
      var block = Block(shape, [Spot.jaw, :jaw, :nape][rng.below(3)])
      block.design.name = ["Hero", "Stunt"][rng.below(2)]
      block.design.detail = ["", " ", "Foam", "Latex"][rng.below(4)]
      block.design.turn = [0, 180, -180][rng.below(3)]
      match rng.below(5) {
        0 => made.apply(at, :record(index + 1, :begin(Version(block))))
        1 | 2 => made.apply(at, :record(index + 1, :revise(Version(block))))
        3 if at % 2 == 0 => made.apply(at, :record(index + 1, :end))
        else => {}
      }
    }
  }

  var scenes = made.story.ids()
  rng.shuffle(edit scenes)
  two = schedule.split([ShootDay { name: "", scenes }], Slot { day: 0, place: 2 + rng.below(6) })
  made.film_in(schedule.split(two, Slot { day: 0, place: 1 }))
  made
}

fn placing(design: Design) -> Text {
  "{design.shape.label} {design.spot.label} {design.size} {design.turn.floor_mod(360)}"
}

// Goes through the day a block at a time, by the looks alone.
fn slow_needs(looks: [Look]) -> List<Need> {
  var found = List<Need>()
  for id in 1..=3 {
    var on = ""
    for setup, look in looks {
      Piece { design, stage } = look.get(id) else {
        on = ""
        continue
      }

      if not found.any(it => it.id == id and placing(it.design) == placing(design)) {
        found.push(Need { id, first: setup, design, times: 0, stages: [], notes: [] })
      }

      for edit it in found {
        if it.id != id or placing(it.design) != placing(design) { continue }
        if on != placing(design) { it.times += 1 }
        if not it.stages.has(stage) { it.stages.push(stage) }
        if design.detail != "" and not it.notes.has(design.detail) { it.notes.push(design.detail) }
      }

      on = placing(design)
    }
  }

  found
}

test "each day's needs are those of a slow model" (seed: u32) {
  for day in sheets.plan(three_day_book(seed)) {
    expect needs(day.to_shoot()) == slow_needs(day.sheets.map(sheet => sheet.look))
  }
}

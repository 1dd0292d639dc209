// Each shoot day's sheets, with the look that each one shows and the changes that lead to it.
import ./blocks { BlockId, Look }
import ./book { Book }
import ./carry { looks }
import ./changes { ChangeList }
import ./scenes { Scene, SceneId }
import ./schedule { Slot }

// Every scene has a sheet, at its place in the story and in the schedule. Nobody dresses the
// creature for a shot scene again, so that has no `setup`.
pub data Sheet { scene: Scene, at: Size, slot: Slot, look: Look, setup: Setup? }

// Dressing the creature for a scene that's still to be shot. It's `number` of the `count` that its
// day has left, and its changes run from the scene named `previous`, or else the bare creature.
pub data Setup { changes: ChangeList, previous: Text?, number: Int, count: Int }

pub data DayPlan { title: Text, sheets: List<Sheet> }

// The sheets that the crew has still to follow.
pub fn DayPlan.to_shoot(self) -> List<Sheet> { @sheets.filter(sheet => sheet.setup is not none) }

pub fn DayPlan.setup_count(self) -> Int { @sheets.count(sheet => sheet.setup is not none) }

pub fn DayPlan.change_count(self) -> Int {
  @sheets.sum(sheet => sheet.setup?.changes.size() else 0)
}

pub fn plan(book: Book) -> List<DayPlan> {
  spec scenes = book.story.scenes

  claim never panics

  // Each scene has one sheet, in its own day, and they come in filming order.
  claim result.size == book.schedule().size
  claim every index, day in result {
    day.sheets.map(sheet => sheet.scene.id) == book.schedule()[index].scenes
  }

  // Shot or not, a scene is drawn with the look that the story gives it, wherever that's filmed.
  claim every day in result {
    every sheet in day.sheets {
      sheet.scene == scenes[sheet.at] and sheet.look == looks(scenes)[sheet.at]
    }
  }

  // Only a shot scene has no setup, and the crew is left with just the others, in filming order.
  claim every day in result {
    every sheet in day.sheets { (sheet.setup is none) == book.is_shot(sheet.scene.id) }
  }

  claim every index, day in result {
    day.to_shoot().map(sheet => sheet.scene.id)
      == book.schedule()[index].scenes.filter(id => not book.is_shot(id))
  }

  // Each list runs from the setup before. A day's first starts from the bare creature.
  claim every day in result { run_from_bare(day.to_shoot()) }

  // A day's setups are counted from 1, passing over its shot scenes.
  claim every day in result { are_numbered(day.to_shoot()) }

  (all, days) = (looks(book.story.scenes), book.schedule())
  prove every index, day in days {
    every id in day.scenes { book.story.ids().has(id) }
  } by {
    schedule.has_no_strangers(days, book.story.ids(), index)
  }

  List.filled_by(days.size, day => DayPlan {
    title: days[day].title(),
    sheets: day_sheets(book, all, day, days[day].scenes),
  })
}

// All that's claimed of `between` is true of each of these sheets' lists.
pub spec fn run_from_bare(sheets: [Sheet]) -> Bool {
  every index, sheet in sheets {
    sheet.setup?.changes
      == changes.between(if index > 0 { sheets[index - 1].look } else { Look() }, sheet.look)
  }
}

spec fn are_numbered(sheets: [Sheet]) -> Bool {
  every index, sheet in sheets { sheet.setup?.number == index + 1 }
}

// Each list turns the setup before into exactly its own.
pub proof fn can_be_followed(sheets: [Sheet], index: Size, id: BlockId) {
  require run_from_bare(sheets) and index < sheets.size

  claim sheets[index].setup is some(setup)
    and setup.changes.applied_to(id, if index > 0 { sheets[index - 1].look.get(id) } else { none })
      == sheets[index].look.get(id)
}

// `all` has the story's looks, and `ids` the scenes of one shoot day.
fn day_sheets(book: Book, all: [Look], day: Size, ids: [SceneId]) -> List<Sheet> {
  proved require all.size == book.story.scenes.size and every id in ids { book.story.ids().has(id) }
  claim never panics
  claim are_sheets_of(result, ids, book, all)
  claim run_from_bare(with_setups(result)) and are_numbered(with_setups(result))

  count = ids.count(id => not book.is_shot(id))
  var sheets = List<Sheet>(), number = 0, last: Size? = none
  for place, id in ids {
    invariant are_sheets_of(sheets, ids[..place], book, all)
    invariant with_setups(sheets).last()?.at == last
    invariant number == with_setups(sheets).size and are_numbered(with_setups(sheets))
    invariant run_from_bare(with_setups(sheets))

    at = book.place_of(id)
    var setup: Setup? = none
    if not book.is_shot(id) {
      before = if last is some(it) { all[it] } else { Look() }
      previous = last.map(it => book.story.scenes[it].label())
      (number, last) = (number + 1, at)
      setup = Setup { changes: changes.between(before, all[at]), previous, number, count }
    }

    scene = book.story.scenes[at]
    sheets.push(Sheet { scene, at, slot: Slot { day, place }, look: all[at], setup })
  }

  sheets
}

spec fn with_setups(sheets: [Sheet]) -> List<Sheet> {
  sheets.filter(sheet => sheet.setup is not none)
}

// Each scene has its own sheet and look, and a setup unless it's shot.
spec fn are_sheets_of(sheets: [Sheet], ids: [SceneId], book: Book, all: [Look]) -> Bool {
  sheets.map(sheet => sheet.scene.id) == ids
    and with_setups(sheets).map(sheet => sheet.scene.id) == ids.filter(id => not book.is_shot(id))
    and every sheet in sheets {
      sheet.at < min(book.story.scenes.size, all.size)
        and sheet.scene == book.story.scenes[sheet.at]
        and identical(sheet.look, all[sheet.at])
        and (sheet.setup is none) == book.is_shot(sheet.scene.id)
    }
}

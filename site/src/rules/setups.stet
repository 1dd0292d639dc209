// All that the Sheets screen draws, so that it has nothing to look up for itself.
import ./blocks { Look }
import ./book { Book, Sheet }
import ./carry { looks }
import ./changes { ChangeList }
import ./scenes { Scene }
import ./schedule { Slot }

// A scene, at its place in the story and in the schedule. It has no `work` once it's shot.
pub data Setup { scene: Scene, at: Size, slot: Slot, look: Look, work: Work? }

// It's setup `number` of the `count` that its day has left, and follows the one named `previous`.
pub data Work { changes: ChangeList, previous: Text?, number: Int, count: Int }

// `setups` has every scene of a shoot day, and `sheets` are for those that aren't shot.
pub data DayPlan { setups: List<Setup>, sheets: List<Sheet> }

pub fn plan(book: Book) -> List<DayPlan> {
  spec scenes = book.story.scenes

  claim result.map(day => day.sheets) == book.sheets()
  claim every index, day in result {
    day.setups.map(setup => setup.scene.id) == book.schedule()[index].scenes
  }

  // Shot or not, a scene is drawn with the look that the story gives it.
  claim every day in result {
    every setup in day.setups {
      setup.scene == scenes[setup.at] and setup.look == looks(scenes)[setup.at]
    }
  }

  // Only a shot scene has no list. Any other has its own sheet's, which leads to that very look.
  claim every day in result {
    every setup in day.setups {
      match setup.work {
        none => book.is_shot(setup.scene.id)
        some(work) => day.sheets[work.number - 1]
          == Sheet { at: setup.at, look: setup.look, changes: work.changes }
      }
    }
  }

  (all, sheets, days) = (looks(book.story.scenes), book.sheets(), book.schedule())
  List.filled_by(days.size, day => DayPlan {
    setups: List.filled_by(days[day].scenes.size, setup => {
      at = book.place_of(days[day].scenes[setup])
      Setup {
        scene: book.story.scenes[at],
        at,
        slot: Slot { day, setup },
        look: all[at],
        work: work_for(book.story.scenes, at, sheets[day]),
      }
    }),
    sheets: sheets[day],
  })
}

fn work_for(scenes: [Scene], at: Size, sheets: [Sheet]) -> Work? {
  index = try sheets.find_where(sheet => sheet.at == at)
  previous = if index > 0 { scenes[sheets[index - 1].at].label() } else { none }
  Work { changes: sheets[index].changes, previous, number: index + 1, count: sheets.size }
}

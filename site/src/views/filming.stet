// The screen where the shoot days are set, beside the sheets that they give.
import extra/sortable
import ../rules/clashes
import ../rules/scenes { SceneId }
import ../rules/schedule { Slot }
import ../workshop
import ./sheet { Setup, SheetPage }

pub view Filming() {
  live sheets = workshop.book.sheets()
  live days = List.filled_by(@sheets.size, day => {
    List.filled_by(@sheets[day].size, setup => Setup {
      scene: workshop.scenes[@sheets[day][setup].at],
      sheet: @sheets[day][setup],
      slot: Slot { day, setup },
    })
  })

  live setups = @days.flatten()
  live change_count = @setups.sum(setup => setup.sheet.changes.size())
  live board = sortable.board(
    @days,
    setup => setup.scene.id,
    setup => setup.scene.label(),
    on.move: move_setup(value),
  )

  <div class="filming">
    <section class="order" aria-label="Setups">
      <h2 class="caption">"Filming order"</h2>
      <p class="total">
        <strong>{@change_count.with_noun("change", "changes")}</strong>
        " over {@setups.size.with_noun("setup", "setups")}"
      </p>
      <div class="orders">
        <button class="small" on.click={use_story_order()}>"Use story order"</button>
      </div>
      <div class="days">
        for index, day in workshop.days key index {
          <div class="day">
            <h3>"Day {index + 1} {day.title()}"</h3>
            <sortable.Column
              board={@board}
              index={index}
              label="Shoot day {index + 1}"
              class="scene-rows"
            >
              view row(setup) { <SetupButton setup={setup}/> }
            </sortable.Column>
          </div>
        }
      </div>
      <small class="keys muted wide-only">
        "By keyboard, Space lifts a scene. ↑ ↓ move it within its day, and ← → between days."
      </small>
    </section>
    <div class="sheets">
      for index, setup in @setups key setup.scene.id {
        <SheetPage
          setup={setup}
          previous={if setup.slot.setup > 0 { @setups.get(index - 1)?.scene } else { none }}
        />
      }
    </div>
  </div>
}

view SetupButton(setup: Setup) {
  scene = setup.scene

  <button
    class="plain scene-button"
    aria-label="Show the sheet for {scene.label()}"
    on.click={Window.scroll_to("sheet-{scene.id}")}
  >
    <strong>{scene.label()}</strong>
    if not clashes.flagged(setup.sheet.look).is_empty() {
      <span class="badge warning">"Clash"</span>
    }
    <small class="aside">{setup.sheet.changes.size().with_noun("change", "changes")}</small>
    <span class="title">{scene.title}</span>
  </button>
}

fn move_setup(move: sortable.Move<SceneId>) {
  from = Slot { day: move.from.list, setup: move.from.index }
  to = Slot { day: move.to.list, setup: move.to.index }
  workshop.film_in(schedule.moved(workshop.days, from, to))
}

fn use_story_order() {
  workshop.film_in(schedule.in_story_order(workshop.days, workshop.book.story.ids()))
}

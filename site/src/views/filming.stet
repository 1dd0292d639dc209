// The screen where the filming order is set, beside the sheets that it gives.
import extra/sortable { Sortable }
import ../rules/book { Sheet }
import ../rules/clashes
import ../rules/scenes { Scene, SceneId }
import ../rules/schedule { ShootDay }
import ../workshop
import ./sheet { SheetPage }

data Setup { scene: Scene, sheet: Sheet }

pub view Filming() {
  live sheets = workshop.book.sheets()
  live setups = List.filled_by(@sheets.size, index => Setup {
    scene: workshop.scenes[@sheets[index].at],
    sheet: @sheets[index],
  })

  <div class="filming">
    <section class="order" aria-label="Setups">
      <h2 class="caption">"Filming order"</h2>
      <p class="total">
        <strong>{@sheets.sum(sheet => sheet.changes.size()).with_noun("change", "changes")}</strong>
        " over {@sheets.size.with_noun("setup", "setups")}"
      </p>
      <div class="orders">
        <button class="small" on.click={film_in(workshop.book.story.ids())}>
          "Use story order"
        </button>
      </div>
      <Sortable
        items={@setups}
        id={setup => setup.scene.id}
        name={setup => setup.scene.label()}
        label="Filming order"
        class="scene-rows"
        on.move={move_setup(value)}
      >
        view row(setup) { <SetupButton setup={setup}/> }
      </Sortable>
    </section>
    <div class="sheets">
      for index, setup in @setups key setup.scene.id {
        <SheetPage
          sheet={setup.sheet}
          setup={index}
          scene={setup.scene}
          previous={@setups.get(index - 1)?.scene}
        />
      }
    </div>
  </div>
}

view SetupButton(setup: Setup) {
  scene = setup.scene

  <button
    class="plain scene-button"
    aria-label="Show the sheet for {scene.label()}"
    on.click={Window.scroll_to("sheet-{scene.id}")}
  >
    <strong>{scene.label()}</strong>
    if not clashes.flagged(setup.sheet.look).is_empty() {
      <span class="badge warning">"Clash"</span>
    }
    <small class="aside">{setup.sheet.changes.size().with_noun("change", "changes")}</small>
    <span class="title">{scene.title}</span>
  </button>
}

fn move_setup(move: sortable.Move<SceneId>) {
  var order = workshop.book.filmed_ids()
  move.apply(edit order, id => id)
  film_in(order)
}

fn film_in(scenes: [SceneId]) { workshop.film_in([ShootDay { name: "", scenes }]) }

// The scenes in story order, to open, add to and rearrange.
import icons { Icon }
import extra/sortable
import widgets/toasts
import ../hand
import ../questions
import ../rules/scenes { Scene, SceneId }
import ../workshop
import ./labels { ClashBadge }

pub view SceneList() {
  live board = sortable.board(
    [workshop.scenes],
    scene => scene.id,
    scene => scene.label(),
    on.move: move_scene(value),
  )

  task hear_lift {
    run while @board.holding is not none

    hand.begin_drag()
  }

  task keep_open_scene_in_sight {
    restart on workshop.at

    await next_draw()
    Window.scroll_into_view("scene-{workshop.scene.id}")
  }

  <section class="scene-list" aria-label="Scenes">
    <h2 class="caption">"Story order"</h2>
    <sortable.Column board={@board} index={0} label="Story order" class="scene-rows">
      view row(scene) { <SceneButton scene={scene}/> }
    </sortable.Column>
    <button on.click={add_scene()}>
      <Icon name={icons.plus}/>"Add a scene after {workshop.scene.label()}"
    </button>
  </section>
}

view SceneButton(scene: Scene) {
  at = workshop.book.story.position_of(scene.id) else return

  <button
    id="scene-{scene.id}"
    class="plain scene-button"
    aria-label="Open {scene.label()}"
    aria-current={if at == workshop.at { "true" }}
    on.click={workshop.open_scene(at)}
  >
    <strong>{scene.label()}</strong>
    <ClashBadge look={workshop.looks[at]}/>
    <small class="aside">"Day {scene.day}"</small>
    <span class="title">{scene.title}</span>
  </button>
}

fn add_scene() {
  at = workshop.at + 1
  workshop.apply_at(at, :insert(workshop.book.story.unused_scene_number()))
  workshop.open_scene(at)
  Window.focus("scene-title")
}

action move_scene(move: sortable.Move<SceneId>) {
  skip if running

  label = workshop.scenes[move.from.index].label()
  if not await questions.may_move(move.from.index, move.to.index) {
    // The list has already told a screen reader that the scene is in its new place.
    toasts.show("{label} wasn’t moved.")
    return
  }

  day = workshop.scenes[move.from.index].day
  workshop.apply_at(move.from.index, :move(move.to.index))
  moved = workshop.scenes[move.to.index]
  if moved.day != day {
    toasts.show("{moved.label()} is now on day {moved.day}, to fit its new place.")
  }
}

// The open scene's number, title and story day.
import icons { Icon }
import widgets/toasts
import ../questions
import ../rules/scenes { Day }
import ../workshop

pub view Slate() {
  live scene = workshop.scene

  <div class="slate">
    <label class="short">
      "Scene"
      <input
        maxlength="8"
        value={@scene.number}
        on.input={workshop.apply(:set_number(value), in_burst: true)}
      />
    </label>
    <label class="long">
      "What happens"
      <input
        id="scene-title"
        maxlength="80"
        value={@scene.title}
        on.input={workshop.apply(:set_title(value), in_burst: true)}
      />
    </label>
    <label class="short">
      "Story day"
      <input id="story-day" type="number" value={@scene.day} on.change={set_day(value)}/>
    </label>
    <button
      class="ghost icon"
      aria-label="Delete scene"
      data-tip="Delete scene"
      disabled={workshop.scenes.size == 1}
      on.click={delete_scene()}
    >
      <Icon name={icons.trash_2}/>
    </button>
  </div>
}

fn set_day(day: Day) {
  passed = workshop.scenes[workshop.at + 1..].count(later => later.day < day)
  workshop.try_apply_at(workshop.at, :set_day(day)) catch refusal {
    :before_day(earliest) = refusal else panic("the open scene is in the story")
    toasts.show(
      "The scene before is on day {earliest}. Move this one up the story to set it earlier.",
      kind: :warning,
    )
    return
  }

  if passed > 0 {
    toasts.show("{passed.with_noun("later scene", "later scenes")} moved to day {day} too.")
  }
}

action delete_scene() {
  skip if running

  (at, scene) = (workshop.at, copy workshop.scene)
  if not await questions.may_delete(at) { return }
  workshop.apply_at(at, :remove)
  workshop.open_scene(max(at - 1, 0))
  lost = scene.entries.size.with_noun("change", "changes")
  toasts.show("Deleted {scene.label()} and its {lost} to the creature. Undo brings it back.")
}

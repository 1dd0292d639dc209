// A block's stages, with the story days that each one covers.
import ../hand
import ../rules/blocks { BlockId, Course, Shape }
import ../rules/healing { Healing, Stage, StageDays }
import ../rules/scenes { Day }
import ../workshop
import ./art { Swatch }

pub view Stages(id: BlockId, shape: Shape, course: Course, healing: Healing, since: Day) {
  live shown = workshop.look.get(id)?.stage
  live now = @shown else Stage.last

  fn change(make_change: fn(edit Healing), in_burst: Bool = true) {
    hand.alter(
      id,
      block => if edit block.healing is some(it) { make_change(edit it) },
      in_burst: in_burst,
    )
  }

  <ol class="stages" aria-label="Stages">
    for stage in Stage.all key stage {
      is_gone = stage == :last and not healing.leaves_mark
      name: Str = if is_gone { "Gone" } else { course.name_of(stage) }
      <li aria-current={if stage == @now { "step" }} class.gone={is_gone}>
        <Swatch shape={shape} stage={stage}/>
        <span class="words">
          <b>{name}</b><small>"from day {since + healing.begins(stage)}"</small>
        </span>
        match stage {
          :first => <Days name={name} days={healing.first} on.set={change(it => it.first = value)}/>
          :second => <Days
            name={name}
            days={healing.second}
            on.set={change(it => it.second = value)}
          />
          :third => <Days name={name} days={healing.third} on.set={change(it => it.third = value)}/>
          :last => <label>
            <input
              type="checkbox"
              checked={healing.leaves_mark}
              on.change={change(it => it.leaves_mark = checked, in_burst: false)}
            />
            "Leaves a mark"
          </label>
        }
      </li>
    }
  </ol>
  if @shown != healing.stage_at(workshop.scene.day - since) {
    <p class="ahead" role="status">
      "It’s already further on than these days say, and healing never goes back. To slow it, edit it in an earlier scene."
    </p>
  }
}

// Each key is stored, since the panel may close with the focus still here. The field is tied to a
// var, so that 100 goes back to the days from before, and isn't left as 10.
view Days(name: Str, days: StageDays, on.set: StageDays) {
  var typed = days

  task follow_undo {
    restart on days

    @typed = days
  }

  <span class="days">
    <input
      type="number"
      aria-label="Days {name}"
      min="1"
      max="99"
      value={edit @typed}
      on.input={on.set(@typed)}
    />
    if days == 1 { "day" } else { "days" }
  </span>
}

// The box where the whole schedule is typed.
import widgets/dialog
import widgets/toasts
import ../rules/typed_schedule { Flaw, Mistake }
import ../screens
import ../workshop

// A click outside doesn't close it, since that would lose what's been typed.
pub view ScheduleBox(on.close) {
  live flaws = typed_schedule.flaws(workshop.scenes)

  <dialog.AlertDialog class="schedule-box" aria-label="Type a schedule" on.close={on.close()}>
    <h2>"Type a schedule"</h2>
    if @flaws.is_empty() {
      <Form on.close={on.close()}/>
    } else {
      <p>
        "To be typed, each scene needs a number of its own, with no comma or colon in it. Renumber these, or drag the scenes into their days."
      </p>
      <ul class="list flaws">
        for at, flaw in @flaws key at { <FlawedScene at={at} flaw={flaw}/> }
      </ul>
      <footer><button autofocus on.click={on.close()}>"Close"</button></footer>
    }
  </dialog.AlertDialog>
}

view Form(on.close) {
  // Until it's edited, the text follows the schedule, which another tab may change.
  var draft: Text? = none
  var mistakes = List<Mistake>()

  live text = @draft else typed_schedule.written(workshop.book)

  fn apply() {
    reading = typed_schedule.read(workshop.book, @text) catch refusal {
      @mistakes = refusal.mistakes
      Window.focus("schedule-text")
      return
    }

    workshop.film_in(reading.days)
    if not reading.left_out.is_empty() {
      scenes = reading.left_out.size.with_noun("scene was", "scenes were")
      toasts.show(
        "{scenes} left out, and went into day {reading.days.size}, “{typed_schedule.spare_day}”."
      )
    }

    on.close()
  }

  <form on.submit={apply()}>
    <label>
      "A line for each day"
      <textarea
        id="schedule-text"
        autofocus
        spellcheck="false"
        aria-invalid={not @mistakes.is_empty()}
        value={@text}
        on.input={@draft = value}
      ></textarea>
      <small>
        "Give any name and a colon, then scene numbers between commas. Scenes that you leave out go into one more day at the end."
      </small>
    </label>
    if not @mistakes.is_empty() {
      <div class="alert danger mistakes" role="alert">
        <strong>"The schedule wasn’t changed."</strong>
        <ul>
          for index, mistake in @mistakes key index { <li>{words_for(mistake)}</li> }
        </ul>
      </div>
    }
    <footer>
      <button type="button" on.click={on.close()}>"Cancel"</button>
      <button class="primary">"Apply"</button>
    </footer>
  </form>
}

fn words_for(mistake: Mistake) -> Text {
  match mistake {
    :empty_box => "The box is empty. List at least one scene."
    :no_scenes(line) => "Line {line}: this day has no scenes."
    :unknown(line, number) => "Line {line}: no scene has the number “{number}”."
    :repeated(line, number) => "Line {line}: Sc {number} is listed again."
  }
}

// Its place in the story tells a scene from one with the same number, title and day.
view FlawedScene(at: Size, flaw: Flaw) {
  scene = workshop.scenes.get(at) else return

  <li>
    <div>
      <span><b>{scene.label()}</b> " {scene.title}"</span>
      <small>"{at + 1} of {workshop.scenes.size} in the story. {reason(flaw)}"</small>
    </div>
    <button
      class="small"
      aria-label="Edit scene {at + 1} in the story"
      on.click={screens.open_on_bench(at)}
    >
      "Edit"
    </button>
  </li>
}

table reason(flaw: Flaw) -> Str {
  :blank      => "It has no number."
  :punctuated => "Its number has a comma or a colon."
  :shared     => "Its number is shared."
}

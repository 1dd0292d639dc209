// Says when an edit changes the look of a scene that's been shot.
import widgets/toasts
import ./rules/book { Book }
import ./rules/story { Story }
import ./rules/ticks
import ./rules/wording

// Each edit's notice has its full time, even if it reads like the last, so it has that edit's
// number.
data Notice { text: Text, edit_number: Int }

var notice: Notice? = none
var edit_number = 0

// `was` is the story before this change. If that carries on an edit, as a second key does, then
// `edit_began` is the story before the first, and the notice covers the whole edit so far.
pub fn tell(was: Story, now: Book, edit_began: Story?) {
  if edit_began is none { @edit_number += 1 }
  changed = ticks.shot_and_changed_since(now, edit_began else was)
  if wording.shot_notice(changed.map(at => now.story.scenes[at].label())) is some(text) {
    @notice = Notice { text, edit_number: @edit_number }
  } else if @notice?.edit_number == @edit_number {
    // This edit has come to nothing. An earlier one's notice is left to be read.
    withdraw()
  }
}

pub fn withdraw() { @notice = none }

// Only a toast with a button goes when its task is stopped.
task show_notice {
  restart on @notice

  _ = await toasts.show_with_button((@notice else return).text, "OK", kind: :warning)
  @notice = none
}

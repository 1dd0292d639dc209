// Says when an edit changes the look of a scene that's been shot.
import widgets/toasts
import ./rules/book { Book }
import ./rules/story { Story }
import ./rules/ticks
import ./rules/wording

// Typing in a field, or sliding a slider, is one edit. `was` is the story from before it began.
data Burst { was: Story, has_told: Bool }

var burst: Burst? = none
var notice: Text? = none

// How many edits have had a notice. Each has its full time, even if it reads like the last.
var edits_told = 0

pub fn tell(was: Story, now: Book, in_burst: Bool) {
  if not in_burst { end_edit() }
  so_far = copy @burst else Burst { was, has_told: false }
  changed = ticks.shot_and_changed_since(now, so_far.was).map(at => now.story.scenes[at].label())
  has_told = so_far.has_told or not changed.is_empty()

  // Until this edit has something to say, an earlier one's notice is left to be read.
  if has_told { @notice = wording.shot_notice(changed) }
  if has_told and not so_far.has_told { @edits_told += 1 }
  if in_burst { @burst = Burst { ..so_far, has_told } }
}

pub fn end_edit() { @burst = none }

// For when the book is no longer as the last edit left it.
pub fn withdraw() { (@burst, @notice) = (none, none) }

// Only a toast with a button goes when its task is stopped.
task show_notice {
  restart on @notice, @edits_told

  _ = await toasts.show_with_button(@notice else return, "OK", kind: :warning)
  @notice = none
}

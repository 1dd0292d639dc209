// The book that's open, and the scene that's on the bench. Every change is saved in the browser,
// and can be undone.
import storage
import extra/undo
import ./rules/book { Book }
import ./rules/carry
import ./rules/sample
import ./rules/saved_books { is_sound, read }
import ./rules/scenes { SceneId }
import ./rules/schedule { ShootDay }
import ./rules/story { Edit, Story, keeps_earlier }
import ./rules/ticks { keeps_ticks }
import ./shot_notice

// Undo goes back to the scene where a change was made, so that it can be seen to go.
data Snapshot { book: Book, scene_id: SceneId }

// Typing in a field, or sliding a slider, is a burst of changes. It's one step to undo, and one
// edit for the notice about shot scenes. Both end when the focus moves. A finger on a slider moves
// no focus and ends only the edit, so two slides by finger are two edits, but one step to undo.
type Burst =
  | over
  | same_step                // The burst's next change joins the last step to undo.
  | same_edit(began: Story)  // It joins that step's latest edit too, which began with this story.

// Earlier versions of the page kept the book here. It's only read, and stands in until a save.
live old_store = storage.slot("book", sample.book(), from_text: read)

// Only :unsent outlasts a crash. Undoing after another tab has saved would throw away its work.
live store = storage.slot(
  "book",
  @old_store.value,
  from_text: read,
  area: :unsent,
  on.outside_change: forget_history(),
)

var history = undo.History<Snapshot>.new(max_steps: 200)

var scene_id: SceneId = if (@store.found else @old_store.found) is some(saved) {
  saved.story.scenes[0].id
} else {
  sample.showpiece
}

var burst = Burst.over

pub live book = @store.value
pub live is_unreadable = @store.is_unreadable or (@store.found is none and @old_store.is_unreadable)
pub live can_undo = @history.can_undo()
pub live can_redo = @history.can_redo()
pub live scenes = @book.story.scenes
pub live days = @book.schedule()
pub live looks = carry.looks(@scenes)

// The open scene's place in the story.
pub live at: Size = @book.story.position_of(@scene_id) else 0
pub live scene = @scenes[@at]
pub live look = @looks[@at]

pub fn open_scene(position: Int) {
  if @scenes.get(position) is some(found) { @scene_id = found.id }
}

// Edits the open scene.
pub fn apply(change: Edit, in_burst: Bool = false) { apply_at(@at, change, in_burst: in_burst) }

pub fn apply_at(position: Size, change: Edit, in_burst: Bool = false) {
  try_apply_at(position, change, in_burst: in_burst) catch _ {
    panic("the page offered an edit that the story refuses")
  }
}

// This fails, and changes nothing, if the story refuses the edit.
pub fn try_apply_at(position: Size, change: Edit, in_burst: Bool = false) {
  claim before save(next) { keeps_earlier(@book.story, next.story, position, change) }

  // What's saved has that edit and no other, so nothing in a later scene can be lost with it.
  claim before save(next) {
    next == Book {
      ..@book,
      story: @book.story.edited(position, change),
      order: next.order,
      days: next.days,
      shot: next.shot,
    }
  }

  claim before save(next) { keeps_ticks(@book, next) }

  claim if succeeds { save called }

  // No edit is saved without being checked against the scenes that are shot.
  claim after save(next) returned _ { shot_notice.tell(was: old @book.story, now: next) called }

  was = copy @book.story
  var next = copy @book
  next.apply(position, change)
  save(next, in_burst: in_burst)
  shot_notice.tell(was, next, edit_began: join_edit(was, in_burst))
}

pub fn film_in(days: List<ShootDay>, in_burst: Bool = false) {
  claim before save(next) { next == Book { ..@book, order: next.order, days } }
  claim if days == old @book.schedule() { save never called }

  if days == @book.schedule() { return }
  var next = copy @book
  next.film_in(days)
  save(next, in_burst: in_burst)
}

pub fn tick(id: SceneId, is_shot: Bool) {
  claim before save(next) { next == Book { ..@book, shot: next.shot } }
  claim before save(next) {
    every other: SceneId {
      next.is_shot(other) == if other == id { is_shot } else { @book.is_shot(other) }
    }
  }

  claim save called

  var next = copy @book
  ticks.tick(edit next, id, is_shot)
  save(next)
}

pub fn rename(creature: Text, film: Text) {
  claim before save(next) { next == Book { ..@book, creature, film } }

  save(Book { ..@book, creature, film }, in_burst: true)
}

// Puts another book in place of the open one.
pub fn replace(other: Book) {
  shot_notice.withdraw()
  save(other)
}

fn save(next: Book, in_burst: Bool = false) {
  require is_sound(next)  // Any other book would be refused at the next visit.

  if next == @book { return }

  // The first scene stands in for one that has gone, and has to stay open if it's moved.
  @scene_id = @scene.id
  if not in_burst or @burst is :over {
    @history.record(snapshot())
    @burst = if in_burst { :same_step } else { :over }
  }

  @store.set(next)
}

// Counts a change to the story as part of the burst's edit. If that's already under way, this gives
// the story that it began with.
fn join_edit(was: Story, in_burst: Bool) -> Story? {
  match @burst {
    :same_edit(began) if in_burst => return began
    :same_step if in_burst => @burst = :same_edit(was)
    else => end_edit()
  }

  none
}

// Ends the step to undo, and the edit.
pub fn end_burst() { @burst = :over }

// Ends only the edit.
pub fn end_edit() {
  if @burst is :same_edit(_) { @burst = :same_step }
}

fn snapshot() -> Snapshot { Snapshot { book: @book, scene_id: @scene_id } }

pub fn undo() {
  var step = snapshot()
  if @history.undo(edit step) { restore(step) }
}

pub fn redo() {
  var step = snapshot()
  if @history.redo(edit step) { restore(step) }
}

fn restore(step: Snapshot) {
  @store.set(step.book)
  @scene_id = step.scene_id
  shot_notice.withdraw()
  end_burst()
}

fn forget_history() {
  @history.clear()
  end_burst()
}

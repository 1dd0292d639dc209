// Which scenes have been ticked as shot.
import ./book { Book }
import ./carry { looks }
import ./scenes { SceneId }
import ./story { Story }

pub fn tick(edit book: Book, id: SceneId, is_shot: Bool) {
  claim every other: SceneId {
    book.is_shot(other) == if other == id { is_shot } else { (old book).is_shot(other) }
  }

  // Ticking or unticking never changes the story, the schedule or any scene's look.
  claim identical(book, Book { ..old book, shot: book.shot })
  claim book.schedule() == (old book).schedule()
    and looks(book.story.scenes) == looks(old book.story.scenes)

  book.shot.retain(other => other != id)
  if is_shot { book.shot.push(id) }
}

// A tick stays with its scene, and a new scene has none.
pub spec fn keeps_ticks(was: Book, now: Book) -> Bool {
  every id in now.story.ids() {
    now.is_shot(id) == (was.story.ids().has(id) and was.is_shot(id))
  }
}

// `shot` may also have the ids of scenes that have gone.
pub fn shot_count(book: Book) -> Int {
  claim (result == book.story.scenes.size)
    == every scene in book.story.scenes { book.is_shot(scene.id) }

  book.story.scenes.count(scene => book.is_shot(scene.id))
}

// The shot scenes that don't look as they did in `was`, by their places in the book's story.
pub fn shot_and_changed_since(book: Book, was: Story) -> List<Size> {
  claim every at: Size {
    result.has(at)
      == (at < book.story.scenes.size
        and book.is_shot(book.story.scenes[at].id)
        and any then in 0..was.scenes.size {
          was.scenes[then].id == book.story.scenes[at].id
            and looks(was.scenes)[then] != looks(book.story.scenes)[at]
        })
  }

  claim every later in 1..result.size { result[later - 1] < result[later] }

  if book.shot.is_empty() { return [] }
  (before, after) = (looks(was.scenes), looks(book.story.scenes))
  var found = List<Size>()
  for at, scene in book.story.scenes {
    if book.is_shot(scene.id)
        and was.position_of(scene.id) is some(then)
        and before[then] != after[at] {
      found.push(at)
    }
  }

  found
}

import ./sample
import ./schedule { ShootDay }

fn shot_numbers(book: Book) -> Text {
  book.story.scenes.filter(scene => book.is_shot(scene.id)).map(scene => scene.number).join(" ")
}

// Sc 8 and Sc 44 are shot.
fn partly_shot() -> Book {
  var book = sample.book()
  tick(edit book, 9, true)
  tick(edit book, 2, true)
  book
}

test "a tick stays with its scene through changes to the story and the schedule" {
  var book = partly_shot()
  book.apply(8, :move(0))
  book.apply(0, :set_number("44B"))
  book.apply(1, :remove)
  book.apply(0, :insert("1"))
  book.film_in([ShootDay { name: "", scenes: book.story.ids() }])
  expect shot_numbers(book) == "44B 8" and shot_count(book) == 2
}

test "a new scene is unticked, even if it has a ticked scene's old id" {
  var book = partly_shot()
  book.apply(8, :remove)
  expect shot_count(book) == 1
  book.apply(8, :insert("45"))
  expect book.story.scenes[8].id == 9 and shot_numbers(book) == "8"
}

test "repeats and strangers among the saved ticks aren't counted, and tick no new scene" {
  var book = Book { ..sample.book(), shot: [10, 2, 2, 500, 10] }
  expect shot_count(book) == 1
  book.apply(0, :insert("1"))
  expect shot_numbers(book) == "8"
  tick(edit book, 2, false)
  expect shot_count(book) == 0
}

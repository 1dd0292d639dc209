// Reads a saved book, and brings one that an earlier page saved up to date.
import json { Json }
import ./book { Book }
import ./schedule { ShootDay }

// What a book's later versions of a block hold. `read` trims whole copies, so no open book has
// them.
pub type Format = whole_copies | changed_settings

pub Format is Json

// Reads a book from a file or from the browser's storage, where it may have been written by hand.
pub fn read(saved: Str) -> Book? {
  claim if result is some(book) { is_sound(book) }

  var book = try json.try_decode<Book>(saved)
  if book.format == :whole_copies {
    (book.story, book.format) = (book.story.trimmed(), :changed_settings)
  }

  if book.days.is_empty() { book.days = [ShootDay { name: "", scenes: book.order }] }
  if is_sound(book) { book } else { none }
}

pub fn is_sound(book: Book) -> Bool {
  book.format == :changed_settings
    and not book.days.is_empty()
    and book.story.scenes.all(scene => scene.is_sound())
}

// A sound book is never refused, and loses nothing.
pub proof fn reads_back(book: Book) {
  require is_sound(book)
  claim read(json.encode(book)) == book
}

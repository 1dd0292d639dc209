import ./blocks { Block }
import ./clashes
import ./sample
import ./versions { Version }

fn numbers(book: Book) -> Text {
  book.sheets().map(sheet => book.story.scenes[sheet.at].number).join(" ")
}

test "the sheets come in filming order" {
  expect numbers(sample.book()) == "8 44 3 26 12 17 38 33 21A"
}

test "a new scene is filmed last, even if it has a removed scene's id" {
  var book = sample.book()
  book.apply(8, :remove)
  book.apply(0, :insert("1"))
  expect numbers(book) == "8 3 26 12 17 38 33 21A 1"
}

test "a new scene is filmed last, even if a saved order has its id or leaves others out" {
  var book = sample.book()
  book.film_in([10, 9, 2])
  book.apply(0, :insert("1"))
  expect numbers(book) == "44 8 3 12 17 21A 26 33 38 1"
}

test "moving a scene in the story leaves the filming order alone" {
  var book = sample.book()
  book.apply(0, :move(5))
  expect numbers(book) == "8 44 3 26 12 17 38 33 21A"
}

test "an order with repeats, strangers and gaps still films each scene once" {
  var book = sample.book()
  book.film_in([9, 9, 500, 2])
  expect numbers(book) == "44 8 3 12 17 21A 26 33 38"
}

test "the sample has one clash, in scene 38" {
  expect looks(sample.book().story.scenes).map(look => clashes.flagged(look))
    == [[], [], [], [], [], [], [], [4, 17], []]
}

test "a book reads back as it was saved" {
  expect read(json.encode(sample.book())) == sample.book()
}

test "a book isn't read if a block has a healing that doesn't go with its shape" {
  (is_revision, is_horn) = (each(false, true), each(false, true))
  (horn, gash) = (Block(:horn, :jaw), Block(:gash, :jaw))
  block = if is_horn {
    Block { ..horn, healing: gash.healing }
  } else {
    Block { ..gash, healing: none }
  }

  var book = sample.book()
  book.apply(
    8,
    :record(1, if is_revision { :revise(Version(block)) } else { :begin(Version(block)) }),
  )
  expect read(json.encode(book)) is none
}

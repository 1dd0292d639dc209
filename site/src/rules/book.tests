import ./clashes
import ./sample
import ./sheets { plan }

fn numbers(book: Book) -> Text {
  plan(book).flat_map(day => day.to_shoot()).map(sheet => sheet.scene.number).join(" ")
}

fn day(name: Str, scenes: [SceneId]) -> ShootDay { ShootDay { name, scenes } }

test "the sheets come in filming order" {
  expect numbers(sample.book()) == "8 44 3 26 12 17 38 33 21A"
}

test "a new scene is filmed last, even if it has a removed scene's id" {
  var book = sample.book()
  book.apply(8, :remove)
  book.apply(0, :insert("1"))
  expect numbers(book) == "8 3 26 12 17 38 33 21A 1"
}

test "a new scene is filmed last, even if a saved order has its id or leaves others out" {
  var book = sample.book()
  book.film_in([day("", [10, 9, 2])])
  book.apply(0, :insert("1"))
  expect numbers(book) == "44 8 3 12 17 21A 26 33 38 1"
}

test "moving a scene in the story leaves the filming order alone" {
  var book = sample.book()
  book.apply(0, :move(5))
  expect numbers(book) == "8 44 3 26 12 17 38 33 21A"
}

test "an order with repeats, strangers and gaps still films each scene once" {
  var book = sample.book()
  book.film_in([day("", [9, 9, 500, 2])])
  expect numbers(book) == "44 8 3 12 17 21A 26 33 38"
}

test "days with repeats, strangers and gaps still film each scene once, and none is empty" {
  var book = sample.book()
  book.film_in([day("A", [9, 2]), day("B", [2, 500]), day("C", [4, 9]), day("D", [])])
  expect book.schedule() == [day("A", [9, 2]), day("C", [4, 1, 3, 5, 6, 7, 8])]
}

test "a new scene joins the last day, a moved one keeps its day, and a day that's emptied goes" {
  var book = sample.book()
  book.film_in([day("A", [9, 2]), day("B", [1]), day("C", [3, 4, 5, 6, 7, 8])])
  book.apply(0, :insert("1"))
  book.apply(9, :move(2))
  book.apply(1, :remove)
  expect book.schedule() == [day("A", [9, 2]), day("C", [3, 4, 5, 6, 7, 8, 10])]
  expect book.order == [9, 2, 3, 4, 5, 6, 7, 8, 10]
}

test "the sample has one clash, in scene 38" {
  expect looks(sample.book().story.scenes).map(look => clashes.flagged(look))
    == [[], [], [], [], [], [], [], [4, 17], []]
}

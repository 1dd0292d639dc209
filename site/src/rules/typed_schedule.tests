import random
import ./sample

fn day(name: Str, scenes: [SceneId]) -> ShootDay { ShootDay { name, scenes } }

fn mistakes_in(typed: Str) -> List<Mistake> {
  _ = read(sample.book(), typed) catch refusal { return refusal.mistakes }
  []
}

// The sample, with these numbers for its first scenes.
fn renumbered(numbers: [Text]) -> Book {
  var book = sample.book()
  for at, number in numbers { book.apply(at, :set_number(number)) }
  book
}

expect written(sample.book()) == "Forest: 8, 44, 3\nStudio: 26, 12, 17\nHigh country: 38, 33, 21A"

test "the last colon ends the name, and what's left out goes last in its present order" {
  expect read(sample.book(), "Mon 6:30 call: 21a , 17\n\n3, 8,") == Reading {
    days: [
      day("Mon 6:30 call", [5, 4]),
      day("", [1, 2]),
      day("Not yet scheduled", [9, 6, 3, 8, 7]),
    ],
    left_out: [9, 6, 3, 8, 7],
  }
}

test "pasted spaces and line endings are ignored, and a full schedule has no spare day" {
  typed =
    "\u{feff} Pit, 2nd unit\u{a0}:\t,3,,\u{a0}8\u{200b}\r\n\u{3000}\r\n:12,17,21A,26,33,38,44\n"
  expect read(sample.book(), typed).days
    == [day("Pit, 2nd unit", [1, 2]), day("", [3, 4, 5, 6, 7, 8, 9])]
}

test "every mistake is named with its line" {
  expect mistakes_in("A: 8, 99\nB: 3, 8\nC:")
    == [:unknown(1, "99"), :repeated(2, "8"), :no_scenes(3)]
  expect mistakes_in("\n21A, 21a, 21A\n\n,\nForest\n3 8") == [
    :repeated(2, "21a"),
    :repeated(2, "21A"),
    :no_scenes(4),
    :unknown(5, "Forest"),
    :unknown(6, "3 8"),
  ]
  expect mistakes_in("") == [:empty_box] and mistakes_in(" \n\u{a0}\n") == [:empty_box]
}

test "a number can't be typed if it's blank, shared in any case, or has a comma or a colon" {
  expect flaws(sample.book().story.scenes).is_empty()
  book = renumbered(["", "\u{200b} ", " 21a", "1,2", "21A", "6:30", "É1", "e\u{301}1", "4 4"])
  expect flaws(book.story.scenes).map((at, flaw) => "{at} {flaw.name}").join(", ")
    == "0 blank, 1 blank, 2 shared, 3 punctuated, 4 shared, 5 punctuated, 6 shared, 7 shared"
}

test "any schedule's lines read back, whatever its names and numbers" (
  seed: u32,
  names: List<Text>,
  numbers: List<Text>,
) {
  var rng = random.new(seed), book = sample.book()
  for at, number in numbers.first_items(9) {
    var next = copy book
    next.apply(at, :set_number(number))
    if flaws(next.story.scenes).is_empty() { book = next }
  }

  var ids = book.story.ids()
  rng.shuffle(edit ids)
  choices = names + ["", " ", "6:30:", ":", "3, 8", " Two  words ", "Two\nlines", spare_day]
  book.film_in(ids.chunks(1 + rng.below(9)).map(it => day(choices[rng.below(choices.size)], it)))
  expect read(book, written(book)).days == book.days

  // One more blank line has them read in earnest.
  expect read(book, written(book) + "\n").days == book.days.map(it => day(it.title(), it.scenes))
}

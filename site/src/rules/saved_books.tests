import ./blocks { Block }
import ./sample
import ./scenes { SceneId }
import ./ticks { shot_count }
import ./versions { Version }

test "a book reads back as it was saved" {
  expect read(json.encode(sample.book())) == sample.book()
  partly_shot = Book { ..sample.book(), shot: [9, 2] }
  expect read(json.encode(partly_shot)) == partly_shot
}

test "a book isn't read if a block has a healing that doesn't go with its shape" {
  (is_revision, is_horn) = (each(false, true), each(false, true))
  (horn, gash) = (Block(:horn, :jaw), Block(:gash, :jaw))
  block = if is_horn {
    Block { ..horn, healing: gash.healing }
  } else {
    Block { ..gash, healing: none }
  }

  var book = sample.book()
  book.apply(
    8,
    :record(1, if is_revision { :revise(Version(block)) } else { :begin(Version(block)) }),
  )
  expect read(json.encode(book)) is none
}

fn one_day(scenes: [SceneId]) -> List<ShootDay> { [ShootDay { name: "", scenes }] }

// The sample, as the page saved it before there were days.
const no_days: Str = embed "golden/no_days.json"

test "a book from before there were days opens as one unnamed day, whatever its order holds" {
  expect read(no_days)?.schedule() == one_day([2, 9, 1, 6, 3, 4, 8, 7, 5])
  expect read(no_days.replace("[2,9,1,6,3,4,8,7,5]", "[9,9,500,2]"))?.schedule()
    == one_day([9, 2, 1, 3, 4, 5, 6, 7, 8])
}

// The sample, as the page saved it before there were ticks.
const no_ticks: Str = embed "golden/no_ticks.json"

test "a book from before there were ticks opens with none" {
  expect read(no_ticks) == sample.book() and shot_count(sample.book()) == 0
}

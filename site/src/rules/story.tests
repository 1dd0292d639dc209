import ./blocks { Block }
import ./versions { Version }

fn story_on(days: [Day]) -> Story {
  var story = Story()
  for at, day in days {
    if at > 0 { story.apply(at, :insert("{at + 1}")) }
    story.apply(at, :set_day(day))
  }

  story
}

fn outline(story: Story) -> Text {
  story.scenes.map(scene => "{scene.number}@{scene.day}").join(" ")
}

test "a later day takes along only the scenes that it would pass" {
  var story = story_on([1, 2, 3, 9])
  story.apply(1, :set_day(5))
  expect outline(story) == "1@1 2@5 3@5 4@9"
}

test "a day before the previous scene's is refused" {
  var story = story_on([3, 4])
  expect story.apply(1, :set_day(2)) fails :before_day(3)
  story.apply(1, :set_day(3))
  expect outline(story) == "1@3 2@3"
}

test "a scene that moves takes the nearest day that fits" {
  var story = story_on([1, 2, 5, 9])
  story.apply(0, :move(2))
  expect outline(story) == "2@2 3@5 1@5 4@9"
  story.apply(3, :move(0))
  expect outline(story) == "4@2 2@2 3@5 1@5"
  expect story.apply(0, :move(4)) fails :no_such_scene
}

test "a new scene is on the day of the one before, with the next number" {
  var story = story_on([2, 7])
  story.apply(0, :set_number("12A"))
  story.apply(1, :insert(story.unused_scene_number()))
  expect outline(story) == "12A@2 13@2 2@7"
}

test "the last scene can't be removed" {
  var story = story_on([1, 2])
  story.apply(0, :remove)
  expect story.apply(0, :remove) fails :only_scene
  expect outline(story) == "2@2"
}

test "reverting clears one scene's entry, and erasing clears the later ones too" {
  var story = story_on([1, 1, 1, 1])
  for at in 0..4 {
    story.apply(at, :record(7, :begin(Version(Block(:horn, :skull)))))
  }

  story.apply(0, :revert(7))
  story.apply(2, :erase(7))
  expect story.scenes.map(scene => scene.entries.size) == [0, 1, 0, 0]
  expect story.unused_block_id() == 8
}

test "a saved story that breaks the rules isn't read" {
  saved = json.encode(story_on([1, 5]))
  expect json.try_decode<Story>(saved) == story_on([1, 5])
  expect json.try_decode<Story>(saved.replace(`"day":1`, `"day":6`)) is none
  expect json.try_decode<Story>(saved.replace(`"id":2`, `"id":1`)) is none
  expect json.try_decode<Story>(`{"scenes":[]}`) is none
}

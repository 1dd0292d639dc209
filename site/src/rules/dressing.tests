import ./sample
import ./scenes { Entry }

test "a block's standing says where it began and where it next changes" {
  scenes = sample.book().story.scenes
  shackle = standing(scenes, 4, 8) else panic("the shackle is on in scene 21A")
  expect (shackle.origin, shackle.began, shackle.next_change) == (:carried, 2, some(6))
  expect standing(scenes, 2, 8)?.origin == some(:new)
  expect standing(scenes, 1, 8) is none and standing(scenes, 6, 8) is none
}

test "what has been shed is listed until it's put back on" {
  var story = sample.book().story
  expect shed_by(story.scenes, 4).map(((id, shed)) => (id, shed.at)) == [(2, 3), (6, 4), (7, 4)]
  for (id, shed) in shed_by(story.scenes, 4) { story.apply(4, restoration(4, id, shed)) }
  expect shed_by(story.scenes, 4).is_empty()
  expect [2, 6].map(id => standing(story.scenes, 4, id)?.origin) == [some(:new), some(:carried)]
}

test "an alteration shows from its own scene, and keeps the healing's day" (
  block: Block,
  at: Size,
) {
  var story = sample.book().story
  position = 1 + at % 8
  story.apply(position, alteration(story.scenes, position, 5, block))
  expect worn_after(story.scenes[..position + 1]).get(5) == Worn { block, since: 1 }
}

// A few places and blocks, so that the edits meet one another.
type Place = Int where 0 <= it <= 8
type Few = Int where 4 <= it <= 7
type Step = enter(Place, Few, Entry) | move(Place, Place) | cut(Place)

test "after any edits, a block that has been on is either on or shed, and never both" (
  steps: List<Step>,
) {
  var story = sample.book().story
  for step in steps {
    (at, change): (Place, Edit) = match step {
      :enter(place, id, entry) => (place, :record(id, entry))
      :move(from, to) => (from, :move(to))
      :cut(place) => (place, :remove)
    }

    story.apply(at, change) catch _ { continue }
  }

  for at in 0..story.scenes.size {
    for id in 4..=7 {
      has_begun = story.scenes[..at + 1].any(scene => scene.entries.get(id) is some(:begin(_)))
      is_on = standing(story.scenes, at, id) is not none
      expect shed_by(story.scenes, at).any(((shed, _)) => shed == id) == (has_begun and not is_on)
    }
  }
}

import ./sample

test "a block's standing says where it began and where it next changes" {
  scenes = sample.book().story.scenes
  shackle = standing(scenes, 4, 8) else panic("the shackle is on in scene 21A")
  expect (shackle.origin, shackle.began, shackle.next_change) == (:carried, 2, some(6))
  expect standing(scenes, 2, 8)?.origin == some(:new)
  expect standing(scenes, 1, 8) is none and standing(scenes, 6, 8) is none
}

test "what has been shed is listed until it's put back on" {
  var story = sample.book().story
  expect shed_by(story.scenes, 4).map(((id, shed)) => (id, shed.at)) == [(2, 3), (6, 4), (7, 4)]
  for (id, shed) in shed_by(story.scenes, 4) { story.apply(4, restoration(4, id, shed)) }
  expect shed_by(story.scenes, 4).is_empty()
  expect [2, 6].map(id => standing(story.scenes, 4, id)?.origin) == [some(:new), some(:carried)]
}

test "an alteration shows from its own scene, and keeps the healing's day" (
  block: Block,
  at: Size,
) {
  var story = sample.book().story
  position = 1 + at % 8
  story.apply(position, alteration(story.scenes, position, 5, block))
  expect worn_after(story.scenes[..position + 1]).get(5) == Worn { block, since: 1 }
}

import random
import ./blocks { Design }
import ./healing { Healing }
import ./reach
import ./sample
import ./scenes { Entry }
import ./spots { Spot }

test "a block's standing says where it began, and its parting where it comes off" {
  scenes = sample.book().story.scenes
  shackle = standing(scenes, 4, 8) else panic("the shackle is on in scene 21A")
  expect (shackle.origin, shackle.began) == (:carried, 2)
  expect reach.parting(scenes, 4, 8) == reach.Parting { at: 6, is_put_back: false }
  expect standing(scenes, 2, 8)?.origin == some(:new)
  expect standing(scenes, 1, 8) is none and standing(scenes, 6, 8) is none
}

test "what has been shed is listed until it's put back on" {
  var story = sample.book().story
  expect shed_by(story.scenes, 4).map(((id, shed)) => (id, shed.at)) == [(2, 3), (6, 4), (7, 4)]
  for (id, shed) in shed_by(story.scenes, 4) { story.apply(4, restoration(4, id, shed)) }
  expect shed_by(story.scenes, 4).is_empty()
  expect [2, 6].map(id => standing(story.scenes, 4, id)?.origin) == [some(:new), some(:carried)]
}

test "an alteration shows from its own scene, and keeps the healing's day" (
  block: Block,
  at: Size,
) {
  var story = sample.book().story
  position = 1 + at % 8
  story.apply(position, alteration(story.scenes, position, 5, block))
  expect carry.worn_after(story.scenes[..position + 1]).get(5) == Worn { block, since: 1 }
}

// A few places and blocks, so that the edits meet one another.
type Place = Int where 0 <= it <= 8
type Few = Int where 4 <= it <= 7
type Step = enter(Place, Few, Entry) | move(Place, Place) | cut(Place)

test "after any edits, a block that has been on is either on or shed, and never both" (
  steps: List<Step>,
) {
  var story = sample.book().story
  for step in steps {
    (at, change): (Place, Edit) = match step {
      :enter(place, id, entry) => (place, :record(id, entry))
      :move(from, to) => (from, :move(to))
      :cut(place) => (place, :remove)
    }

    story.apply(at, change) catch _ { continue }
  }

  for at in 0..story.scenes.size {
    for id in 4..=7 {
      has_begun = story.scenes[..at + 1].any(scene => scene.entries.get(id) is some(:begin(_)))
      is_on = standing(story.scenes, at, id) is not none
      expect shed_by(story.scenes, at).any(((shed, _)) => shed == id) == (has_begun and not is_on)
    }
  }
}

// The sample's gash, with one of three values for each of its ten settings. 0 is the sample's own.
fn gash(choices: [Int]) -> Block {
  Block {
    design: Design {
      shape: :gash,
      name: ["Stake gash", "Cut", ""][choices[0]],
      spot: [Spot.left_thigh, :right_thigh, :belly][choices[1]],
      claims_spot: choices[2] == 0,
      size: 100 + 10 * choices[3],
      turn: 30 + 15 * choices[4],
      detail: ["Silicone, mould G4", "Mould G5", ""][choices[5]],
    },
    healing: Healing {
      first: 1 + choices[6],
      second: 2 + choices[7],
      third: 7 + choices[8],
      leaves_mark: choices[9] == 0,
    },
  }
}

// A slow model of what was done to the gash in one scene. `start` is how it begins there if no
// earlier scene has it, and `changed` has a choice for each setting that was changed there.
data Done { start: List<Int>? = none, changed: Map<Int, Int> = Map(), is_off: Bool = false }

// How the gash last was in these scenes, and whether it's still on.
fn modeled(scenes: [Done]) -> (List<Int>?, Bool) {
  var last: List<Int>? = none, is_on = false
  for done in scenes {
    if done.is_off { is_on = false }
    if done.start is some(start) { (last, is_on) = (last else start, true) }
    if is_on and edit last is some(choices) {
      for setting, choice in done.changed { choices[setting] = choice }
    }
  }

  (last, is_on)
}

// Does something at random to the gash or its scenes, as the page would, and to the model too.
fn take_step(edit rng: random.Rng, edit story: Story, edit model: List<Done>) {
  at = rng.below(model.size)
  (last, is_on) = modeled(model[..at + 1])
  var choices = last else return
  it = standing(story.scenes, at, 5) else {
    (_, shed) = shed_by(story.scenes, at).first_where(((id, _)) => id == 5) else panic("it's off")
    story.apply(at, restoration(at, 5, shed))
    model[at] = if shed.at == at { Done {} } else { Done { start: choices } }
    return
  }

  expect is_on
  match rng.below(20) {
    0 if it.origin is :carried | :altered => {
      story.apply(at, renewal(5, it))
      model[at].start = choices
    }
    1 if it.origin != :new => {
      story.apply(at, :record(5, :end))
      model[at] = Done { is_off: true }
    }
    2 if it.origin != :new => {
      story.apply(at, :revert(5))
      model[at] = Done {}
    }
    3 => {
      to = rng.below(model.size)
      story.apply(at, :move(to))
      model.insert(to, model.remove(at))
    }
    4 if model.size > 6 => {
      story.apply(at, :remove)
      _ = model.remove(at)
    }
    else => {
      setting = rng.below(10)
      choice = rng.below(if setting is 2 | 9 { 2 } else { 3 })
      if choices[setting] != choice {
        if modeled(model[..at]).0 is some(before) and before[setting] == choice {
          _ = model[at].changed.swap_remove(setting)
        } else {
          model[at].changed[setting] = choice
        }

        if edit model[at].start is some(start) { start[setting] = choice }
      }

      choices[setting] = choice
      story.apply(at, alteration(story.scenes, at, 5, gash(choices)))
    }
  }
}

test "whatever is done to a block, each setting runs on until a later scene changes that one" (
  seed: u32,
) {
  var rng = random.new(seed), story = sample.book().story, model = List.filled(9, Done {})

  // The scene that a block is placed in sets all of its settings.
  model[1] = Done {
    start: List.filled(10, 0),
    changed: Map.of(List.filled_by(10, n => n), n => (n, 0)),
  }

  for _ in 0..80 {
    take_step(edit rng, edit story, edit model)
    for at in 0..model.size {
      (last, is_on) = modeled(model[..at + 1])
      expect carry.worn_after(story.scenes[..at + 1]).get(5)?.block
        == if is_on { last.map(choices => gash(choices)) } else { none }
    }
  }
}

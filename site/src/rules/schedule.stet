// The filming order, divided into shoot days.
import json { Json }
import ./scenes { SceneId }
import ./tidy

// The name is kept as it was typed, and may be empty.
pub data ShootDay { name: Text, scenes: List<SceneId> }

pub ShootDay is Json

// The name as it's printed.
pub fn ShootDay.title(self) -> Text { tidy.line(@name) }

// Every day's scenes, in filming order.
pub fn filmed(days: [ShootDay]) -> List<SceneId> { days.flat_map(day => day.scenes) }

// Each of these scenes is filmed exactly once, in one day, and no day is empty.
pub spec fn covers(days: [ShootDay], ids: [SceneId]) -> Bool {
  is_permutation(filmed(days), ids) and every day in days { day.scenes.size > 0 }
}

// Drops strangers, repeats and empty days, and films any scenes that are missing last.
pub fn fitted(days: [ShootDay], ids: [SceneId]) -> List<ShootDay> {
  claim never panics
  claim covers(result, ids)
  claim if covers(days, ids) { result == days }

  var left = ids.list(), found = List<ShootDay>()
  for day in days {
    var scenes = List<SceneId>()
    for id in day.scenes {
      if left.find(id) is some(at) { scenes.push(left.remove(at)) }
    }

    if not scenes.is_empty() { found.push(ShootDay { name: day.name, scenes }) }
  }

  if left.is_empty() { found } else { ending_with(found, left) }
}

// The scenes go last in the last day.
pub fn ending_with(days: [ShootDay], scenes: [SceneId]) -> List<ShootDay> {
  claim filmed(result) == filmed(days) + scenes

  last = days.last() else return [ShootDay { name: "", scenes }]
  days[..days.size - 1] + [ShootDay { ..last, scenes: last.scenes + scenes }]
}

// The other scenes stay in their days, and a day that's left empty goes.
pub fn without(days: [ShootDay], id: SceneId) -> List<ShootDay> {
  claim filmed(result) == filmed(days).filter(other => other != id)

  busy(days.map(day => ShootDay { ..day, scenes: day.scenes.filter(other => other != id) }))
}

fn busy(days: [ShootDay]) -> List<ShootDay> {
  claim filmed(result) == filmed(days)

  days.filter(day => not day.scenes.is_empty())
}

// A day, and how many other scenes come first in it.
pub data Slot { day: Size, setup: Size }

// Moves a scene to any place in any day. A day that's left empty goes.
pub fn moved(days: [ShootDay], from: Slot, to: Slot) -> List<ShootDay> {
  claim if covers(days, filmed(days)) { covers(result, filmed(days)) }

  var next = days.list()
  id = next[from.day].scenes.remove(from.setup)
  next[to.day].scenes.insert(to.setup, id)
  busy(next)
}

pub fn named(days: [ShootDay], day: Size, name: Str) -> List<ShootDay> {
  require day < days.size
  claim if covers(days, filmed(days)) { covers(result, filmed(days)) }

  days[..day] + [ShootDay { ..days[day], name }] + days[day + 1..]
}

// Starts a new day, with no name, at a scene that isn't first in its own.
pub fn split(days: [ShootDay], at: Slot) -> List<ShootDay> {
  require at.day < days.size and 0 < at.setup < days[at.day].scenes.size
  claim filmed(result) == filmed(days)
  claim if covers(days, filmed(days)) { covers(result, filmed(days)) }

  whole = days[at.day]
  first = ShootDay { ..whole, scenes: whole.scenes[..at.setup] }
  second = ShootDay { name: "", scenes: whole.scenes[at.setup..] }
  days[..at.day] + [first, second] + days[at.day + 1..]
}

// Joins a day to the one before, whose name stays.
pub fn joined(days: [ShootDay], day: Size) -> List<ShootDay> {
  require 0 < day < days.size
  claim filmed(result) == filmed(days)
  claim if covers(days, filmed(days)) { covers(result, filmed(days)) }

  ending_with(days[..day], days[day].scenes) + days[day + 1..]
}

// Sorts within each day. `ids` has the story's scenes, in its order.
pub fn in_story_order(days: [ShootDay], ids: [SceneId]) -> List<ShootDay> {
  claim result.size == days.size
  claim every at, day in result {
    day.name == days[at].name
      and is_permutation(day.scenes, days[at].scenes)
      and every i in 1..day.scenes.size { rank(ids, day.scenes[i - 1]) <= rank(ids, day.scenes[i]) }
  }

  claim if covers(days, ids) { covers(result, ids) }

  days.map(day => ShootDay { ..day, scenes: day.scenes.sorted_by(id => rank(ids, id)) })
}

fn rank(ids: [SceneId], id: SceneId) -> Int { ids.find(id) else ids.size }

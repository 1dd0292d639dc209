// The filming order, divided into shoot days.
import json { Json }
import ./scenes { SceneId }
import ./tidy

// The name is kept as it was typed, and may be empty.
pub data ShootDay { name: Text, scenes: List<SceneId> }

pub ShootDay is Json

// The name as it's printed.
pub fn ShootDay.title(self) -> Text { tidy.line(@name) }

// Every day's scenes, in filming order.
pub spec fn filmed(days: [ShootDay]) -> List<SceneId> { days.flat_map(day => day.scenes) }

// Each of these scenes is filmed exactly once, in one day, and no day is empty.
pub spec fn covers(days: [ShootDay], ids: [SceneId]) -> Bool {
  is_permutation(filmed(days), ids) and are_busy(days)
}

pub spec fn are_busy(days: [ShootDay]) -> Bool {
  every day in days { day.scenes.size > 0 }
}

// Drops strangers, repeats and empty days, and films any scenes that are missing last.
pub fn fitted(days: [ShootDay], ids: [SceneId]) -> List<ShootDay> {
  claim never panics
  claim covers(result, ids)
  claim if covers(days, ids) { result == days }

  var left = ids.list(), found = List<ShootDay>()
  for index, day in days {
    invariant is_permutation(filmed(found) + left, ids)
    invariant are_busy(found)
    invariant if covers(days, ids) { found == days[..index] }

    proof filmed_around(days, index)
    var scenes = List<SceneId>()
    for place, id in day.scenes {
      invariant is_permutation(filmed(found) + scenes + left, ids)
      invariant if covers(days, ids) { scenes == day.scenes[..place] }

      prove if covers(days, ids) { left.has(id) } by {
        permutation_count_of(filmed(days), ids, id)
        permutation_count_of(filmed(found) + scenes + left, ids, id)
        prove day.scenes == scenes + [id] + day.scenes[place + 1..]
        prove left.count_of(id) > 0
      }

      if left.find(id) is some(at) { scenes.push(left.remove(at)) }
    }

    if not scenes.is_empty() { found.push(ShootDay { name: day.name, scenes }) }
  }

  if left.is_empty() { found } else { ending_with(found, left) }
}

// A day has only the scenes that the schedule covers.
pub proof fn has_no_strangers(days: [ShootDay], ids: [SceneId], at: Size) {
  require covers(days, ids) and at < days.size
  claim every id in days[at].scenes { ids.has(id) }
}

proof fn filmed_around(days: [ShootDay], at: Size) {
  require at < days.size
  claim filmed(days) == filmed(days[..at]) + days[at].scenes + filmed(days[at + 1..])
}

// The scenes go last in the last day.
pub fn ending_with(days: [ShootDay], scenes: [SceneId]) -> List<ShootDay> {
  claim filmed(result) == filmed(days) + scenes
  claim if scenes.size > 0 and are_busy(days) { are_busy(result) }
  claim if days.size > 0 {
    result.size == days.size and every at, day in days {
      result[at].name == day.name
        and result[at].scenes == if at + 1 < days.size { day.scenes } else { day.scenes + scenes }
    }
  }

  last = days.last() else return [ShootDay { name: "", scenes }]
  days[..days.size - 1] + [ShootDay { ..last, scenes: last.scenes + scenes }]
}

// The other scenes stay in their days, and a day that's left empty goes.
pub fn without(days: [ShootDay], id: SceneId) -> List<ShootDay> {
  claim filmed(result) == filmed(days).filter(other => other != id) and are_busy(result)
  claim every day in result {
    any was in days {
      day.name == was.name and day.scenes == was.scenes.filter(other => other != id)
    }
  }

  proof drops_from_each(days, id)
  busy(days.map(day => day.without(id)))
}

fn ShootDay.without(self, id: SceneId) -> ShootDay {
  ShootDay { ..self, scenes: @scenes.filter(other => other != id) }
}

proof fn drops_from_each(days: [ShootDay], id: SceneId) {
  claim filmed(days.map(day => day.without(id))) == filmed(days).filter(other => other != id)

  if days.size > 0 {
    spec last = days.size - 1
    drops_from_each(days[..last], id)
  }
}

fn busy(days: [ShootDay]) -> List<ShootDay> {
  claim filmed(result) == filmed(days) and are_busy(result)

  proof filter_flat_map(days, day => not day.scenes.is_empty(), day => day.scenes)
  days.filter(day => not day.scenes.is_empty())
}

// A day, and how many other scenes come first in it.
pub data Slot { day: Size, place: Size }

// Moves a scene to any place in any day. A day that's left empty goes.
pub fn moved(days: [ShootDay], from: Slot, to: Slot) -> List<ShootDay> {
  claim if covers(days, filmed(days)) { covers(result, filmed(days)) }

  var next = days.list()
  id = next[from.day].scenes.remove(from.place)
  spec lifted = next
  next[to.day].scenes.insert(to.place, id)
  prove is_permutation(filmed(lifted) + [id], filmed(days)) by {
    filmed_around(days, from.day)
    filmed_around(lifted, from.day)
    prove lifted[..from.day] == days[..from.day] and lifted[from.day + 1..] == days[from.day + 1..]
  }

  prove is_permutation(filmed(next), filmed(lifted) + [id]) by {
    filmed_around(lifted, to.day)
    filmed_around(next, to.day)
    prove next[..to.day] == lifted[..to.day] and next[to.day + 1..] == lifted[to.day + 1..]
  }

  busy(next)
}

pub fn named(days: [ShootDay], day: Size, name: Str) -> List<ShootDay> {
  require day < days.size
  claim if covers(days, filmed(days)) { covers(result, filmed(days)) }

  days[..day] + [ShootDay { ..days[day], name }] + days[day + 1..]
}

// Starts a new day, with no name, at a scene that isn't first in its own.
pub fn split(days: [ShootDay], at: Slot) -> List<ShootDay> {
  require at.day < days.size and 0 < at.place < days[at.day].scenes.size
  claim filmed(result) == filmed(days)
  claim if covers(days, filmed(days)) { covers(result, filmed(days)) }

  whole = days[at.day]
  first = ShootDay { ..whole, scenes: whole.scenes[..at.place] }
  second = ShootDay { name: "", scenes: whole.scenes[at.place..] }
  days[..at.day] + [first, second] + days[at.day + 1..]
}

// Joins a day to the one before, whose name stays.
pub fn joined(days: [ShootDay], day: Size) -> List<ShootDay> {
  require 0 < day < days.size
  claim filmed(result) == filmed(days)
  claim if covers(days, filmed(days)) { covers(result, filmed(days)) }

  ending_with(days[..day], days[day].scenes) + days[day + 1..]
}

// Sorts within each day. `ids` has the story's scenes, in its order.
pub fn in_story_order(days: [ShootDay], ids: [SceneId]) -> List<ShootDay> {
  claim result.size == days.size
  claim every at, day in result {
    day.name == days[at].name
      and is_permutation(day.scenes, days[at].scenes)
      and every i in 1..day.scenes.size { rank(ids, day.scenes[i - 1]) <= rank(ids, day.scenes[i]) }
  }

  claim if covers(days, ids) { covers(result, ids) }

  sorted = days.map(day => ShootDay { ..day, scenes: day.scenes.sorted_by(id => rank(ids, id)) })
  proof permutation_flat_map(sorted, days, day => day.scenes)
  sorted
}

fn rank(ids: [SceneId], id: SceneId) -> Int { ids.find(id) else ids.size }

// The filming order, divided into shoot days.
import json { Json }
import ./scenes { SceneId }

// The name is kept as it was typed, and may be empty.
pub data ShootDay { name: Text, scenes: List<SceneId> }

pub ShootDay is Json

// Every day's scenes, in filming order.
pub fn filmed(days: [ShootDay]) -> List<SceneId> { days.flat_map(day => day.scenes) }

// Each of these scenes is filmed exactly once, in one day, and no day is empty.
pub spec fn covers(days: [ShootDay], ids: [SceneId]) -> Bool {
  is_permutation(filmed(days), ids) and every day in days { day.scenes.size > 0 }
}

// Drops strangers, repeats and empty days, and films any scenes that are missing last.
pub fn fitted(days: [ShootDay], ids: [SceneId]) -> List<ShootDay> {
  claim never panics
  claim covers(result, ids)
  claim if covers(days, ids) { result == days }

  var left = ids.list(), found = List<ShootDay>()
  for day in days {
    var scenes = List<SceneId>()
    for id in day.scenes {
      if left.find(id) is some(at) { scenes.push(left.remove(at)) }
    }

    if not scenes.is_empty() { found.push(ShootDay { name: day.name, scenes }) }
  }

  if left.is_empty() { found } else { ending_with(found, left) }
}

// The scenes go last in the last day.
pub fn ending_with(days: [ShootDay], scenes: [SceneId]) -> List<ShootDay> {
  claim filmed(result) == filmed(days) + scenes

  last = days.last() else return [ShootDay { name: "", scenes }]
  days[..days.size - 1] + [ShootDay { ..last, scenes: last.scenes + scenes }]
}

// The other scenes stay in their days, and a day that's left empty goes.
pub fn without(days: [ShootDay], id: SceneId) -> List<ShootDay> {
  claim filmed(result) == filmed(days).filter(other => other != id)

  days
    .map(day => ShootDay { ..day, scenes: day.scenes.filter(other => other != id) })
    .filter(day => not day.scenes.is_empty())
}

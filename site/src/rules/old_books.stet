// Brings up to date the books that were saved when each version of a block was a whole copy of it.
import ./blocks { Block, BlockId }
import ./carry { Track, seen_in, track_by }
import ./scenes { Entry, Scene }
import ./versions { Version }

// Each later version is left with just the settings in which it differs from how the block last
// was.
pub fn trimmed(scenes: [Scene]) -> List<Scene> {
  claim never panics
  claim result.size == scenes.size
  claim every at in 0..scenes.size { is_trimmed(result[at], scenes, at) }

  var tracks = Map<BlockId, Track>(), found = List<Scene>()
  for at, scene in scenes {
    invariant every id: BlockId { tracks.get(id) == track_by(scenes[..at], id) }
    invariant found.size == at and every done in 0..at { is_trimmed(found[done], scenes, done) }

    next = Scene { ..scene, entries: trimmed_entries(scene, tracks) }
    prove is_trimmed(next, scenes, at)
    found.push(next)
    carry.advance(edit tracks, scene)
  }

  found
}

spec fn is_trimmed(scene: Scene, scenes: [Scene], at: Size) -> Bool {
  at < scenes.size
    and scene == Scene { ..scenes[at], entries: scene.entries }
    and every id: BlockId {
      scene.entries.get(id) == trim(scenes[at].entries.get(id), track_by(scenes[..at], id)?.block)
    }
}

fn trimmed_entries(scene: Scene, tracks: Map<BlockId, Track>) -> Map<BlockId, Entry> {
  claim every id: BlockId {
    result.get(id) == trim(scene.entries.get(id), tracks.get(id)?.block)
  }

  var entries = Map<BlockId, Entry>()
  for id, entry in scene.entries {
    invariant every it: BlockId {
      entries.get(it)
        == if _rest.has(it) { none } else { trim(scene.entries.get(it), tracks.get(it)?.block) }
    }

    if trim(entry, tracks.get(id)?.block) is some(it) { entries[id] = it }
  }

  entries
}

fn trim(entry: read Entry?, last: Block?) -> Entry? {
  match try entry {
    :begin(version) => :begin(Version(version.over(last), last: last))
    :revise(version) if version.over(last) == last => none
    :revise(version) => :revise(Version(version.over(last), last: last))
    :end => :end
  }
}

// An old book opens with every look as it was.
pub proof fn keeps_every_look(was: [Scene], now: [Scene], count: Size, id: BlockId) {
  require count <= was.size == now.size
  require every at in 0..was.size { is_trimmed(now[at], was, at) }

  claim track_by(now[..count], id) == track_by(was[..count], id)
  claim seen_in(now[..count], id) == seen_in(was[..count], id)

  if count > 0 {
    keeps_every_look(was, now, count - 1, id)
    prove is_trimmed(now[count - 1], was, count - 1)
  }
}

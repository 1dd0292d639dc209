// Brings up to date the books that were saved when each version of a block was a whole copy of it.
import ./blocks { Block, BlockId }
import ./carry { Track, track_by }
import ./scenes { Entry, Scene }
import ./versions { Version }

// Each later version is left with just the settings in which it differs from how the block last
// was.
pub fn trimmed(scenes: [Scene]) -> List<Scene> {
  claim never panics
  claim result.size == scenes.size and every at in 0..scenes.size {
    result[at] == Scene { ..scenes[at], entries: result[at].entries } and every id: BlockId {
      result[at].entries.get(id)
        == trim(scenes[at].entries.get(id), track_by(scenes[..at], id)?.block)
    }
  }

  var tracks = Map<BlockId, Track>(), found = List<Scene>()
  for at, scene in scenes {
    invariant every id: BlockId { tracks.get(id) == track_by(scenes[..at], id) }

    found.push(Scene { ..scene, entries: trimmed_entries(scene, tracks) })
    carry.advance(edit tracks, scene)
  }

  found
}

fn trimmed_entries(scene: Scene, tracks: Map<BlockId, Track>) -> Map<BlockId, Entry> {
  claim every id: BlockId {
    result.get(id) == trim(scene.entries.get(id), tracks.get(id)?.block)
  }

  var entries = Map<BlockId, Entry>()
  for id, entry in scene.entries {
    if trim(entry, tracks.get(id)?.block) is some(it) { entries[id] = it }
  }

  entries
}

fn trim(entry: Entry?, last: Block?) -> Entry? {
  match try entry {
    :begin(version) => :begin(Version(version.over(last), last: last))
    :revise(version) if version.over(last) == last => none
    :revise(version) => :revise(Version(version.over(last), last: last))
    :end => :end
  }
}

// Reads the books that were saved when each version of a block was a whole copy of it.
import json { Json }
import ./blocks { Block, BlockId }
import ./carry { Track }
import ./scenes { Day, Entry, Scene, SceneId }
import ./versions { Version }

pub type EntryV1 = begin(Block) | revise(Block) | end

pub data SceneV1 {
  id: SceneId,
  number: Text,
  title: Text,
  day: Day,
  entries: Map<BlockId, EntryV1> = Map(),
}

pub type StoryV1 { pub readonly scenes: List<SceneV1> }
  claim @scenes.size > 0
  // allow(slow-guard): a film has a few hundred scenes at most.
  claim every later in 0..@scenes.size {
    every earlier in 0..later { @scenes[earlier].day <= @scenes[later].day }
  }
  // allow(slow-guard): a film has a few hundred scenes at most.
  claim every later in 0..@scenes.size {
    every earlier in 0..later { @scenes[earlier].id != @scenes[later].id }
  }

pub EntryV1 is Json
pub SceneV1 is Json
pub StoryV1 is Json

pub fn upgraded(scenes: [SceneV1]) -> List<Scene> {
  var tracks = Map<BlockId, Track>(), found = List<Scene>()
  for saved in scenes {
    scene = saved.upgraded(tracks)
    carry.advance(edit tracks, scene)
    found.push(scene)
  }

  found
}

fn SceneV1.upgraded(self, tracks: Map<BlockId, Track>) -> Scene {
  var entries = Map<BlockId, Entry>()
  for id, entry in @entries {
    if entry.upgraded(tracks.get(id)?.block) is some(it) { entries[id] = it }
  }

  Scene { id: @id, number: @number, title: @title, day: @day, entries }
}

// A later version holds just the settings in which it differs from how the block last was.
fn EntryV1.upgraded(self, last: Block?) -> Entry? {
  match self {
    :begin(block) => :begin(Version(block, last: last))
    :revise(block) => if last == block { none } else { :revise(Version(block, last: last)) }
    :end => :end
  }
}

// What would be lost by deleting a scene.
import ./blocks { BlockId }
import ./carry { track_by, worn_by }
import ./scenes { Entry, Scene }

pub type Event = begins | changes | comes_off

// Something that happens to a block, with the name that the block has then.
pub data Happening { event: Event, name: Text }

// A block that isn't on can't change or come off, whatever the scene has stored for it.
pub fn happenings(scenes: [Scene], at: Size) -> Map<BlockId, Happening> {
  require at < scenes.size
  claim never panics
  claim every id: BlockId {
    result.get(id)?.event == match scenes[at].entries.get(id) {
      some(:begin(_)) => some(Event.begins)
      some(:revise(_)) if worn_by(scenes[..at], id) is not none => some(Event.changes)
      some(:end) if worn_by(scenes[..at], id) is not none => some(Event.comes_off)
      else => none
    }
  }

  claim every id, it in result { track_by(scenes[..at + 1], id)?.block.design.title() == it.name }

  (before, after) = (carry.worn_after(scenes[..at]), carry.tracks_after(scenes[..at + 1]))
  var found = Map<BlockId, Happening>()
  for id, entry in scenes[at].entries {
    if (entry is :begin(_) or before.has(id)) and after.get(id) is some(track) {
      found[id] = Happening { event: event_of(entry), name: track.block.design.title() }
    }
  }

  found
}

table event_of(entry: Entry) -> Event {
  :begin(_)  => :begins
  :revise(_) => :changes
  :end       => :comes_off
}

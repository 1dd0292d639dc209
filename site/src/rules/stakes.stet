// What would be lost by deleting a scene, or by moving one.
import ./blocks { BlockId }
import ./carry { Track, track_by, worn_by }
import ./scenes { Entry, Scene }

pub type Event = begins | changes | comes_off

// Something that happens to a block, with the name that the block has then.
pub data Happening { event: Event, name: Text }

// A block that isn't on can't change or come off, whatever the scene has stored for it.
pub fn happenings(scenes: [Scene], at: Size) -> Map<BlockId, Happening> {
  require at < scenes.size
  claim never panics
  claim every id: BlockId {
    result.get(id)?.event == match scenes[at].entries.get(id) {
      some(:begin(_)) => some(Event.begins)
      some(:revise(_)) if worn_by(scenes[..at], id) is not none => some(Event.changes)
      some(:end) if worn_by(scenes[..at], id) is not none => some(Event.comes_off)
      else => none
    }
  }

  claim every id, it in result {
    track_by(scenes[..at + 1], id)?.block.design.title() == it.name
  }

  (before, after) = (carry.worn_after(scenes[..at]), carry.tracks_after(scenes[..at + 1]))
  var found = Map<BlockId, Happening>()
  for id, entry in scenes[at].entries {
    if (entry is :begin(_) or before.has(id)) and after.get(id) is some(track) {
      found[id] = Happening { event: event_of(entry), name: track.block.design.title() }
    }
  }

  found
}

table event_of(entry: Entry) -> Event {
  :begin(_)  => :begins
  :revise(_) => :changes
  :end       => :comes_off
}

// Whether a scene changes a block or takes it off, and so leaves it other than it found it.
pub spec fn has_effect(scenes: [Scene], at: Size, id: BlockId) -> Bool {
  at < scenes.size
    and not scenes[at].begins(id)
    and track_by(scenes[..at + 1], id) != track_by(scenes[..at], id)
}

// The changes and takings-off that have an effect in one story and none in another, by their places
// in the first.
pub fn stranded(was: [Scene], now: [Scene]) -> List<(Size, BlockId)> {
  claim never panics
  claim every at: Size {
    every id: BlockId {
      result.has((at, id))
        == (has_effect(was, at, id) and not any other in 0..now.size {
          now[other].id == was[at].id and has_effect(now, other, id)
        })
    }
  }

  kept = Set.of(places_where(now, :altered).map(((at, id)) => (now[at].id, id)))
  places_where(was, :altered).filter(((at, id)) => not kept.has((was[at].id, id))).sorted()
}

// Whether a block begins again in a scene, after it has come off.
pub spec fn is_put_back(scenes: [Scene], at: Size, id: BlockId) -> Bool {
  at < scenes.size
    and scenes[at].begins(id)
    and track_by(scenes[..at], id) is some(track)
    and track.since is none
}

// Whether a block begins again in a scene, while it's still on.
spec fn is_renewed(scenes: [Scene], at: Size, id: BlockId) -> Bool {
  at < scenes.size and scenes[at].begins(id) and worn_by(scenes[..at], id) is not none
}

// The blocks that are put back in one story, and are on already in that scene of another, by their
// places in the first.
pub fn forestalled(was: [Scene], now: [Scene]) -> List<(Size, BlockId)> {
  claim never panics
  claim every at: Size {
    every id: BlockId {
      result.has((at, id))
        == (is_put_back(was, at, id) and any other in 0..now.size {
          now[other].id == was[at].id
            and now[other].begins(id)
            and worn_by(now[..other], id) is not none
        })
    }
  }

  renewed = Set.of(places_where(now, :renewed).map(((at, id)) => (now[at].id, id)))
  prove every at, scene in now {
    every id: BlockId {
      if is_renewed(now, at, id) { renewed.has((scene.id, id)) }
    }
  }

  prove every (scene, id) in renewed {
    any at in 0..now.size { now[at].id == scene and is_renewed(now, at, id) }
  }

  places_where(was, :put_back).filter(((at, id)) => renewed.has((was[at].id, id))).sorted()
}

// What a scene can do to a block that has already begun.
type Fate = altered | put_back | renewed

spec fn meets(scenes: [Scene], at: Size, id: BlockId, fate: Fate) -> Bool {
  match fate {
    :altered => has_effect(scenes, at, id)
    :put_back => is_put_back(scenes, at, id)
    :renewed => is_renewed(scenes, at, id)
  }
}

// Each place in the story where a block meets this fate, with that block.
fn places_where(scenes: [Scene], fate: Fate) -> List<(Size, BlockId)> {
  claim every at: Size {
    every id: BlockId { result.has((at, id)) == meets(scenes, at, id, fate) }
  }

  var tracks = Map<BlockId, Track>(), found = List<(Size, BlockId)>()
  for at, scene in scenes {
    invariant every id: BlockId { tracks.get(id) == track_by(scenes[..at], id) }
    invariant every done: Size {
      every id: BlockId {
        found.has((done, id)) == (done < at and meets(scenes, done, id, fate))
      }
    }

    ids = scene.entries.keys().filter(id => fate_in(scene, id, tracks) == fate)
    found.extend(ids.map(id => (Size(at), id)))
    carry.advance(edit tracks, scene)
  }

  found
}

// `tracks` has the blocks as the scene finds them.
fn fate_in(scene: Scene, id: BlockId, tracks: Map<BlockId, Track>) -> Fate? {
  track = try tracks.get(id)
  is_on = track.since is not none
  match try scene.entries.get(id) {
    :begin(_) => if is_on { :renewed } else { :put_back }
    :revise(version) if is_on and version.over(track.block) != track.block => :altered
    :end if is_on => :altered
    else => none
  }
}

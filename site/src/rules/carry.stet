// Carries blocks forward through the scenes, in story order.
import ./blocks { Block, BlockId, Design, Look, Piece }
import ./healing { Stage }
import ./scenes { Day, Entry, Scene }
import ./versions { Version }

// A block that's on the creature, and the day that its healing counts from.
pub data Worn { block: Block, since: Day }

// How a block last was, which outlasts its coming off. `since` is none while it's off.
pub data Track { block: Block, since: Day? }

pub fn Track.worn(self) -> Worn? { Worn { block: @block, since: try @since } }

// What one scene does to one block.
pub spec fn track_in(scene: Scene, id: BlockId, before: Track?) -> Track? {
  match scene.entries.get(id) {
    some(:begin(version)) => Track { block: version.over(before?.block), since: scene.day }
    some(:revise(version)) if before is some(it) and it.since is not none => Track {
      block: version.over(it.block),
      since: it.since,
    }
    some(:end) => Track { block: (try before).block, since: none }
    else => before
  }
}

// What has become of one block by the last of these scenes.
pub spec fn track_by(scenes: [Scene], id: BlockId) -> Track? {
  track_in(try scenes.last(), id, track_by(scenes[..scenes.size - 1], id))
}

pub spec fn worn_by(scenes: [Scene], id: BlockId) -> Worn? { (try track_by(scenes, id)).worn() }

// How a block looks in a scene, if it's on and hasn't healed away. `reached` is its stage in the
// scene before, if it showed there. An alteration may bring longer timings, which can't undo that.
spec fn seen_after(reached: Stage?, scene: Scene, id: BlockId, worn: Worn?) -> Piece? {
  Worn { block, since } = try worn
  healing = block.healing else return Piece { design: block.design, stage: :first }
  due = try healing.stage_at(scene.day - since)
  Piece {
    design: block.design,
    stage: if scene.begins(id) { due } else { due.at_least(try reached) },
  }
}

// How one block looks in the last of these scenes.
pub spec fn seen_in(scenes: [Scene], id: BlockId) -> Piece? {
  scene = try scenes.last()
  seen_after(seen_in(scenes[..scenes.size - 1], id)?.stage, scene, id, worn_by(scenes, id))
}

// Tidying changes only a design's name and detail, and writes a half turn in one way.
spec fn is_tidied(shown: Design, typed: Design) -> Bool {
  turn = if typed.turn == -180 { 180 } else { typed.turn }
  shown == typed.tidied()
    and shown == Design { ..typed, name: shown.name, turn, detail: shown.detail }
}

// Whether a look shows this piece, and no other, for a block.
spec fn shows(look: Look, id: BlockId, piece: Piece?) -> Bool {
  seen = piece else return not look.has(id)
  look.get(id) is some(shown) and shown.stage == seen.stage and is_tidied(shown.design, seen.design)
}

// How the creature looks in each scene. No look depends on a scene that comes after it.
pub fn looks(scenes: [Scene]) -> List<Look> {
  claim result.size == scenes.size
  claim every at in 0..scenes.size {
    every id: BlockId { shows(result[at], id, seen_in(scenes[..at + 1], id)) }
  }

  var tracks = Map<BlockId, Track>(), found = List<Look>()

  // Tidying is slow, so a design is tidied only in the scenes that change it.
  var designs = Map<BlockId, Design>()
  for at, scene in scenes {
    invariant are_tidied(designs, tracks)
    invariant every id: BlockId { tracks.get(id) == track_by(scenes[..at], id) }
    invariant found.size == at and every done in 0..at {
      every id: BlockId { shows(found[done], id, seen_in(scenes[..done + 1], id)) }
    }

    advance(edit tracks, scene)
    retidy(edit designs, scene, tracks)
    before = found.last() else Look()
    found.push(look_after(before, scene, tracks, designs))
  }

  found
}

// Every block that has begun in these scenes, whether or not it's still on.
pub fn tracks_after(scenes: [Scene]) -> Map<BlockId, Track> {
  claim every id: BlockId { result.get(id) == track_by(scenes, id) }

  var tracks = Map<BlockId, Track>()
  for scene in scenes { advance(edit tracks, scene) }
  tracks
}

// What's on the creature after these scenes, including any wound that has healed out of sight.
pub fn worn_after(scenes: [Scene]) -> Map<BlockId, Worn> {
  claim every id: BlockId { result.get(id) == worn_by(scenes, id) }

  var worn = Map<BlockId, Worn>()
  for id, track in tracks_after(scenes) {
    if track.worn() is some(it) { worn[id] = it }
  }

  worn
}

pub fn advance(edit tracks: Map<BlockId, Track>, scene: Scene) {
  claim every id: BlockId { tracks.get(id) == track_in(scene, id, (old tracks).get(id)) }

  for id, entry in scene.entries {
    match entry {
      :begin(version) => tracks[id] = Track {
        block: version.over(tracks.get(id)?.block),
        since: scene.day,
      }
      :revise(version) => if edit tracks.get(id) is some(it) and it.since is not none {
        it.block = version.over(it.block)
      }
      :end => if edit tracks.get(id) is some(it) { it.since = none }
    }
  }
}

fn retidy(edit designs: Map<BlockId, Design>, scene: Scene, tracks: Map<BlockId, Track>) {
  claim every id: BlockId {
    if scene.entries.has(id) and tracks.get(id) is some(track) and track.since is not none {
      designs.get(id) is some(design) and is_tidied(design, track.block.design)
    } else {
      designs.get(id) == (old designs).get(id)
    }
  }

  for id, _ in scene.entries {
    if tracks.get(id) is some(track) and track.since is not none {
      designs[id] = track.block.design.tidied()
    }
  }
}

spec fn are_tidied(designs: Map<BlockId, Design>, tracks: Map<BlockId, Track>) -> Bool {
  every id, it in tracks {
    it.since is none or (designs.get(id) is some(design) and is_tidied(design, it.block.design))
  }
}

fn look_after(
  before: Look,
  scene: Scene,
  tracks: Map<BlockId, Track>,
  designs: Map<BlockId, Design>,
) -> Look {
  proved require are_tidied(designs, tracks)
  claim every id: BlockId {
    shows(result, id, seen_after(before.get(id)?.stage, scene, id, tracks.get(id)?.worn()))
  }

  var look = Map<BlockId, Piece>()
  for id, it in tracks {
    since = it.since else continue
    design = designs.get(id) else panic("each worn block has a design")
    reached: Stage? = if scene.begins(id) { :first } else { before.get(id)?.stage }
    if stage_at(it.block, scene.day - since, reached) is some(stage) {
      look[id] = Piece { design, stage }
    }
  }

  look
}

fn stage_at(block: Block, age: Int, reached: Stage?) -> Stage? {
  healing = block.healing else return :first
  (try healing.stage_at(age)).at_least(try reached)
}

// Nothing shows before it has begun.
pub proof fn never_shows_early(scenes: [Scene], id: BlockId) {
  require every scene in scenes { scene.entries.get(id) is not some(:begin(_)) }
  claim track_by(scenes, id) is none and seen_in(scenes, id) is none
}

// A block that's left alone is never lost, and its healing counts from the day that it began.
pub proof fn is_carried(scenes: [Scene], start: Size, id: BlockId, version: Version) {
  spec block = version.over(track_by(scenes[..start], id)?.block)

  require start < scenes.size and scenes[start].entries.get(id) == some(:begin(version))
  require every later in start + 1..scenes.size { not scenes[later].entries.has(id) }

  claim worn_by(scenes, id) == some(Worn { block, since: scenes[start].day })
}

// A block that has come off stays off, until it begins again.
pub proof fn stays_off(scenes: [Scene], end: Size, id: BlockId) {
  require end < scenes.size and scenes[end].entries.get(id) == some(:end)
  require every later in end + 1..scenes.size {
    scenes[later].entries.get(id) is not some(:begin(_))
  }

  claim worn_by(scenes, id) is none and seen_in(scenes, id) is none
}

// Nothing changes a block while it's off.
pub proof fn stays_as_it_was(scenes: [Scene], end: Size, to: Size, id: BlockId) {
  require end <= to <= scenes.size and end < scenes.size and scenes[end].ends(id)
  require every later in end + 1..to { not scenes[later].begins(id) }
  claim track_by(scenes[..to], id)?.block == track_by(scenes[..end], id)?.block
  claim if to > end { worn_by(scenes[..to], id) is none }

  if to > end { stays_as_it_was(scenes, end, to - 1, id) }
}

pub proof fn stays_sound(scenes: [Scene], id: BlockId) {
  require every scene in scenes { scene.is_sound() }
  claim if track_by(scenes, id) is some(track) { track.block.is_sound() }
  claim if seen_in(scenes, id) is some(piece) { piece.is_sound() }
}

// A block depends on nothing but its own entries and the story days.
pub proof fn goes_by_own_entries(a: [Scene], b: [Scene], id: BlockId) {
  require a.size == b.size
  require every at in 0..a.size {
    a[at].day == b[at].day and a[at].entries.get(id) == b[at].entries.get(id)
  }

  claim track_by(a, id) == track_by(b, id) and seen_in(a, id) == seen_in(b, id)

  if a.size > 0 { goes_by_own_entries(a[..a.size - 1], b[..b.size - 1], id) }
}

// If two stories agree on a block's healing day, they go on agreeing while their scenes do.
pub proof fn keeps_counting(a: [Scene], b: [Scene], from: Size, to: Size, id: BlockId) {
  require from <= to <= min(a.size, b.size)
  require worn_by(a[..from], id)?.since == worn_by(b[..from], id)?.since
  require every at in from..to {
    a[at].day == b[at].day and a[at].entries.get(id) == b[at].entries.get(id)
  }

  claim worn_by(a[..to], id)?.since == worn_by(b[..to], id)?.since
  claim if every at in from..to { not b[at].entries.has(id) } {
    worn_by(a[..to], id) == worn_by(a[..from], id)
  }

  if to > from { keeps_counting(a, b, from, to - 1, id) }
}

// Carries blocks forward through the scenes, in story order.
import ./blocks { Block, BlockId, Look, Piece }
import ./scenes { Day, Entry, Scene }

// A block that's on the creature, and the day that its healing counts from.
pub data Worn { block: Block, since: Day }

// What one scene does to one block.
spec fn worn_in(scene: Scene, id: BlockId, before: Worn?) -> Worn? {
  match scene.entries.get(id) {
    none => before
    some(:begin(block)) => Worn { block, since: scene.day }
    some(:revise(block)) => Worn { block, since: (try before).since }
    some(:end) => none
  }
}

// What has become of one block by the last of these scenes.
pub spec fn worn_by(scenes: [Scene], id: BlockId) -> Worn? {
  worn_in(try scenes.last(), id, worn_by(scenes[..scenes.size - 1], id))
}

// How a block looks on a story day, if it's on and hasn't healed away.
spec fn seen_on(day: Day, worn: Worn?) -> Piece? {
  Worn { block, since } = try worn
  healing = block.healing else return Piece { design: block.design, stage: :first }
  Piece { design: block.design, stage: try healing.stage_at(day - since) }
}

// How one block looks in the last of these scenes.
pub spec fn seen_in(scenes: [Scene], id: BlockId) -> Piece? {
  seen_on((try scenes.last()).day, worn_by(scenes, id))
}

// How the creature looks in each scene. No look depends on a scene that comes after it.
pub fn looks(scenes: [Scene]) -> List<Look> {
  claim result.size == scenes.size
  claim every at in 0..scenes.size {
    every id: BlockId { result[at].get(id) == seen_in(scenes[..at + 1], id) }
  }

  var worn = Map<BlockId, Worn>(), found = List<Look>()
  for at, scene in scenes {
    invariant every id: BlockId { worn.get(id) == worn_by(scenes[..at], id) }
    invariant found.size == at and every done in 0..at {
      every id: BlockId { found[done].get(id) == seen_in(scenes[..done + 1], id) }
    }

    advance(edit worn, scene)
    found.push(look_on(scene.day, worn))
  }

  found
}

// What's on the creature after these scenes, including any wound that has healed out of sight.
pub fn worn_after(scenes: [Scene]) -> Map<BlockId, Worn> {
  claim every id: BlockId { result.get(id) == worn_by(scenes, id) }

  var worn = Map<BlockId, Worn>()
  for scene in scenes { advance(edit worn, scene) }
  worn
}

fn advance(edit worn: Map<BlockId, Worn>, scene: Scene) {
  claim every id: BlockId { worn.get(id) == worn_in(scene, id, (old worn).get(id)) }

  for id, entry in scene.entries {
    match entry {
      :begin(block) => worn[id] = Worn { block, since: scene.day }
      :revise(block) => if edit worn.get(id) is some(it) { it.block = block }
      :end => _ = worn.swap_remove(id)
    }
  }
}

fn look_on(day: Day, worn: Map<BlockId, Worn>) -> Look {
  claim every id: BlockId { result.get(id) == seen_on(day, worn.get(id)) }

  var look = Map<BlockId, Piece>()
  for id, it in worn {
    if it.piece_on(day) is some(piece) { look[id] = piece }
  }

  look
}

fn Worn.piece_on(self, day: Day) -> Piece? {
  stage = if @block.healing is some(healing) { try healing.stage_at(day - @since) } else { :first }
  Piece { design: @block.design, stage }
}

// Nothing shows before it has begun.
pub proof fn never_shows_early(scenes: [Scene], id: BlockId) {
  require every scene in scenes { scene.entries.get(id) is not some(:begin(_)) }
  claim worn_by(scenes, id) is none and seen_in(scenes, id) is none
}

// A block that's left alone is never lost, and its healing counts from the day that it began.
pub proof fn is_carried(scenes: [Scene], start: Size, id: BlockId, block: Block) {
  require start < scenes.size and scenes[start].entries.get(id) == some(:begin(block))
  require every later in start + 1..scenes.size { not scenes[later].entries.has(id) }
  claim worn_by(scenes, id) == some(Worn { block, since: scenes[start].day })
}

// A block that has come off stays off, until it begins again.
pub proof fn stays_off(scenes: [Scene], end: Size, id: BlockId) {
  require end < scenes.size and scenes[end].entries.get(id) == some(:end)
  require every later in end + 1..scenes.size {
    scenes[later].entries.get(id) is not some(:begin(_))
  }

  claim worn_by(scenes, id) is none and seen_in(scenes, id) is none
}

pub proof fn stays_sound(scenes: [Scene], id: BlockId) {
  require every scene in scenes { scene.is_sound() }
  claim if worn_by(scenes, id) is some(worn) { worn.block.is_sound() }
  claim if seen_in(scenes, id) is some(piece) { piece.is_sound() }
}

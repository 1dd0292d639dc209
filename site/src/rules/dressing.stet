// Where each block stands in one scene, and the edits that alter it there.
import ./blocks { Block, BlockId, in_order }
import ./carry { Worn, worn_after }
import ./scenes { Scene }
import ./story { Edit }

// The edit that makes a block so from this scene on, without restarting its healing. A block that's
// put back as it came in needs no entry, and so follows the earlier scenes again.
pub fn alteration(scenes: [Scene], at: Size, id: BlockId, block: Block) -> Edit {
  if scenes[at].entries.get(id) is some(:begin(_)) { return :record(id, :begin(block)) }
  if worn_after(scenes[..at]).get(id)?.block == block { return :revert(id) }
  :record(id, :revise(block))
}

pub type Origin =
  | new      // It goes on in this scene.
  | renewed  // It was on already, and its healing starts again here.
  | altered  // It was carried in, and this scene changes it.
  | carried

// `began` and `next_change` are places in the story.
pub data Standing { worn: Worn, origin: Origin, began: Size, next_change: Size? }

// This is none if the block isn't on in the scene.
pub fn standing(scenes: [Scene], at: Size, id: BlockId) -> Standing? {
  worn = copy try worn_after(scenes[..at + 1]).get(id)
  began = try scenes[..at + 1].find_last_where(scene => scene.entries.get(id) is some(:begin(_)))
  origin: Origin = match scenes[at].entries.get(id) {
    some(:begin(_)) => if worn_after(scenes[..at]).has(id) { :renewed } else { :new }
    some(_) => :altered
    none => :carried
  }

  later = scenes[at + 1..].find_where(scene => scene.entries.has(id))
  Standing { worn, origin, began, next_change: later.map(offset => at + 1 + offset) }
}

// A block that has come off, as it was when it did, and the place in the story where that was.
pub data Shed { block: Block, at: Size }

pub fn shed_by(scenes: [Scene], at: Size) -> List<(BlockId, Shed)> {
  var shed = Map<BlockId, Shed>()
  for position, scene in scenes[..at + 1] {
    for id, entry in scene.entries {
      if entry is :begin(_) { _ = shed.swap_remove(id) }
      if entry is :end and worn_after(scenes[..position]).get(id) is some(worn) {
        shed[id] = Shed { block: worn.block, at: position }
      }
    }
  }

  in_order(shed)
}

// The edit that puts a block back on. One that came off in this very scene just stays on.
pub fn restoration(at: Size, id: BlockId, shed: Shed) -> Edit {
  if shed.at == at { :revert(id) } else { :record(id, :begin(shed.block)) }
}

// One block's standing in one scene, and the edit that alters it there.
import ./blocks { Block, BlockId }
import ./carry { worn_after }
import ./scenes { Scene }
import ./story { Edit }

// The edit that makes a block so from this scene on, without restarting its healing. A block that's
// put back as it came in needs no entry, and so follows the earlier scenes again.
pub fn alteration(scenes: [Scene], at: Size, id: BlockId, block: Block) -> Edit {
  if scenes[at].entries.get(id) is some(:begin(_)) { return :record(id, :begin(block)) }
  if worn_after(scenes[..at]).get(id)?.block == block { return :revert(id) }
  :record(id, :revise(block))
}

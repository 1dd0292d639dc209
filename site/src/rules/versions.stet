// What a scene says about a block: the settings that were changed in it. The others follow the
// earlier scenes.
import json { Json }
import ./blocks { Block, Design }
import ./healing { Healing }

// `first`, `second` and `third` are those stages' days. A block's shape is no setting, since no
// control changes it.
pub type Setting =
  | title
  | spot
  | claims_spot
  | size
  | turn
  | detail
  | first
  | second
  | third
  | leaves_mark

// Only the settings in `holds` are taken from `block`, unless no earlier scene has the block.
pub data Version { block: Block, holds: List<Setting> }

pub Setting is Json

pub Version is Json {
  version = 2
  fn upgrade(take old: Block) -> Version { Version(old) }
}

pub fn agree(a: Block, b: Block, setting: Setting) -> Bool {
  match setting {
    :title => a.design.name == b.design.name
    :spot => a.design.spot == b.design.spot
    :claims_spot => a.design.claims_spot == b.design.claims_spot
    :size => a.design.size == b.design.size
    :turn => a.design.turn == b.design.turn
    :detail => a.design.detail == b.design.detail
    :first => a.healing?.first == b.healing?.first
    :second => a.healing?.second == b.healing?.second
    :third => a.healing?.third == b.healing?.third
    :leaves_mark => a.healing?.leaves_mark == b.healing?.leaves_mark
  }
}

// A block is nothing but its shape and its settings.
proof fn is_its_settings(a: Block, b: Block) {
  require a.design.shape == b.design.shape and every setting: Setting { agree(a, b, setting) }
  claim a == b
}

// The version that holds just the settings in which a block differs from how it last was. With
// nothing before it, that's all of them.
pub fn Version.new(block: Block, last: Block? = none) -> Version {
  claim result.block == block and result.over(last) == block
  claim every setting: Setting {
    result.holds.has(setting) == not (last is some(it) and agree(it, block, setting))
  }

  holds = Setting.all.filter(setting => not (last is some(it) and agree(it, block, setting)))
  Version { block, holds }
}

// The block that this version makes of how it last was.
pub fn Version.over(self, last: Block?) -> Block {
  claim if last is none { result == @block }
  claim result.design.shape == @block.design.shape
  claim (result.healing is none) == (@block.healing is none)
  claim every setting in @holds { agree(result, @block, setting) }
  claim if last is some(it) and (it.healing is none) == (@block.healing is none) {
    every setting: Setting { @holds.has(setting) or agree(result, it, setting) }
  }

  earlier = last else return @block
  (own, other) = (@block.design, earlier.design)
  design = Design {
    shape: own.shape,
    name: @pick(:title, own.name, other.name),
    spot: @pick(:spot, own.spot, other.spot),
    claims_spot: @pick(:claims_spot, own.claims_spot, other.claims_spot),
    size: @pick(:size, own.size, other.size),
    turn: @pick(:turn, own.turn, other.turn),
    detail: @pick(:detail, own.detail, other.detail),
  }

  Block { design, healing: @block.healing.map(it => @timed(it, earlier.healing else it)) }
}

fn Version.timed(self, own: Healing, other: Healing) -> Healing {
  Healing {
    first: @pick(:first, own.first, other.first),
    second: @pick(:second, own.second, other.second),
    third: @pick(:third, own.third, other.third),
    leaves_mark: @pick(:leaves_mark, own.leaves_mark, other.leaves_mark),
  }
}

fn Version.pick<T: Copy>(self, setting: Setting, own: T, other: T) -> T {
  if @holds.has(setting) { own } else { other }
}

// This version, once its scene's block has been changed to `block`.
pub fn Version.changed_to(self, block: Block, last: Block?) -> Version {
  claim result.over(last) == block

  // A setting that's left alone is held or not as before, even if it now matches the earlier
  // scenes. One that's changed is held, unless it's set back to the value that it came in with.
  claim every setting: Setting {
    result.holds.has(setting)
      == if agree(@over(last), block, setting) {
        @holds.has(setting)
      } else {
        not (last is some(it) and agree(it, block, setting))
      }
  }

  (changed, differing) = (Version(block, last: @over(last)), Version(block, last: last))
  next = Version {
    block: changed.over(@block),
    holds: Setting.all.filter(setting => {
      if changed.holds.has(setting) { differing.holds.has(setting) } else { @holds.has(setting) }
    }),
  }

  prove every setting: Setting {
    agree(next.block, if changed.holds.has(setting) { block } else { @block }, setting)
  }

  prove every setting: Setting { agree(next.over(last), block, setting) } by {
    prove next.holds.has(setting)
      == if changed.holds.has(setting) { differing.holds.has(setting) } else { @holds.has(setting) }
    prove changed.holds.has(setting) == not agree(@over(last), block, setting)
    prove differing.holds.has(setting) == not (last is some(it) and agree(it, block, setting))
    prove agree(next.block, if changed.holds.has(setting) { block } else { @block }, setting)
  }

  proof is_its_settings(next.over(last), block)
  next
}

// Where each block stands in one scene, and the edits that alter it there.
import ./blocks { Block, BlockId, in_order }
import ./carry { Worn, track_by, tracks_after, worn_by }
import ./scenes { Scene }
import ./story { Edit, Story }
import ./versions { Setting, Version, agree }

// The edit that makes a block so in this scene, without restarting its healing. A block that has
// every setting back as it came in needs no entry.
pub fn alteration(scenes: [Scene], at: Size, id: BlockId, block: Block) -> Edit {
  require at < scenes.size
  claim never panics
  claim is_about(result, id)

  last = copy tracks_after(scenes[..at]).get(id)?.block
  own = scenes[at].version_of(id) else Version { block: last else block, holds: [] }
  version = own.changed_to(block, last)
  if scenes[at].begins(id) { return :record(id, :begin(version)) }
  if version.holds.is_empty() and last == block { return :revert(id) }
  :record(id, :revise(version))
}

spec fn is_about(change: Edit, id: BlockId) -> Bool {
  change is :record(it, _) | :revert(it) and it == id
}

// An alteration shows until the block's next change. In no scene does it put the block on, take it
// off, or change the day that its healing counts from.
pub proof fn alteration_keeps_the_day(
  before: Story,
  after: Story,
  at: Size,
  id: BlockId,
  block: Block,
  later: Size,
) {
  spec (was, now) = (before.scenes, after.scenes)

  require at <= later < was.size and worn_by(was[..at + 1], id) is not none
  require before.edited(at, alteration(was, at, id, block)) == after

  claim worn_by(now[..later + 1], id)?.since == worn_by(was[..later + 1], id)?.since
  claim if every between in at + 1..=later { not was[between].entries.has(id) } {
    worn_by(now[..later + 1], id)?.block == block
  }

  carry.goes_by_own_entries(now[..at], was[..at], id)
  prove track_by(now[..at + 1], id) == carry.track_in(now[at], id, track_by(was[..at], id))
  prove track_by(was[..at + 1], id) == carry.track_in(was[at], id, track_by(was[..at], id))
  carry.keeps_counting(now, was, at + 1, later + 1, id)
}

// A scene comes to hold a setting only by changing it, and lets go of one that's set back to the
// value that it came in with.
pub proof fn holds_what_was_changed(
  story: Story,
  at: Size,
  id: BlockId,
  block: Block,
  worn: Worn,
  setting: Setting,
) {
  spec was = story.scenes

  require at < was.size and worn_by(was[..at + 1], id) == worn

  claim story.edited(at, alteration(was, at, id, block)).scenes[at].holds(id, setting)
    == if agree(worn.block, block, setting) {
      was[at].holds(id, setting)
    } else {
      not (track_by(was[..at], id) is some(last) and agree(last.block, block, setting))
    }
}

// The edit that starts a block's healing again. The scene holds the same settings as before.
pub fn renewal(id: BlockId, standing: Standing) -> Edit {
  :record(id, :begin(Version { block: standing.worn.block, holds: standing.holds }))
}

// "Fresh again here" restarts the healing, and changes no setting.
pub proof fn renewal_only_restarts(
  before: Story,
  after: Story,
  at: Size,
  id: BlockId,
  it: Standing,
) {
  spec (was, now) = (before.scenes, after.scenes)

  require at < was.size and standing(was, at, id) == it
  require before.edited(at, renewal(id, it)) == after

  claim worn_by(now[..at + 1], id) == Worn { block: it.worn.block, since: was[at].day }
  claim every setting: Setting { now[at].holds(id, setting) == was[at].holds(id, setting) }

  spec last = track_by(was[..at], id)?.block
  spec version = Version { block: it.worn.block, holds: it.holds }
  carry.goes_by_own_entries(now[..at], was[..at], id)
  prove track_by(now[..at + 1], id) == carry.track_in(now[at], id, track_by(was[..at], id))
  prove track_by(was[..at + 1], id) == carry.track_in(was[at], id, track_by(was[..at], id))
  prove now[at].entries.get(id) == some(:begin(version)) and now[at].day == was[at].day
  prove every setting: Setting { agree(version.over(last), it.worn.block, setting) }
}

pub type Origin =
  | new      // It goes on in this scene.
  | renewed  // It was on already, and its healing starts again here.
  | altered  // It was carried in, and this scene changes it.
  | carried

// `began` is a place in the story, and `holds` has the settings that this scene holds. `is_first`
// says that no earlier scene has the block.
pub data Standing { worn: Worn, origin: Origin, began: Size, holds: List<Setting>, is_first: Bool }

// This is none if the block isn't on in the scene.
pub fn standing(scenes: [Scene], at: Size, id: BlockId) -> Standing? {
  require at < scenes.size
  claim never panics
  claim result?.worn == worn_by(scenes[..at + 1], id)
  claim if result is some(it) {
    it.is_first == (track_by(scenes[..at], id) is none)
      and every setting: Setting { it.holds.has(setting) == scenes[at].holds(id, setting) }
  }

  worn = try (try tracks_after(scenes[..at + 1]).get(id)).worn()

  // A block that's on has begun, so this finds a scene.
  prove any scene in scenes[..at + 1] { scene.begins(id) } by {
    if every scene in scenes[..at + 1] { not scene.begins(id) } {
      carry.never_shows_early(scenes[..at + 1], id)
    }
  }

  began = try scenes[..at + 1].find_last_where(scene => scene.begins(id))
  before = copy tracks_after(scenes[..at]).get(id)
  origin: Origin = if scenes[at].begins(id) {
    if before?.since is none { :new } else { :renewed }
  } else {
    if scenes[at].entries.has(id) { :altered } else { :carried }
  }

  holds = Setting.all.filter(setting => scenes[at].holds(id, setting))
  Standing { worn, origin, began, holds, is_first: before is none }
}

// A block that has come off, as it was when it did, and the place in the story where that was.
pub data Shed { block: Block, at: Size }

spec fn is_shed(scenes: [Scene], id: BlockId, shed: Shed) -> Bool {
  shed.at < scenes.size
    and scenes[shed.at].entries.get(id) == some(:end)
    and worn_by(scenes[..shed.at], id)?.block == shed.block
}

spec fn is_off(scenes: [Scene], id: BlockId) -> Bool {
  worn_by(scenes, id) is none and any scene in scenes { scene.begins(id) }
}

pub fn shed_by(scenes: [Scene], at: Size) -> List<(BlockId, Shed)> {
  require at < scenes.size
  claim never panics
  claim every (id, shed) in result { shed.at <= at and is_shed(scenes, id, shed) }

  // Every block that has come off is listed, and none that's on.
  claim every id: BlockId {
    result.any(((it, _)) => it == id) == is_off(scenes[..at + 1], id)
  }

  // One that has come off more than once is listed as it was the last time.
  claim every (id, shed) in result {
    every later in shed.at + 1..=at { not scenes[later].begins(id) }
  }

  var shed = Map<BlockId, Shed>()
  for position, scene in scenes[..at + 1] {
    invariant every id, it in shed { it.at <= at and is_shed(scenes, id, it) }
    invariant every id: BlockId { shed.has(id) == is_off(scenes[..position], id) }
    invariant every id, it in shed {
      every later in it.at + 1..position { not scenes[later].begins(id) }
    }

    for id, entry in scene.entries {
      invariant every it: BlockId {
        shed.has(it) == is_off(scenes[..if _rest.has(it) { position } else { position + 1 }], it)
      }

      invariant every other, it in shed {
        (_rest.has(other) or not scene.begins(other))
          and every later in it.at + 1..position { not scenes[later].begins(other) }
      }

      if entry is :begin(_) { _ = shed.swap_remove(id) }
      if entry is :end and tracks_after(scenes[..position]).get(id)?.worn() is some(worn) {
        prove any earlier in scenes[..position] { earlier.begins(id) } by {
          if every earlier in scenes[..position] { not earlier.begins(id) } {
            carry.never_shows_early(scenes[..position], id)
          }
        }

        shed[id] = Shed { block: worn.block, at: position }
      }
    }
  }

  in_order(shed)
}

// The edit that puts a block back on. One that came off in this very scene just stays on.
pub fn restoration(at: Size, id: BlockId, shed: Shed) -> Edit {
  claim is_about(result, id)

  if shed.at == at {
    :revert(id)
  } else {
    :record(id, :begin(Version { block: shed.block, holds: [] }))
  }
}

// A block comes back as it was. If it's kept on, it goes on healing, and otherwise it starts fresh.
pub proof fn restoration_puts_it_back(
  before: Story,
  after: Story,
  at: Size,
  id: BlockId,
  shed: Shed,
) {
  spec (was, now) = (before.scenes, after.scenes)

  require shed.at <= at < was.size and is_shed(was, id, shed)
  require every later in shed.at + 1..=at { not was[later].begins(id) }
  require before.edited(at, restoration(at, id, shed)) == after

  claim worn_by(now[..at + 1], id)?.block == shed.block
  claim every setting: Setting { not now[at].holds(id, setting) }
  claim worn_by(now[..at + 1], id)?.since
    == if shed.at == at { worn_by(was[..at], id)?.since } else { was[at].day }

  carry.stays_as_it_was(was, shed.at, at, id)
  carry.goes_by_own_entries(now[..at], was[..at], id)
  prove track_by(now[..at + 1], id) == carry.track_in(now[at], id, track_by(was[..at], id))
}

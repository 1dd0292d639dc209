// How far into the story an edit to a block goes.
import ./blocks { Block, BlockId }
import ./carry { Track, track_by, worn_by }
import ./dressing { alteration }
import ./scenes { Scene }
import ./story { Story }
import ./versions { Setting, agree }

// Whether a scene gives a block its own value for a setting. It can't while the block is off.
pub spec fn sets(scenes: [Scene], at: Size, id: BlockId, setting: Setting) -> Bool {
  at < scenes.size and scenes[at].holds(id, setting) and worn_by(scenes[..at + 1], id) is not none
}

// The next scene that sets the same setting, where an edit to it stops.
pub fn stop(scenes: [Scene], at: Size, id: BlockId, setting: Setting) -> Size? {
  require at < scenes.size
  claim never panics
  claim if worn_by(scenes[..at + 1], id) is not none {
    (if result is some(next) { at < next and sets(scenes, next, id, setting) })
      and every later in at + 1..(result else scenes.size) { not sets(scenes, later, id, setting) }
  }

  var is_on = true
  for later in at + 1..scenes.size {
    invariant if worn_by(scenes[..at + 1], id) is not none {
      track_by(scenes[..later], id) is some(track)
        and is_on == (track.since is not none)
        and every passed in at + 1..later { not sets(scenes, passed, id, setting) }
    }

    if scenes[later].begins(id) { is_on = true }
    if scenes[later].ends(id) { is_on = false }
    if is_on and scenes[later].holds(id, setting) { return later }
  }

  none
}

// The scene where a block next comes off, and whether a later one puts it back.
pub data Parting { at: Size, is_put_back: Bool }

pub fn parting(scenes: [Scene], at: Size, id: BlockId) -> Parting? {
  require at < scenes.size
  claim never panics
  claim every later in at + 1..(result?.at else scenes.size) { not scenes[later].ends(id) }
  claim if result is some(it) {
    at < it.at < scenes.size
      and scenes[it.at].ends(id)
      and it.is_put_back == any scene in scenes[it.at..] { scene.begins(id) }
  }

  off = at + 1 + try scenes[at + 1..].find_where(scene => scene.ends(id))
  Parting { at: off, is_put_back: scenes[off..].any(scene => scene.begins(id)) }
}

// Whether two stories have a block on or off alike, and give it the same value for a setting.
spec fn are_alike(a: Track?, b: Track?, setting: Setting) -> Bool {
  one = a else return b is none
  b is some(other) and one.since == other.since and agree(one.block, other.block, setting)
}

// Changing one setting of a block never changes another, in any scene.
pub proof fn spares_other_settings(
  before: Story,
  after: Story,
  at: Size,
  id: BlockId,
  block: Block,
  other: Setting,
  scene: Size,
) {
  spec (was, now) = (before.scenes, after.scenes)

  require at < was.size and scene < was.size
  require worn_by(was[..at + 1], id) is some(worn) and agree(worn.block, block, other)
  require before.edited(at, alteration(was, at, id, block)) == after

  claim are_alike(track_by(now[..scene + 1], id), track_by(was[..scene + 1], id), other)

  if scene < at {
    carry.goes_by_own_entries(now[..scene + 1], was[..scene + 1], id)
  } else {
    dressing.alteration_keeps_the_day(before, after, at, id, block, at)
    stay_alike(now, was, at + 1, scene + 1, id, other)
  }
}

// An edit to a setting reaches every scene before the next one that sets it, even past a taking-off
// or a fresh start.
pub proof fn edit_runs_on(
  before: Story,
  after: Story,
  at: Size,
  id: BlockId,
  block: Block,
  setting: Setting,
  later: Size,
) {
  spec (was, now) = (before.scenes, after.scenes)

  require at <= later < was.size and worn_by(was[..at + 1], id) is not none
  require before.edited(at, alteration(was, at, id, block)) == after
  require every passed in at + 1..=later {
    not sets(was, passed, id, setting) and keeps_its_kind(was[passed], id, block)
  }

  claim track_by(now[..later + 1], id) is some(track)
    and agree(track.block, block, setting)
    and (track.block.healing is none) == (block.healing is none)

  dressing.alteration_keeps_the_day(before, after, at, id, block, later)
  if later > at {
    edit_runs_on(before, after, at, id, block, setting, later - 1)
    prove now[later].entries.get(id) == was[later].entries.get(id)
  }
}

// Only a book that was written by hand turns a wound into a horn, which has no timings to follow.
spec fn keeps_its_kind(scene: Scene, id: BlockId, block: Block) -> Bool {
  if scene.entries.get(id) is some(:begin(version)) | some(:revise(version)) {
    (version.block.healing is none) == (block.healing is none)
  }
}

// If two stories agree on one of a block's settings, they go on agreeing while their scenes do.
proof fn stay_alike(a: [Scene], b: [Scene], from: Size, to: Size, id: BlockId, setting: Setting) {
  require from <= to <= min(a.size, b.size)
  require are_alike(track_by(a[..from], id), track_by(b[..from], id), setting)
  require every at in from..to {
    a[at].day == b[at].day and a[at].entries.get(id) == b[at].entries.get(id)
  }

  claim are_alike(track_by(a[..to], id), track_by(b[..to], id), setting)

  if to > from { stay_alike(a, b, from, to - 1, id, setting) }
}

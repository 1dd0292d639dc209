// The scenes in story order, and every way to edit them.
import json { Json }
import ./blocks { BlockId }
import ./carry { goes_by_own_entries, looks, seen_in, worn_by }
import ./healing { Healing }
import ./ids { Id }
import ./old_books
import ./scenes { Day, Entry, Scene, SceneId }

// Other files can't write `scenes`, so every edit goes through `apply`.
pub type Story { pub readonly scenes: List<Scene> }
  claim @scenes.size > 0
  // The story's days never run backward, so no wound is seen before it's made.
  // allow(slow-guard): a film has a few hundred scenes at most.
  claim every later in 0..@scenes.size {
    every earlier in 0..later { @scenes[earlier].day <= @scenes[later].day }
  }
  // allow(slow-guard): a film has a few hundred scenes at most.
  claim every later in 0..@scenes.size {
    every earlier in 0..later { @scenes[earlier].id != @scenes[later].id }
  }

pub Story is Json

// Something to do at one place in the story.
pub type Edit =
  | set_number(Text)
  | set_title(Text)
  | set_day(Day)            // Later scenes that would be left behind move up to this day.
  | record(BlockId, Entry)  // The scene has this entry for the block, in place of any other.
  | revert(BlockId)         // The scene leaves the block as it found it.
  | erase(BlockId)          // So does every later scene.
  | insert(number: Text)    // A new scene takes this place, on the day of the one before.
  | remove
  | move(to: Size)  // The scene's day changes as little as will fit its new place.

pub type Refusal = no_such_scene | only_scene | before_day(Day) | no_ids_left

pub fn Story.new() -> Story {
  Story { scenes: [Scene { id: 1, number: "1", title: "", day: 1 }] }
}

pub fn Story.trimmed(self) -> Story { Story { scenes: old_books.trimmed(@scenes) } }

pub fn Story.apply(edit self, at: Size, change: Edit) {
  claim if succeeds { keeps_earlier(old self, self, at, change) }
  claim never panics
  claim succeeds == (old self).allows(at, change)
  claim if fails { identical(self, old self) }

  // Only the scene that's named is added, removed or moved.
  spec was = old @ids()
  claim if succeeds {
    @ids() == match change {
      :insert(_) => was[..at] + [@scenes[at].id] + was[at..]
      :remove => was.without(at)
      :move(to) => was.without(at)[..to] + [was[at]] + was.without(at)[to..]
      else => was
    }
  }

  // A block can be put on, altered or taken off in any scene, and the other blocks are left alone.
  claim if change is :record(id, entry) and at < old @scenes.size {
    succeeds and @scenes[at].entries.get(id) == entry and every other: BlockId {
      other == id or @scenes[at].entries.get(other) == (old @scenes)[at].entries.get(other)
    }
  }

  // No edit loses, adds or changes anything but what it's about.
  claim if succeeds { is_result_of(@scenes, old @scenes, at, change) }

  if at > @scenes.size or (at == @scenes.size and change is not :insert(_)) {
    fail Refusal.no_such_scene
  }

  match change {
    :set_number(number) => @scenes[at].number = number
    :set_title(title) => @scenes[at].title = title
    :set_day(day) => @set_day(at, day)
    :record(id, entry) => @scenes[at].entries[id] = entry
    :revert(id) => _ = @scenes[at].entries.swap_remove(id)
    :erase(id) => @erase(at, id)
    :insert(number) => @insert(at, number)
    :remove => @remove(at)
    :move(to) => @move(at, to)
  }
}

// An edit affects only its own and later scenes. A scene that moves counts from the earlier of its
// two places.
pub spec fn keeps_earlier(was: Story, now: Story, at: Size, change: Edit) -> Bool {
  own = if change is :move(to) { min(at, to) } else { at }
  own <= min(was.scenes.size, now.scenes.size)
    and every earlier in 0..own { now.scenes[earlier] == was.scenes[earlier] }
    and if looks(now.scenes) returns after and looks(was.scenes) returns before {
      every earlier in 0..own { after[earlier] == before[earlier] }
    }
}

spec fn is_result_of(now: [Scene], was: [Scene], at: Size, change: Edit) -> Bool {
  match change {
    :insert(number) => now.without(at) == was
      and now[at].number == number
      and now[at].entries.is_empty()
      and now[at].day == was[max(at - 1, 0)].day
    :remove => now == was.without(at)
    :move(to) => now.without(to) == was.without(at)
      and now[to] == Scene { ..was[at], day: now[to].day }
      and (now[to].day == was[at].day
        or (to > 0 and was[at].day < now[to].day == now[to - 1].day)
        or (to + 1 < now.size and was[at].day > now[to].day == now[to + 1].day))
    else => now.size == was.size
      and every later in at..was.size { is_edited(now[later], was[later], later == at, change) }
  }
}

// What an edit that moves no scene does to its own scene, or to a later one.
spec fn is_edited(now: Scene, was: Scene, is_own: Bool, change: Edit) -> Bool {
  number = if is_own and change is :set_number(it) { it } else { was.number }
  title = if is_own and change is :set_title(it) { it } else { was.title }
  day = if change is :set_day(it) and (is_own or was.day < it) { it } else { was.day }
  now == Scene { id: was.id, number, title, day, entries: now.entries } and every id: BlockId {
    now.entries.get(id) == match change {
      :record(block, entry) if is_own and block == id => entry
      :revert(block) if is_own and block == id => none
      :erase(block) if block == id => none
      else => was.entries.get(id)
    }
  }
}

// The story that an edit would give.
pub fn Story.edited(self, at: Size, change: Edit) -> Story {
  claim succeeds == @allows(at, change)
  claim if succeeds {
    keeps_earlier(self, result, at, change) and is_result_of(result.scenes, @scenes, at, change)
  }

  var next = copy self
  next.apply(at, change)
  next
}

pub spec fn Story.allows(self, at: Size, change: Edit) -> Bool {
  match change {
    :insert(_) => at <= @scenes.size and any id: SceneId { not @ids().has(id) }
    :remove => at < @scenes.size and @scenes.size > 1
    :move(to) => at < @scenes.size and to < @scenes.size
    :set_day(day) => at < @scenes.size and (at == 0 or day >= @scenes[at - 1].day)
    else => at < @scenes.size
  }
}

fn Story.set_day(edit self, at: Size, day: Day) {
  require at < @scenes.size

  if at > 0 and day < @scenes[at - 1].day { fail Refusal.before_day(@scenes[at - 1].day) }
  @scenes[at].day = day
  for later in at + 1..@scenes.size { @scenes[later].day = max(@scenes[later].day, day) }
}

fn Story.erase(edit self, at: Size, id: BlockId) {
  for later in at..@scenes.size { _ = @scenes[later].entries.swap_remove(id) }
}

fn Story.insert(edit self, at: Size, number: Str) {
  require at <= @scenes.size

  id = ids.unused(@ids().map(it => Id(it))) else fail Refusal.no_ids_left
  @scenes.insert(at, Scene { id, number, title: "", day: @scenes[max(at - 1, 0)].day })
}

fn Story.remove(edit self, at: Size) {
  require at < @scenes.size

  if @scenes.size == 1 { fail Refusal.only_scene }
  _ = @scenes.remove(at)
}

fn Story.move(edit self, from: Size, to: Size) {
  require from < @scenes.size

  if to >= @scenes.size { fail Refusal.no_such_scene }
  var scene = @scenes.remove(from)
  if to > 0 { scene.day = max(scene.day, @scenes[to - 1].day) }
  if to < @scenes.size { scene.day = min(scene.day, @scenes[to].day) }
  @scenes.insert(to, scene)
}

pub fn Story.ids(self) -> List<SceneId> { @scenes.map(scene => scene.id) }

pub fn Story.position_of(self, id: SceneId) -> Size? { @scenes.find_where(scene => scene.id == id) }

// A number that no scene has an entry for. It may be one that a deleted block had.
pub fn Story.unused_block_id(self) -> BlockId? {
  claim never panics
  claim if result is some(id) {
    every scene in @scenes { not scene.entries.has(id) }
  } else {
    every id: BlockId {
      any scene in @scenes { scene.entries.has(id) }
    }
  }

  ids.unused(@scenes.flat_map(scene => scene.entries.keys().map(it => Id(it))))
}

// The script number after the highest so far, where 12A counts as 12.
pub fn Story.unused_scene_number(self) -> Text {
  digits = ascii_set("0123456789")
  numbers = @scenes.filter_map(scene => {
    number = scene.number.trim()
    number.first_bytes(min(number.bytes.skip(0, digits), 9)).to_int()
  })

  "{(numbers.max() else 0) + 1}"
}

// Whatever is done to one block, or typed about a scene, no other block looks different anywhere.
pub proof fn spares_other_blocks(
  story: Story,
  at: Size,
  change: Edit,
  other: BlockId,
  scene: Size,
) {
  require at < story.scenes.size and scene < story.scenes.size
  require match change {
    :record(id, _) | :revert(id) | :erase(id) => id != other
    :set_number(_) | :set_title(_) => true
    else => false
  }

  claim seen_in(story.edited(at, change).scenes[..scene + 1], other)
    == seen_in(story.scenes[..scene + 1], other)

  goes_by_own_entries(
    story.edited(at, change).scenes[..scene + 1],
    story.scenes[..scene + 1],
    other,
  )
}

// However it's altered or retimed, a wound never gets fresher, and one that has healed away doesn't
// come back, until it begins again.
pub proof fn healing_only_advances(story: Story, from: Size, to: Size, id: BlockId) {
  spec scenes = story.scenes

  require from <= to < scenes.size
  require every at in from + 1..=to {
    match scenes[at].entries.get(id) {
      some(:begin(_)) => false
      some(:revise(version)) => version.block.healing is not none  // It's still a wound, or mud.
      else => true
    }
  }

  claim if looks(scenes) returns all and all[to].get(id) is some(later) {
    all[from].get(id) is some(earlier) and Int(earlier.stage) <= Int(later.stage)
  }

  if to > from { healing_only_advances(story, from, to - 1, id) }
}

// While a wound keeps the timings that it began with, they alone give its stage.
pub proof fn heals_on_time(story: Story, start: Size, to: Size, id: BlockId, healing: Healing) {
  spec scenes = story.scenes

  require start <= to < scenes.size
  require scenes[start].begins(id)
  require every at in start + 1..=to { scenes[at].entries.get(id) is none | some(:revise(_)) }
  require every at in start..=to {
    if scenes[at].entries.has(id) and worn_by(scenes[..at + 1], id) is some(worn) {
      worn.block.healing == healing
    }
  }

  claim worn_by(scenes[..to + 1], id) is some(worn)
    and worn.block.healing == healing
    and worn.since == scenes[start].day
  claim seen_in(scenes[..to + 1], id)?.stage == healing.stage_at(scenes[to].day - scenes[start].day)

  if to > start { heals_on_time(story, start, to - 1, id, healing) }
}

// A scene records only what happens to the creature in it. How the creature looks is never stored,
// and carry.stet works it out.
import json { Json }
import ./blocks { BlockId }
import ./ids { max_id }
import ./versions { Setting, Version }

pub const max_day = 99_999

pub type Day = Int where 1 <= it <= max_day, "A story day is a whole number from 1 to 99,999."
pub type SceneId = Int where 1 <= it <= max_id

pub type Entry =
  | begin(Version)   // It goes on, and its healing counts from this scene's day.
  | revise(Version)  // It's different from here on, but its healing goes on counting.
  | end              // It's off from this scene on.

// `number` is what the script calls the scene, such as 12A.
pub data Scene {
  key id: SceneId,
  number: Text,
  title: Text,
  day: Day,
  entries: Map<BlockId, Entry> = Map(),
}

pub Entry is Json
pub Scene is Json

pub fn Entry.is_sound(self) -> Bool {
  match self {
    :begin(version) | :revise(version) => version.block.is_sound()
    :end => true
  }
}

pub fn Scene.is_sound(self) -> Bool { @entries.all((_, entry) => entry.is_sound()) }

pub fn Scene.begins(self, id: BlockId) -> Bool { @entries.get(id) is some(:begin(_)) }

pub fn Scene.ends(self, id: BlockId) -> Bool { @entries.get(id) is some(:end) }

pub fn Scene.holds(self, id: BlockId, setting: Setting) -> Bool {
  @entries.get(id) is some(:begin(version)) | some(:revise(version)) and version.holds.has(setting)
}

pub fn Scene.version_of(self, id: BlockId) -> Version? {
  match try @entries.get(id) {
    :begin(version) | :revise(version) => version
    :end => none
  }
}

pub fn Scene.label(self) -> Text {
  if @number.is_blank() { "Sc ?" } else { "Sc {@number.trim()}" }
}

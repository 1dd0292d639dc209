// How far into the story an edit to a block goes.
import ./blocks { BlockId }
import ./carry { track_by, worn_by }
import ./scenes { Scene }
import ./versions { Setting }

// Whether a scene gives a block its own value for a setting. It can't while the block is off.
pub spec fn sets(scenes: [Scene], at: Size, id: BlockId, setting: Setting) -> Bool {
  at < scenes.size and scenes[at].holds(id, setting) and worn_by(scenes[..at + 1], id) is not none
}

// The next scene that sets the same setting, where an edit to it stops.
pub fn stop(scenes: [Scene], at: Size, id: BlockId, setting: Setting) -> Size? {
  require at < scenes.size
  claim never panics
  claim if worn_by(scenes[..at + 1], id) is not none {
    (if result is some(next) { at < next and sets(scenes, next, id, setting) })
      and every later in at + 1..(result else scenes.size) { not sets(scenes, later, id, setting) }
  }

  var is_on = true
  for later in at + 1..scenes.size {
    invariant if worn_by(scenes[..at + 1], id) is not none {
      track_by(scenes[..later], id) is some(track)
        and is_on == (track.since is not none)
        and every passed in at + 1..later { not sets(scenes, passed, id, setting) }
    }

    if scenes[later].begins(id) { is_on = true }
    if scenes[later].ends(id) { is_on = false }
    if is_on and scenes[later].holds(id, setting) { return later }
  }

  none
}

// The scene where a block next comes off, and whether a later one puts it back.
pub data Parting { at: Size, is_put_back: Bool }

pub fn parting(scenes: [Scene], at: Size, id: BlockId) -> Parting? {
  require at < scenes.size
  claim never panics
  claim every later in at + 1..(result?.at else scenes.size) { not scenes[later].ends(id) }
  claim if result is some(it) {
    at < it.at < scenes.size
      and scenes[it.at].ends(id)
      and it.is_put_back == any scene in scenes[it.at..] { scene.begins(id) }
  }

  off = at + 1 + try scenes[at + 1..].find_where(scene => scene.ends(id))
  Parting { at: off, is_put_back: scenes[off..].any(scene => scene.begins(id)) }
}

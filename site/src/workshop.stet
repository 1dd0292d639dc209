// The book that's open, and the scene that's on the bench.
import ./rules/carry
import ./rules/sample
import ./rules/scenes { SceneId }

pub var book = sample.book()

var scene_id: SceneId = 1

pub live scenes = @book.story.scenes
pub live looks = carry.looks(@scenes)

// The open scene's place in the story.
pub live at = @book.story.position_of(@scene_id) else 0
pub live scene = @scenes[@at]
pub live look = @looks[@at]

pub fn open_scene(position: Int) {
  if @scenes.get(position) is some(found) { @scene_id = found.id }
}

// A continuity book is one creature's story, and the order that it's filmed in.
import json { Json }
import ./blocks { BlockId, Look }
import ./carry { looks }
import ./changes { ChangeList }
import ./scenes { SceneId }
import ./story { Edit, Story }

// `order` only ranks the story's scenes. Whatever it holds, no scene is dropped or filmed twice.
pub data Book { film: Text, creature: Text, story: Story, order: List<SceneId> }

pub Book is Json

// One setup: the scene's place in the story, its look, and the way there from the setup before.
pub data Sheet { at: Size, look: Look, changes: ChangeList }

pub fn Book.new() -> Book { Book { film: "", creature: "", story: Story(), order: [1] } }

// A new scene is filmed last, and a removed one gives up its place.
pub fn Book.apply(edit self, at: Size, change: Edit) {
  @story.apply(at, change)
  @order = @filming().map(position => @story.scenes[position].id)
}

pub fn Book.film_in(edit self, take order: List<SceneId>) {
  // Changing the filming order never changes a scene's appearance.
  claim looks(@story.scenes) == looks(old @story.scenes)
  claim identical(self, Book { ..old self, order: @order })

  @order = order
}

// Each scene's place in the story, in filming order.
pub fn Book.filming(self) -> List<Size> {
  claim is_permutation(result, range_list(0, @story.scenes.size))

  List
    .filled_by(@story.scenes.size, at => Size(at))
    .sorted_by(at => @order.find(@story.scenes[at].id) else @order.size)
}

pub fn Book.sheets(self) -> List<Sheet> {
  claim result.map(sheet => sheet.at) == @filming()

  // A sheet shows the look that the story gives its scene, wherever that's filmed.
  claim every sheet in result { sheet.look == looks(@story.scenes)[sheet.at] }

  // Each list turns the setup before into this one. The first starts from the bare creature.
  claim every setup, sheet in result {
    every id: BlockId {
      sheet.changes.applied_to(id, if setup > 0 { result[setup - 1].look.get(id) } else { none })
        == sheet.look.get(id)
    }
  }

  // So all that's claimed of `between` is true of every list that's printed.
  claim every setup, sheet in result {
    sheet.changes
      == changes.between(if setup > 0 { result[setup - 1].look } else { Look() }, sheet.look)
  }

  all = looks(@story.scenes)
  order = @filming()
  List.filled_by(order.size, setup => {
    look = all[order[setup]]
    before = if setup > 0 { all[order[setup - 1]] } else { Look() }
    Sheet { at: order[setup], look, changes: changes.between(before, look) }
  })
}

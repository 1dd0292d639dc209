// A continuity book is one creature's story, the days that it's filmed on, and what's been shot.
import json { Json }
import ./carry { looks }
import ./saved_books { Format }
import ./scenes { SceneId }
import ./schedule { ShootDay, covers, filmed }
import ./story { Edit, Story, keeps_earlier }
import ./ticks { keeps_ticks, tick }

// Whatever `days` holds, `schedule` drops no scene and films none twice. `order` is all that a page
// from before there were days saved or reads. It's kept in step, and only read if there are none.
pub data Book {
  film: Text,
  creature: Text,
  story: Story,
  order: List<SceneId>,
  format: Format = :whole_copies,
  days: List<ShootDay> = [],
  shot: List<SceneId> = [],
}

pub Book is Json { is_saved = true }

pub fn Book.new() -> Book {
  days: List<ShootDay> = [ShootDay { name: "", scenes: [1] }]
  Book { film: "", creature: "", story: Story(), order: [1], format: :changed_settings, days }
}

pub fn Book.is_shot(self, id: SceneId) -> Bool { @shot.has(id) }

// Edits the story, and keeps the schedule and the ticks in step with it.
pub fn Book.apply(edit self, at: Size, change: Edit) {
  claim never panics
  claim succeeds == (old @story).allows(at, change)
  claim if fails { identical(self, old self) }

  // The story gets this edit and no other, so the earlier scenes look as they did.
  claim if succeeds {
    self == Book {
      ..old self,
      story: (old @story).edited(at, change),
      order: @order,
      days: @days,
      shot: @shot,
    } and keeps_earlier(old @story, @story, at, change)
  }

  // A new scene goes last in the last day, a removed one gives up its place, and the rest keep
  // their days and their order.
  claim if succeeds {
    @schedule() == match change {
      :insert(_) => schedule.ending_with(old @schedule(), [@story.scenes[at].id])
      :remove => schedule.without(old @schedule(), (old @story.scenes)[at].id)
      else => old @schedule()
    }
  }

  claim if succeeds { keeps_ticks(old self, self) }

  // This is read before the edit, or a stray id in `days` could be taken for a new scene's.
  var days = @schedule()
  ids = @story.ids()
  @story.apply(at, change)
  match change {
    :insert(_) => days = schedule.ending_with(days, [@story.scenes[at].id])
    :remove => days = schedule.without(days, ids[at])
    else => {}
  }

  // Ids are used again, so a new scene mustn't find a tick waiting for it.
  if change is :insert(_) { tick(edit self, @story.scenes[at].id, false) }

  prove is_permutation(filmed(days), @story.ids())
  prove covers(days, @story.ids())
  @film_in(days)
}

pub fn Book.film_in(edit self, take days: List<ShootDay>) {
  // The scenes are filmed on the days, and in the order, that were asked for.
  claim if covers(days, @story.ids()) { @schedule() == days and @filmed_ids() == filmed(days) }

  // No change to the schedule changes the story, or any scene's appearance.
  claim looks(@story.scenes) == looks(old @story.scenes)
  claim identical(self, Book { ..old self, order: @order, days }) and @order == filmed(days)

  @order = days.flat_map(day => day.scenes)
  @days = days
}

pub fn Book.schedule(self) -> List<ShootDay> {
  // Every scene is filmed exactly once, in one day.
  claim covers(result, @story.ids())
  claim if covers(@days, @story.ids()) { result == @days }

  schedule.fitted(@days, @story.ids())
}

// The scenes' ids, in filming order.
pub fn Book.filmed_ids(self) -> List<SceneId> {
  claim result == filmed(@schedule()) and is_permutation(result, @story.ids())

  @schedule().flat_map(day => day.scenes)
}

// Each scene's place in the story, in filming order.
pub fn Book.filming(self) -> List<Size> {
  claim is_permutation(result, range_list(0, @story.scenes.size))
  claim result.map(at => @story.scenes[at].id) == @filmed_ids()

  prove @story.ids().map(id => @place_of(id)) == range_list(0, @story.scenes.size)
  @filmed_ids().map(id => @place_of(id))
}

pub fn Book.place_of(self, id: SceneId) -> Size {
  @story.position_of(id) else panic("only the story's scenes are filmed")
}

// A schedule as text, with a line for each day: any name and a colon, and then scene numbers
// between commas.
import unicode
import ./book { Book }
import ./scenes { Scene, SceneId }
import ./schedule { ShootDay, covers, filmed }
import ./tidy

pub const spare_day = "Not yet scheduled"

// Two numbers that read the same, in any case, have the same key.
fn key_of(number: Str) -> Text { unicode.name_key(tidy.line(number)) }

// Why a scene's number can't stand for it in a line.
pub type Flaw = blank | punctuated | shared

// The scenes that stop a schedule from being typed, by their places in the story.
pub fn flaws(scenes: [Scene]) -> Map<Size, Flaw> {
  keys = scenes.map(scene => key_of(scene.number))
  var found = Map<Size, Flaw>()
  for at, key in keys {
    if flaw_in(key, keys) is some(flaw) { found[at] = flaw }
  }

  found
}

fn flaw_in(key: Str, keys: [Text]) -> Flaw? {
  if key.is_empty() { return :blank }
  if key.has(',') or key.has(':') { return :punctuated }
  if keys.count(other => other == key) > 1 { :shared } else { none }
}

pub fn written(book: Book) -> Text {
  numbers = Map.of(book.story.scenes, scene => (scene.id, tidy.line(scene.number)))
  lines = book.schedule().map(day => {
    list = day.scenes.map(id => Text(numbers.get(id) else panic("it's in the story"))).join(", ")
    if day.title().is_empty() { list } else { "{day.title()}: {list}" }
  })

  lines.join("\n")
}

// A line that isn't blank. `number` counts from 1, with the blank ones.
data Line { number: Int, name: Text, items: List<Text> }

fn lines_of(typed: Str) -> List<Line> {
  var found = List<Line>()
  for index, line in typed.lines() {
    if tidy.line(line).is_empty() { continue }
    (before, after) = line.cut_last(':')
    items = (after else before).split(',').list().map(item => tidy.line(item))
    found.push(Line {
      number: index + 1,
      name: if after is none { "" } else { tidy.line(before) },
      items: items.filter(item => not item.is_empty()),
    })
  }

  found
}

pub type Mistake =
  | empty_box
  | no_scenes(line: Int)
  | unknown(line: Int, number: Text)
  | repeated(line: Int, number: Text)

pub data Refusal { mistakes: List<Mistake> }

// `left_out` has the scenes that weren't listed, which are the last of `days` if there are any.
pub data Reading { days: List<ShootDay>, left_out: List<SceneId> }

// The schedule that some text asks for, in a book whose numbers have no flaws.
pub fn read(book: Book, typed: Str) -> Reading {
  // Whatever is typed, every scene is filmed exactly once, in one day.
  claim if succeeds { covers(result.days, book.story.ids()) }

  // Applying the box's text unedited changes nothing.
  claim if typed == written(book) { succeeds and result.days == book.schedule() }

  // Reading that text would tidy the days' names, which are kept as they were typed.
  if typed == written(book) { return Reading { days: book.schedule(), left_out: [] } }

  lines = lines_of(typed)
  if lines.is_empty() { fail Refusal { mistakes: [:empty_box] } }

  ids = Map.of(book.story.scenes, scene => (key_of(scene.number), scene.id))
  var left = book.filmed_ids(), days = List<ShootDay>(), mistakes = List<Mistake>()
  for line in lines {
    invariant is_permutation(filmed(days) + left, book.story.ids())
    invariant not mistakes.is_empty() or every day in days { day.scenes.size > 0 }

    if line.items.is_empty() { mistakes.push(:no_scenes(line.number)) }
    var scenes = List<SceneId>()
    for item in line.items {
      invariant is_permutation(filmed(days) + scenes + left, book.story.ids())

      id = ids.get(key_of(item)) else {
        mistakes.push(:unknown(line.number, item))
        continue
      }

      match left.find(id) {
        some(at) => scenes.push(left.remove(at))
        none => mistakes.push(:repeated(line.number, item))
      }
    }

    days.push(ShootDay { name: line.name, scenes })
  }

  if not mistakes.is_empty() { fail Refusal { mistakes } }
  if not left.is_empty() { days.push(ShootDay { name: spare_day, scenes: left }) }
  Reading { days, left_out: left }
}

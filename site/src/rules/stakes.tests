import ./blocks { Block }
import ./spots { Spot }
import ./story { Story }
import ./versions { Version }

fn gash_on(spot: Spot) -> Version { Version { block: Block(:gash, spot), holds: [:spot] } }

// Each scene has one of `entries`, for block 1.
fn story_of(entries: [Entry]) -> Story {
  var story = Story()
  for at, entry in entries {
    if at > 0 { story.apply(at, :insert("")) }
    story.apply(at, :record(1, entry))
  }

  story
}

// The places whose entries a move would strand.
fn stranded_by(entries: [Entry], from: Size, to: Size) -> List<Size> {
  story = story_of(entries)
  stranded(story.scenes, story.edited(from, :move(to)).scenes).map(((at, _)) => at)
}

test "a change is stranded before its block begins, or after it comes off" {
  entries: List<Entry> = [:begin(gash_on(:jaw)), :revise(gash_on(:nape)), :end]
  expect stranded_by(entries, 1, 0) == [1] and stranded_by(entries, 1, 2) == [1]
  expect stranded_by(entries, 0, 2) == [1, 2] and stranded_by(entries, 1, 1) == []
}

test "a change is stranded where the block already has what it sets" {
  expect stranded_by([:begin(gash_on(:jaw)), :revise(gash_on(:nape)), :revise(gash_on(:jaw))], 2, 1)
    == [2]
}

test "what has no effect now isn't stranded" {
  expect stranded_by([:end, :revise(gash_on(:nape)), :begin(gash_on(:jaw))], 1, 0) == []
  expect stranded_by([:begin(gash_on(:jaw)), :revise(gash_on(:jaw))], 1, 0) == []
}

test "a change or a taking-off that finds the block put back isn't stranded" {
  entries: List<Entry> = [
    :begin(gash_on(:jaw)), :revise(gash_on(:nape)), :end, :begin(gash_on(:belly)),
  ]
  expect stranded_by(entries, 1, 3) == [] and stranded_by(entries, 2, 3) == []
}

fn forestalled_by(entries: [Entry], from: Size, to: Size) -> List<Size> {
  story = story_of(entries)
  forestalled(story.scenes, story.edited(from, :move(to)).scenes).map(((at, _)) => at)
}

test "a put-back is forestalled if its block would be on already, whichever scene is moved" {
  entries: List<Entry> = [:begin(gash_on(:jaw)), :end, :begin(gash_on(:jaw))]
  expect forestalled_by(entries, 2, 1) == [2] and forestalled_by(entries, 1, 2) == [2]
  expect forestalled_by(entries, 1, 0) == [2] and forestalled_by(entries, 2, 0) == []
}

test "neither a fresh start nor a first beginning is forestalled" {
  entries: List<Entry> = [:begin(gash_on(:jaw)), :revise(gash_on(:nape)), :begin(gash_on(:jaw))]
  expect forestalled_by(entries, 2, 1) == [] and forestalled_by(entries, 2, 0) == []
}

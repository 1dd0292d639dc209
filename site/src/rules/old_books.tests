import json { Json }
import random
import ./blocks { Shape }
import ./carry { Worn }
import ./saved_books
import ./spots { Spot }
import ./versions { Setting }

// The page saved this after #5 had a crew note in Sc 26, and was then moved in Sc 8.
const whole_copies: Str = embed "golden/whole_copies.json"

type OldEntry = begin(Block) | revise(Block) | end

OldEntry is Json

// Opens an old book whose scenes are three days apart, and have these entries for block 1.
fn opened(entries: [OldEntry?]) -> List<Scene> {
  scenes = List.filled_by(entries.size, at => {
    pairs: List<(Int, OldEntry)> = if entries[at] is some(entry) { [(1, entry)] } else { [] }
    json.fill(`{"id":?,"number":"","title":"","day":?,"entries":?}`, at + 1, 1 + 3 * at, pairs)
  })

  saved = `{"film":"","creature":"","order":[],"story":{"scenes":[` + scenes.join(",") + "]}}"
  (saved_books.read(saved) else panic("it's sound")).story.scenes
}

test "a later version holds just the settings in which it differs from how the block last was" {
  gash = Block(:gash, :jaw)
  var moved = copy gash, larger = copy gash
  (moved.design.spot, larger.design.spot, larger.design.size) = (:nape, :nape, 150)
  scenes = opened([
    :begin(gash),
    :revise(moved),
    :revise(moved),
    :begin(moved),
    :end,
    :revise(gash),
    :begin(larger),
  ])

  held: List<List<Setting>?> = [Setting.all, [:spot], none, [], none, [:spot], [:size]]
  expect scenes.map(scene => scene.version_of(1)?.holds) == held
}

test "an old book is upgraded once, and then reads back as it was saved" {
  first = saved_books.read(whole_copies) else panic("it's sound")
  expect first.story.scenes[5].version_of(5)?.holds == [:spot, :detail]
  expect saved_books.read(json.encode(first)) == first
}

test "an old book that breaks the rules still isn't read" {
  expect saved_books.read(whole_copies.replace(`"day":30`, `"day":2`)) is none
  expect saved_books.read(whole_copies.replace(`"id":2`, `"id":1`)) is none
  expect saved_books.read(whole_copies.replace(`"shape":"gash"`, `"shape":"horn"`)) is none
}

// Only a book that was written by hand changes a block's shape.
fn any_block(edit rng: random.Rng) -> Block {
  var block =
    Block([Shape.gash, :gash, :bruise, :horn][rng.below(4)], [Spot.jaw, :nape][rng.below(2)])
  (block.design.name, block.design.detail) = ("{rng.below(2)}", "{rng.below(2)}")
  (block.design.size, block.design.turn) = (100 + rng.below(2), rng.below(2))
  block.design.claims_spot = rng.below(2) == 0
  if edit block.healing is some(it) { it.first += rng.below(2) }
  block
}

test "an old book wears in each scene what its latest copy said" (seed: u32) {
  var rng = random.new(seed), entries = List<OldEntry?>()
  for _ in 0..20 {
    block = any_block(edit rng)
    choices: List<OldEntry?> = [none, :end, :begin(block), :revise(block), :revise(block)]
    entries.push(choices[rng.below(5)])
  }

  scenes = opened(entries)
  var worn: Worn? = none
  for at, entry in entries {
    match entry {
      some(:begin(block)) => worn = Worn { block, since: 1 + 3 * at }
      some(:revise(block)) => if edit worn is some(it) { it.block = block }
      some(:end) => worn = none
      none => {}
    }

    expect carry.worn_after(scenes[..at + 1]).get(1) == worn
  }
}

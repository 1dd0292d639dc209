// The one limit on the ids of blocks and scenes, and how a new id is chosen.
pub const max_id = 1_000_000

pub type Id = Int where 1 <= it <= max_id

// The number after the highest. If a saved book already has the last one, it's the lowest that's
// free.
pub fn unused(used: [Id]) -> Id? {
  claim never panics
  claim if result is some(id) {
    not used.has(id)
  } else {
    every id: Id { used.has(id) }
  }

  highest = used.max() else return 1
  if highest < max_id { return highest + 1 }

  taken = Set.of(used)
  for id in 1..=max_id {
    if not taken.has(id) { return id }
  }

  none
}

test unused {
  []                => some(1)
  [7, 2]            => some(8)
  [999_999]         => some(1_000_000)
  [1, 1_000_000, 3] => some(2)
}

test "there's none once every number is taken" {
  expect unused(List.filled_by(max_id, at => Id(at + 1))) is none
}

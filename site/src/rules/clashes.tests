import ./blocks { Block, Piece, Shape }
import ./spots { Spot }

// The pieces are numbered from 1.
fn look(pieces: [(Shape, Spot)]) -> Look {
  var found = Map<BlockId, Piece>()
  for at, (shape, spot) in pieces {
    found[at + 1] = Piece { design: Block(shape, spot).design, stage: :first }
  }

  found
}

test "every piece on a contested spot is flagged" {
  crowded = look([(:horn, :jaw), (:horn, :nape), (:gash, :jaw), (:armour, :jaw)])
  expect flagged(crowded) == [1, 3, 4]
  expect rivals(crowded, 3) == [1, 4]
}

test "mud and notes share a spot with anything" {
  expect flagged(look([(:horn, :jaw), (:splatter, :jaw), (:caked_mud, :jaw), (:note, :jaw)])) == []
}

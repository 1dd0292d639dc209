import ./blocks { Block, Shape }
import ./spots { Spot }

fn piece(shape: Shape, spot: Spot, stage: Stage = :first) -> Piece {
  Piece { design: Block(shape, spot).design, stage }
}

fn look(pieces: [(BlockId, Piece)]) -> Look { Map.of(pieces, it => it) }

test "a list removes, restages and adds, and leaves the rest alone" {
  horn = piece(:horn, :left_temple)
  before = look([(1, horn), (2, piece(:gash, :jaw, stage: :last)), (3, piece(:splatter, :belly))])
  after = look([(1, horn), (2, piece(:gash, :jaw)), (4, piece(:armour, :waist))])
  list = between(before, after)
  expect (list.remove.keys(), list.restage.keys(), list.add.keys()) == ([3], [2], [4])
  expect list.restage.get(2)?.to == some(:first)
  expect list.size() == 3
}

test "a piece that has moved comes off and goes on again" {
  list = between(look([(1, piece(:bite, :jaw))]), look([(1, piece(:bite, :nape, stage: :last))]))
  expect (list.remove.keys(), list.restage.size, list.add.keys()) == ([1], 0, [1])
}

test "the same look needs no changes" (same: Look) { expect between(same, same).size() == 0 }

test "a piece with a new name, note or claim stays on, and is one change" {
  horn = piece(:horn, :jaw)
  for design in [
    Design { ..horn.design, name: "Tusk" },
    Design { ..horn.design, detail: "Foam" },
    Design { ..horn.design, claims_spot: false },
  ] {
    list = between(look([(1, horn)]), look([(1, Piece { ..horn, design })]))
    expect list.notes.get(1)?.design == design and list.size() == 1
  }
}

import ../rules/blocks { Block, Piece }

fn look_at(spots: [Spot]) -> Look {
  var look = Look()
  for at, spot in spots {
    look[at + 1] = Piece { design: Block(:gash, spot).design, stage: :first }
  }

  look
}

test "tags on one spot are set apart, and stay on the figure" {
  placed = tags(look_at([:left_foot, :right_knee, :left_foot, :left_foot, :nape]), :front)
  expect placed.map(tag => (tag.id, tag.x, tag.y))
    == [(2, -180, 414), (1, 180, 480), (3, 180, 510), (4, 180, 540)]
}

test "every piece has one tag, inside the figure" (spots: List<Spot>) {
  placed = tags(look_at(spots), :front) + tags(look_at(spots), :back)
  expect placed.map(tag => tag.id).sorted() == look_at(spots).keys()
  expect placed.all(tag => 0 < tag.y < height)
}

test "a point on a spot finds that spot, and one in the margin finds none" {
  for spot in Spot.all {
    (across, down) = percents(spot)
    expect spot_near(spot.side, across / 100.0, down / 100.0) == spot
  }

  expect spot_near(:front, 0.02, 0.1) is none
}

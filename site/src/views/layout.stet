// Where things go in a figure, in the units of its drawing.
import ../rules/blocks { BlockId, Look }
import ../rules/spots { Side, Spot }

pub const width = 400
pub const height = 560

// A drag that ends further than this from every spot is given up.
const reach = 45

const tag_x = 180
const top_tag_y = 48
const bottom_tag_y = 540
const tag_gap = 30

// A numbered tag in the margin, with a line to its piece.
pub data Tag { key id: BlockId, spot: Spot, x: Int, y: Int }

// Each piece gets a tag in the nearer margin, as level with it as the other tags allow.
pub fn tags(look: Look, side: Side) -> List<Tag> {
  var level = List<Tag>()
  for id, piece in look {
    spot = piece.design.spot
    if spot.side == side {
      level.push(Tag { id, spot, x: if spot.x < 0 { -tag_x } else { tag_x }, y: spot.y })
    }
  }

  level.sort_by(tag => (tag.y, tag.id))
  spread(level.filter(tag => tag.x < 0)) + spread(level.filter(tag => tag.x > 0))
}

// Pushes tags down until they're apart, and then back up if that took them off the figure.
fn spread(take column: List<Tag>) -> List<Tag> {
  gap = min(tag_gap, (bottom_tag_y - top_tag_y) / max(column.size - 1, 1))
  var highest = top_tag_y
  for edit tag in column {
    tag.y = max(tag.y, highest)
    highest = tag.y + gap
  }

  var lowest = bottom_tag_y
  for at in reverse 0..column.size {
    column[at].y = min(column[at].y, lowest)
    lowest = column[at].y - gap
  }

  column
}

// The spot that's nearest to a point, if any is in reach. The point is in fractions of the figure's
// width and height.
pub fn spot_near(side: Side, across: F64, down: F64) -> Spot? {
  (x, y) = ((across - 0.5) * F64(width), down * F64(height))
  nearest = try side.spots().min_by(spot => distance(spot, x, y))
  if distance(nearest, x, y) <= reach { nearest } else { none }
}

fn distance(spot: Spot, x: F64, y: F64) -> Int {
  (F64(spot.x) - x).hypot(F64(spot.y) - y).to_int_clamped(0, width + height)
}

// How far across and down the figure a spot is, in percent.
pub fn percents(spot: Spot) -> (F64, F64) {
  (50.0 + 100.0 * F64(spot.x) / F64(width), 100.0 * F64(spot.y) / F64(height))
}

// Where things go in a figure, in the units of its drawing.
import ../rules/blocks { BlockId, Look }
import ../rules/spots { Side, Spot }

pub const width = 400
pub const height = 560

const tag_x = 180
const top_tag_y = 48
const bottom_tag_y = 540
const tag_gap = 30

// A numbered tag in the margin, with a line to its piece.
pub data Tag { key id: BlockId, spot: Spot, x: Int, y: Int }

// Each piece gets a tag in the nearer margin, as level with it as the other tags allow.
pub fn tags(look: Look, side: Side) -> List<Tag> {
  var level = List<Tag>()
  for id, piece in look {
    spot = piece.design.spot
    if spot.side == side {
      level.push(Tag { id, spot, x: if spot.x < 0 { -tag_x } else { tag_x }, y: spot.y })
    }
  }

  level.sort_by(tag => (tag.y, tag.id))
  spread(level.filter(tag => tag.x < 0)) + spread(level.filter(tag => tag.x > 0))
}

// Pushes tags down until they're apart, and then back up if that took them off the figure.
fn spread(take column: List<Tag>) -> List<Tag> {
  gap = min(tag_gap, (bottom_tag_y - top_tag_y) / max(column.size - 1, 1))
  var highest = top_tag_y
  for edit tag in column {
    tag.y = max(tag.y, highest)
    highest = tag.y + gap
  }

  var lowest = bottom_tag_y
  for at in reverse 0..column.size {
    column[at].y = min(column[at].y, lowest)
    lowest = column[at].y - gap
  }

  column
}

// Finds the pieces that claim the same attachment spot.
import ./blocks { BlockId, Look }

// The other pieces that want the spot which this one claims, by number.
pub fn rivals(look: Look, id: BlockId) -> List<BlockId> {
  claim every other: BlockId {
    result.has(other)
      == (other != id
        and look.get(id) is some(a)
        and look.get(other) is some(b)
        and a.design.claims_spot
        and b.design.claims_spot
        and a.design.spot == b.design.spot)
  }

  piece = look.get(id) else return []
  if not piece.design.claims_spot { return [] }

  var found = List<BlockId>()
  for other, it in look {
    if other != id and it.design.claims_spot and it.design.spot == piece.design.spot {
      found.push(other)
    }
  }

  found.sorted()
}

// Every piece that has a rival, by number.
pub fn flagged(look: Look) -> List<BlockId> {
  claim never panics
  claim every id: BlockId { result.has(id) == not rivals(look, id).is_empty() }

  // With nothing flagged, the crew can attach every piece.
  claim if result.is_empty() {
    every i, a in look {
      every j, b in look {
        i == j
          or a.design.spot != b.design.spot
          or not (a.design.claims_spot and b.design.claims_spot)
      }
    }
  }

  look.keys().filter(id => not rivals(look, id).is_empty()).sorted()
}

// What a crew has to have ready for a day's sheets.
import ./blocks { BlockId, Design, Look, Piece }
import ./healing { Stage }
import ./sheets { Sheet, run_from_bare }

// A block in one shape, spot, size and turn. `first` is the setup that first uses it so, and
// `design` is as it is there. `times` counts its goings-on, since one that's peeled off may be
// spoilt.
pub data Need {
  id: BlockId,
  first: Size,
  design: Design,
  times: Int,
  stages: List<Stage>,
  notes: List<Text>,
}

// The block's piece in a look or a list, if it has this design's shape, spot, size and turn.
fn like(pieces: Look, id: BlockId, design: Design) -> read Piece? {
  claim result
    == if pieces.get(id) is some(piece)
        and (piece.design.shape, piece.design.spot, piece.design.size, piece.design.turn)
          == (design.shape, design.spot, design.size, design.turn) {
            piece
          } else {
            none
          }

  piece = try pieces.get(id)
  if piece.design.sits_like(design) { piece } else { none }
}

// `sheets` are those of a day's scenes that are still to be shot.
pub fn needs(sheets: [Sheet]) -> List<Need> {
  claim never panics

  // Each piece that's worn has a line, and only one.
  claim every sheet in sheets {
    every id, piece in sheet.look { is_listed(result, id, piece.design) }
  }

  claim every later, b in result {
    every a in result[..later] { a.id != b.id or not a.design.sits_like(b.design) }
  }

  // Lines go by block number, and then by first use.
  claim every later, b in result {
    every a in result[..later] { a.id < b.id or (a.id == b.id and a.first < b.first) }
  }

  claim every need in result { is_first_use(sheets, need) and is_tallied(sheets, need) }

  var found = List<Need>()
  for setup, sheet in sheets {
    invariant every need in found {
      need.first < setup and is_first_use(sheets, need) and is_tallied(sheets, need)
    }

    invariant found.all_distinct(need => (need.id, need.first))
    invariant every done in 0..setup {
      every id, piece in sheets[done].look { is_listed(found, id, piece.design) }
    }

    for id, piece in sheet.look {
      invariant every need in found {
        (need.first < setup or (need.first == setup and not _rest.has(need.id)))
          and is_first_use(sheets, need)
          and is_tallied(sheets, need)
      }

      invariant found.all_distinct(need => (need.id, need.first))
      invariant every other, it in sheet.look {
        _rest.has(other) or is_listed(found, other, it.design)
      }

      if sheets[..setup].all(earlier => like(earlier.look, id, piece.design) is none) {
        found.push(need_of(sheets, setup, id, piece.design))
      }
    }
  }

  found.sorted_by(need => (need.id, need.first))
}

spec fn is_listed(lines: [Need], id: BlockId, design: Design) -> Bool {
  any need in lines { need.id == id and need.design.sits_like(design) }
}

spec fn is_first_use(sheets: [Sheet], need: Need) -> Bool {
  need.first < sheets.size
    and sheets[need.first].look.get(need.id)?.design == need.design
    and every earlier in 0..need.first { like(sheets[earlier].look, need.id, need.design) is none }
}

// The lists put the piece on as many times as its line says, which has its stages and crew notes.
spec fn is_tallied(sheets: [Sheet], need: Need) -> Bool {
  uses = uses_of(sheets, need.id, need.design)
  added = sheets.count(sheet => {
    sheet.setup is some(setup) and like(setup.changes.add, need.id, need.design) is not none
  })

  need.times == added
    and are_firsts(need.stages, uses.map(piece => piece.stage))
    and are_firsts(need.notes, uses.map(piece => piece.design.detail).filter(note => note != ""))
}

// The piece as it is in each setup that wears it so.
fn uses_of(sheets: [Sheet], id: BlockId, design: Design) -> List<Piece> {
  claim result == sheets.filter_map(sheet => copy like(sheet.look, id, design))

  sheets.filter_map(sheet => copy like(sheet.look, id, design))
}

fn need_of(sheets: [Sheet], first: Size, id: BlockId, design: Design) -> Need {
  claim result.id == id and result.first == first and result.design == design
  claim is_tallied(sheets, result)

  uses = uses_of(sheets, id, design)
  Need {
    id,
    first,
    design,
    times: sheets.count(sheet => {
      sheet.setup is some(setup) and like(setup.changes.add, id, design) is not none
    }),
    stages: firsts(uses.map(piece => piece.stage)),
    notes: firsts(uses.map(piece => piece.design.detail).filter(note => note != "")),
  }
}

// Each different item once, in order of first use.
spec fn are_firsts<T: Equal + Copy>(kept: [T], items: [T]) -> Bool {
  (every item in items { kept.has(item) })
    and (every item in kept { items.has(item) })
    and every i in 1..kept.size {
      (items.find(kept[i - 1]) else 0) < (items.find(kept[i]) else 0)
    }
}

fn firsts<T: Equal + Copy>(items: [T]) -> List<T> {
  claim are_firsts(result, items)

  var found = List<T>()
  for item in items {
    if not found.has(item) { found.push(item) }
  }

  found
}

// The crew never reaches for a piece that isn't listed, or lays out one that doesn't go on.
pub proof fn is_just_what_goes_on(sheets: [Sheet]) {
  require run_from_bare(sheets)

  claim every sheet in sheets {
    sheet.setup is some(setup)
      and every id, piece in setup.changes.add { is_listed(needs(sheets), id, piece.design) }
  }

  claim every need in needs(sheets) { need.times > 0 } by { goes_on_at_first_use(sheets, need) }
}

proof fn goes_on_at_first_use(sheets: [Sheet], need: Need) {
  require run_from_bare(sheets) and is_first_use(sheets, need) and is_tallied(sheets, need)
  claim need.times > 0

  prove sheets[need.first].setup?.changes.add.get(need.id) == sheets[need.first].look.get(need.id)
}

// What a crew has to do to turn one look into another.
import ./blocks { BlockId, Design, Look, Piece }
import ./carry { looks, stays_sound }
import ./healing { Stage }
import ./scenes { Scene }

// The piece stays where it is, and is painted to another stage.
pub data Restage { piece: Piece, to: Stage }

// The steps are taken in this order, so a spot is cleared before anything goes on it. A piece that
// differs in its shape, spot, size or turn is removed and then added. One in `notes` stays on, and
// takes the name, the detail and the claim to its spot that it has there.
pub data ChangeList {
  remove: Map<BlockId, Piece>,
  restage: Map<BlockId, Restage>,
  add: Map<BlockId, Piece>,
  notes: Map<BlockId, Piece>,
}

// What following the list makes of one block.
pub spec fn ChangeList.applied_to(self, id: BlockId, piece: Piece?) -> Piece? {
  if @add.has(id) { return @add.get(id) }
  if @remove.has(id) { return none }
  Piece { design, stage } = try piece
  words = @notes.get(id)?.design else design
  Piece {
    design: Design {
      ..design,
      name: words.name,
      detail: words.detail,
      claims_spot: words.claims_spot,
    },
    stage: @restage.get(id)?.to else stage,
  }
}

pub fn between(before: Look, after: Look) -> ChangeList {
  // Applying the list to one setup gives exactly the next.
  claim every id: BlockId { result.applied_to(id, before.get(id)) == after.get(id) }

  // Every step can be done: it finds the piece that it describes, and puts nothing on twice.
  claim every id, piece in result.remove { before.get(id) == piece }
  claim every id, step in result.restage {
    before.get(id) == step.piece and not result.remove.has(id)
  }

  claim every id, _ in result.add { result.remove.has(id) or not before.has(id) }
  claim every id, piece in result.notes {
    after.get(id) == piece and before.has(id) and not result.remove.has(id)
  }

  // Nobody is sent to touch a piece that's already right.
  claim every id: BlockId {
    if before.get(id) == after.get(id) {
      not (result.remove.has(id)
        or result.restage.has(id)
        or result.add.has(id)
        or result.notes.has(id))
    }
  }

  // A piece that differs only in its stage or its words stays on, and is listed for just those.
  claim every id, piece in before {
    if after.get(id) is some(next) and piece.design.sits_like(next.design) {
      not (result.remove.has(id) or result.add.has(id))
        and result.restage.get(id)
          == (if next.stage != piece.stage { Restage { piece, to: next.stage } } else { none })
        and result.notes.has(id) == (next.design != piece.design)
    }
  }

  ChangeList {
    remove: missing_from(after, before),
    restage: restaged(before, after),
    add: missing_from(before, after),
    notes: reworded(before, after),
  }
}

// Whether a look has this piece, at any stage and with any words.
fn wears(look: Look, id: BlockId, piece: Piece) -> Bool {
  look.get(id) is some(worn) and worn.design.sits_like(piece.design)
}

fn missing_from(other: Look, look: Look) -> Map<BlockId, Piece> {
  claim every id: BlockId {
    result.get(id)
      == if look.get(id) is some(piece) and not wears(other, id, piece) { piece } else { none }
  }

  var missing = Map<BlockId, Piece>()
  for id, piece in look {
    if not wears(other, id, piece) { missing[id] = piece }
  }

  missing
}

fn restaged(before: Look, after: Look) -> Map<BlockId, Restage> {
  claim every id: BlockId {
    result.get(id) == if before.get(id) is some(piece) { restage(id, piece, after) } else { none }
  }

  var steps = Map<BlockId, Restage>()
  for id, piece in before {
    if restage(id, piece, after) is some(step) { steps[id] = step }
  }

  steps
}

fn restage(id: BlockId, piece: Piece, after: Look) -> Restage? {
  stage = (try after.get(id)).stage
  if wears(after, id, piece) and stage != piece.stage { Restage { piece, to: stage } } else { none }
}

fn reworded(before: Look, after: Look) -> Map<BlockId, Piece> {
  claim every id: BlockId {
    result.get(id)
      == if after.get(id) is some(piece) and has_new_words(before, id, piece) {
        piece
      } else {
        none
      }
  }

  var pieces = Map<BlockId, Piece>()
  for id, piece in after {
    if has_new_words(before, id, piece) { pieces[id] = piece }
  }

  pieces
}

fn has_new_words(before: Look, id: BlockId, piece: Piece) -> Bool {
  wears(before, id, piece) and before.get(id)?.design != piece.design
}

pub fn ChangeList.size(self) -> Int { @remove.size + @restage.size + @add.size + @notes.size }

// Whichever two scenes are filmed in a row, each change of stage names two different stages.
pub proof fn restages_are_named(scenes: [Scene], from: Size, to: Size, id: BlockId) {
  require from < scenes.size and to < scenes.size and every scene in scenes { scene.is_sound() }

  claim if looks(scenes) returns all and between(all[from], all[to]).restage.get(id) is some(step) {
    step.piece.design.shape.course is some(course)
      and course.name_of(step.piece.stage) != course.name_of(step.to)
  }

  stays_sound(scenes[..from + 1], id)
  stays_sound(scenes[..to + 1], id)
}

// Whichever two scenes are filmed in a row, a piece that's in both comes off only if it has to.
pub proof fn stays_on_if_it_can(scenes: [Scene], from: Size, to: Size, id: BlockId) {
  require from < scenes.size and to < scenes.size

  claim if looks(scenes) returns all
      and all[from].get(id)?.design is some(worn)
      and all[to].get(id)?.design is some(wanted) {
    between(all[from], all[to]).remove.has(id)
      == (worn.shape != wanted.shape
        or worn.spot != wanted.spot
        or worn.size != wanted.size
        or (worn.turn - wanted.turn) % 360 != 0)
  }
}

// The things that a crew can put on the creature.
import json { Json }
import ./healing { Healing, Stage }
import ./ids { max_id }
import ./spots { Spot }
import ./tidy

// Pieces that are glued or strapped on claim their spot. Mud and notes go over anything. Layers are
// counted from the skin.
pub table Kind | label: Str   | claims_spot: Bool | layer: Int {
  prosthetic   | "Prosthetic" | true              | 1
  costume      | "Costume"    | true              | 3
  wound        | "Wound"      | true              | 2
  mud          | "Mud"        | false             | 4
  note         | "Note"       | false             | 5
}

// What the stages are called, for each way that a block can age.
pub table Course | first: Str | second: Str | third: Str  | last: Str {
  cut            | "Fresh"    | "Clotted"   | "Scabbed"   | "Scar"
  burn           | "Raw"      | "Blistered" | "Peeling"   | "Scar"
  bruise         | "Red"      | "Purple"    | "Yellowing" | "Shadow"
  mud            | "Wet"      | "Tacky"     | "Dried"     | "Dusty"
}

pub table Shape | label: Str    | kind: Kind  | course: Course? {
  horn          | "Horn"        | :prosthetic | none
  stump         | "Broken horn" | :prosthetic | none
  ear           | "Ear"         | :prosthetic | none
  scales        | "Scales"      | :prosthetic | none
  spines        | "Spines"      | :prosthetic | none
  armour        | "Armour"      | :costume    | none
  shackle       | "Shackle"     | :costume    | none
  pendant       | "Pendant"     | :costume    | none
  bandage       | "Bandage"     | :costume    | none
  gash          | "Gash"        | :wound      | :cut
  claw_marks    | "Claw marks"  | :wound      | :cut
  bite          | "Bite"        | :wound      | :cut
  burn          | "Burn"        | :wound      | :burn
  bruise        | "Bruise"      | :wound      | :bruise
  splatter      | "Splatter"    | :mud        | :mud
  caked_mud     | "Caked mud"   | :mud        | :mud
  note          | "Note"        | :note       | none
}

// A block keeps its number in every scene, and the sheets call it by that.
pub type BlockId = Int where 1 <= it <= max_id
pub type Percent = Int where 50 <= it <= 200
pub type Degrees = Int where -180 <= it <= 180

// All that a crew needs to know to put a block on, apart from its stage.
pub data Design {
  shape: Shape,
  name: Text,
  spot: Spot,
  claims_spot: Bool,
  size: Percent = 100,
  turn: Degrees = 0,
  detail: Text = "",
}

// A block with no healing stays as it is.
pub data Block { design: Design, healing: Healing? = none }

// A block as it's seen in one scene, with its design tidied.
pub data Piece { design: Design, stage: Stage }

// How the creature looks in one scene.
pub type Look = Map<BlockId, Piece>

pub Shape is Json
pub Design is Json
pub Block is Json

pub fn Block.new(shape: Shape, spot: Spot) -> Block {
  claim result.is_sound()

  Block {
    design: Design { shape, name: shape.label, spot, claims_spot: shape.kind.claims_spot },
    healing: shape.course.map(course => usual_healing(course)),
  }
}

// Wounds and mud have a healing. Nothing else may, since it has no stages for a sheet to name.
pub fn Block.is_sound(self) -> Bool { (@healing is none) == (@design.shape.course is none) }

table usual_healing(course: Course) -> Healing {
  :cut    => Healing { first: 1, second: 2, third: 7, leaves_mark: true }
  :burn   => Healing { first: 1, second: 4, third: 9, leaves_mark: true }
  :bruise => Healing { first: 1, second: 3, third: 5, leaves_mark: false }
  :mud    => Healing { first: 1, second: 1, third: 2, leaves_mark: true }
}

pub fn Course.name_of(self, stage: Stage) -> Str {
  match stage {
    :first => @first
    :second => @second
    :third => @third
    :last => @last
  }
}

// A block whose name has been cleared goes by its shape.
pub fn Design.title(self) -> Text {
  name = tidy.line(@name)
  if name.is_empty() { @shape.label } else { name }
}

// The design as it's printed. A block keeps what was typed, since a space may begin another word,
// and its slider has both ends of the half turn.
pub fn Design.tidied(self) -> Design {
  Design {
    ..self,
    name: @title(),
    turn: if @turn == -180 { 180 } else { @turn },
    detail: tidy.lines(@detail),
  }
}

// Whether one piece can stay on as the other. Both have been tidied.
pub fn Design.sits_like(self, other: Design) -> Bool {
  @shape == other.shape and @spot == other.spot and @size == other.size and @turn == other.turn
}

pub spec fn Piece.is_sound(self) -> Bool { @stage == :first or @design.shape.course is not none }

pub fn Piece.stage_name(self) -> Str? { @design.shape.course.map(course => course.name_of(@stage)) }

test "wounds and mud age, and nothing else does" {
  for shape in Shape.all {
    expect (Block(shape, :belly).healing is not none) == (shape.kind is :wound | :mud)
  }
}

test "a block with no name goes by its shape" {
  expect Design { ..Block(:gash, :belly).design, name: "  " }.title() == "Gash"
}

// Whatever is kept for each block, from the lowest number up.
pub fn in_order<T: Copy>(by_block: Map<BlockId, T>) -> List<(BlockId, T)> {
  by_block.map((id, it) => (id, copy it)).sorted_by(((id, _)) => id)
}

// The order in which pieces go on, and are drawn.
pub fn from_the_skin_out(pieces: Map<BlockId, Piece>) -> List<(BlockId, Piece)> {
  // Each piece is there once.
  claim result.size == pieces.size
  claim every (id, piece) in result { pieces.get(id) == piece }
  claim every id, piece in pieces { result.has((id, piece)) }

  // No piece goes on after one that has to cover it.
  claim every later, outer in result {
    every inner in result[..later] {
      match (inner.1.design.shape.kind, outer.1.design.shape.kind) {
        (a, b) if a == b => inner.0 < outer.0
        (:prosthetic, _) | (_, :note) => true
        (:wound, :costume | :mud) | (:costume, :mud) => true
        else => false
      }
    }
  }

  pieces
    .map((id, piece) => (id, copy piece))
    .sorted_by(((id, piece)) => (piece.design.shape.kind.layer, id))
}

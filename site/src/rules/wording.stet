// What a sheet or the panel says about a piece.
import ./blocks { Degrees, Design, Percent, Piece, Shape }
import ./versions { Setting }

// The spot, and then the stage if the piece has stages.
pub fn summary(piece: Piece) -> Text {
  stage = piece.stage_name() else return piece.design.spot.label
  "{piece.design.spot.label} · {stage}"
}

// Something that a design's name, spot and detail don't say.
pub type Particular = shape(Shape) | size(Percent) | turn(Degrees) | claims_spot(Bool)

// What's usual is left unsaid.
pub fn particulars(design: Design) -> List<Particular> {
  claim every it: Particular {
    result.has(it) == match it {
      :shape(shape) => shape == design.shape and shape.label != design.name
      :size(size) => size == design.size and size != 100
      :turn(turn) => turn == design.turn and turn != 0
      :claims_spot(claims) =>
        claims == design.claims_spot and claims != design.shape.kind.claims_spot
    }
  }

  var parts = List<Particular>()
  if design.name != design.shape.label { parts.push(:shape(design.shape)) }
  if design.size != 100 { parts.push(:size(design.size)) }
  if design.turn != 0 { parts.push(:turn(design.turn)) }
  if design.claims_spot != design.shape.kind.claims_spot {
    parts.push(:claims_spot(design.claims_spot))
  }

  parts
}

pub fn Particular.words(self) -> Text {
  match self {
    :shape(shape) => shape.label
    :size(size) => "{size}% size"
    :turn(turn) => "turned {turn}°"
    :claims_spot(claims) => if claims { "claims the spot" } else { "shares the spot" }
  }
}

// This is none for the timings of a shape that has no stages.
pub fn setting_name(setting: Setting, shape: Shape) -> Text? {
  match setting {
    :title => "name"
    :spot => "spot"
    :claims_spot => "“Claims the spot”"
    :size => "size"
    :turn => "turn"
    :detail => "crew note"
    :first => "{(try shape.course).first} days"
    :second => "{(try shape.course).second} days"
    :third => "{(try shape.course).third} days"
    :leaves_mark => shape.course.map(_ => Text("“Leaves a mark”"))
  }
}

// As in "name, spot and size".
pub fn listed(words: [Text]) -> Text {
  if words.size < 2 { return words.join("") }
  "{words[..words.size - 1].join(", ")} and {words[words.size - 1]}"
}

const most_named = 5

// Names the shot scenes that an edit has changed, if there are any.
pub fn shot_notice(scenes: [Text]) -> Text? {
  claim (result is none) == scenes.is_empty()

  if scenes.is_empty() { return none }
  named = if scenes.size > most_named {
    "{scenes[..most_named].join(", ")} and {scenes.size - most_named} more"
  } else {
    listed(scenes)
  }

  "This changes the look of {named}, which {if scenes.size == 1 { "is" } else { "are" }} shot."
}

// As in "Yellowing, Red, then Purple".
pub fn in_turn(words: [Text]) -> Text {
  if words.size < 2 { return words.join("") }
  "{words[..words.size - 1].join(", ")}, then {words[words.size - 1]}"
}

pub fn times(count: Int) -> Text {
  match count {
    1 => "once"
    2 => "twice"
    else => "{count} times"
  }
}

// Two pieces that differ are never described alike, so a crew can see why one is replaced.
pub proof fn tells_pieces_apart(a: Piece, b: Piece) {
  require a.is_sound() and b.is_sound()
  require a.design.name == b.design.name and a.design.detail == b.design.detail
  require summary(a) == summary(b) and particulars(a.design) == particulars(b.design)
  claim a == b
}

test "every particular has its own words, with no comma to be mistaken for the next one's" {
  var all: List<Particular> = [:claims_spot(false), :claims_spot(true)]
  for shape in Shape.all { all.push(:shape(shape)) }
  for size in 50..=200 { all.push(:size(size)) }
  for turn in -180..=180 { all.push(:turn(turn)) }
  words = all.map(it => it.words())
  expect Set.of(words).size == all.size and not words.any(it => it.has(','))
}

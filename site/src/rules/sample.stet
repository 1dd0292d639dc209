// The book that a first visit opens with. It has one clash left in it, for the visitor to find.
import ./blocks { Block, Degrees, Design, Percent, Shape }
import ./book { Book }
import ./scenes { Day, SceneId }
import ./schedule { ShootDay }
import ./spots { Spot }
import ./versions { Version }

// These are each scene's number, story day and title.
const script: List<(Text, Day, Text)> = [
  ("3", 1, "Beech forest, Mossback wakes"),
  ("8", 1, "The trappers’ pit"),
  ("12", 2, "Chained at the sawmill"),
  ("17", 3, "Breakout, the dogs attack"),
  ("21A", 4, "Crossing the braided river"),
  ("26", 6, "Ada’s hut"),
  ("33", 10, "Fire on the tussock"),
  ("38", 12, "Stand at the saddle"),
  ("44", 30, "Home to the valley"),
]

// The scene with the most to look at, which a first visit opens on.
pub const showpiece: SceneId = 4

pub fn book() -> Book {
  var sample = Book { ..Book(), film: "The Hollow Range", creature: "Mossback" }
  write_script(edit sample) catch _ { panic("the sample's scenes don't fit together") }
  dress(edit sample) catch _ { panic("the sample names a scene that it doesn't have") }

  sample.film_in([
    ShootDay { name: "Forest", scenes: [2, 9, 1] },
    ShootDay { name: "Studio", scenes: [6, 3, 4] },
    ShootDay { name: "High country", scenes: [8, 7, 5] },
  ])

  sample
}

fn write_script(edit sample: Book) {
  for at, (number, day, title) in script {
    sample.apply(at, if at == 0 { :set_number(number) } else { :insert(number) })
    sample.apply(at, :set_title(title))
    sample.apply(at, :set_day(day))
  }
}

// A block, with the places in the story where it begins and where it comes off.
data Cue { from: Size, until: Size? = none, block: Block }

fn dress(edit sample: Book) {
  for index, cue in cues() {
    sample.apply(cue.from, :record(index + 1, :begin(Version(cue.block))))
    if cue.until is some(at) { sample.apply(at, :record(index + 1, :end)) }
  }
}

fn cues() -> List<Cue> {
  [
    Cue { from: 0, block: block(:horn, :right_temple, "Right horn") },
    Cue { from: 0, until: 3, block: block(:horn, :left_temple, "Left horn") },
    Cue { from: 0, block: block(:spines, :upper_spine, "Back ridge", size: 140) },
    Cue { from: 0, block: block(:scales, :right_shoulder, "Lichen plates", size: 120) },
    Cue {
      from: 1,
      block: block(:gash, :left_thigh, "Stake gash", turn: 30, detail: "Silicone, mould G4"),
    },
    Cue { from: 1, until: 4, block: block(:caked_mud, :right_shin, "Pit clay", size: 130) },
    Cue { from: 1, until: 4, block: block(:splatter, :left_flank, "Clay splash", size: 130) },
    Cue {
      from: 2,
      until: 6,
      block: block(:shackle, :left_wrist, "Iron shackle", detail: "Foam copy for stunts"),
    },
    Cue { from: 2, block: block(:bruise, :right_ribs, "Rifle-butt bruise") },
    Cue { from: 3, block: block(:stump, :left_temple, "Snapped horn") },
    Cue { from: 3, block: block(:claw_marks, :left_chest, "Dog claws", size: 130) },
    Cue { from: 3, block: block(:bite, :right_calf, "Dog bite") },
    Cue {
      from: 4,
      until: 5,
      block: block(:note, :nape, "Soaked through", detail: "Glycerine between takes"),
    },
    Cue { from: 5, until: 7, block: block(:bandage, :right_forearm, "Flour-sack wrap") },
    Cue { from: 5, block: block(:pendant, :throat, "Ada’s whistle") },
    Cue { from: 6, block: block(:burn, :left_shoulder_blade, "Tussock burn", size: 130) },
    Cue {
      from: 7,
      until: 8,
      block: block(:armour, :right_shoulder, "Roofing-iron guard", size: 120),
    },
  ]
}

fn block(
  shape: Shape,
  spot: Spot,
  name: Str,
  size: Percent = 100,
  turn: Degrees = 0,
  detail: Str = "",
) -> Block {
  usual = Block(shape, spot)
  Block { ..usual, design: Design { ..usual.design, name, size, turn, detail } }
}

// The drawing of each shape, centred on its spot. art.css paints it for its stage.
import ../rules/blocks { Shape }
import ../rules/healing { Stage }

// From the bottom up. A drip shows only while a wound is fresh or mud is wet.
data Layers { halo: Text = "", main: Text, trim: Text = "", drip: Text = "" }

pub view Art(shape: Shape, stage: Stage) {
  drawing = layers(shape)

  <g class="art" data-shape={shape.name} data-course={shape.course?.name} data-stage={stage.name}>
    <path class="halo" d={drawing.halo}/>
    <path class="main" d={drawing.main}/>
    <path class="trim" d={drawing.trim}/>
    if stage == :first { <path class="drip" d={drawing.drip}/> }
  </g>
}

// A shape by itself, for a list or a button.
pub view Swatch(shape: Shape, stage: Stage = :first) {
  <svg
    class="swatch"
    viewBox={if shape == :horn { "-16 -46 60 60" } else { "-27 -27 54 54" }}
    aria-hidden="true"
  >
    <Art shape={shape} stage={stage}/>
  </svg>
}

// Whether a shape stands far enough off the body to be seen from the other side.
pub fn sticks_out(shape: Shape) -> Bool { shape is :horn | :stump | :ear }

fn dot(x: Int, y: Int, radius: Int) -> Text {
  "M{x - radius} {y}a{radius} {radius} 0 1 0 {2 * radius} 0a{radius} {radius} 0 1 0 {-2 * radius} 0"
}

fn scale_at(x: Int, y: Int) -> Text { "M{x - 6} {y - 5}q6 -4 12 0q1 9 -6 13q-7 -4 -6 -13z" }

fn claw_at(x: Int, y: Int) -> Text { "M{x + 7} {y - 17}q-2 20 -14 34q1 -20 14 -34z" }

const blot = "M-15 -6C-13 -16 -3 -13 2 -16C10 -18 11 -9 16 -5C20 2 13 6 12 12C6 19 0 13 -6 15C-15 15 -12 6 -16 2Z"

fn layers(shape: Shape) -> Layers {
  match shape {
    :horn => Layers {
      main: "M-8 -4C2 -16 22 -14 22 -44C40 -22 30 2 6 9Q-6 7 -8 -4Z",
      trim: "M0 -10Q9 -5 12 6M8 -14Q17 -11 21 1M15 -20Q23 -18 28 -10M20 -28L30 -23",
    }
    :stump => Layers {
      main: "M-8 -4Q-2 -11 6 -14L8 -8L14 -12L14 -4L21 -3Q16 6 6 9Q-6 7 -8 -4Z",
      trim: "M-1 -9Q7 -4 9 7M8 -8L5 -3",
    }
    :ear => Layers {
      main: "M-6 -7C4 -14 14 -12 26 -20C24 -2 12 12 -4 11Z",
      trim: "M0 5Q10 0 17 -10",
    }
    :scales => Layers {
      main: [(0, 10), (-6, 0), (6, 0), (-12, -10), (0, -10), (12, -10)]
        .map(((x, y)) => scale_at(x, y))
        .join(""),
    }
    :spines => Layers {
      main: "M0 -26L8 -11L0 -7L-8 -11ZM0 -10L10 6L0 11L-10 6ZM0 8L8 22L0 26L-8 22Z",
      trim: "M0 -24V-8M0 -8V10M0 10V25",
    }
    :armour => Layers {
      main: "M-19 -10Q0 -22 19 -10L17 12Q0 21 -17 12Z",
      trim: "M-18 -2Q0 -12 18 -2M-17 6Q0 -3 17 6" + dot(-11, 10, 1) + dot(11, 10, 1),
    }
    :shackle => Layers {
      main: "M-17 -7Q0 -2 17 -7V5Q0 10 -17 5Z",
      trim: dot(0, 2, 2) + dot(15, 10, 3) + dot(18, 16, 3) + dot(19, 22, 3),
    }
    :pendant => Layers { main: "M0 2L7 12L0 24L-7 12Z", trim: "M-22 -20Q-14 -2 0 3Q14 -2 22 -20" }
    :bandage => Layers {
      main: "M-21 -13Q0 -9 21 -15L22 12Q0 18 -20 13Z",
      trim: "M-21 -5L21 -9M-20 -3L22 5M-20 8L21 1",
    }
    :gash => Layers {
      halo: "M0 -25Q17 0 0 25Q-17 0 0 -25Z",
      main: "M0 -21L5 -9L4 -3L6 4L0 21L-4 9L-6 1L-3 -6Z",
      trim: "M-7 -10L7 -8M-8 0L8 1M-7 9L6 11",
      drip: "M4 7V20M-4 9V15",
    }
    :claw_marks => Layers {
      halo: "M-2 -21L21 -15Q16 8 3 22L-21 15Q-16 -8 -2 -21Z",
      main: claw_at(-9, -2) + claw_at(0, 0) + claw_at(9, 2),
      drip: "M-4 12V22M7 12V18",
    }
    :bite => Layers {
      halo: dot(0, 0, 18),
      main: dot(-10, -5, 3)
        + dot(-4, -11, 2)
        + dot(4, -11, 2)
        + dot(10, -5, 3)
        + dot(-9, 7, 2)
        + dot(0, 11, 3)
        + dot(9, 7, 2),
      drip: "M0 13V23M-10 -3V3",
    }
    :burn => Layers {
      halo: dot(0, 0, 21),
      main: blot,
      trim: dot(-5, -4, 3) + dot(6, 2, 4) + dot(-3, 8, 2),
    }
    :bruise => Layers { halo: dot(0, 0, 19), main: blot }
    :splatter => Layers {
      main: "M-8 -4L-14 -12L-3 -8L2 -16L5 -6L15 -7L8 2L13 11L2 7L-4 14L-6 5L-15 4Z"
        + dot(-18, -16, 2)
        + dot(17, -15, 3)
        + dot(19, 15, 2)
        + dot(-15, 15, 3),
      drip: "M3 7V20",
    }
    :caked_mud => Layers {
      main: "M-17 -12Q-11 -22 -5 -14Q2 -24 8 -15Q17 -19 17 -7Q20 6 14 17Q0 23 -13 18Q-20 4 -17 -12Z",
      trim: "M-14 -3L-4 1L2 -9M-4 1L-1 10L-8 16M-1 10L9 5L15 8M9 5L10 -6",
      drip: "M-7 18V26M7 18V24",
    }
    :note => Layers { main: "M-12 -12H12V5L5 12H-12Z", trim: "M-7 -5H7M-7 0H7M-7 5H1M12 5H5V12" }
  }
}

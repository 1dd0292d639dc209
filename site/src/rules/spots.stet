// The named places on the creature where a block can go.
import json { Json }

pub table Side | label: Str {
  front        | "Front"
  back         | "Back"
}

// Left and right are the creature's own, so its left arm is on the right of the front outline.
// x runs from the outline's middle, and y from its top.
pub table Spot         | label: Str             | side: Side | x: Int | y: Int {
  forehead             | "Forehead"             | :front     | 0      | 54
  left_temple          | "Left temple"          | :front     | 27     | 51
  right_temple         | "Right temple"         | :front     | -27    | 51
  left_ear             | "Left ear"             | :front     | 41     | 78
  right_ear            | "Right ear"            | :front     | -41    | 78
  left_cheek           | "Left cheek"           | :front     | 25     | 103
  right_cheek          | "Right cheek"          | :front     | -25    | 103
  jaw                  | "Jaw"                  | :front     | 0      | 130
  throat               | "Throat"               | :front     | 0      | 160
  left_shoulder        | "Left shoulder"        | :front     | 90     | 146
  right_shoulder       | "Right shoulder"       | :front     | -90    | 146
  left_chest           | "Left chest"           | :front     | 38     | 190
  right_chest          | "Right chest"          | :front     | -38    | 190
  left_upper_arm       | "Left upper arm"       | :front     | 104    | 212
  right_upper_arm      | "Right upper arm"      | :front     | -104   | 212
  left_ribs            | "Left ribs"            | :front     | 46     | 240
  right_ribs           | "Right ribs"           | :front     | -46    | 240
  belly                | "Belly"                | :front     | 0      | 262
  left_forearm         | "Left forearm"         | :front     | 121    | 286
  right_forearm        | "Right forearm"        | :front     | -121   | 286
  waist                | "Waist"                | :front     | 0      | 308
  left_wrist           | "Left wrist"           | :front     | 128    | 330
  right_wrist          | "Right wrist"          | :front     | -128   | 330
  left_hand            | "Left hand"            | :front     | 131    | 364
  right_hand           | "Right hand"           | :front     | -131   | 364
  left_thigh           | "Left thigh"           | :front     | 48     | 364
  right_thigh          | "Right thigh"          | :front     | -48    | 364
  left_knee            | "Left knee"            | :front     | 54     | 414
  right_knee           | "Right knee"           | :front     | -54    | 414
  left_shin            | "Left shin"            | :front     | 56     | 460
  right_shin           | "Right shin"           | :front     | -56    | 460
  left_foot            | "Left foot"            | :front     | 62     | 522
  right_foot           | "Right foot"           | :front     | -62    | 522
  skull                | "Skull"                | :back      | 0      | 70
  nape                 | "Nape"                 | :back      | 0      | 124
  left_shoulder_blade  | "Left shoulder blade"  | :back      | -52    | 170
  right_shoulder_blade | "Right shoulder blade" | :back      | 52     | 170
  upper_spine          | "Upper spine"          | :back      | 0      | 186
  left_flank           | "Left flank"           | :back      | -44    | 240
  right_flank          | "Right flank"          | :back      | 44     | 240
  left_elbow           | "Left elbow"           | :back      | -115   | 250
  right_elbow          | "Right elbow"          | :back      | 115    | 250
  lower_spine          | "Lower spine"          | :back      | 0      | 258
  tail_base            | "Tail base"            | :back      | 0      | 322
  left_hamstring       | "Left hamstring"       | :back      | -50    | 372
  right_hamstring      | "Right hamstring"      | :back      | 50     | 372
  tail_tip             | "Tail tip"             | :back      | 0      | 440
  left_calf            | "Left calf"            | :back      | -56    | 456
  right_calf           | "Right calf"           | :back      | 56     | 456
  left_heel            | "Left heel"            | :back      | -56    | 514
  right_heel           | "Right heel"           | :back      | 56     | 514
}

pub Spot is Json

pub fn Side.spots(self) -> List<Spot> { Spot.all.filter(spot => spot.side == self) }

test "left is the creature's own left, from either side" {
  for spot in Spot.all {
    leftward = if spot.side == :front { spot.x } else { -spot.x }
    expect spot.label.starts_with("Left") == (leftward > 0)
    expect spot.label.starts_with("Right") == (leftward < 0)
  }
}

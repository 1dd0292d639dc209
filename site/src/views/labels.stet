// How pieces are named, the same on the screen and on paper.
import icons { Icon }
import ../rules/blocks { BlockId, Design, Look }
import ../rules/clashes

// A block's number, in its kind's colour.
pub view Number(id: BlockId, design: Design) {
  <span class="block-number" data-kind={design.shape.kind.name}>{id}</span>
}

// Marks a scene in a list, if its look has a clash.
pub view ClashBadge(look: Look) {
  if not clashes.flagged(look).is_empty() { <span class="badge warning">"Clash"</span> }
}

// Says which pieces claim each contested spot.
pub view ClashWarnings(look: Look) {
  for warning in clash_warnings(look) {
    <p class="alert warning clash-warning">
      <Icon name={icons.triangle_alert}/><span>{warning}</span>
    </p>
  }
}

fn clash_warnings(look: Look) -> List<Text> {
  var claimants = Map<Text, List<Text>>()
  for id in clashes.flagged(look) {
    design = (look.get(id) else panic("only pieces in the look are flagged")).design
    claimants.get_or_insert(design.spot.label, []).push("#{id} {design.title()}")
  }

  claimants.map((spot, names) => "{spot} is claimed by {names.join(" and ")}.")
}

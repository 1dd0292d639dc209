// The two outlines that blocks are placed on.
import ../hand
import ../rules/blocks { Shape }
import ../rules/spots { Side, Spot }
import ../workshop
import ./art { Swatch }
import ./figure { Figure }
import ./layout

pub view Board() {
  <div class="board" id="board" tabindex="-1">
    for side in Side.all key side {
      <div class="side">
        <Figure
          look={workshop.look}
          side={side}
          selected={hand.selected}
          on.pick={hand.select(value)}
          on.grab={hand.grab(:placed(value.0), value.1)}
        />
        if hand.is_full {
          for spot in side.spots() key spot { <SpotButton spot={spot}/> }
        }
      </div>
    }
    <p class="hint" role="status">{hint()}</p>
  </div>
  if dragged_shape() is some(shape) {
    <div class="in-hand" style.left="{hand.pointer.x}px" style.top="{hand.pointer.y}px">
      <Swatch shape={shape}/>
    </div>
  }
}

view SpotButton(spot: Spot) {
  (across, down) = layout.percents(spot)
  is_claimed =
    workshop.look.any((_, piece) => piece.design.spot == spot and piece.design.claims_spot)

  <button
    class="plain spot"
    class.claimed={is_claimed}
    class.target={hand.target == spot}
    style.left="{across}%"
    style.top="{down}%"
    aria-label="Place on {spot.label}"
    data-tip={if is_claimed { "{spot.label}, already claimed" } else { "{spot.label}" }}
    on.click={
      if hand.armed is some(shape) {
        hand.place(shape, spot)
        if event.click_count == 0 { Window.focus("inspector") }
      }
    }
  ></button>
}

fn hint() -> Text {
  if hand.dragged is not none {
    return if hand.target is some(spot) {
      "Let go to put it here: {spot.label}"
    } else {
      "Drag it to a spot."
    }
  }

  if hand.armed is some(shape) { return "{shape.label}: pick its spot, or press Escape." }
  "Pick or drag a block onto the creature. It begins in {workshop.scene.label()} and carries forward."
}

fn dragged_shape() -> Shape? {
  match try hand.dragged {
    :new(shape) => shape
    :placed(id) => workshop.look.get(id)?.design.shape
  }
}

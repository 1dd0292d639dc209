// The shapes that can be put on the creature, by kind.
import ../hand
import ../rules/blocks { Kind, Shape }
import ./art { Swatch }

pub view Tray() {
  <div class="tray">
    for kind in Kind.all key kind {
      shapes = Shape.all.filter(shape => shape.kind == kind)
      <div
        class="kind"
        role="group"
        aria-label={kind.label}
        data-kind={kind.name}
        style.flex-grow={shapes.size}
      >
        <h3 class="caption">{kind.label}</h3>
        for shape in shapes key shape { <Tile shape={shape}/> }
      </div>
    }
  </div>
}

view Tile(shape: Shape) {
  <button
    class="plain tile"
    aria-label="Add {shape.label}"
    aria-pressed={hand.armed == shape}
    on.pointerdown={hand.grab(:new(shape), event)}
    on.click={
      hand.toggle(shape)

      // Someone at the keyboard is taken to the spots, which come earlier in the page.
      if event.click_count == 0 { Window.focus("board") }
    }
  >
    <Swatch shape={shape}/>
    {shape.label}
  </button>
}

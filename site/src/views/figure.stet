// One side of the creature, wearing a look.
import ../rules/blocks { BlockId, Look, Piece, from_the_skin_out }
import ../rules/clashes
import ../rules/spots { Side }
import ./art { Art }
import ./layout { Tag }
import ./outline { Outline }

// Pressing a piece is a shortcut for a pointer. The keyboard reaches it from the list beside it.
pub view Figure(
  look: Look,
  side: Side,
  selected: BlockId? = none,
  on.pick: BlockId,
  on.grab: (BlockId, PointerEvent),
) {
  live pieces = from_the_skin_out(look)
  live flagged = clashes.flagged(look)

  <svg
    class="figure"
    data-side={side.name}
    viewBox="{-layout.width / 2} 0 {layout.width} {layout.height}"
    role="img"
    aria-label="{side.label} outline"
  >
    <Captions side={side}/>
    <g class="far-side" transform="scale(-1 1)">
      for (id, piece) in @pieces key id {
        if piece.design.spot.side != side and art.sticks_out(piece.design.shape) {
          <Placed piece={piece}/>
        }
      }
    </g>
    <Outline side={side}/>
    for (id, piece) in @pieces key id {
      if piece.design.spot.side == side {
        <g
          class="piece"
          role="presentation"
          data-block={id}
          on.click={on.pick(id)}
          on.pointerdown={on.grab((id, event))}
        >
          <Placed piece={piece}/>
        </g>
      }
    }
    for tag in layout.tags(look, side) {
      piece = look.get(tag.id) else continue
      <g
        class="tag"
        role="presentation"
        class.clash={@flagged.has(tag.id)}
        data-kind={piece.design.shape.kind.name}
        data-block={tag.id}
        class.chosen={selected == tag.id}
        on.click={on.pick(tag.id)}
        on.pointerdown={on.grab((tag.id, event))}
      >
        <Callout tag={tag}/>
      </g>
    }
  </svg>
}

view Captions(side: Side) {
  <g class="captions">
    <text x="0" y="18">{side.label}</text>
    <text x="-130" y="18">
      if side == :front { "R" } else { "L" }
    </text>
    <text x="130" y="18">
      if side == :front { "L" } else { "R" }
    </text>
  </g>
}

// Shapes are drawn for the right of the picture, and are flipped on the left to point outward.
view Placed(piece: Piece) {
  design = piece.design
  size = F64(design.size) / 100.0
  across = if design.spot.x < 0 { -size } else { size }

  <g transform="translate({design.spot.x} {design.spot.y}) rotate({design.turn}) scale({across} {size})">
    <Art shape={design.shape} stage={piece.stage}/>
  </g>
}

view Callout(tag: Tag) {
  <circle class="ring" cx={tag.spot.x} cy={tag.spot.y} r="28"/>
  <line x1={tag.spot.x} y1={tag.spot.y} x2={tag.x} y2={tag.y}/>
  <circle class="disc" cx={tag.x} cy={tag.y} r="13"/>
  <text x={tag.x} y={tag.y}>{tag.id}</text>
}

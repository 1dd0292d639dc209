// The selected block's fields. Whatever is changed here applies from the open scene on.
import icons { Icon }
import ../hand
import ../rules/blocks { BlockId, Degrees, Design, Percent }
import ../rules/dressing { Standing }
import ../rules/spots { Side, Spot }
import ../workshop
import ./labels { Number }
import ./stages { Stages }

pub view Inspector(id: BlockId, standing: Standing) {
  live block = standing.worn.block

  <div class="inspector" id="inspector" tabindex="-1">
    <header>
      <Number id={id} design={@block.design}/>
      <input
        aria-label="Block name"
        maxlength="40"
        placeholder={@block.design.shape.label}
        value={@block.design.name}
        on.input={hand.alter(id, it => it.design.name = copy value, in_burst: true)}
      />
      <button class="ghost icon" aria-label="Close block" on.click={hand.select(none)}>
        <Icon name={icons.x}/>
      </button>
    </header>
    <p class="scope">
      <span>{scope(standing)}</span>
      if standing.began != workshop.at and workshop.scenes.get(standing.began) is some(began) {
        " "
        <button class="link" on.click={workshop.open_scene(standing.began)}>
          "Go to {began.label()}"
        </button>
      }
    </p>
    <Actions id={id} standing={standing}/>
    <Placement id={id} design={@block.design}/>
    if @block.healing is some(healing) and @block.design.shape.course is some(course) {
      <Stages
        id={id}
        shape={@block.design.shape}
        course={course}
        healing={healing}
        since={standing.worn.since}
      />
    }
    <label>
      "For the crew"
      <textarea
        maxlength="300"
        placeholder="Mould number, adhesive, paint mix…"
        value={@block.design.detail}
        on.input={hand.alter(id, it => it.design.detail = copy value, in_burst: true)}
      ></textarea>
    </label>
  </div>
}

// Says which scenes an edit here will reach.
fn scope(standing: Standing) -> Text {
  began = workshop.scenes[standing.began].label()
  origin: Text = match standing.origin {
    :new => "Begins in this scene."
    :renewed => "Starts afresh in this scene."
    :altered => "Carried from {began}, and altered here."
    :carried => "Carried from {began}."
  }

  here = workshop.scene.label()
  next =
    standing.next_change else return "{origin} Edits apply from {here} to the end of the story."
  "{origin} Edits apply from {here} until its next change, in {workshop.scenes[next].label()}."
}

view Actions(id: BlockId, standing: Standing) {
  <div class="actions">
    if standing.origin == :new {
      <button
        class="small"
        on.click={
          workshop.apply(:erase(id))
          hand.select(none)
        }
      >
        "Delete block"
      </button>
    } else {
      <button
        class="small"
        on.click={
          workshop.apply(:record(id, :end))
          hand.select(none)
        }
      >
        "Take off here"
      </button>
    }
    if standing.origin is :carried | :altered and standing.worn.block.healing is not none {
      <button class="small" on.click={workshop.apply(dressing.renewal(id, standing))}>
        "Fresh again here"
      </button>
    }
    if standing.origin is :renewed | :altered {
      <button class="small" on.click={workshop.apply(:revert(id))}>"Drop this change"</button>
    }
  </div>
}

// It's on the label for a pointer, and on the box for the keyboard.
const claim_tip = "Untick it for a piece that’s meant to go over another."

view Placement(id: BlockId, design: Design) {
  <div class="pair">
    <label>
      "Spot"
      <select value={design.spot} on.change={hand.alter(id, it => it.design.spot = value)}>
        for side in Side.all key side {
          <optgroup label={side.label}>
            for spot in side.spots() key spot { <option value={spot.name}>{spot.label}</option> }
          </optgroup>
        }
      </select>
    </label>
    <label class="claims" data-tip={claim_tip}>
      <input
        type="checkbox"
        data-tip={claim_tip}
        checked={design.claims_spot}
        on.change={hand.alter(id, it => it.design.claims_spot = checked)}
      />
      "Claims the spot"
    </label>
    <label>
      "Size {design.size}%"
      <input
        type="range"
        aria-label="Size"
        min="50"
        max="200"
        step="10"
        value={design.size}
        on.input={hand.alter(id, it => it.design.size = value, in_burst: true)}
      />
    </label>
    <label>
      "Turn {design.turn}°"
      <input
        type="range"
        aria-label="Turn"
        min="-180"
        max="180"
        step="15"
        value={design.turn}
        on.input={hand.alter(id, it => it.design.turn = value, in_burst: true)}
      />
    </label>
  </div>
}

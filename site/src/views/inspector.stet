// The selected block's fields. Whatever is changed here applies from the open scene on.
import icons { Icon }
import ../hand
import ../rules/blocks { BlockId, Degrees, Design, Percent, Shape }
import ../rules/dressing { Standing }
import ../rules/reach
import ../rules/spots { Side, Spot }
import ../rules/versions { Setting }
import ../rules/wording
import ../workshop
import ./labels { Number }
import ./stages { Stages }

pub view Inspector(id: BlockId, standing: Standing) {
  live block = standing.worn.block

  <div class="inspector" id="inspector" tabindex="-1">
    <header>
      <Number id={id} design={@block.design}/>
      <input
        aria-label="Block name"
        maxlength="40"
        placeholder={@block.design.shape.label}
        value={@block.design.name}
        on.input={hand.alter(id, it => it.design.name = copy value, in_burst: true)}
      />
      <button class="ghost icon" aria-label="Close block" on.click={hand.select(none)}>
        <Icon name={icons.x}/>
      </button>
    </header>
    <p class="scope">
      <span>{scope(id, standing)}</span>
      if standing.began != workshop.at and workshop.scenes.get(standing.began) is some(began) {
        " "
        <button class="link" on.click={workshop.open_scene(standing.began)}>
          "Go to {began.label()}"
        </button>
      }
    </p>
    if standing.origin != :carried and not standing.is_first {
      <p class="changed">{changes_in_words(standing)}</p>
    }
    <Actions id={id} standing={standing}/>
    <Placement id={id} design={@block.design}/>
    if @block.healing is some(healing) and @block.design.shape.course is some(course) {
      <Stages
        id={id}
        shape={@block.design.shape}
        course={course}
        healing={healing}
        since={standing.worn.since}
      />
    }
    <label>
      "For the crew"
      <textarea
        maxlength="300"
        placeholder="Mould number, adhesive, paint mix…"
        value={@block.design.detail}
        on.input={hand.alter(id, it => it.design.detail = copy value, in_burst: true)}
      ></textarea>
    </label>
  </div>
}

// Says where the block comes from, and which scenes an edit here will reach.
fn scope(id: BlockId, standing: Standing) -> Text {
  began = workshop.scenes[standing.began].label()
  origin: Text = match standing.origin {
    :new => "Begins in this scene."
    :renewed => "Starts afresh in this scene."
    :altered => "Carried from {began}, and altered here."
    :carried => "Carried from {began}."
  }

  stops = stops_in_words(id, standing.worn.block.design.shape)
  edits = if stops.is_empty() { "Edits" } else { "{stops.join(" ")} Other edits" }
  "{origin} {edits} apply from {workshop.scene.label()} {end_in_words(id)}."
}

// A sentence for each later scene where edits to some settings stop.
fn stops_in_words(id: BlockId, shape: Shape) -> List<Text> {
  var names_at = Map<Size, List<Text>>()
  for setting in Setting.all {
    name = wording.setting_name(setting, shape) else continue
    at = reach.stop(workshop.scenes, workshop.at, id, setting) else continue
    names_at.get_or_insert(at, []).push(name)
  }

  names_at.map((at, names) => (at, wording.listed(names))).sorted().map(((at, names)) => {
    "Edits to its {names} apply until the change in {workshop.scenes[at].label()}."
  })
}

fn end_in_words(id: BlockId) -> Text {
  parting = reach.parting(workshop.scenes, workshop.at, id) else return "to the end of the story"
  until = "until it comes off, in {workshop.scenes[parting.at].label()}"
  if parting.is_put_back { "{until}, and again once it’s put back" } else { until }
}

fn changes_in_words(standing: Standing) -> Text {
  shape = standing.worn.block.design.shape
  names = standing.holds.filter_map(setting => wording.setting_name(setting, shape))
  if names.is_empty() { return "This scene changes none of its settings." }
  "This scene changes its {wording.listed(names)}."
}

view Actions(id: BlockId, standing: Standing) {
  <div class="actions">
    if standing.origin == :new {
      <button
        class="small"
        on.click={
          workshop.apply(:erase(id))
          hand.select(none)
        }
      >
        "Delete block"
      </button>
    } else {
      <button
        class="small"
        on.click={
          workshop.apply(:record(id, :end))
          hand.select(none)
        }
      >
        "Take off here"
      </button>
    }
    if standing.origin is :carried | :altered and standing.worn.block.healing is not none {
      <button class="small" on.click={workshop.apply(dressing.renewal(id, standing))}>
        "Fresh again here"
      </button>
    }
    if standing.origin is :renewed | :altered {
      <button class="small" on.click={workshop.apply(:revert(id))}>"Drop this change"</button>
    }
  </div>
}

// It's on the label for a pointer, and on the box for the keyboard.
const claim_tip = "Untick it for a piece that’s meant to go over another."

view Placement(id: BlockId, design: Design) {
  <div class="pair">
    <label>
      "Spot"
      <select value={design.spot} on.change={hand.alter(id, it => it.design.spot = value)}>
        for side in Side.all key side {
          <optgroup label={side.label}>
            for spot in side.spots() key spot { <option value={spot.name}>{spot.label}</option> }
          </optgroup>
        }
      </select>
    </label>
    <label class="claims" data-tip={claim_tip}>
      <input
        type="checkbox"
        data-tip={claim_tip}
        checked={design.claims_spot}
        on.change={hand.alter(id, it => it.design.claims_spot = checked)}
      />
      "Claims the spot"
    </label>
    <label>
      "Size {design.size}%"
      <input
        type="range"
        aria-label="Size"
        min="50"
        max="200"
        step="10"
        value={design.size}
        on.pointerdown={hand.begin_drag()}
        on.input={hand.alter(id, it => it.design.size = value, in_burst: true)}
      />
    </label>
    <label>
      "Turn {design.turn}°"
      <input
        type="range"
        aria-label="Turn"
        min="-180"
        max="180"
        step="15"
        value={design.turn}
        on.pointerdown={hand.begin_drag()}
        on.input={hand.alter(id, it => it.design.turn = value, in_burst: true)}
      />
    </label>
  </div>
}

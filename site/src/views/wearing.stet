// What the creature wears in the open scene, and what it has lost by then.
import ../hand
import ../rules/blocks { BlockId, Design, in_order }
import ../rules/carry
import ../rules/dressing { Shed }
import ../rules/wording
import ../workshop
import ./art { Swatch }
import ./labels { Number }

pub view Wearing() {
  live shed = dressing.shed_by(workshop.scenes, workshop.at)
  live healed = in_order(carry.worn_after(workshop.scenes[..workshop.at + 1]))
    .filter(((id, _)) => not workshop.look.has(id))

  <h2 class="caption">"Wearing in {workshop.scene.label()}"</h2>
  if workshop.look.is_empty() {
    <p class="empty">"Nothing yet. Put each block on in the scene where it begins."</p>
  }
  <ul class="wearing" tabindex="-1">
    for (id, piece) in in_order(workshop.look) key id {
      <li>
        <Row id={id} design={piece.design} summary={wording.summary(piece)}>
          match workshop.scene.entries.get(id) {
            some(:begin(_)) => <span class="badge success">"Begins"</span>
            some(_) => <span class="badge primary">"Altered"</span>
            none => {}
          }
          <Swatch shape={piece.design.shape} stage={piece.stage}/>
        </Row>
      </li>
    }
  </ul>
  if not (@shed.is_empty() and @healed.is_empty()) {
    <h2 class="caption">"Gone by now"</h2>
    <ul class="gone" tabindex="-1">
      for (id, worn) in @healed key id {
        <li><Row id={id} design={worn.block.design} summary="Faded away"></Row></li>
      }
      for (id, it) in @shed key id { <ShedRow id={id} shed={it}/> }
    </ul>
  }
}

view Row(id: BlockId, design: Design, summary: Str, children: view()) {
  <button
    class="plain piece-row"
    aria-label="Edit #{id} {design.title()}"
    on.click={hand.select(id)}
  >
    <Number id={id} design={design}/>
    <span class="words"><b>{design.title()}</b><small>{summary}</small></span>
    children()
  </button>
}

view ShedRow(id: BlockId, shed: Shed) {
  design = shed.block.design
  scene = workshop.scenes.get(shed.at) else return
  verb = if shed.at == workshop.at { "Keep on" } else { "Put back" }

  <li class="piece-row">
    <Number id={id} design={design}/>
    <span class="words"><b>{design.title()}</b><small>"Off from {scene.label()}"</small></span>
    <button
      class="small ghost"
      aria-label="{verb} #{id}"
      on.click={workshop.apply(dressing.restoration(workshop.at, id, shed))}
    >
      {verb}
    </button>
  </li>
}

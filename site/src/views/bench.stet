// The screen where the creature is dressed, one scene at a time.
import ../hand
import ../workshop
import ./board { Board }
import ./labels { ClashWarnings }
import ./scene_list { SceneList }
import ./slate { Slate }
import ./tray { Tray }
import ./wearing { Wearing }

pub view Bench() {
  <div class="bench" on.touchmove={if hand.dragged is not none { event.prevent_default() }}>
    <SceneList/>
    <section class="worktop" aria-label="The open scene">
      <Slate key={workshop.scene.id}/>
      <Board/>
      <Tray/>
    </section>
    <aside class="side-panel"><ClashWarnings look={workshop.look}/><Wearing/></aside>
  </div>
}

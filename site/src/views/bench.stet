// The screen where the creature is dressed, one scene at a time.
import ../hand
import ../rules/dressing
import ../workshop
import ./board { Board }
import ./inspector { Inspector }
import ./labels { ClashWarnings }
import ./scene_list { SceneList }
import ./slate { Slate }
import ./tray { Tray }
import ./wearing { Wearing }

pub view Bench() {
  <div class="bench" on.touchmove={if hand.dragged is not none { event.prevent_default() }}>
    <SceneList/>
    <section class="worktop" aria-label="The open scene">
      <Slate key={workshop.scene.id}/>
      <Board/>
      <Tray/>
    </section>
    <SidePanel/>
  </div>
}

view SidePanel() {
  <aside class="side-panel" tabindex="-1">
    <ClashWarnings look={workshop.look}/>
    if hand.selected is some(id)
        and dressing.standing(workshop.scenes, workshop.at, id) is some(standing) {
      <Inspector key="{workshop.scene.id} {id}" id={id} standing={standing}/>
    } else {
      <Wearing/>
    }
  </aside>
}

// The screen where the creature is dressed, one scene at a time.
import ../rules/spots { Side }
import ../workshop
import ./figure { Figure }
import ./scene_list { SceneList }
import ./slate { Slate }

pub view Bench() {
  <div class="bench">
    <SceneList/>
    <section class="worktop" aria-label="The open scene">
      <Slate key={workshop.scene.id}/>
      <div class="board">
        for side in Side.all key side { <Figure look={workshop.look} side={side}/> }
      </div>
    </section>
  </div>
}

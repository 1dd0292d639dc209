import ./rules/spots { Side }
import ./views/figure { Figure }
import ./workshop

view Page() {
  <main>
    for at, scene in workshop.scenes {
      <button on.click={workshop.open_scene(at)}>{scene.label()}</button>
    }
    <div class="paper row">
      for side in Side.all key side { <Figure look={workshop.look} side={side}/> }
    </div>
  </main>
}

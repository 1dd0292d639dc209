// Carries a creature's wounds, dirt and costume forward in story order, and prints the changes that
// a crew needs in filming order.
import site
import widgets/dialog
import widgets/tabs
import widgets/toasts
import widgets/tooltips
import ./commands
import ./screens
import ./views/bench { Bench }
import ./views/chart { Chart }
import ./views/filming { Filming }
import ./views/top_bar { TopBar }
import ./workshop

const config = site.Config { base: "./" }

// The book changes only through these, and the first four prove what they leave alone.
claim never uses workshop.save except [
  workshop.try_apply_at,
  workshop.film_in,
  workshop.tick,
  workshop.rename,
  workshop.replace,
]

claim never uses Storage.set except [workshop.save, workshop.undo, workshop.redo]

// A whole book takes the place of the open one only after a yes.
claim before workshop.replace(_) { dialog.confirm returned true }

view Page() {
  <div class="app" on.keydown={commands.press(event)} on.focusout={workshop.end_burst()}>
    <TopBar/>
    <main>
      if workshop.is_unreadable {
        <p class="alert warning" role="alert">
          "The book that was saved in this browser couldn’t be read, so this one stands in for it."
        </p>
      }
      <tabs.Panel id="screens">
        match screens.showing {
          :bench => <Bench/>
          :chart => <Chart/>
          :sheets => <Filming/>
        }
      </tabs.Panel>
    </main>
    <dialog.ConfirmDialog/>
    <toasts.ToastList/>
    <tooltips.Tooltips/>
  </div>
}

// The book's names, and what can be done from any screen.
import icons { Icon }
import widgets/tabs
import ../screens { Screen }
import ../workshop
import ./book_menu { BookMenu }

pub view TopBar() {
  live book = workshop.book

  <header class="top-bar" id="top">
    <h1><Icon name={icons.clapperboard}/><span>"Creature Continuity"</span></h1>
    <div class="names">
      <input
        class="creature"
        aria-label="Creature"
        placeholder="Name the creature"
        maxlength="40"
        value={@book.creature}
        on.input={workshop.rename(value, @book.film)}
      />
      <span class="muted">"in"</span>
      <input
        aria-label="Film"
        placeholder="Name the film"
        maxlength="60"
        value={@book.film}
        on.input={workshop.rename(@book.creature, value)}
      />
    </div>
    <tabs.Tabs
      id="screens"
      class="screens"
      aria-label="Screens"
      items={Screen.all}
      selected={screens.showing}
      on.select={screens.show(value)}
    >
      view label(screen) { {screen.label} }
    </tabs.Tabs>
    <div class="tools">
      <button
        class="ghost icon"
        aria-label="Undo"
        data-tip="Undo"
        disabled={not workshop.can_undo}
        on.click={workshop.undo()}
      >
        <Icon name={icons.undo_2}/>
      </button>
      <button
        class="ghost icon"
        aria-label="Redo"
        data-tip="Redo"
        disabled={not workshop.can_redo}
        on.click={workshop.redo()}
      >
        <Icon name={icons.redo_2}/>
      </button>
      <BookMenu/>
      <button
        id="print"
        class="primary"
        aria-label="Print sheets"
        on.click={screens.print_sheets()}
      >
        <Icon name={icons.printer}/><span class="wide-only">"Print sheets"</span>
      </button>
    </div>
  </header>
}

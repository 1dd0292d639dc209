// The menu for the book as a whole, and the page's help.
import icons { Icon }
import uploads
import widgets/dialog
import widgets/menus { Menu, MenuItem }
import widgets/shortcuts
import ../book_files
import ../commands
import ../rules/book { Book }
import ../rules/sample

type Showing = opener | help

pub view BookMenu() {
  var showing: Showing? = none

  <Menu class="ghost icon" aria-label="Book menu">
    view label() { <Icon name={icons.ellipsis}/> }
    <MenuItem on.click={book_files.start(Book(), "Start a new book?")}>"New book"</MenuItem>
    <MenuItem on.click={@showing = :opener}>"Open a file…"</MenuItem>
    <MenuItem on.click={book_files.download()}>"Save to a file"</MenuItem>
    <MenuItem on.click={book_files.start(sample.book(), "Load the sample?")}>
      "Load the sample"
    </MenuItem>
    <MenuItem on.click={@showing = :help}>"How it works"</MenuItem>
  </Menu>
  match @showing {
    some(:opener) => <Opener on.close={@showing = none}/>
    some(:help) => <Help on.close={@showing = none}/>
    none => {}
  }
}

view Opener(on.close) {
  fn open(files: [File]) {
    book_files.open_file(files.first() else return)
    on.close()
  }

  <dialog.Dialog aria-label="Open a book" on.close={on.close()}>
    <h2>"Open a book"</h2>
    <uploads.DropZone class="empty" on.files={open(value)}>
      <p>"Drop a saved book here."</p>
      <uploads.FileButton accept=".json" multiple={false} on.files={open(value)}>
        "Choose a file"
      </uploads.FileButton>
    </uploads.DropZone>
    <footer><button on.click={on.close()}>"Cancel"</button></footer>
  </dialog.Dialog>
}

view Help(on.close) {
  <dialog.Dialog aria-label="How it works" on.close={on.close()}>
    <h2>"How it works"</h2>
    <ol>
      <li>
        "List the creature’s scenes in the order that it lives them, and give each a story day."
      </li>
      <li>
        "Put each block on in the scene where it begins. It carries forward until you take it off. Wounds heal and mud dries as the days pass."
      </li>
      <li>
        "Under Sheets, drag the scenes into shoot days or type the schedule, and print. Each day opens with what to have ready."
      </li>
      <li>"Tick each scene once it’s shot. It’s then left out of the lists and the printout."</li>
    </ol>
    <p>
      "Left and right are the creature’s own. The book is kept only in this browser, so save it to a file to back it up or share it."
    </p>
    <shortcuts.Sheet commands={commands.all}/>
    <footer><button on.click={on.close()}>"Close"</button></footer>
  </dialog.Dialog>
}

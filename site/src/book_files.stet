// Starting another book, and moving one in or out of the browser as a file.
import browser
import json
import widgets/dialog
import widgets/toasts
import ./rules/book { Book }
import ./rules/saved_books
import ./screens
import ./workshop

pub fn download() {
  creature = workshop.book.creature.trim()
  name = if creature.is_empty() { "Creature" } else { creature }
  Files.download(File([json.encode(workshop.book)], "{name} continuity.json"))
}

pub action open_file(file: File) {
  queue if running

  text = await Files.read_text(file) else ""
  if saved_books.read(text) is some(opened) {
    await replace_with(opened, "Open {Files.name(file)}?")
  } else {
    toasts.show("{Files.name(file)} isn’t a continuity book, or is damaged.", kind: :error)
  }
}

pub action start(book: Book, question: Text) {
  skip if running

  await replace_with(book, question)
}

// Undo doesn't outlast a reload, so this asks first.
fn replace_with(book: Book, question: Str) {
  detail = "It takes the place of the book that’s open. To keep that one, save it to a file first."
  if await dialog.confirm(question, detail: detail, accept: "Replace") {
    workshop.replace(book)
    screens.open_on_bench(0)
  }
}

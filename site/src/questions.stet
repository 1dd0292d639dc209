// Asks before a scene takes something with it.
import widgets/dialog
import widgets/toasts
import ./rules/blocks { BlockId, in_order }
import ./rules/stakes { Event }
import ./rules/wording
import ./workshop

pub fn may_delete(at: Size) -> Bool {
  happenings = in_order(stakes.happenings(workshop.scenes, at))
  if happenings.is_empty() { return true }

  sentences = Event.all.filter_map(event => {
    blocks = happenings.filter(((_, it)) => it.event == event).map(((id, it)) => "#{id} {it.name}")
    if blocks.is_empty() { return none }
    "{wording.listed(blocks)} {verb(event, blocks.size > 1)} there."
  })

  await ask("Delete {workshop.scenes[at].label()}?", sentences.join(" "), "Delete")
}

table verb(event: Event, is_plural: Bool) -> Str {
  :begins    | false => "begins"
  :begins    | true  => "begin"
  :changes   | false => "changes"
  :changes   | true  => "change"
  :comes_off | false => "comes off"
  :comes_off | true  => "come off"
}

pub fn may_move(from: Size, to: Size) -> Bool {
  moved = workshop.book.story.edited(from, :move(to)) catch _ {
    panic("both places are in the story")
  }

  losses = stakes.stranded(workshop.scenes, moved.scenes).map(((at, id)) => in_words(at, id))
  put_backs = stakes.forestalled(workshop.scenes, moved.scenes).map(((at, id)) => in_words(at, id))
  if losses.is_empty() and put_backs.is_empty() { return true }

  var outcomes = List<Text>()
  if not losses.is_empty() {
    outcomes.push("{wording.listed(losses)} would have no effect")
  }

  if not put_backs.is_empty() {
    outcomes.push("{wording.listed(put_backs)} would be on there already")
  }

  detail = "After this move, {outcomes.join(". Also, ")}."
  await ask("Move {workshop.scenes[from].label()}?", detail, "Move")
}

// What happens to a block in a scene, as the question before a move names it.
fn in_words(at: Size, id: BlockId) -> Text {
  it = copy stakes.happenings(workshop.scenes, at).get(id) else panic("what's at stake happens")
  (block, scene) = ("#{id} {it.name}", workshop.scenes[at].label())
  match it.event {
    :begins => "{block} (put back in {scene})"
    :changes => "changing {block} in {scene}"
    :comes_off => "taking off {block} in {scene}"
  }
}

// A yes only counts for the story that was asked about, which another tab may change meanwhile.
fn ask(question: Str, detail: Str, accept: Str) -> Bool {
  asked_about = copy workshop.book.story
  if not await dialog.confirm(question, detail: detail, accept: accept, is_destructive: true) {
    return false
  }

  if workshop.book.story == asked_about { return true }
  toasts.show("The story changed while you were being asked, so nothing was done.", kind: :warning)
  false
}

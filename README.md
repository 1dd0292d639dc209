# Creature Continuity

Films are shot out of sequence, and an effects crew has to know how its creature looks in every scene. Put each prosthetic, costume piece, wound, patch of mud and note on the creature once, in the scene where it begins. This page carries it forward, heals it by story day, and prints a sheet for each setup in filming order, with what to remove, restage and add, and what stays on with new notes. Each shoot day opens with a page of what to have ready.

It's written in Stet, whose pages are experimental, and it has been tried only in Chromium. There's no server.

    stet run --watch    # serves it at http://127.0.0.1:8080, with Node 22.15 or later
    stet test           # runs the tests, many of them in Chromium; --scripts adds test/
    stet prove          # proves the claims
    stet release        # writes the site to site/dist

## Using it

It opens on a sample film, which has one clash left in it to find.

- **Story.** List the scenes in the order that the creature lives them, each with its story day. Drag a block from the tray to a spot, or press the block and then the spot. Press a piece to name it, move it, time its healing or take it off. `[` and `]` step through the story.
- **Chart.** See every block against every scene, in either order. The filming order shows where each shoot day begins. The browser's Print menu prints it whole.
- **Sheets.** Drag the scenes into shoot days, or type the schedule, and print one day or all of them. Tick a scene once it's shot, and it's no longer printed. Each sheet starts a new page. If a sheet or a day's page runs on, each further page has its scene or shoot day at the top, as in "Sc 26 continued".

Every screen fits any width from 320 px. Only the Chart's table and the tray scroll sideways, within themselves.

The book is kept in the browser, where it outlasts a crash, and the ⋯ menu saves it to a file or opens one. Undo goes back 200 steps, until the page is reloaded or another tab changes the book.

### Changing a block in a later scene

A block's settings are its name, spot, "Claims the spot", size, turn, crew note, each stage's days, and "Leaves a mark". A later scene holds only the ones that were changed in it. The panel names those, and says how far an edit to each setting will go.

- Each setting runs on until a later scene changes that same setting. Setting it back to the value that it came in with makes it follow the earlier scenes again.
- "Fresh again here" and "Put back" restart the healing, and their settings follow the earlier scenes in the same way. If no earlier scene has the block any longer, it still begins there, as it was when the button was pressed, with that scene's own changes.
- The scene that a block was placed in holds all of its settings, even if another scene is moved in front of it.
- "Take off here" drops a change in its own scene, which Undo brings back and "Keep on" doesn't. It leaves a later "Fresh again here", so the wound returns there.

### Shoot days

Every scene is filmed exactly once, in one day. Days are numbered from 1, and may have a name. No change to the schedule changes the story or any scene's look, and each is one step to undo.

- A day can be named, started at any scene that isn't first in its day, or joined to the day before, whose name stays. A new day has no name.
- A scene can be moved to any place in any day. By keyboard, Space lifts it, ↑ and ↓ move it within its day, and ← and → between days. A day that's left empty goes, and so does its name.
- "Use story order" sorts within each day. A new scene goes last in the last day, and no story edit moves a scene to another day.
- A book that was saved before there were days opens as one unnamed day.

### Ticking a scene as shot

Each scene in the filming order has a tick box, "Shot". Any scene can be ticked or unticked, and each is one step to undo. That never changes the story, the schedule or any scene's look. Once any is ticked, the list says how many, as in "3 of 9 scenes shot".

- Ticks are saved with the book, and in its file. A tick stays with its scene however the story or the schedule is changed. A new scene is unticked, as is every scene of an older book.
- A printout has one sheet for each unticked scene in the days that were asked for, and none for a ticked one.
- The crew won't dress the creature for a shot scene again, so the lists pass over it. Each starts from the unticked scene before it that day, or from the bare creature if there's none.
- "Have ready", the counts of changes and setups, and a sheet's "Setup 1 of 2" cover only the unticked scenes. So do the scenes that a day's page lists on paper.
- On screen, a shot scene keeps its place in its day, and its sheet, marked "Shot". That has its outlines and finished look, and no list of changes.
- A day whose scenes are all shot prints no page of its own, and has no "Print this day". The other days keep their numbers.
- If every scene is shot, "Print sheets" and its shortcut show Sheets, say "Every scene is shot." and print nothing.

### Editing what's been shot

An edit to the story is made even if it changes the look of a shot scene, and a notice then names those scenes in story order: "This changes the look of Sc 44, which is shot." Past five, it counts the rest. That goes for days, moves and deletions too.

- A look is all that a sheet's "finished look" gives, with the blocks' names and crew notes. A scene's own number, title and day aren't part of it, and a shot scene that's deleted isn't named.
- Typing in a field until it's left is one edit, as is one slide of a slider. Its notice is for the change so far, and goes if that comes to nothing.
- One such notice shows at a time, for ten seconds, and takes no focus. The next takes its place.
- Undo, redo and opening a book give none, and take away one that's showing. A change in another tab gives none here.

### Have ready

A day's page lists its scenes, marks those with a clash, and has a line for each block that's worn that day. Following the day's lists puts on just those pieces, as many times as their lines say.

- A block has a line for each shape, spot, size and turn that it has that day. Lines go by block number, and then by first use.
- A line has the name, spot and particulars of that first use, and each different stage and crew note, in order of first use.
- It counts each time that the piece goes on, since one that's peeled off may be spoilt. A new stage or new notes don't count.

### Typing a schedule

The box has a line for each day: any name and a colon, and then scene numbers between commas. Applying it replaces the schedule, and applying it unedited changes nothing.

- A line's last colon ends the name. Blank lines, empty items, surrounding spaces and the case of scene numbers are ignored.
- Scenes that are left out go, in their present order, into one more day at the end, named "Not yet scheduled".
- An unknown number, a scene that's listed twice, a day with no scenes and an empty box are refused. Each mistake is named with its line, and blank lines count toward that number. A line of only commas is a day with no scenes.

### What goes over what

Pieces go on in one order, from the skin out: prosthetics, wounds, costume pieces, mud and notes, and by block number within a kind. Every outline draws in that order, and "Add" lists in it. Other lists go by number.

No control changes this order, not even "Claims the spot". A piece that's covered can still be picked by its number on the outline. If a list adds a piece under one that stays on, it doesn't say to lift that one.

### What a sheet asks for

- Each day's first list starts from the bare creature.
- A piece is removed and added again only if its shape, spot, size or turn differs.
- If only its name, crew note or "Claims the spot" differs, it's under "Stays on, new notes", as one change. If its stage differs too, it's also under "Change stage", as another.
- Turns of 180° and -180° are the same turn, and both print as 180°. The slider keeps the end that it was put at, so a scene that goes from one to the other holds its turn.

### Printing the Chart

The paper has every scene in the order that's showing, and the blocks that the search and the filter leave, at the screen's size. A page has five scenes, or seven in landscape, and further pages follow for more blocks and then more scenes. Each has its scenes' headings, and its blocks' numbers and names. A shoot day's name is cut short if it's too long for its column, as on screen.

### Deleting and moving scenes

- What happens in a scene moves with it, and is deleted with it. A change or a taking-off does nothing in a scene where its block isn't on.
- Deleting a scene asks first if a block begins, changes or comes off in it, and names each one.
- Moving a scene asks first if a change or a taking-off that has an effect, in any scene, would then have none. It has one if its block is on, and it takes the block off or gives a setting another value. A wound that has faded still counts as on.
- It also asks if a block that's put back in some scene would then be on there already. A block counts as put back wherever it begins again after coming off. No move asks about a "Fresh again here" whose block is still on.
- A yes is one step to undo, and a no or Escape changes nothing. Nor does a yes if another tab has changed the story since the question.

### Limits

- A book has one creature, and its story days never run backward.
- A scene's number takes 8 characters and its title 80, a block's name 40 and its crew note 300, and the creature's name 40 and the film's 60. Most emoji count as two. Anything more that's pasted is cut off, with no notice.
- A story day is from 1 to 99,999, and a stage lasts from 1 to 99 days. A shoot day's name, a typed schedule and the Chart's search have no limit on their length.
- A deleted block's number can be reused: delete the highest, and the next block that's placed takes it. So a sheet that's already printed may mean another piece by that number.
- Two scenes may have the same number, and only the schedule's box objects.
- A schedule can't be typed while any scene's number is blank, is shared with another (ignoring case), or holds a comma or a colon. Those scenes are named in place of the box, and the other controls still work.
- The line at the top of a sheet's further page, and the Chart's headings on a page of further blocks, need a browser that repeats a table's header when it prints. Chromium does. Firefox should, but hasn't been tried. Safari, and so any browser on an iPhone or iPad, may leave them out, so print from Chrome or Edge on a computer if either runs on.
- A saved book that can't be read is set aside in the browser's storage, and the page has no way to download it.
- If two tabs save within a few milliseconds, one change can be lost.
- Books that were saved before scenes held single settings open with every look as it was. A later version of a block in one holds the settings in which it differs from how the block last was, or all of them if the block hasn't begun by then. That earlier page can't open a book that this one has saved.
- The page from just before there were shoot days can open such a book, in its filming order, but drops the days if it saves. In the same way, a page from before there were ticks drops those.

## The rules, and what's proved

A scene stores only what happens in it. Looks and change lists are always worked out afresh, in site/src/rules, where the rules below are proved for every book.

The proofs cover what's worked out, and stop short of the screen and the paper. That each control asks for the right thing, and that each page then shows the right look, list and warnings, is only tested.

| Rule | What's proved | Where |
|-|-|-|
| Every scene is filmed exactly once, in one day. | Any book's schedule has each scene once, and no empty day. Days that are already so are used as they are. They stay so when a day is named, started, joined or sorted, a scene is moved or a schedule is typed. Editing the story keeps every scene in its day and its place, and a new scene goes last in the last day. | schedule.stet, book.stet, typed_schedule.stet |
| No change to the schedule changes the story or a scene's look. | It changes nothing else in the book. Whatever the days, each change list leads to the look that the story gives its scene. | book.stet, sheets.stet |
| A printout has one sheet for each unticked scene, and none for a ticked one. | One sheet is worked out for each of a day's unticked scenes, in filming order, and none for a ticked one. | sheets.stet |
| A sheet is drawn with the look that's proved for it. | Sheets is handed each day's scenes in filming order, each with the look that the story gives it, whether or not it's shot. An unticked scene comes with its own list of changes, which leads to that very look. Turning those into words and pictures is only tested. | sheets.stet |
| Ticking or unticking never changes the story, the schedule or any scene's look. | It sets that scene's tick, and changes nothing else in the book. No edit to the story, new schedule or new name changes any scene's tick, and a new scene has none. | book.stet, workshop.stet |
| Following a day's lists from the bare creature gives each of its looks. | Each list turns the look of the unticked scene before into exactly its own scene's, names and crew notes included. A day's first list starts from the bare creature. Each step finds the piece that it describes, and none touches a piece that's already right. A piece that's in both looks comes off exactly when its shape, spot, size or turn differs. Otherwise it's listed only for a new stage, new notes or both. | changes.stet, sheets.stet, book.stet |
| The lists put on just what "Have ready" gives, as many times as it says. | Each piece that's worn or added has exactly one line, whose count is the number of lists that add it, and is never 0. A line describes the piece as it's first used, with each different stage and crew note in order of first use. Lines go by block number, and then by first use. | ready.stet |
| Applying a typed schedule unedited changes nothing. | Text that's exactly as the box first showed it leaves the schedule as it is. That its lines keep their meaning once any of them is edited is only tested. | typed_schedule.stet, workshop.stet |
| An edit affects only its own and later story scenes. | Every edit leaves the earlier scenes and their looks as they were, and changes only what it's about. A scene that's moved counts from the earlier of its two places. Editing one block never changes how another looks. "Earlier" means in the story, so an edit can still change the look of a scene that's been shot. | story.stet, book.stet |
| An edit's notice covers just the shot scenes whose look it changed. | The scenes that are found are exactly the shot ones that are in the story before and after, and look different, in story order. No edit is saved without being handed to the code that gives the notice. Which keys make up one edit, the notice's words and that it shows are only tested. | book.stet, workshop.stet |
| Changing one setting never changes another. | In every scene, the block's other settings are as they were, and so is whether it's on. A scene gets its own value for a setting only when that's changed there, and follows the earlier scenes again once it's set back. | reach.stet, dressing.stet |
| Each setting runs on until a later scene changes it. | An edit runs on, even past a taking-off or a fresh start, until a scene that has the block on and its own value for that setting. The scenes that the panel is given, where each setting next changes and where the block comes off, are the right ones. This leaves out a hand-written book in which a block gains or loses its stages. | reach.stet |
| Deleting or moving a scene loses nothing unnamed. | This is proved in part. For a deletion, the blocks that are found are exactly those that begin, change or come off in the scene. For a move, they're exactly the changes and takings-off that would lose all their effect, and the put-backs whose blocks would be on already. Nothing else is named, such as a change that's waiting while its block is off, or what becomes of later scenes' looks. | stakes.stet |
| The outer of two pieces is drawn over the inner, and a list that adds both adds the inner first. | Putting pieces in order from the skin out keeps each of them once, and gives the order above. That the outlines and "Add" use it is only tested, on books with every shape. | blocks.stet |
| Pieces that claim the same attachment spot are flagged. | A piece is flagged exactly when it and another that shows in that scene both claim one spot. A wound that has faded away claims nothing. | clashes.stet |
| Blocks carry forward. | A block never shows before it begins. It stays on while it's left alone, though a wound may heal out of sight. Once it's taken off, it stays off until it's put back. The blocks that can be put back are just those that have come off, and each returns with the settings that it last had. "Fresh again here" changes no setting. | carry.stet, dressing.stet |
| Healing advances by story day. | While a block keeps the timings that it began with, each stage lasts its number of days, counted from the day that it began. Altering a block or keeping it on doesn't change that day, and putting it back in a later scene starts it again. Story days never run backward. However a wound is altered or retimed, it never gets fresher, or comes back once it has faded, until it's started again. | healing.stet, carry.stet, dressing.stet, story.stet |
| A fair edit to the story is never refused. | It's refused only for a scene that isn't there, a day before the previous scene's, deleting the only scene, or a million scenes. A new block gets a number that's not in use, if any is left. Neither making the edit nor working out the sheets can crash. | story.stet, ids.stet, book.stet |
| A saved book reads back. | The text that this page writes for a book reads back as the same book. A book is read only if its wounds and mud have stages and its other blocks have none. Converting a book from before scenes held single settings changes no look. | book.stet, old_books.stet |
| A sheet shows what differs. | A change of stage names two different stages. Two pieces that differ have a different name, spot, stage, crew note or particulars, such as size and turn. | book.stet, wording.stet |

**The page saves a book only in these ways,** which is proved in app.stet and workshop.stet:

- by an edit, which does to the story just what was asked, and keeps the earlier scenes and the ticks;
- by a new schedule, a tick, or a new name for the film or the creature, which leave the story alone;
- by opening another book, after a yes;
- by undo or redo, though which book those bring back is only tested.

That the browser then keeps the book is only tested too. These proofs rest on Stet's model of a page, which is experimental. All of the proofs suppose that memory doesn't run out, and that Stet's libraries do what they say.

**This is checked at run time,** before each edit is saved: that wounds and mud have stages and other blocks have none, so that the book can be read again.

**These are only tested:**

- Which edit each control makes, and in which scene, and which days each control on Sheets asks for, such as where a dragged scene lands and which name stays. A slow model checks a block's settings through random edits, moves and deletions.
- What typed lines mean, which mistakes they have, and which scenes' numbers can't be typed. Generated schedules, with odd names and numbers, are written out and read back.
- That the page asks before a deletion or a move and heeds the answer, and the words of those questions and of the panel.
- That a typed day is stored before a drag does anything. Each drag on Story is made by a finger and by a mouse, and has to give the same notices and the same steps to undo. The finger is Chromium's stand-in for one.
- Reading an old book's text, and that it's then trimmed, given one day if it has none, and unticked. The tests open three that earlier pages saved, and generated ones.
- Tidying names and details, the words for each particular, and the stages' names and usual lengths.
- All that's drawn and printed. Page tests read the sheets' words, for the sample and for generated books, follow each list as a crew would, and compare the result with the next sheet, and what was added with "Have ready".
- That each day and each sheet starts a new page. test/page_breaks.mjs prints the sample to PDF on four sizes of paper, and gets twelve pages of A4 or Letter, or four for one day.
- That shot scenes and finished days stay off the paper, and on the screen. test/page_breaks.mjs prints with several sets of scenes ticked, finds no blank page, and sees that no dialog opens once all are shot.
- That every printed page says whose it is. test/running_on.mjs reads the PDFs of books that run on, on several heights of paper, and checks that no words are lost or shrunk.
- That the shortcut prints the sheets from any dialog, and changes nothing. test/print_key.mjs tries it on each control of each, and compares the PDF with the button's.
- That a printed Chart has every cell that the screen's has. test/printed_chart.mjs compares them for books of up to 120 scenes, on A4 and Letter, both ways up, and checks that nothing is shrunk.
- That every screen fits. test/small_screens.mjs reads the sheets on phones and tablets, and test/every_width.mjs tries each screen wherever its layout changes, with the longest names too. These are scripts because a page test has every sheet laid out, and a visitor's browser skips those that are out of sight.
- Undo, the browser's storage, and files. test/crash.mjs kills Chromium after an edit, and finds the edit at the next visit.

## Where the brief was silent

- The creature has one outline and 51 named spots. Left and right are the creature's own.
- Prosthetics, costume pieces and wounds claim their spot, and mud and notes don't. Any block can say otherwise, as for a bandage that's meant to cover a wound. A clash is flagged, and never refused.
- A carried block's healing keeps counting when it's edited.
- New timings count from the day that the block began too. If they would take it back a stage, it stays at the stage that it had in the scene before until they catch up, and the panel says so. One that has faded stays gone. "Fresh again here" reopens a wound.
- Wounds and mud have four stages. Mud dries, but stays until it's taken off. A bruise fades away, unless it's set to leave a mark. A block that's put back in a later scene starts fresh.
- A scene's day can't be before the previous scene's, so a flashback goes where it happens in the creature's life. A later day takes along any scenes that it passes, and a moved scene takes the nearest day that fits.
- Names, details and the numbers in a typed schedule are tidied before they're compared or printed: extra spaces, blank lines and invisible characters are dropped, and a macron counts the same however it was typed. Letters that only look alike, such as a Latin and a Greek O, still differ.
- A saved book is refused if its days run backward, two scenes share an id, a number is out of range, or a block's healing doesn't go with its shape. Other things that no control makes, such as a size between the slider's steps or stray ids in the schedule or among the ticks, are read, since the rules above hold for them too. A scene that a saved schedule repeats keeps its first place, and one that it leaves out is filmed last.
- A new block takes the number after the highest. Once that's 1,000,000, it takes the lowest that's free.
- A story day is stored at Enter, when its field is left, or as a drag or a slide begins, so a finger gives the same story and notices as a mouse. A typed schedule is stored at Apply, and every other field at each key.
- The browser's own Print menu prints the screen that's showing. On Sheets it leaves out shot scenes too, and gives a blank page if they all are. It never prints a dialog. "Print sheets" and its shortcut always print every day that has a scene left to shoot.
- The shortcut works in any dialog, which stays open with whatever was typed in it. Only the question before deleting a scene goes, as a no, and a notice says so.

## The code

site/src/rules has no vars or views. workshop.stet holds the open book and its undo, and is the only file that saves it. hand.stet holds what's being placed, questions.stet asks before a scene is deleted or moved, shot_notice.stet says when a shot scene's look changes, and site/src/views the screens, with their styles and page tests.

It uses Stet's look, icons, sortable lists and dragging, data table, undo, tabs, menus, dialogs, toasts, tooltips, shortcuts and uploads. Three parts were left out, and one is used only for the Chart:

- extra/panes, since the columns restack on a small screen, and the outlines size themselves.
- extra/zoomable, since a drag on the outlines moves a piece, and blocks snap to spots.
- widgets/combobox, since the browser's own select is enough for a fixed list of spots.
- extra/data_table, since "Have ready" is a checklist in a fixed order, whose lines read like the sheets'. The printed Chart takes its rows from the data table, but draws plain tables, since that one can't run on sideways over pages.

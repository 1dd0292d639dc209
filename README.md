# Creature Continuity

Films are shot out of sequence, and an effects crew has to know how its creature looks in every scene. You put each wound or prosthetic on the creature once, in the scene where it begins. This page carries it forward, heals it by story day, and prints sheets in filming order that say what to change between scenes.

- A **block** is one prosthetic, costume piece, wound, patch of mud or note. It keeps its number, such as #5, through the story.
- A **piece** is a block as it is in one scene, such as that gash once it has scabbed.
- A **look** is all of a scene's pieces, with their names and crew notes.
- A **setup** is dressing the creature for one scene that's still to be shot. That scene's **sheet** shows its look, and lists the changes from the setup before.
- A **book** holds one creature's story and its shoot days.

## Running it

    stet run --watch    # serves it at http://127.0.0.1:8080, with Node 22.15 or later
    stet test           # runs the tests, many of them in Chromium; --scripts adds test/
    stet prove          # proves the claims
    stet release        # writes the site to site/dist

It's written in Stet, whose pages are experimental, and it has no server. It opens on a sample film, which has one clash left in it to find. There are three screens:

- On **Story** you list the scenes in the order that the creature lives them. Drag a block from the tray to a spot, or press the block and then the spot. Press a piece to change it. `[` and `]` step through the story.
- The **Chart** shows every block against every scene, in story order or in filming order, where it marks the start of each shoot day.
- On **Sheets** you arrange the shoot days, print them, and tick off what's been shot.

### An example

The creature is cut on day 1 of the story, but its scene on day 4 is filmed first.

1. In the ⋯ menu, choose "New book", and press "Replace".
2. Press "Gash" in the tray, and then the creature's left thigh.
3. Press "Add a scene after Sc 1", type 4 as its "Story day", and press Enter.
4. On Sheets, press "Type a schedule", replace the text with `2, 1`, and press "Apply".
5. Press "Print sheets". It gives three pages of A4, which say:

| Page | Under | Line |
|-|-|-|
| Shoot day 1 | Have ready | "1 Gash Left thigh · Scabbed, then Fresh", and "Goes on once" |
| Sc 2 | Changes from the bare creature: Add | "1 Gash Left thigh · Scabbed" |
| Sc 1 | Changes from Sc 2: Change stage | "1 Gash Left thigh · Scabbed → Fresh" |

## The story's rules

An edit affects only its own and later scenes in the story, and editing one block never changes another.

### Blocks and clashes

The creature has one outline and 51 named spots, and left and right are its own. A block stays on until it's taken off, and then stays off until it's put back. A new block takes the number after the highest, or the lowest that's free once 1,000,000 is used.

Prosthetics, costume pieces and wounds claim their spot, and mud and notes don't. "Claims the spot" changes that for any block, such as a bandage that's meant to cover a wound. Two pieces that claim one spot are flagged as a clash, and never refused. A wound that has faded claims nothing.

Every outline draws from the skin out: prosthetics, wounds, costume pieces, mud and notes, and by number within a kind. No control changes that order. A covered piece can still be picked by its number.

### Healing

Wounds and mud have four stages, counted in story days from the day that the block began. These are their usual lengths:

| Block | First | Second | Third | From then on |
|-|-|-|-|-|
| Gash, claw marks or bite | Fresh, 1 | Clotted, 2 | Scabbed, 7 | Scar |
| Burn | Raw, 1 | Blistered, 4 | Peeling, 9 | Scar |
| Bruise | Red, 1 | Purple, 3 | Yellowing, 5 | Gone, or a Shadow if it's set to leave a mark |
| Mud | Wet, 1 | Tacky, 1 | Dried, 2 | Dusty |

Editing a block doesn't restart the count, and new timings count from the same day. If they would take it back a stage, it stays as it was in the scene before until they catch up, and the panel says so. One that has faded stays gone. Only "Fresh again here", or "Put back" in a later scene, starts it afresh.

### Changing a block in a later scene

A block's settings are its name, spot, "Claims the spot", size, turn, crew note, each stage's days, and "Leaves a mark". The scene that it was placed in holds all of them, even if another scene is moved in front of it. A later scene holds only those that were changed there. The panel names them, and says how far an edit will go.

- Each setting runs on until a later scene changes that same setting. Setting it back to the value that it came in with makes it follow the earlier scenes again.
- Settings run on through "Fresh again here" and "Put back" too. If no earlier scene has the block any longer, it still begins there, as it was when the button was pressed, with that scene's own changes.
- "Take off here" drops a change in its own scene, which Undo brings back and "Keep on" doesn't. It leaves a later "Fresh again here", so the wound returns there.
- Turns of 180° and -180° are the same on a sheet, where both print as 180°. The slider keeps them apart, so a scene that goes from one to the other holds its turn.

### Scenes

Story days never run backward, so a flashback goes where it happens in the creature's life. A later day takes along any scenes that it passes, and a moved scene takes the nearest day that fits. What happens in a scene moves with it and is deleted with it, though a change or a taking-off does nothing while its block is off.

- Deleting a scene asks first if a block begins, changes or comes off in it, and names each one.
- Moving a scene asks first if a change or a taking-off, in any scene, would lose all its effect. It has one if its block is on, even as a faded wound, and it takes the block off or gives a setting another value.
- A move also asks if a block that begins again after coming off would then be on there already. It doesn't ask about a "Fresh again here" whose block is still on.
- A no or Escape changes nothing. Nor does a yes if another tab has changed the story since the question.

## The shoot's rules

No change to the schedule or the ticks changes the story or any scene's look.

### Shoot days

Every scene is filmed exactly once, in one day. Days are numbered from 1, and may have a name. A new scene goes last in the last day, and no story edit moves a scene to another day.

- You can start a new, unnamed day at any scene that isn't first in its day, or join a day to the one before, whose name stays. "Use story order" sorts within each day.
- You can drag a scene to any place in any day. By keyboard, Space lifts it, ↑ and ↓ move it within its day, and ← and → move it between days. A day that's left empty goes, and so does its name.

"Type a schedule" has a line for each day: any name and a colon, and then scene numbers between commas. Applying it replaces the schedule, and applying it unedited changes nothing.

- A line's last colon ends the name. Blank lines, empty items, surrounding spaces and the case of scene numbers are ignored.
- Scenes that are left out go, in their present order, into one more day at the end, named "Not yet scheduled".
- An unknown number, a repeated scene, an empty box and a day with no scenes, such as a line of only commas, are refused. Each mistake is named with its line, counting blank ones.
- While any scene's number is blank, is shared (ignoring case), or holds a comma or a colon, those scenes are named in place of the box. The other controls still work.

### Sheets

Each list of changes runs from the setup before it that day, and a day's first runs from the bare creature. "Add" goes from the skin out, and the other lists go by number.

- A piece is removed and added again only if its shape, spot, size or turn differs.
- Otherwise a new stage is one change, under "Change stage". A new name, crew note or "Claims the spot" is another, under "Stays on, new notes".
- Names, crew notes and a typed schedule's numbers are tidied before they're compared or printed. Extra spaces, blank lines and invisible characters are dropped, and a macron counts the same however it was typed. Letters that only look alike, such as a Latin and a Greek O, still differ.

Each day opens with a page that lists its scenes, marks those with a clash, and says what to "Have ready".

- A block has a line for each shape, spot, size and turn that it has that day. Lines go by block number, and then by first use.
- A line describes the piece as it's first used, with each different stage and crew note in order of first use.
- It counts each time that the day's lists put the piece on, since one that's peeled off may be spoilt. A new stage or new notes don't count.

### Shot scenes

Any scene can be ticked as "Shot", or unticked, and the list then says how many are, as in "3 of 9 scenes shot". A tick stays with its scene however the story or the schedule changes, and a new scene has none.

A shot scene is no longer a setup. The lists pass over it, and so do "Have ready", the counts of changes and setups, and "Setup 1 of 2". On screen it keeps its place and its sheet, marked "Shot", with its outlines and look but no changes.

An edit to the story is made even if it changes a shot scene's look, and a notice then says so: "This changes the look of Sc 44, which is shot." That goes for days, moves and deletions too.

- The notice names up to five scenes, in story order, and counts the rest. A scene's own number, title and day aren't part of its look, and a shot scene that's deleted isn't named.
- Typing in a field until it's left is one edit, as is one slide of a slider. Its notice is for the change so far, and goes if that comes to nothing.
- A notice shows for ten seconds, or until the next takes its place, and takes no focus. Undo, redo and opening a book take it away and give none. A change in another tab gives none here.

### Printing

Each day's page and each sheet starts a new page, and any further page is headed as in "Sc 26 continued". A shot scene is left off the paper, even from its day's list of scenes, and a day that's all shot has no page and no "Print this day". The other days keep their numbers. No dialog is ever printed.

- **"Print sheets"** and Ctrl+P print every day, from any screen. If every scene is shot, they show Sheets, say "Every scene is shot." and print nothing.
- **Ctrl+P in a dialog** does the same, and the dialog stays open with whatever was typed in it. Only the question before deleting a scene goes, as a no, and a notice says so.
- **"Print this day"** prints one day's page and its sheets.
- **The browser's Print menu** prints the screen that's showing, which on Sheets is a blank page if every scene is shot.
- **The Chart** prints whole from that menu, at the screen's size, in the order that's showing, with the blocks that the search and the filter leave. A page has five scenes, or seven in landscape. Further pages follow for more blocks and then more scenes, each with its headings, numbers and names. A shoot day's long name is cut short, as on screen.

## Saving and undo

The book is kept in the browser, ticks included, where it outlasts a crash. The ⋯ menu saves it to a file or opens one. A story day is stored at Enter, when its field is left, or as a drag or a slide begins, so a finger gives the same story and notices as a mouse. A typed schedule is stored at "Apply", and every other field at each key.

Undo goes back 200 steps, until the page is reloaded or another tab changes the book. Each edit, tick or change to the schedule is one step, except for slides by finger (see Limits).

Older books open with every look as it was, as one unnamed day if they have no days, and unticked if they have no ticks. In one from before scenes held single settings, a later version of a block holds the settings in which it differs from how the block last was, or all of them if the block hasn't begun by then.

A saved book is refused if its story days run backward, two scenes share an id, a number is out of range, or a block's healing doesn't go with its shape. Other oddities are read, such as a size between the slider's steps, or stray ids in the schedule or the ticks. A scene that a saved schedule repeats keeps its first place, and one that it leaves out is filmed last.

## Limits

It has been tried only in Chromium. Every screen fits any width from 320 px, where only the Chart's table and the tray scroll sideways.

A scene's number takes 8 characters and its title 80, a block's name 40 and its crew note 300, and the creature's name 40 and the film's 60. Most emoji count as two. A story day is from 1 to 99,999, and a stage lasts from 1 to 99 days. A shoot day's name, a typed schedule and the Chart's search have no limit.

**These can lose work,** though Undo brings back what the first five lose:

- "Delete block" also deletes the block's later put-backs and changes, without asking.
- A change that's waiting while its block is off is lost, unnamed, if you put the block back in that very scene or delete the scene.
- Deleting a block's first scene gives a later "Fresh again here" or "Put back" its old settings again, and the question doesn't say so.
- Correcting a mistyped story day doesn't bring back the later scenes that it took along, and moving a scene back doesn't give it its day back.
- Shot scenes that you leave out of a typed schedule go into "Not yet scheduled", so the book no longer says which day they were shot on.
- Escape in "Type a schedule" drops what was typed, without asking.
- Pasted text that's too long for its field is cut off, with no notice.
- Ctrl+Z in a text field is the browser's own undo, which can take back typing in another field.
- Slides by finger that follow one another are all one step to undo, so undoing a turn can take back a size too.
- If two tabs save within a few milliseconds, one change can be lost.
- A saved book that can't be read is set aside in the browser's storage, and the page can't download it. The sample stands in, and the warning goes at the first edit.
- An earlier version of this page drops any shoot days or ticks that it doesn't know of when it saves. One from before scenes held single settings can't open today's books.

**These can mislead a crew:**

- A day's first unticked scene starts from the bare creature, even in the middle of the day. So a reprint then doesn't say to take off what the creature is still wearing.
- If a list adds a piece under one that stays on, such as a wound under a bandage, it doesn't say to lift that one.
- If you delete the highest block, the next one takes its number, which means another piece on sheets that are already printed.
- Two scenes may have the same number, and their sheets print with no warning.
- The Chart and its search know a block only by its first name and spot.
- Safari, and so any browser on an iPhone or iPad, may leave the headings off the further pages of a sheet or the Chart, so print long ones from Chrome or Edge on a computer. Firefox should repeat them too.

## What's proved

These hold for every book. They cover what's worked out and saved, and stop short of the screen and the paper. They suppose that memory doesn't run out, that Stet's libraries do what they say, and that a page behaves as Stet's experimental model says. The files are in site/src/rules, except app.stet and workshop.stet.

| What's proved | Where |
|-|-|
| An edit changes only what it's about, and leaves the earlier story scenes and their looks alone. A moved scene counts from the earlier of its two places. Editing one block never changes how another looks. | story.stet, book.stet |
| An edit is refused only for a scene that isn't there, a day before the previous scene's, deleting the only scene, or a million scenes. Story days never run backward. A new block's number is unused, if any is left. Neither an edit nor working out the sheets can crash. | story.stet, ids.stet, book.stet, sheets.stet |
| A block never shows before it begins, stays on while it's left alone, and stays off until it's put back. Just the blocks that have come off can be put back, each with the settings that it last had. | carry.stet, dressing.stet |
| While a block keeps its first timings, each stage lasts its number of days. Altering it or keeping it on doesn't restart the count, and putting it back later does. However a wound is retimed, it never gets fresher, or returns once it has faded, until it's started again. "Fresh again here" changes no setting. | healing.stet, carry.stet, dressing.stet, story.stet |
| Changing one setting changes no other, nor whether the block is on. A scene holds a setting only from when it's changed there until it's set back. An edit runs on until a scene has the block on and holds that setting, and the panel is given that scene and the one where the block comes off. This leaves out a hand-written book in which a block gains or loses its stages. | reach.stet, dressing.stet |
| What's found for the question before a deletion or a move is exactly what "Scenes" above says. | stakes.stet |
| A piece is flagged exactly when it and another in that look claim one spot. | clashes.stet |
| Sorting pieces from the skin out keeps each of them once, and gives the order above. | blocks.stet |
| Every scene is filmed exactly once, and no day is empty, whatever was saved, moved or typed. A schedule that's already so is used as it is, and applying its text unedited changes nothing. A story edit keeps the other scenes' days and order, and a new scene goes last. | schedule.stet, typed_schedule.stet, book.stet |
| A new schedule or a tick changes nothing else in the book. No story edit, schedule or name changes a scene's tick, and a new scene has none. | book.stet, ticks.stet, workshop.stet |
| Each scene has one sheet, in filming order, with the look that the story gives it. Just the unticked ones are setups, counted from 1 each day. | sheets.stet |
| Each list turns the setup before, or the bare creature, into exactly its own sheet's look. Each step finds the piece that it describes, and none touches a piece that's already right. A piece in both looks comes off exactly when its shape, spot, size or turn differs, and is otherwise listed only for a new stage or new notes. | sheets.stet, changes.stet |
| A change of stage names two different stages, and two pieces that differ have a different name, spot, stage, crew note or particulars, such as size and turn. | changes.stet, wording.stet |
| "Have ready" has exactly one line for each piece that's worn or added, with the order, description and count that "Sheets" above gives. No count is 0. | ready.stet |
| The scenes that are found for a notice are exactly the shot ones that remain and look different, in story order. Every edit that's saved is handed to the code that gives the notice. | ticks.stet, workshop.stet |
| The page saves a book only by the edit, schedule, tick or name that was asked for, by undo or redo, or by opening another after a yes. | app.stet, workshop.stet |
| A saved book reads back the same, and is read only if its wounds and mud have stages and its other blocks have none. Converting one from before scenes held single settings changes no look. | saved_books.stet, old_books.stet |

That rule about stages is also checked each time a change is saved, so that the book can be read again.

## What's only tested

- **Controls.** Page tests check which edit or schedule each control asks for, and that the page asks its questions and heeds the answers. A slow model follows a block's settings through random edits. Each drag on Story is made by a mouse and by Chromium's stand-in for a finger.
- **Words.** Tests read the questions, the panel, the notices and which keys make up one edit. They also cover tidying, the wording of sizes and turns, the stages' names and usual lengths, and what an edited schedule's lines mean or get wrong.
- **All that's drawn.** Page tests follow each sheet's words as a crew would, for the sample and for generated books, and compare the result with the next sheet and with "Have ready". They check that the outlines and "Add" go from the skin out.
- **Paper.** The scripts in test/ read real PDFs, for the page breaks, the shot scenes, the pages that run on, Ctrl+P in each dialog, and every cell of the Chart.
- **Screen sizes.** Other scripts try each screen on phones, on tablets and wherever its layout changes, with the longest names too.
- **Undo, storage and files.** Tests cover which book undo brings back, and open books that earlier pages saved. test/crash.mjs kills Chromium after an edit, and finds the edit at the next visit.

## The code

A scene stores only what happens in it, and looks and sheets are always worked out afresh in site/src/rules, which has no vars or views. Above that, workshop.stet holds the open book and its undo, and is the only file that saves it. hand.stet holds what's being placed, questions.stet asks before a deletion or a move, and shot_notice.stet gives the notice. site/src/views has the screens, with their styles and page tests, which share helpers.tests. The scripts share test/lib.

It uses Stet's look, icons, sortable lists and dragging, data table, undo, tabs, menus, dialogs, toasts, tooltips, shortcuts and uploads. It leaves out these parts:

- extra/panes isn't needed, since the columns restack on a small screen, and the outlines size themselves.
- extra/zoomable would get in the way, since a drag on the outlines moves a piece, and blocks snap to spots.
- widgets/combobox is more than a fixed list of spots needs.
- extra/data_table draws only the Chart on screen. "Have ready" is a checklist in a fixed order, and the printed Chart uses plain tables, since the data table can't run on sideways over pages.

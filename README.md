# Creature Continuity

Films are shot out of sequence, and an effects crew has to know how its creature looks in every scene. Put each prosthetic, costume piece, wound, patch of mud and note on the creature once, in the scene where it begins. This page carries it forward, heals it by story day, and prints a sheet for each setup in filming order, with what to remove, restage and add.

It's written in Stet, whose pages are experimental, and it has been tried only in Chromium. There's no server.

    stet run --watch    # serves it at http://127.0.0.1:8080, with Node 22.15 or later
    stet test           # runs the tests, many of them in Chromium; --scripts adds test/
    stet prove          # proves the claims
    stet release        # writes the site to site/dist

## Open questions for the owner

The brief doesn't settle these. Each says what the page does today, and then what it could do.

1. **Should an edit pass through a later alteration?** Give the gash a note in Sc 33, and then move it to the right thigh in Sc 8. It jumps back to the left in Sc 33, since an alteration copies the whole block. It could hold only what it changed.
2. **Should a piece be replaced when nothing about it looks different?** Rename the lichen plates in Sc 38, or untick "Claims the spot" there, and the sheet says to remove them and add them again. So does a turn of 180° after one of -180°. The list could leave such a piece on.
3. **Should moving or deleting a scene ask first?** Deleting Sc 3 takes the horns out of the whole film, and the notice only counts "4 changes". Moving Sc 21A after Sc 26 leaves "Soaked through" on to the end, since it now comes off before it begins. The page could name the blocks that are affected.
4. **What should "Take off here" override?** It drops an alteration in its own scene, which "Keep on" doesn't bring back, though Undo does. It leaves a later "Fresh again here", so the wound returns there. It could keep the one and drop the other.
5. **May two scenes have one number?** They may, so a sheet for Sc 12 can say "Changes from Sc 12". That could be flagged.
6. **Is it enough that a book which can't be read is set aside?** Its text stays in the browser's storage, but the page has no way to download it.
7. **Do two tabs need to be safe at the same instant?** If both save within a few milliseconds, one change can be lost, since a browser has no lock on this storage. A second tab could be made read-only.

## Using it

It opens on a sample film, which has one clash left in it to find.

- **Story.** List the scenes in the order that the creature lives them, each with its story day. Drag a block from the tray to a spot, or press the block and then the spot. Press a piece to name it, move it, time its healing or take it off. `[` and `]` step through the story.
- **Chart.** See every block against every scene, in either order.
- **Sheets.** Drag the scenes into filming order, and print. Each sheet starts a new page.

The book is kept in the browser, where it outlasts a crash, and the ⋯ menu saves it to a file or opens one. Undo goes back 200 steps, until the page is reloaded or another tab changes the book.

## The rules, and what's proved

A scene stores only what happens in it. Looks and change lists are always worked out afresh, in site/src/rules, where these are proved for every book:

| Rule | What's proved | Where |
|-|-|-|
| Sheets come in filming order. | Given an order that lists each scene once, the sheets come in exactly that order. Editing the story keeps it, and a new scene is filmed last. | book.stet |
| Changing the filming order never changes a scene's appearance. | Whatever the order, each scene has exactly one sheet, with the look that the story gives it. | book.stet |
| Applying a change list to one setup gives exactly the next. | Every sheet's list gives exactly its look, and the first starts from the bare creature. Each step finds the piece that it describes, and none touches a piece that's already right. A piece that differs only in its stage stays on and is repainted. | changes.stet, book.stet |
| An edit affects only its own and later story scenes. | Every edit leaves the earlier scenes and their looks as they were, and changes only what it's about. A scene that's moved counts from the earlier of its two places. Editing one block never changes how another looks. | story.stet, book.stet |
| Pieces that claim the same attachment spot are flagged. | A piece is flagged exactly when it and another in that scene both claim one spot. | clashes.stet |
| Blocks carry forward. | A block never shows before it begins, stays on while it's left alone (though a wound may heal out of sight), and stays off once it's taken off, until it's put back. An alteration lasts until the block's next change, and the list of blocks to put back has just those that have come off. One that's put back is as it was in the last scene that it was on in. | carry.stet, dressing.stet |
| Healing advances by story day. | While a block keeps the timings that it began with, each stage lasts its number of days, counted from the day that it began. Altering a block or keeping it on doesn't change that day, and putting it back in a later scene starts it again. Story days never run backward. However a wound is altered or retimed, it never gets fresher, or comes back once it has faded, until it's started again. | healing.stet, carry.stet, dressing.stet, story.stet |
| A fair edit is never refused. | An edit is refused only for a scene that isn't there, a day before the previous scene's, deleting the only scene, or a million scenes. A new block gets a number that's not in use, if any is left. Neither editing nor working out the sheets panics. | story.stet, ids.stet, book.stet |
| A saved book reads back. | A book is read only if its wounds and mud have a healing and its other blocks have none. Every such book reads back as it was written. | book.stet |
| A sheet shows what differs. | In such a book, a change of stage names two different stages. Two pieces that differ have a different name, spot, stage, detail or list of particulars, such as size and turn. | book.stet, wording.stet |

**The page can't go around these.** It's proved, in app.stet and workshop.stet, that the page saves a book only in these ways:

- by an edit, which does to the story just what was asked, and leaves the earlier scenes as they were;
- by a new filming order, or a new name for the film or the creature, which leave the story alone;
- by opening another book, after a yes;
- by undo or redo.

Those proofs stop at the book that's handed to `workshop.save`, and that it's then stored is only tested. They rest on Stet's model of a page, which is experimental. All of the proofs suppose that memory doesn't run out, and that Stet's libraries do what they say.

**This is checked at run time,** before each edit is saved: that no block has gained or lost a healing against its shape.

**These are only tested:**

- Which edit each control makes, and in which scene, and turning a drag into a filming order.
- Tidying names and details, the words for each particular, and the stages' names and usual lengths.
- All that's drawn and printed. Page tests read the sheets' words, for the sample and for generated books, follow each list as a crew would, and compare the result with the next sheet.
- That each sheet starts a new page. test/page_breaks.mjs prints the sample to PDF on four sizes of paper, and gets nine pages of A4 or Letter. A sheet with a great many pieces runs on to another page.
- Undo, the browser's storage, and files. test/crash.mjs kills Chromium after an edit, and finds the edit at the next visit.

## Where the brief was silent

- A book has one creature, with one outline and 51 named spots. Left and right are the creature's own.
- Prosthetics, costume pieces and wounds claim their spot, and mud and notes don't. Any block can say otherwise, as for a bandage that's meant to cover a wound. A clash is flagged, and never refused.
- Editing a carried block makes a new version of it from that scene on, and its healing keeps counting. An edit in an earlier scene then reaches only as far as that version. The panel says how far each edit will go.
- New timings count from the day that the block began too. If they would take it back a stage, it stays at the stage that it had in the scene before until they catch up, and the panel says so. One that has faded stays gone. "Fresh again here" reopens a wound.
- Wounds and mud have four stages. Mud dries, but stays until it's taken off. A bruise fades away, unless it's set to leave a mark. A block that's put back in a later scene starts fresh.
- A scene's day can't be before the previous scene's, so a flashback goes where it happens in the creature's life. A later day takes along any scenes that it passes, and a moved scene takes the nearest day that fits.
- What happens in a scene moves with it, and is deleted with it. Taking off or altering a block has no effect in a scene that has been moved to before the block begins.
- A piece that differs between two setups in anything but its stage is listed to remove and add again.
- Names and details are tidied before they're compared or printed: extra spaces, blank lines and invisible characters are dropped, and a macron counts the same however it was typed. Letters that only look alike, such as a Latin and a Greek O, still differ.
- A saved book is refused if its days run backward, two scenes share an id, a number is out of range, or a block's healing doesn't go with its shape. Other things that no control makes, such as a size between the slider's steps or stray ids in the filming order, are read, since the rules above hold for them too.
- A new block takes the number after the highest. Once that's 1,000,000, it takes the lowest that's free.
- A story day is stored at Enter, or when its field is left. Every other field is stored at each key.
- The browser's own Print menu prints the screen that's showing. "Print sheets" and its shortcut always print the sheets.
- A new scene is filmed last. The sheets know nothing of shooting days, so a morning that starts from a clean suit goes by "The finished look".

## The code

site/src/rules has no vars or views. workshop.stet holds the open book and its undo, and is the only file that saves it. hand.stet holds what's being placed, and site/src/views the screens, with their styles and page tests.

It uses Stet's look, icons, sortable lists and dragging, data table, undo, tabs, menus, dialogs, toasts, tooltips, shortcuts and uploads. Three parts were left out:

- extra/panes, since the columns restack on a small screen, and the outlines size themselves.
- extra/zoomable, since a drag on the outlines moves a piece, and blocks snap to spots.
- widgets/combobox, since the browser's own select is enough for a fixed list of spots.

# Reviews

## 2027-01-09, at 4bce0a5

I drove the built site in Chromium by mouse, keys and touch, and looked at its PDFs as pictures as well as reading their words.

- 80 random books with ticks (451 sheets) matched a model written for this review, in their looks, stages, clashes, change lists, "Have ready" counts and printed pages.
- I tried double clicks, half-typed and invalid days, odd typed schedules, undo during a drag, and replacing a book and getting it back. I also tried cut-short and foreign files, two tabs, full and damaged storage, and printing in dark mode.
- With 250 scenes and 120 blocks in one day, Sheets opens in 1.3 s, a tick takes 0.6 s and the PDF 32 s.

Safari and Firefox weren't tried. Each case below starts from the sample.

### Bugs

**1. Ctrl+P while a dialog is open doesn't print the sheets, and can give eleven blank pages.**

- Input: on Sheets, press "Type a schedule", and then Ctrl+P. The page leaves the key to the browser, so I took the browser's own PDF, on A4.
- Right answer: the twelve pages that "Print sheets" gives. README.md says that it "and its shortcut always print every day that has a scene left to shoot", and TICKET.md that a printout has one sheet for each unticked scene.
- What it did: twelve pages, with the schedule's box alone on the first, and the rest blank but for specks at the left edge. The sheets' words are still in the PDF, unseen, so only a picture of it shows this.
- Likewise, on Story, open "How it works", which lists Ctrl+P as "Print the sheets", and press that. It gives two pages of the Story screen, and no sheet.

### For the owner to decide

None of these breaks a written rule, but each could hurt a user. Undo brings back what the first six lose, until the page is reloaded.

1. **A shot scene's look can change with no warning.** Tick Sc 44, and take #5 Stake gash off in Sc 12. Sc 44's sheet, still marked "Shot", loses the scar that it was filmed with. The crew looks that sheet up to match it. Should such an edit say which shot scenes it reaches?
2. **"Delete block" also deletes later put-backs, without asking.** Put #8 Iron shackle back in Sc 44, and give it a crew note there. Put it back in Sc 38 too, and then press "Delete block" in Sc 38, the panel's only way to take that back. Sc 44 loses the shackle and its note.
3. **A change that's waiting while its block is off can be lost unnamed.** Give #3 Back ridge a crew note in Sc 26, and take it off in Sc 12. Putting it back in Sc 21A brings the note back, but putting it back in Sc 26 drops it. The question before deleting Sc 26 doesn't name it, and a scene that has nothing else goes with no question.
4. **Deleting a block's first scene can bring back old settings.** Press "Fresh again here" on #5 in Sc 33, and then change its crew note in Sc 8 to "Mould G9". Sc 33 follows. Delete Sc 8, and Sc 33 says "Silicone, mould G4" again. The question doesn't mention Sc 33.
5. **Correcting a mistyped story day doesn't correct the later scenes.** Enter 44 for Sc 17's day, and then 4. The five later scenes stay on day 44, and their wounds are healed to match. A notice does say that they moved.
6. **Ctrl+Z in a text field is the browser's undo, and can reach another field.** Rename the film, place a block, press "Add a scene", which puts the cursor in its title, and press Ctrl+Z. The scene stays, and the film's old name comes back and is saved.
7. **A reprint in the middle of a day starts from the bare creature.** Tick Sc 26 as soon as it's shot. Sc 12's list only adds, so it doesn't say to take off the wrap, the whistle or the dog's wounds, which the creature is still wearing.
8. **Typing only what's left to shoot puts the shot scenes in a day named "Not yet scheduled".** They stay ticked, but the book no longer says which day they were shot on.
9. **The limits in README.md lose work as it says.** A damaged saved book can't be downloaded, and its warning goes at the first edit to the sample that stands in. Of two ticks made at once in two tabs, one was lost. One edit in the page from before ticks dropped them, with no warning.
10. **Two scenes with one number print with no warning.** Renumber Sc 17 as 12, and day 2 has two sheets headed "Sc 12".

## 2027-01-09, at 2596820: a second look

I drove the built site in Chromium, and looked where the review above didn't: at the Chart, the outlines, touch, and tabs that come back. The code is the same, so its bug still stands.

- 20 runs of about 220 random clicks, taps, keys and drags never panicked. After each, the scene list, Chart and Sheets matched a fresh tab's, and undoing and then redoing every step gave the first book and the last.
- These held too: all 51 spots by mouse and on a 320 px phone, 200 steps of undo, a reload just after a key, blocked storage, and a frozen tab or one reached by Back after another had saved.
- So did composed macrons, emoji and control characters, a file with a byte order mark opened twice, jumping to a sheet among 100, and printing with a notice, a menu or a lifted scene showing.
- With 250 scenes and 120 blocks, the Chart opens in 1.1 s, and a key in a title, the search or a day's name takes 0.06 to 0.22 s.

Touch was emulated, and the PDFs came from headless Chromium. Each case below starts from the sample.

### Bugs

**1. A sheet draws a wound on top of the bandage that covers it, if the wound was entered later.**

- Input: in Sc 21A, put a Gash on the right forearm, where #14 Flour-sack wrap goes on in Sc 26. In Sc 26, clear the clash by unticking the wrap's "Claims the spot". Print the sheets.
- Right answer: Sc 26's outline has the wrap over the gash. The gash comes first in the story, and the box's tip says "Untick it for a piece that's meant to go over another". README.md gives this very case, "a bandage that's meant to cover a wound", though no rule there names an order of drawing.
- What it did: the whole gash is drawn on top of the wrap. "Add" also lists the wrap (#14) before the gash (#18), and says only that it "shares the spot". A crew that matches the sheet leaves the wound showing. No control changes which is on top.

**2. A printed Chart loses its later scenes, with no warning.**

- Input: open Sc 44, press "Add a scene" six times, and put a Gash on the belly in the last, Sc 50. Show the Chart, and print from the browser's menu, on A4.
- Right answer: all fifteen scenes, on further pages if need be. README.md says that the Chart has "every block against every scene", and that the browser's menu "prints the screen that's showing".
- What it did: one page, which stops after Sc 47, the twelfth scene. Sc 48 to Sc 50 are on no page, and #18 Gash has an empty row, as if it were never worn. Letter stops after Sc 48. Landscape fits this book, but printed only 18 scenes of a book of 20, and 22 of a book of 40.

**3. By touch, a yes to moving a scene is ignored if a story day has just been typed.**

- Input: on a tablet, type 4 as Sc 17's story day, without Enter. Drag Sc 44 above Sc 38 by its handle, and answer "Move".
- Right answer: Sc 17 is on day 4 and Sc 44 moves, as they do by mouse. README.md sets a yes aside only "if another tab has changed the story since the question", and there's no other tab.
- What it did: Sc 44 stays, and it says "The story changed while you were being asked, so nothing was done."
- A move that asks nothing goes wrong too. Type 20 as Sc 33's day, and drag it below Sc 38. The notice says "Sc 33 is now on day 12", and at the next tap it's on day 20. Type 5 as Sc 17's, and drag it above Sc 8: the 5 is never stored, so Sc 21A stays on day 4, where by mouse it goes to day 5.

### For the owner to decide

1. **The Chart knows a block only by its first name and spot.** In Sc 26, move #8 Iron shackle to the right forearm, and rename it "Broken cuff". Its row still says "Left wrist". A search for "cuff" finds nothing, and one for "Right forearm" finds the wrap but not the shackle that clashes with it there.
2. **Moving a scene back doesn't give it its story day back.** Drag Sc 44 above Sc 38, and then back. It's on day 12 and no longer 30, so three scars are unhealed again. Only the first move has a notice. Undo does restore the day.
3. **A pasted crew note is cut at 300 characters, with no notice.** One that ended "Do not use latex: allergy" was saved as "Do not us". README.md doesn't give the limit.
4. **Escape in "Type a schedule" drops all that was typed, without asking,** and undo can't bring it back.
5. **A deleted block's number can go to another block.** Delete #17 Roofing-iron guard, and place a gash. It's #17, which means the guard on sheets that are already printed.
6. **By touch, sliding Size and then Turn is one step to undo,** so undoing the turn loses the size too.

# Reviews

## 2027-01-09, at 4bce0a5

I drove the built site in Chromium by mouse, keys and touch, and looked at its PDFs as pictures as well as reading their words.

- 80 random books with ticks (451 sheets) matched a model written for this review, in their looks, stages, clashes, change lists, "Have ready" counts and printed pages.
- I tried double clicks, half-typed and invalid days, odd typed schedules, undo during a drag, and replacing a book and getting it back. I also tried cut-short and foreign files, two tabs, full and damaged storage, and printing in dark mode.
- With 250 scenes and 120 blocks in one day, Sheets opens in 1.3 s, a tick takes 0.6 s and the PDF 32 s.

Safari and Firefox weren't tried. Each case below starts from the sample.

### Bugs

**1. Ctrl+P while a dialog is open doesn't print the sheets, and can give eleven blank pages.**

- Input: on Sheets, press "Type a schedule", and then Ctrl+P. The page leaves the key to the browser, so I took the browser's own PDF, on A4.
- Right answer: the twelve pages that "Print sheets" gives. README.md says that it "and its shortcut always print every day that has a scene left to shoot", and TICKET.md that a printout has one sheet for each unticked scene.
- What it did: twelve pages, with the schedule's box alone on the first, and the rest blank but for specks at the left edge. The sheets' words are still in the PDF, unseen, so only a picture of it shows this.
- Likewise, on Story, open "How it works", which lists Ctrl+P as "Print the sheets", and press that. It gives two pages of the Story screen, and no sheet.

### For the owner to decide

None of these breaks a written rule, but each could hurt a user. Undo brings back what the first six lose, until the page is reloaded.

1. **A shot scene's look can change with no warning.** Tick Sc 44, and take #5 Stake gash off in Sc 12. Sc 44's sheet, still marked "Shot", loses the scar that it was filmed with. The crew looks that sheet up to match it. Should such an edit say which shot scenes it reaches?
2. **"Delete block" also deletes later put-backs, without asking.** Put #8 Iron shackle back in Sc 44, and give it a crew note there. Put it back in Sc 38 too, and then press "Delete block" in Sc 38, the panel's only way to take that back. Sc 44 loses the shackle and its note.
3. **A change that's waiting while its block is off can be lost unnamed.** Give #3 Back ridge a crew note in Sc 26, and take it off in Sc 12. Putting it back in Sc 21A brings the note back, but putting it back in Sc 26 drops it. The question before deleting Sc 26 doesn't name it, and a scene that has nothing else goes with no question.
4. **Deleting a block's first scene can bring back old settings.** Press "Fresh again here" on #5 in Sc 33, and then change its crew note in Sc 8 to "Mould G9". Sc 33 follows. Delete Sc 8, and Sc 33 says "Silicone, mould G4" again. The question doesn't mention Sc 33.
5. **Correcting a mistyped story day doesn't correct the later scenes.** Enter 44 for Sc 17's day, and then 4. The five later scenes stay on day 44, and their wounds are healed to match. A notice does say that they moved.
6. **Ctrl+Z in a text field is the browser's undo, and can reach another field.** Rename the film, place a block, press "Add a scene", which puts the cursor in its title, and press Ctrl+Z. The scene stays, and the film's old name comes back and is saved.
7. **A reprint in the middle of a day starts from the bare creature.** Tick Sc 26 as soon as it's shot. Sc 12's list only adds, so it doesn't say to take off the wrap, the whistle or the dog's wounds, which the creature is still wearing.
8. **Typing only what's left to shoot puts the shot scenes in a day named "Not yet scheduled".** They stay ticked, but the book no longer says which day they were shot on.
9. **The limits in README.md lose work as it says.** A damaged saved book can't be downloaded, and its warning goes at the first edit to the sample that stands in. Of two ticks made at once in two tabs, one was lost. One edit in the page from before ticks dropped them, with no warning.
10. **Two scenes with one number print with no warning.** Renumber Sc 17 as 12, and day 2 has two sheets headed "Sc 12".

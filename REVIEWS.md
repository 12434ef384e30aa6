# Reviews

## 2027-01-08, at 6bf153e
**No bug found.** The built program was tried on a terminal:
- 400 random sessions of up to 120 steps, typed in bursts, with answers, copies, moves, forms, undo, and warnings both confirmed and canceled. The saved file and the sheet's totals, number of questions and amounts over budget all matched a model written for this review.
- Odd names, pasted amounts, the mouse, resizing, other keys during a form or a warning, and screens down to 1 by 1.
- Files that were empty, cut short, doubled, nested, linked or in a missing folder, or had odd numbers or repeated fields. Two sessions on one file, signals, suspending, and closing the terminal.
- 40 levels of nesting, and 10,000 rows in one package or group.

### For the owner to decide
Each of these was seen. Those that name the example's rows start from the living room.
1. **The open questions don't say which package they're about.** Make a required package Bedroom, with a group Bed and an extra Lamp, and press `v` on it. The sheet asks "Which one for Bed?" and "Include Lamp?" twice each, and names neither bedroom. Warnings also give just a row's own name. Choose Brass, copy Velvet set and delete the copy: it says "“Brass” was chosen, and would be removed", though the client's Brass stays. Should a name that's repeated say where it is?
2. **An option that isn't priced yet counts as free, so rows stop dimming.** With a budget of 5,000, Hand-knotted silk is over by 530.00. Add an empty package to Seating: At least falls from 3,450.00 to 1,550.00, and the silk is bright. An empty group does the same but says "no options yet". An empty package says nothing, and the sheet offers it at 0.00.
3. **A move can change the price of a chosen item without asking.** A chosen mirror at 650.00 is in a package with 50% off. Press `<` on it, and Agreed goes from 325.00 to 650.00. That follows NOTES.md, but a client might call it an undone choice.
4. **A copy of a group's pick is left out at once** (the open question in NOTES.md). Choose Velvet set and copy it. The copy is struck out, and the sheet doesn't mention it, so a variant that the client hasn't answered is no open question.
5. **Closing the terminal while it says "Not saved" loses that work.** It was tried with a second session on one file. The only copy is printed to the terminal that has gone. Should it go in a file beside the scheme?
6. **Deleting something rejected can ask, though NOTES.md says that it doesn't.** Choose Brass, reject Velvet set and delete it: the warning names Brass. Asking is the safer way and agrees with README.md, so it may be the note that needs mending.

Two of README.md's limits were tried, and are unlikely to hurt anyone. A warning about 10,000 rows takes under a second to open, and about half a second a line to scroll. `--sheet` panics on 23,100 items at the highest price with a fee and tax of 100%.

## 2027-01-08, second review, at b87d167
**One very small bug, in an error message.** No wrong figure or lost work was found. This review looked where the first didn't:
- 300 random schemes with quantities, discounts, a fee and tax, and a budget within a cent of some outcome. For all 1,932 rows, the figures, "over by", dimming and strikes on a real terminal matched a model that lists every outcome. So did each item's and option's amounts on the sheet.
- What the warnings say, against what then happens. Answers inside a package that's undecided again, and keys typed after a notice.
- `NO_COLOR`, other terminal types, the C locale, a dim row under the cursor, long names in forms and moves, and amounts pasted with line breaks, tabs or invisible characters.
- Files with a byte-order mark, in UTF-16, with very long names, from a pipe, or with a bad field up to 40 levels down. A file that's changed and put back during a session. Saving while keys keep coming, and while a form or a page is open.

### Bug
1. **An unknown field beside `budget` isn't named if its name ends in three dots, or is about 110 characters or more.** Open `{"name":"Room","todo...":"ask","contents":[]}`. NOTES.md says that the message gives the field's place and name, as it does for such a field on an item. It says `"*": isn't known to this version of the program`. The file is still refused, so nothing is lost.

### For the owner to decide
Each of these was seen, starting from the living room. The first review's six are still open.
1. **A warning doesn't say that a row would be bought.** Choose Linen three-seater, and press `<` on Leather corner sofa. It says that the sofa "would be back in play". In fact it becomes a required part, and Agreed goes from 2,750.00 to 7,350.00. If it was ruled out, the warning says only that it "would no longer be rejected". With no answers, nothing asks: `t` on Seating takes Agreed from 850.00 to 10,150.00. Should a change say so when it commits the client to more?
2. **The sheet can price in answers that it doesn't show.** Choose Brass and Footstool, clear Velvet set with `c`, and confirm. The warning says that both "would no longer count", but they're kept. The sheet offers Velvet set at 3,400.00, and not from 2,800.00, and mentions neither Legs, Brass nor Footstool. Should it list what's already answered inside an open option?
3. **The sheet can be out of date without a word.** Open the scheme, and change Paint and labour to 1,850 in the file with an editor. Press `q`, having changed nothing in the session. The sheet says 850.00, and the exit code is 0.
4. **When a form doesn't open, the name that's typed for it runs as commands.** Press `e` on Rug, which gives a notice, and type on with "Bed". The `d` deletes Rug and its options without asking, and that's saved. `u` brings them back, if it's noticed before the session ends.
5. **NOTES.md says that the contents of a dim package dim too, and all rows when the budget can't be met. Some don't.** Set a budget of 4,400, and choose Brass. The room and Velvet set dim, but Oak and Linen three-seater stay bright, since switching to either fits. That follows NOTES.md's rule for passed-over options, so it's probably that sentence that needs mending.

Very large outlines are slow, though no room is likely to be so large. With 10,000 rows and discounts, each letter typed in a form takes about 0.2 s. `--sheet` takes 1 to 2 s, but 40 s if they're all 35 levels down, and 32 s for 50,000 rows.

Not tried: a read-only file, as a user other than root. The library's documentation says that the save is refused.

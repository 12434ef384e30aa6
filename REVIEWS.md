# Reviews

## 2027-01-08, at 6bf153e
**No bug found.** The built program was tried on a terminal:
- 400 random sessions of up to 120 steps, typed in bursts, with answers, copies, moves, forms, undo, and warnings both confirmed and canceled. The saved file and the sheet's totals, number of questions and amounts over budget all matched a model written for this review.
- Odd names, pasted amounts, the mouse, resizing, other keys during a form or a warning, and screens down to 1 by 1.
- Files that were empty, cut short, doubled, nested, linked or in a missing folder, or had odd numbers or repeated fields. Two sessions on one file, signals, suspending, and closing the terminal.
- 40 levels of nesting, and 10,000 rows in one package or group.

### For the owner to decide
Each of these was seen. Those that name the example's rows start from the living room.
1. **The open questions don't say which package they're about.** Make a required package Bedroom, with a group Bed and an extra Lamp, and press `v` on it. The sheet asks "Which one for Bed?" and "Include Lamp?" twice each, and names neither bedroom. Warnings also give just a row's own name. Choose Brass, copy Velvet set and delete the copy: it says "“Brass” was chosen, and would be removed", though the client's Brass stays. Should a name that's repeated say where it is?
2. **An option that isn't priced yet counts as free, so rows stop dimming.** With a budget of 5,000, Hand-knotted silk is over by 530.00. Add an empty package to Seating: At least falls from 3,450.00 to 1,550.00, and the silk is bright. An empty group does the same but says "no options yet". An empty package says nothing, and the sheet offers it at 0.00.
3. **A move can change the price of a chosen item without asking.** A chosen mirror at 650.00 is in a package with 50% off. Press `<` on it, and Agreed goes from 325.00 to 650.00. That follows NOTES.md, but a client might call it an undone choice.
4. **A copy of a group's pick is left out at once** (the open question in NOTES.md). Choose Velvet set and copy it. The copy is struck out, and the sheet doesn't mention it, so a variant that the client hasn't answered is no open question.
5. **Closing the terminal while it says "Not saved" loses that work.** It was tried with a second session on one file. The only copy is printed to the terminal that has gone. Should it go in a file beside the scheme?
6. **Deleting something rejected can ask, though NOTES.md says that it doesn't.** Choose Brass, reject Velvet set and delete it: the warning names Brass. Asking is the safer way and agrees with README.md, so it may be the note that needs mending.

Two of README.md's limits were tried, and are unlikely to hurt anyone. A warning about 10,000 rows takes under a second to open, and about half a second a line to scroll. `--sheet` panics on 23,100 items at the highest price with a fee and tax of 100%.

# Notes
These use the terms that README.md defines, such as *agreed*, *chosen* and *left out*.

## Rules that must always hold
1. An option dims exactly when even the cheapest way of completing the scheme with it, with discounts, fee and tax, exceeds the budget.
2. Nothing inside a rejected package affects the subtotal, the fee or the tax.
3. A move that undoes a client's choice says so before it happens.
4. The cheapest and dearest figures of a branch can really be reached, and no outcome falls outside them.
5. A group never has two picks, and never has all of its options ruled out.
6. The selection sheet lists what was agreed, and nothing undecided is missing from the open questions. It adds up to the cent: its items to the subtotal, and that with the fee and tax to Total agreed, which is the screen's Agreed.
7. A session's work is never lost without a word, and a file that can't be understood is never overwritten.
8. However many changes it takes, a chosen item never leaves the selection sheet unless a warning has named it, or a branch that it's in, and that was confirmed.
9. A warning that's canceled changes nothing.
10. A new copy has the same cheapest and dearest figures as its original.
11. Changing a name, price, quantity or discount in a copy never changes the original's, nor the other way round.
12. Nothing that's typed after a refused form, before Esc, changes the scheme.
13. If confirming a warning changes Agreed, the warning gave both figures exactly.
14. The sheet never says that everything is settled while an empty package or group still counts. The room itself is exempt.

## Other rules
### Answers and edits
- Choosing a row also chooses every option and extra that it's inside, so the price shown for it is the price that results. Answers inside a rejected package are kept, and count again if it's chosen.
- A required part can't be rejected until it's made optional. An option can't be optional: a group that may go without needs a "None" at 0, or is itself made optional.
- The last option of a group can't be ruled out, and is an open question until it's picked. If it's deleted or moved away, those that were ruled out come back, after a warning.
- A row loses its answer when it leaves or enters a group, or when its parent turns from a package into a group or back. An extra keeps its answer from package to package, and one that became an option is an extra again once it's back in a package. A row keeps its own quantity and discount through other edits and moves.
- A new or carried row goes at the end of the branch under the cursor if that's unfolded, and otherwise just after the cursor.
- A copy goes just after its original, with " (copy)" added to its name alone. All else is the same, answers included, except that a copy of a group's pick starts unanswered, and keeps the answers inside it. It's unfolded throughout, takes the cursor, and is one step to undo. The room can't be copied, and nothing can while a row is carried.
- Undo goes back to the start of the session, and isn't saved.

### Warnings
- A "move" in rule 3 is any change or undo. It undoes a choice, and so asks first, exactly when it would do one of these:
  - clear or reverse a yes or a no, on a row that stays
  - remove a row that's chosen or has a yes, or stop it from counting
  - leave a chosen row agreed, but no longer chosen
  - bring back a row that's left out

  So deleting something rejected asks only if there's a yes inside it. Adding or copying a row doesn't ask, and no change asks just because it alters a cost or Agreed.
- A warning lists just those rows, though a branch stands for the unanswered rows in it. What the client said yes to comes first, and a long list scrolls. If Agreed would change, both figures stay in view below the list.
- A line about a row that was left out, and would become agreed, ends in "It would be bought." A chosen row that would stay agreed, but no longer be chosen, is said to be still bought. Once that's confirmed, it's an ordinary required part, which can be deleted without asking.

### The screen
- Every row dims by the same rule, and spending the budget exactly is within reach. A switch to a row that's left out sets aside just the answers in its way. So that row stays bright if the switch fits, even inside a dim branch, or when the budget can't be met as things stand.
- The whole screen may fade behind a form, its refusal or a warning, including options that are within reach.
- The figures beside a row are what it costs if it's included, even while it's left out. A group with no options says so, as an empty package does, but an empty room doesn't.
- The bar, the finishes, what's left and "over by" include the fee and tax. While either is set, the screen and the sheet say so, and give the rates.
- A long name is cut short, and given again below the rows while the cursor is on it. Warnings and the sheet give it whole.
- The working is given for an item whose quantity isn't 1, or that takes a discount: below the outline while the cursor is on it, and after its name in the sheet's selection. A discount of 0 shows as "less 0%". On a branch, the screen gives only the branch's own discount.
- A notice lasts until the next key. It, or the question about a carried row, takes the place of the line about the cheapest finish. The cursor's whole name and its working stay.

### The sheet
- The selection lists each chosen package or group that counts, even if nothing in it is settled yet. A line that's too long for the column of amounts has its amount just after it.
- With a fee or tax, there are lines for Subtotal, Fee and Tax before Total agreed. A charge that isn't set is left out, but one that's set and comes to 0.00 is listed.
- An empty package's question is "What goes in …?". It comes in outline order, after its own "Include" question, and has "(with …)" as an extra's does.
- An open question or a warning's line gives a row's path, as in "Seating / Velvet set / Legs", if any other row has exactly its name. The other row may be the room, or be left out. A path leaves out the room, and a warning goes by the outline before the change. "(with …)", the options under a question and the selection give just the name.

### Forms
- Amounts have no currency, have two decimal places, and run from 0 to 999,999,999,999.99. They're typed as digits, with a comma only between thousands and at most two digits after the dot, so 12,50 and 2.500 are both refused.
- Quantities run from 0.01 to 9,999.99, and percentages from 0 to 100. They're typed as amounts are, and a percentage may end in `%`. Price times quantity, before any rounding or discount, can't exceed the highest amount.
- A number that's pasted straight away replaces the old one, as a typed one does. Going from field to field doesn't change that, but after any other key in that field, typing edits the number.
- The form for a discount opens with the row's own, so it's blank for a row that only takes a branch's.
- A refused entry says why, and leaves its form open with the cursor in the field to mend.
- When `e` or `x` is refused, or a new row would nest too deep, the reason takes the form's place, and says that Esc closes it. Until then, other keys, pastes and clicks do nothing, though Ctrl-C still exits.

### The file
- A file has the number `quantity` only on an item, `discount` on any row, and `fee`, `tax` and the room's `discount` beside `budget`. A quantity of 1, and a fee or tax of 0, can be read but aren't written.
- A file with an unknown field, or a number that breaks a limit, is refused. The message gives the place and the field's name, as in `contents[0].extar`. If `type` itself is misspelt, it says that `type` is needed there.
- If a save fails, or finds that another program has changed the file, the screen says so and the session goes on. A file that has been removed is written again. A session that has changed the scheme checks the file once more at the end. If its work isn't there and can't be saved, the scheme is printed after the sheet, and the exit code is 1.
- Ctrl-C saves and exits with 130, without the sheet.

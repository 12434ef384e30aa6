# Notes

## Rules that must always hold
1. An option dims exactly when even the cheapest way of completing the scheme with it, with discounts, fee and tax, exceeds the budget.
2. Nothing inside a rejected package affects the subtotal, the fee or the tax.
3. A move that undoes a client's choice says so before it happens.
4. The cheapest and dearest figures of a branch can really be reached, and no outcome falls outside them.
5. A group never has two picks, and never has all of its options ruled out.
6. The selection sheet lists what was agreed, and nothing undecided is missing from the open questions. It adds up to the cent: its items to the subtotal, and that with the fee and tax to Total agreed, which is the screen's Agreed.
7. A session's work is never lost without a word, and a file that can't be understood is never overwritten.
8. A row is *chosen* if it's agreed, and the client said yes to it or to something that it's inside. However many changes it takes, a chosen item never leaves the selection sheet unless a warning has named it, or a branch that it's in, and that was confirmed.
9. A warning that's canceled changes nothing.
10. A new copy has the same cheapest and dearest figures as its original.
11. Changing a name, price, quantity or discount in a copy never changes the original's, nor the other way round.
12. Nothing that's typed after a refused form, before Esc, changes the scheme.
13. If confirming a warning changes Agreed, the warning gave both figures exactly.
14. The sheet never says that everything is settled while an empty package or group still counts. The room itself is exempt.

## Other rules
- An option that the client has passed over or turned down is priced as a switch to it. The answers that stand in its way are set aside, and all the others hold. So a passed-over sofa stays bright for as long as the client could afford to switch.
- A "move" is any change to the scheme, so switching a pick, deleting a row and undo ask first too.
- A group with no options costs nothing, says so, and is listed as an open question.
- An empty package costs nothing, and its row says "nothing in it yet". That's after its name if it fits, and otherwise at the end of the row, in place of "left out" or "over by". Unless the package is left out, the sheet asks "What goes in …?", in outline order, after its own "Include" question, and with "(with …)" as for an extra. None of this applies to the room.
- The whole screen may fade behind a form, its refusal or a warning, including options that are within reach.
- Choosing a row also chooses every option and extra that it's inside, so the price shown for it is the price that results.
- A required part can't be rejected until it's made optional. An option can't be optional: a group that may go without needs a "None" at 0, or is itself made optional.
- Every row dims by the same rule. So a row that's left out stays bright if switching to it fits, even inside a dim branch, or when the budget can't be met as things stand. Spending the budget exactly is within reach. With no budget, nothing dims.
- The figures beside a row are what it costs if it's included, even while it's left out. They and the figures beside open questions are before fee and tax. Agreed, At least, At most, the bar, the finishes, what's left and "over by" include both. While either is set, the screen and the sheet say so, and give the rates.
- An item costs its price times its quantity, less its discount, rounded once to the cent. Its price is always for one, before any discount.
- An item takes its own discount, or else that of the nearest branch around it that has one, the room included. Discounts never combine. A row keeps its own quantity and discount through other edits and moves.
- The fee is its percentage of the subtotal, and the tax is its percentage of the subtotal plus that fee. Each is rounded to the cent. Halves always round up.
- The working is given for an item whose quantity isn't 1, or that takes a discount: below the outline while the cursor is on it, and after its name in the sheet's selection. A discount of 0 counts, and shows as "less 0%". On a branch, the screen gives only the branch's own discount.
- With a fee or tax, the sheet has lines for Subtotal, Fee and Tax before Total agreed. A charge that isn't set is left out, but one that's set and comes to 0.00 is listed.
- Answers inside a rejected package are kept, and count again if it's chosen.
- The last option of a group can't be ruled out. If it's deleted or moved away, those that were ruled out come back, after a warning. A last option is still an open question until it's picked.
- An option loses its answer when it leaves its group, and so does anything that enters one. An extra keeps its answer from package to package. Turning a package into a group, or back, clears the answers directly in it.
- An extra that becomes an option is an extra again once it's back in a package.
- A change or an undo that would leave a chosen row agreed but no longer chosen asks first, and says that the row would still be bought. Once that's confirmed, it's an ordinary required part, which can be deleted without asking. A row that's still chosen after a move isn't asked about for this reason.
- Changing a price, a quantity, a discount, the fee or the tax, adding to a chosen package, and copying a row undo no choice, so they don't ask. Nor does a move ask just because it changes which discount applies.
- Deleting something rejected asks only if there's a yes inside it.
- A warning lists what the client said yes to first, and scrolls if it's long. A line about a row that was left out, and would become agreed, ends in "It would be bought."
- A warning whose change would alter Agreed gives both figures, with fee and tax, below its list, where they stay while that scrolls. No change asks just because it alters Agreed.
- A new or carried row goes at the end of the branch under the cursor if that's unfolded, and otherwise just after the cursor.
- A copy goes just after its original, in the same branch, with " (copy)" added to its name alone. It's unfolded throughout, and takes the cursor. The room can't be copied, and nothing can while a row is carried.
- Each row of a copy keeps its kind, price, quantity, own discount, whether it's optional, and its answer. So a copy of a ruled-out option is ruled out. Only a copy of a group's pick starts unanswered, and it keeps the answers inside it.
- A copy is one step to undo. If it's chosen, or has a yes inside it, that undo asks first, like any other that removes a choice.
- The sheet lists each agreed item with its cost, and each chosen package or group that counts, even if nothing in it is settled yet.
- An open question or a warning's line gives a row's path, as in "Seating / Velvet set / Legs", if any other row has exactly its name. The other row may be the room, or be left out. A path leaves out the room. A warning goes by the outline before the change. "(with …)", the options under a question and the selection give just the name.
- The outline cuts a long name short, and gives it again below the rows while the cursor is on it. Warnings and the sheet give it whole, and a line that's too long for the sheet's column of amounts has its amount just after it.
- A notice, or the question about a carried row, takes the place of the line about the cheapest finish. The cursor's whole name and its working stay.
- Amounts have no currency, have two decimal places, and run from 0 to 999,999,999,999.99. They're typed as digits, with a comma only between thousands and at most two digits after the dot, so 12,50 and 2.500 are both refused.
- Quantities run from 0.01 to 9,999.99, and percentages from 0 to 100. They're typed as amounts are, and a percentage may end in `%`. Price times quantity, before any rounding or discount, can't exceed the highest amount.
- A refused entry says why, and leaves its form open with the cursor in the field to mend.
- When `e` or `x` is refused, the reason takes the form's place, and says that Esc closes it. So does the refusal of a new row that would nest too deep. Until then, other keys, pastes and clicks do nothing, though Ctrl-C still exits. Any other notice lasts until the next key.
- The form for a discount opens with the row's own, so it's blank for a row that only takes a branch's.
- In a field that opens with a number, a number that's typed or pasted straight away replaces it. Going from field to field doesn't change that, but after any other key in that field, typing edits the number.
- An outline nests at most 40 levels deep, so that its file can always be read back.
- A file with a field that the program doesn't know is refused, and the message gives that field's place and name, as in `contents[0].extar`. If `type` itself is misspelt, the message says that `type` is needed there.
- A file has `quantity` only on an item, `discount` on any row, and `fee`, `tax` and the room's `discount` beside `budget`. A quantity of 1, and a fee or tax of 0, can be read but aren't written. A file that breaks the limits on these is refused, and the message says where.
- Undo goes back to the start of the session, and isn't saved.
- If a change can't be saved, or finds that another program has changed the file, the screen says so and the session goes on. A file that has been removed is written again.
- A session that has changed the scheme checks the file once more at the end. If its work isn't there and can't be saved, the scheme is printed after the sheet, and the exit code is 1.
- Ctrl-C saves and exits with 130, without the sheet.

# Room Options Presenter

A full-screen outline of a room's furnishing choices, for a designer to go through with a client. Priced items nest into packages, optional extras and groups from which exactly one is picked. Every branch shows its cheapest and dearest outcome, and options dim as decisions use up the budget. The session ends with a selection sheet and a list of open questions.

    stet build
    cp examples/living-room.json tmp/room.json
    tmp/main tmp/room.json                            # present it; q finishes and prints the sheet
    tmp/main tmp/room.json --sheet > tmp/sheet.txt    # just the sheet

Changes are saved in the file as they're made. Name a file that doesn't exist to start an empty room.

| Keys | |
|-|-|
| ↑ ↓, ← → | Go to a row; fold or unfold a branch |
| `y` or Space, `n`, `c` | Choose, reject, or clear the client's answer |
| `a`, `e`, `p`, `g` | Add an item, an optional extra, a package or a pick-one group |
| `v` | Copy a row, with everything in it |
| Enter, `d` | Change a name or price; delete |
| `x`, `%`, `f` | Set an item's quantity, any row's discount, or the fee and tax |
| `o`, `t` | Make a row optional or required; turn a package into a group or back |
| `K` `J`, `>` `<`, or Shift and an arrow | Move a row up, down, in or out |
| `m` | Pick a row up, and put it down anywhere |
| `b`, `u`, `s`, `?`, `q` | Budget, undo, look at the sheet, list the keys, finish |

A number typed straight into a price, a quantity, a percentage or the budget replaces it. Enter alone keeps it, Backspace edits it, and Ctrl-U clears it. A blank quantity is 1, and a blank budget, discount, fee or tax is none. If `e` or `x` is refused, the reason stays until Esc, and nothing that's typed meanwhile has any effect.

An item costs its price times its quantity, less its discount, rounded once to the cent. It takes its own discount, or else that of the nearest branch around it that has one, so 0 keeps it at full price. The fee is a percentage of the subtotal, and the tax of the subtotal plus the fee. The totals and the dimming include both, and the figures beside rows don't. The working for a quantity or a discount is below the outline while the cursor is on its row, and on the sheet.

In the file, these are the numbers `quantity` on an item, `discount` on any row, and `fee` and `tax` beside `budget`. A file that has any of them can't be opened by a version of the program from before they were added.

A copy goes just after its original, with " (copy)" added to its name, and the client's answers come along. A group has only one pick, so a copy of that pick starts unanswered, and is left out until the client switches to it.

A change that undoes a client's choice asks first. The warning says if a row that was left out would be bought, and what Agreed would go from and to. In a warning or an open question, a row whose name is repeated is given by its path, as in "Seating / Velvet set / Legs".

An empty package counts as 0.00, and says "nothing in it yet". It's an open question until it's filled or left out.

`( )` marks an option and `[ ]` an extra. A dim row is out of reach, and a struck one is left out. If the name on the cursor's row is cut short, it's given whole below the outline.

## Limits
- On a screen of 80 by 24, the cursor's name is shown whole if it's up to 150 columns wide. A longer name, or one on a smaller screen, may be cut.
- On a very small screen, such as 30 by 14, the totals and the keys can leave no room for rows.
- Where "nothing in it yet" doesn't fit after a name, it takes the place of "left out" or "over by". If the screen is too narrow for those notes, it may be cut.
- Rows whose whole paths match read alike in warnings and open questions.
- While a row is carried, a form's key does nothing and gives no reason. So an `m` typed next, as part of a name, puts the row down.
- Closing the terminal while it says "Not saved" loses that work.
- The closing sheet is the scheme on the screen, even if its file was edited elsewhere.
- An open option's figures on the sheet count answers kept inside it, without listing them.
- An unknown field's name may be cut short in the message if it's over 100 bytes long.
- A warning about thousands of rows can be slow to open and to scroll.
- No price is negative, and an outline nests at most 40 levels deep.
- The program panics if all of an outline's items together, with fee and tax, come to more than about 92,000 times the highest price. With a fee and tax of 100% each, that takes over 23,000 items at that price.

## What's proved
The proofs cover what the program works out. That the keys do the right thing, and that the screen and the printed sheet show those results, is only tested. No proof rules out a panic.

To *complete* a scheme is to settle every open question, keeping the client's answers. A package or group with nothing in it counts as free. A row is *agreed* if it, and each branch that it's in, is required or has the client's yes. It's *left out* if it, or a branch that it's in, was rejected or passed over. It's *chosen* if the client said yes to it, or it's an agreed part of something that they said yes to.

- **Costs.** An item's cost, the fee and the tax follow the rules above to the cent, with halves rounding up. No discount makes an item dearer or its cost negative, and a charge that isn't set is 0.
- **Dimming.** A row is out of reach exactly when there's a budget, and even the cheapest way of completing the scheme with that row costs more, with discounts, fee and tax. "Over by" is the difference. A row that's left out is priced as if the client switched to it.
- **Ranges.** A branch's cheapest and dearest figures can each be reached, and no way of completing it falls outside them. They take in the discount of a branch around it. The same holds for At least and At most, with fee and tax.
- **Rejected packages.** Nothing inside a branch that's left out affects the agreed subtotal, fee, tax or total, or At least or At most.
- **Rows.** Everything in the outline has a row, with the right answer and discount, and is rightly found to be agreed, undecided or left out. No way of completing the scheme buys a row that's left out.
- **Warnings.** A change or an undo waits for Enter in a warning exactly when it would do one of these:
  - clear or reverse a yes or a no, on a row that stays
  - remove a chosen row, or stop it from counting
  - leave a chosen row agreed, but no longer chosen
  - bring back a row that's left out

  Just those rows are picked for the warning, though a branch may stand for the unanswered rows in it, and the reason that's found for each is true. A row is marked as one that would be bought exactly when it was left out and would be agreed. The warning's two figures are what Agreed is before and after confirming, with fee and tax. Canceling leaves the scheme and what can be undone as they were.
- **What's chosen stays chosen.** Over any number of changes and undos, a row that's chosen and agreed stays so, until a warning about it or its branch is confirmed. Its cost isn't protected: a new price, quantity or discount, or a move under another discount, changes that without asking.
- **Undo** goes back to the version before the last change that hasn't been undone.
- **Copies.** Any row but the room can be copied. The copy comes just after its original, and nothing else in the outline changes. It's the same throughout, except that its name ends in " (copy)", and a copy of a group's pick is unanswered. It has the original's cheapest and dearest figures. Changing one row's name, price, quantity or own discount changes no other row's, so a copy and its original are revised apart.
- **A well-formed outline.** In a file that opens, and after any change or undo, no group has two picks or all of its options ruled out, no required part has an answer, and nothing nests more than 40 deep. A move neither loses nor repeats a row.
- **The sheet.** The selection has every agreed item and agreed choice, has nothing that isn't agreed, and adds up to the subtotal. The subtotal, fee and tax add up to Total agreed, which is the screen's Agreed. The open questions are exactly the unanswered extras, the groups with no pick and the empty packages, apart from the room and those that are left out. If there are none, Total agreed is the final cost, and no empty package or group in the room is bought. Which options are listed under a question, and the amount on each item's line, are only tested.
- **Saving.** Saving is the only thing that writes a file, and it succeeds only if the write does. That the file then holds your scheme, and that you're told when a save fails, are only tested.

src/outcomes.stet, src/standings.stet and src/well_formed.stet define these terms exactly.

## What's only tested
- That the screen draws those results on the right rows, and shows the warning in the right words. Generated sessions are played through the real keys, changing prices, quantities, discounts, the fee, the tax and the budget as well as the outline. The dimming, the marks and strikes, the figures beside each row, the totals above them and the line below are compared with a model that lists every completion.
- That a warning shows its figures, and keeps them in view while it scrolls. That warnings and questions give a path just where a name is repeated, and that an empty package's row says so.
- That nothing typed after a refused form changes the scheme before Esc.
- That the cursor's whole name is on the screen, with the totals, the rates, its row, its working and its cheapest finish, for generated names, depths and prices.
- That an edit does what was asked, such as putting a row in the right place, that it changes nothing else, and that a fair move or addition is accepted. Each answer, edit and move is tried on every row of generated outlines.
- That `v` and the forms act on the cursor's row, and that a copy is made without asking, is unfolded, and takes the cursor.
- That a number typed straight away replaces the old one, and that other keys edit it. That a bad entry is refused with its form left open, and that a quantity, a discount, the fee or the tax is set without asking.
- Turning the sheet's lines and questions into text, with their order, numbers, figures and working. The printed page is compared with the same model.
- That a scheme reads back as it was saved, and that a file which can't be understood, or which another program has changed, is never overwritten. That a field which isn't known, or a number that breaks a limit, is named with its place. That a session's work ends up in the file or is printed, and that `q` prints the sheet either way. Saving is tried through kills, power cuts, a full disk and two sessions on one file.
- That no key makes the program panic.
- Speed: a script runs the built program on 10,000 rows.

## What's checked at run time
Names, amounts, quantities, percentages and the limit on price times quantity are checked as they're typed or read, and a file's answers and depth as it's opened. Each change is also checked again for the answers and the depth, though it's proved to pass.

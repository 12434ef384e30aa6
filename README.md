# Room Options Presenter

This is a full-screen terminal program in which an interior designer goes through a room's furnishing choices with a client. It shows which choices are still within reach of the budget, and ends by printing a selection sheet and the open questions.

## What the screen shows
A room is an outline of priced *items*, which nest in two kinds of branch. A *package* holds things that are bought together. A *group* holds *options*, marked `( )`, of which the client picks exactly one. An *extra*, marked `[ ]`, is something that the client may take or leave. The remaining rows are required. Each row shows its cheapest and dearest cost.

Three totals stand above the outline. **Agreed** is what the client is committed to so far. **At least** and **At most** are the cheapest and dearest ways to settle all that's still open.

A row **dims** when even the cheapest way of finishing the room with it is over budget. A row is struck through when it's *left out*, which means that it, or a branch that it's in, was rejected or passed over.

## An example
Build the program, and open a copy of the example living room, whose budget is 6,500.

    stet build
    cp examples/living-room.json tmp/room.json
    tmp/main tmp/room.json

1. Press ↓ four times and then `y`, to choose Velvet set. Agreed goes from 850.00 to 3,650.00.
2. Press End and then `y`, to take the Antique mirror. Leather corner sofa dims, over by 300.00, and so does Hand-knotted silk, over by 580.00.
3. Press `q`, and the program prints this sheet.

```
SELECTION SHEET: Living room

  Paint and labour             850.00
  Seating
    Velvet set
      Velvet sofa            2,800.00
  Antique mirror               650.00

  Total agreed               4,300.00
  Cheapest finish            5,000.00
  Dearest finish             9,320.00
  Budget                     6,500.00

OPEN QUESTIONS

  1. Which one for Legs?
       Oak                       0.00
       Brass                   180.00
  2. Include Footstool?        420.00
  3. Which one for Rug?
       Jute                    320.00
       Wool kilim              940.00
       Hand-knotted silk     2,400.00 (over budget by 580.00)
  4. Which one for Windows?
       Roller blinds           380.00
       Curtains              1,050.00
  5. Include Reading corner?   970.00
```

Changes are saved in the file as they're made, so `tmp/main tmp/room.json --sheet` prints the same sheet again. To start an empty room, name a file that doesn't exist.

## Keys
| Key | What it does |
|-|-|
| ↑ ↓, Home, End | Go to a row |
| ← → | Fold or unfold a branch |
| `y` or Space, `n`, `c` | Choose, reject, or clear the client's answer |
| `a`, `e`, `p`, `g` | Add an item, an extra, a package or a group |
| `v` | Copy a row, with everything in it |
| Enter | Change a name or price |
| `d` or Delete | Delete a row |
| `x`, `%` | Set an item's quantity, or any row's discount |
| `b`, `f` | Set the budget, or the fee and tax |
| `o` | Make a row optional or required |
| `t` | Turn a package into a group, or back |
| `K` `J`, `>` `<`, or Shift and an arrow | Move a row up, down, in or out |
| `m` | Pick a row up, carry it anywhere, and put it down |
| `u`, `s`, `?`, `q` | Undo, look at the sheet, list the keys, or finish |

## The finer rules
**Warnings.** A change that would undo a client's choice asks first. Enter goes ahead, and Esc leaves things as they are.

**Prices.** An item costs the price of one times its quantity, less its discount, rounded once to the cent. It takes its own discount, or else that of the nearest branch around it that has one, the room included. So discounts never combine, and 0 keeps an item at full price. The fee is a percentage of the subtotal, and the tax is a percentage of the subtotal plus the fee. Each is rounded to the cent. The totals and the dimming include both, and the figures beside rows and open questions don't.

**Forms.** A number that's typed straight into a field replaces the one that was there. Enter alone keeps it, Backspace edits it, and Ctrl-U clears it. A blank quantity is 1, and a blank budget, discount, fee or tax is none.

NOTES.md has the rest of the rules, including those for editing the file by hand.

## Limits
- On a screen of 80 by 24, the cursor's name is shown whole if it's up to 150 columns wide. A longer name, or one on a smaller screen, may be cut.
- On a very small screen, such as 30 by 14, the totals and the keys can leave no room for rows.
- An empty package says "nothing in it yet". Where that doesn't fit after its name, it takes the place of "left out" or "over by". If the screen is too narrow for those notes, it may be cut.
- Rows whose whole paths match read alike in warnings and open questions.
- While a row is carried, a form's key does nothing and gives no reason. So an `m` typed next, as part of a name, puts the row down.
- Closing the terminal while it says "Not saved" loses that work.
- The closing sheet is the scheme on the screen, even if its file was edited elsewhere.
- An open option's figures on the sheet count answers kept inside it, without listing them.
- A file with a quantity, discount, fee or tax can't be opened by a version of the program from before those were added.
- An unknown field's name may be cut short in the message if it's over 100 bytes long.
- A warning about thousands of rows can be slow to open and to scroll.
- No price is negative, and an outline nests at most 40 levels deep.
- The program panics if all of an outline's items together, with fee and tax, come to more than about 92,000 times the highest price. With a fee and tax of 100% each, that takes over 23,000 items at that price.

## What's proved
The proofs cover what the program works out. That the keys do the right thing, and that the screen and the printed sheet show those results, is only tested. No proof rules out a panic.

A *scheme* is an outline with its budget, fee and tax. To *complete* it is to settle every open question, keeping the client's answers. A package or group with nothing in it counts as free. A row is *agreed* if it, and each branch that it's in, is required or has the client's yes. It's *chosen* if the client said yes to it, or it's an agreed part of something that they said yes to.

- **Costs.** An item's cost, the fee and the tax follow the rules above to the cent, with halves rounding up.
- **Dimming.** A row is out of reach exactly when there's a budget, and even the cheapest completion with that row costs more. "Over by" is the difference. A row that's left out is priced as if the client switched to it.
- **Ranges.** A branch's cheapest and dearest figures can each be reached, and no completion falls outside them. The same holds for At least and At most.
- **What counts.** Every row is rightly found to be agreed, undecided or left out. Nothing inside a branch that's left out affects Agreed, At least or At most.
- **Warnings.** A change or an undo waits for confirmation exactly when it would undo a choice, as NOTES.md defines that. So a chosen row stays chosen until a warning about it or its branch is confirmed, though its cost can change without asking. A warning's two figures are Agreed before and after confirming, and canceling changes nothing.
- **Undo** goes back to the version before the last change that hasn't been undone.
- **Copies.** A copy has its original's cheapest and dearest figures. Changing a name, price, quantity or own discount in one never changes the other's.
- **A well-formed outline.** No group ever has two picks or all of its options ruled out, no required part has an answer, and nothing nests more than 40 deep. A move neither loses nor repeats a row.
- **The sheet.** The selection has every agreed item and choice, and nothing that isn't agreed. With the fee and tax, it adds up to the screen's Agreed. The open questions are exactly the unanswered extras, the groups with no pick and the empty packages, apart from the room and those that are left out. If there are none, Total agreed is the final cost. Which options are listed under a question, and the amount on each item's line, are only tested.
- **Saving.** Saving is the only thing that writes a file, and it succeeds only if the write does. That the file then holds your scheme, and that you're told when a save fails, are only tested.

src/outcomes.stet, src/standings.stet and src/well_formed.stet define these terms exactly.

## What's only tested
- **The screen.** Generated sessions are played through the real keys. The dimming, marks, strikes, figures and totals are compared with a model that lists every completion. Other tests check that the cursor's whole name and its working stay in view with the totals, and that an empty package says so.
- **Wording.** The printed sheet is compared with the same model, as are the names, purchases and figures in a warning.
- **Edits.** Each answer, edit, copy and move is tried on every row of generated outlines. It has to be accepted if it's fair, do what was asked, and change nothing else.
- **Forms.** Tests check how a number is replaced or edited, that a bad entry leaves its form open, and that nothing typed after a refused form changes the scheme before Esc.
- **Files.** A scheme reads back as it was saved, and a bad field is named with its place. A file that can't be understood, or that another program has changed, is never overwritten. A session's work ends up in the file or is printed, and `q` prints the sheet either way. Saving is tried through kills, power cuts, a full disk and two sessions on one file.
- **Panics and speed.** Generated keys and clicks cause no panic, and a script runs the built program on 10,000 rows.

## What's checked at run time
Names, amounts, quantities, percentages and the limit on price times quantity are checked as they're typed or read, and a file's answers and depth as it's opened. Each change is also checked again for the answers and the depth, though it's proved to pass.

# Room Options Presenter

A full-screen outline of a room's furnishing choices, for a designer to go through with a client. Priced items nest into packages, optional extras and groups from which exactly one is picked. Every branch shows its cheapest and dearest outcome, and options dim as decisions use up the budget. The session ends with a selection sheet and a list of open questions.

    stet build
    cp examples/living-room.json tmp/room.json
    tmp/main tmp/room.json                            # present it; q finishes and prints the sheet
    tmp/main tmp/room.json --sheet > tmp/sheet.txt    # just the sheet

Changes are saved in the file as they're made. Name a file that doesn't exist to start an empty room.

| Keys | |
|-|-|
| ↑ ↓, ← → | Go to a row; fold or unfold a branch |
| `y` or Space, `n`, `c` | Choose, reject, or clear the client's answer |
| `a`, `e`, `p`, `g` | Add an item, an optional extra, a package or a pick-one group |
| Enter, `d` | Change a name or price; delete |
| `o`, `t` | Make a row optional or required; turn a package into a group or back |
| `K` `J`, `>` `<`, or Shift and an arrow | Move a row up, down, in or out |
| `m` | Pick a row up, and put it down anywhere |
| `b`, `u`, `s`, `?`, `q` | Budget, undo, look at the sheet, list the keys, finish |

`( )` marks an option and `[ ]` an extra. A dim row is out of reach, and a struck one is left out.

## What's proved
- **Dimming.** A row is found to be out of reach exactly when every way of completing the scheme with it costs more than the budget. src/outcomes.stet says what completing a scheme means.
- **Ranges.** A branch's cheapest and dearest figures are each the cost of a real outcome, and no outcome falls outside them.
- **Rejected packages.** Nothing inside a rejected package, or an option that was passed over, has any effect on the agreed, cheapest or dearest total.
- **Warnings.** A proposed change is held, with the scheme untouched, exactly when it would change the yes or no on a row that stays, remove something chosen or stop it from counting, or bring back something left out. Undo never does any of those unconfirmed. This is proved from each row's id, answer and standing (agreed, undecided or left out). Listing those for an outline is only tested, apart from the agreed total that they add up to.

## What's only tested
- That the screen draws those results on the right rows, and shows the warning. Generated sessions are played through the real keys, and compared with a model that lists every completion.
- The edits and moves themselves, the "over by" amounts, and the sheet with its open questions.
- Saving, through kills, power cuts, a full disk and two sessions on one file.
- Speed: a script runs the built program on 10,000 rows.

That a group never has two picks, or all of its options ruled out, is checked at run time, on every change and on opening a file.

# Notes

## Open questions about the spec
- **What does "with it" mean for an option that the client has already passed over or turned down?** Here it means changing to it. The answers that stand in its way are set aside, and all the others hold. So a passed-over sofa stays bright for as long as the client could afford to switch.
- **Is a "move" only a rearrangement?** Here it's any key that changes the scheme, so switching a pick, deleting a row and undo ask first too.
- **What does a group with no options cost?** Exactly one can't be picked from it, but every new group starts that way. Here it costs nothing, says so, and is listed as an open question.

## Rules that must always hold
1. An option dims exactly when even the cheapest way of completing the scheme with it exceeds the budget.
2. Items inside a rejected package never count toward the total.
3. A move that undoes a client's choice says so before it happens.
4. The cheapest and dearest figures of a branch can really be reached, and no outcome falls outside them.
5. A group never has two picks, and never has all of its options ruled out.
6. The selection sheet lists what was agreed and adds up to its total, and nothing undecided is missing from the open questions.
7. A session's work is never lost without a word, and a file that can't be understood is never overwritten.

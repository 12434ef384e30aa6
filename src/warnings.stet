// What a warning says: which losses it lists, in what order and words, and its figures.
import ./choices { Loss }
import ./history { HeldChange }
import ./money { shown }

pub const title = "This undoes a choice of the client's"

// A long list scrolls, so what the client said yes to comes first, and then what they said no to.
pub fn listed(change: HeldChange) -> List<Loss> {
  headlines(change.losses).sorted_by(loss => (loss.row.answer != :yes, loss.row.answer == :open))
}

// Leaves out the rows that only share the fate of a branch that they're in. The losses are in the
// outline's order, so the first is always kept.
pub fn headlines(all: [Loss]) -> List<Loss> {
  claim result.is_empty() == all.is_empty()
  claim every loss in result { all.has(loss) }

  // Each of the client's own answers is named, and so is any other loss or a branch that it's in.
  claim every loss in all {
    result.has(loss)
      or (loss.row.answer == :open and result.any(outer => loss.row.is_within(outer.row)))
  }

  var kept = List<Loss>()
  for loss in all {
    is_implied = loss.row.answer == :open and kept.any(outer => loss.row.is_within(outer.row))
    if not is_implied { kept.push(loss) }
  }

  kept
}

pub fn line(loss: Loss) -> Text {
  name = "“{loss.label}”"
  reason: Text = match loss.fate {
    :removed => "{name} was chosen, and would be removed."
    :answer_lost if loss.row.answer == :yes => "{name} would no longer be the client's choice."
    :answer_lost => "{name} would no longer be rejected."
    :stops_counting => "{name} was chosen, and would no longer count."
    :agreed_not_chosen if loss.row.answer == :yes =>
      "{name} would no longer be the client's choice. It would still be bought."
    :agreed_not_chosen =>
      "{name} would still be bought, but no longer be part of the client's choice."
    :brought_back => "{name} was left out, and would be back in play."
  }

  if loss.is_newly_bought { "{reason} It would be bought." } else { reason }
}

// There's nothing to say if Agreed would stay as it is.
pub fn figures(change: HeldChange) -> Text? {
  if change.agreed_before == change.agreed_after { return none }
  "Agreed would go from {shown(change.agreed_before)} to {shown(change.agreed_after)}."
}

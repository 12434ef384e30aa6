// Finds the client's choices that a change to the outline would undo. It compares the outline
// before and after, so it needn't know what the change was.
//
// A row is chosen if it's agreed, and the client said yes to it or to something that it's inside.
import ./labels { label_of, repeated_names }
import ./outline { Id, Node }
import ./rows { Row, one_row_per_id, rows_of }
import ./standings { is_row_of }
import ./well_formed { has_unique_ids }

pub type Fate =
  | removed            // It was chosen or had a yes, and would leave the outline.
  | answer_lost        // The client's own yes or no on this row would go.
  | stops_counting     // It was chosen or had a yes, and would no longer count.
  | agreed_not_chosen  // It was chosen, and would still be agreed, but no longer as a choice.
  | brought_back       // It was left out, and would be in play again.

pub data Loss {
  row: Row,
  // What the row is called, in the outline before the change.
  label: Text,
  fate: Fate,
  // Whether the row was left out, and would be agreed.
  is_newly_bought: Bool,
}

// What the client has been promised about one row, given what becomes of it.
spec fn is_honored(before: Row, after: Row?) -> Bool {
  had_own_yes = before.answer == :yes
  was_chosen = before.is_in_chosen and before.standing == :agreed
  now = after else return not had_own_yes and not was_chosen
  (before.answer == :open or now.answer == before.answer)
    and (not was_chosen or (now.standing == :agreed and now.is_in_chosen))
    and (not had_own_yes or before.standing == :left_out or now.standing != :left_out)
    and (before.standing != :left_out or now.standing == :left_out)
}

// Whether this outline breaks what the client was promised about a row of an earlier one.
spec fn is_undone(row: Row, after: Node) -> Bool {
  if any later: Row { is_row_of(after, later) and later.id == row.id } {
    any later: Row {
      is_row_of(after, later) and later.id == row.id and not is_honored(row, later)
    }
  } else {
    not is_honored(row, none)
  }
}

pub spec fn keeps_choices(before: Node, after: Node) -> Bool {
  every row: Row { not (is_row_of(before, row) and is_undone(row, after)) }
}

// The list names every choice that the change undoes, and nothing else.
pub spec fn are_losses(listed: [Loss], before: Node, after: Node) -> Bool {
  every row: Row {
    listed.any(loss => loss.row == row) == (is_row_of(before, row) and is_undone(row, after))
  }
}

pub spec fn is_chosen(root: Node, id: Id) -> Bool {
  any row: Row {
    is_row_of(root, row) and row.id == id and row.standing == :agreed and row.is_in_chosen
  }
}

// However many changes are made, a chosen row is still chosen, and so still agreed, unless it was
// among the losses of one of them.
pub proof fn chosen_until_warned(versions: [Node], warnings: [List<Loss>], id: Id) {
  require versions.size == warnings.size + 1 and is_chosen(versions[0], id)
  require every at, listed in warnings { are_losses(listed, versions[at], versions[at + 1]) }

  claim is_chosen(versions[warnings.size], id)
    or any listed in warnings { listed.any(loss => loss.row.id == id) }

  if warnings.size == 0 { return }
  last = warnings.size - 1
  chosen_until_warned(versions[..last + 1], warnings[..last], id)
}

// Whether what the warning says of this fate is true of the row.
spec fn is_true_of(fate: Fate, before: Row, after: Row?) -> Bool {
  had_a_yes = before.answer == :yes or before.is_in_chosen
  now = after else return fate == :removed and had_a_yes

  // Whatever else is true of a row that would be agreed but no longer chosen, that has to be said.
  stays_agreed = before.standing == :agreed and now.standing == :agreed
  if stays_agreed and before.is_in_chosen and not now.is_in_chosen {
    return fate == :agreed_not_chosen
  }

  match fate {
    :removed | :agreed_not_chosen => false
    :answer_lost => before.answer != :open and now.answer != before.answer
    :stops_counting => had_a_yes and before.standing != :left_out and now.standing != :agreed
    :brought_back => before.standing == :left_out and now.standing != :left_out
  }
}

spec fn has_true_fate(loss: Loss, after: Node) -> Bool {
  if any later: Row { is_row_of(after, later) and later.id == loss.row.id } {
    any later: Row {
      is_row_of(after, later) and later.id == loss.row.id and is_true_of(loss.fate, loss.row, later)
    }
  } else {
    is_true_of(loss.fate, loss.row, none)
  }
}

spec fn has_agreed_row(root: Node, id: Id) -> Bool {
  any row: Row {
    is_row_of(root, row) and row.id == id and row.standing == :agreed
  }
}

pub fn losses(before: Node, after: Node) -> List<Loss> {
  proved require has_unique_ids(after)

  claim are_losses(result, before, after)
  claim result.is_empty() == keeps_choices(before, after)
  claim every loss in result { has_true_fate(loss, after) }
  claim every loss in result {
    loss.is_newly_bought == (loss.row.standing == :left_out and has_agreed_row(after, loss.row.id))
  }

  (rows, later_rows) = (rows_of(before), rows_of(after))
  repeated = repeated_names(before)
  var found = List<Loss>()
  for row in rows {
    invariant every loss in found { is_row_of(before, loss.row) and is_undone(loss.row, after) }

    later = later_rows.first_where(each => each.id == row.id)
    prove is_undone(row, after) == not is_honored(row, later) by { one_row_per_id(after) }
    fate = fate_of(row, later) else continue
    is_newly_bought = row.standing == :left_out and later?.standing == :agreed
    found.push(Loss { row, label: label_of(before, row, repeated), fate, is_newly_bought })
  }

  found
}

fn fate_of(before: Row, after: read Row?) -> Fate? {
  claim (result is none) == is_honored(before, after)
  claim if result is some(fate) { is_true_of(fate, before, after) }

  was_chosen = before.is_in_chosen and before.standing == :agreed
  now = after else return if before.answer == :yes or was_chosen { :removed } else { none }
  if was_chosen and now.standing == :agreed and not now.is_in_chosen { return :agreed_not_chosen }
  if before.answer != :open and now.answer != before.answer { return :answer_lost }
  if now.standing == before.standing { return none }
  if before.standing == :left_out { return :brought_back }
  if was_chosen or (before.answer == :yes and now.standing == :left_out) { return :stops_counting }
  none
}

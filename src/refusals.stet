// Why an answer, an edit, a move, a form or an undo may be refused.

pub table Refusal   | message: Str {
  nothing_to_choose | "That's always included. Choose an option or an extra."
  required          | "That's a required part. Only an option or an extra can be rejected."
  last_option       | "One option has to be picked, and that's the last. Add another first."
  unanswered        | "The client hasn't answered that one."
  whole_room        | "That can't be done to the whole room."
  too_deep          | "That would nest the outline more than 40 levels deep."
  in_group          | "An option can't be optional. Add one such as “None”, at 0, instead."
  not_a_branch      | "Only a package or a group can be turned into the other."
  into_itself       | "It can't go after or inside itself."
  into_item         | "Nothing can go inside an item."
  no_further        | "It can go no further that way."
  no_branch_above   | "There's no package or group just above it to go into."
  not_an_item       | "Only an item has a quantity."
  nothing_to_undo   | "There's nothing to undo."
}

// A slow model of what a step does to a scheme, written from the words of README.md and NOTES.md.
// It calls none of the code that it checks.
import ./costs { Lot }
import ./model { all_nodes, branch_completions, node_with_id, parent_of, range_of }
import ./outline { Answer, Id, Name, Node }
import ./samples { extra, group, item, package }
import ./scheme { Scheme }
import ./steps { Action, Step }

// Compares the outline before a step on the target with the one after it, when nothing is folded
// and any warning is confirmed.
pub fn expect_outline(step: Step, target: Node, before: Node, after: Node) {
  expect_only_what_was_asked(step, target, before, after)
  expect_addition(step, target, before, after)
  expect_placement(step, target, before, after)
}

pub fn expect_budget_and_rates(step: Step, before: Scheme, after: Scheme) {
  expected = match step.action {
    :set_budget => Scheme { ..before, budget: step.price() }
    :clear_budget => Scheme { ..before, budget: none }
    :set_rates => Scheme { ..before, rates: step.rates }
    :undo => return  // That depends on the steps before.
    else => before
  }

  expect after.budget == expected.budget and after.rates == expected.rates
}

// These undo no choice, whatever row they're taken on.
pub fn never_asks(action: Action) -> Bool {
  action is :copy_row | :reprice | :set_quantity | :set_discount | :clear_discount | :set_rates
}

// The answer that the rules leave on a node, once an action on the target has gone through.
fn answer_after(action: Action, target: Id, node: Node, before: Node, after: Node) -> Answer {
  parent = parent_of(before, node.id) else return :open
  is_option = parent.kind is :group
  new_parent = parent_of(after, node.id) else panic("only the room has no parent")
  if new_parent.id != parent.id {
    return if is_option or new_parent.kind is :group { :open } else { node.answer }
  }

  holds_target = node_with_id(node, target) is not none
  is_rival = is_option and target != parent.id and node_with_id(parent, target) is not none
  others = parent.children.filter(other => other.id != target)
  is_last_left = is_option and others.all(other => other.answer == :no)
  has_lost_option = new_parent.children.size < parent.children.size
  match action {
    :choose if holds_target and (is_option or node.is_extra) => :yes
    :choose if is_rival and node.answer == :yes => :open
    :reject if node.id == target and (is_option or node.is_extra) and not is_last_left => :no
    :reopen if node.id == target => :open
    :toggle_extra if node.id == target and not is_option => :open
    :toggle_kind if parent.id == target and target != before.id => :open
    else => if has_lost_option and is_last_left { :open } else { node.answer }
  }
}

// What a step makes of the row that it's taken on, apart from its answer and its place.
pub fn edited(step: Step, target: Node, parent: Node?) -> Node {
  match (step.action, target.kind) {
    (:rename, _) => Node { ..target, name: "Renamed" }
    (:reprice, :item(lot)) => Node { ..target, kind: :item(Lot { ..lot, price: step.price() }) }
    (:set_quantity, :item(lot)) => Node {
      ..target,
      kind: :item(Lot { ..lot, quantity: step.quantity }),
    }
    (:set_discount, _) => Node { ..target, discount: step.discount }
    (:clear_discount, _) => Node { ..target, discount: none }
    (:toggle_kind, :group) => Node { ..target, kind: :package }
    (:toggle_kind, :package) if parent is not none => Node { ..target, kind: :group }
    (:toggle_extra, _) if parent?.kind is some(:package) => Node {
      ..target,
      is_extra: not target.is_extra,
    }
    else => target
  }
}

fn expect_only_what_was_asked(step: Step, target: Node, before: Node, after: Node) {
  is_removal = step.action == :remove and target.id != before.id
  for node in all_nodes(before) {
    found = node_with_id(after, node.id)
    expect (found is none) == (is_removal and node_with_id(target, node.id) is not none)
    now = found else continue
    parent = parent_of(before, node.id)
    expected = if node.id == target.id { edited(step, node, parent) } else { node }
    answer = answer_after(step.action, target.id, node, before, after)
    expect now == Node { ..expected, answer, children: now.children }
    if node.id != target.id { expect parent_of(after, node.id)?.id == parent?.id }
  }
}

fn without_ids(node: Node) -> Node {
  Node { ..node, id: 0, children: node.children.map(child => without_ids(child)) }
}

fn expect_copy(target: Node, before: Node, after: Node) {
  (parent, index) = place_of(after, target.id) else {
    expect after == before
    return
  }

  made = parent.children[index + 1]
  expect all_nodes(after).filter(node => node_with_id(before, node.id) is none) == all_nodes(made)
  is_pick = parent.kind is :group and target.answer == :yes
  answer: Answer = if is_pick { :open } else { target.answer }
  expect without_ids(made)
    == without_ids(Node { ..target, name: Name("{target.name} (copy)"), answer })
  expect range_of(branch_completions(after, made)) == range_of(branch_completions(before, target))
}

fn expect_addition(step: Step, target: Node, before: Node, after: Node) {
  if step.action == :copy_row { return expect_copy(target, before, after) }
  added = all_nodes(after).filter(node => node_with_id(before, node.id) is none)
  (home, index) = place_at(target, before)
  new = match step.action {
    :add_item => item("New", step.price())
    :add_extra if node_with_id(before, home)?.kind is some(:package) =>
      extra(item("New", step.price()))
    :add_package => package("New", [])
    :add_group => group("New", [])
    else => {
      expect added.is_empty()
      return
    }
  }

  [node] = added else panic("one row is added")
  expect node == Node { ..new, id: node.id }
  expect node_with_id(after, home) is some(parent) and parent.children.get(index) == node
}

// A node's parent, and its position there.
pub fn place_of(root: Node, id: Id) -> (Node, Int)? {
  parent = try parent_of(root, id)
  (parent, try parent.children.find_where(child => child.id == id))
}

// The branch that a new or carried row goes into, and its position there, when nothing is folded.
fn place_at(cursor: Node, root: Node) -> (Id, Int) {
  if cursor.kind is not :item(_) { return (cursor.id, cursor.children.size) }
  (parent, index) = place_of(root, cursor.id) else panic("an item has a parent")
  (parent.id, index + 1)
}

fn expect_placement(step: Step, target: Node, before: Node, after: Node) {
  (parent, index) = place_of(before, target.id) else return
  (new_parent, new_index) = place_of(after, target.id) else return

  // Folding changes which row the destination is. moves.tests has those cases.
  if step.action == :carry and step.folds_while_carrying { return }
  nodes = all_nodes(before)
  cursor = nodes[step.destination % nodes.size]
  expected: (Id, Int) = match step.action {
    :move_up if index > 0 => (parent.id, index - 1)
    :move_down if index + 1 < parent.children.size => (parent.id, index + 1)
    :move_in if parent.children.get(index - 1) is some(above) and above.kind is not :item(_) =>
      place_at(above, before)
    :move_out if place_of(before, parent.id) is some((outer, at)) => (outer.id, at + 1)
    :carry if node_with_id(target, cursor.id) is none => {
      (home, at) = place_at(cursor, before)
      (home, if home == parent.id and at > index { at - 1 } else { at })
    }
    else => (parent.id, index)
  }

  expect (new_parent.id, new_index) == expected
}

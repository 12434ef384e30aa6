// Plays generated sessions through the real keys and screen, and checks the rules after each step.
import ./charges { Rates }
import ./choices { headlines }
import ./costs { Lot, Percent }
import ./driver { Driver, down, escape, left }
import ./model {
  agreed_items, agreed_nodes, agreed_subtotal, all_nodes, branch_completions, called, chosen_items,
  completions, finishes, is_settled, node_with_id, parent_of, range_of, with_charges,
}
import ./money { Money, Price, shown }
import ./outline { Answer, Name }
import ./samples {
  Sketch, SmallAmount, SmallQuantity, chosen, extra, group, item, living_room, package, room,
  sketched, with_namesakes,
}
import ./scheme_file

// `fields` is what's typed into the form, if the key opens one. A # stands for the step's amount,
// a word in capitals for another of its numbers, and \x15 clears a field.
table Action     | key: Str | fields: Str {
  choose         | "y"      | ""
  reject         | "n"      | ""
  reopen         | "c"      | ""
  remove         | "d"      | ""
  copy_row       | "v"      | ""
  toggle_extra   | "o"      | ""
  toggle_kind    | "t"      | ""
  move_up        | "K"      | ""
  move_down      | "J"      | ""
  move_in        | ">"      | ""
  move_out       | "<"      | ""
  carry          | "m"      | ""
  undo           | "u"      | ""
  fold           | "\x1b[D" | ""
  unfold         | "\x1b[C" | ""
  add_item       | "a"      | "New;#"
  add_extra      | "e"      | "New;#"
  add_package    | "p"      | "New"
  add_group      | "g"      | "New"
  rename         | "\r"     | "\x15Renamed;"
  reprice        | "\r"     | ";#"
  set_quantity   | "x"      | "QUANTITY"
  set_discount   | "%"      | "DISCOUNT"
  clear_discount | "%"      | "\x15"
  set_budget     | "b"      | "#"
  clear_budget   | "b"      | "\x15"
  set_rates      | "f"      | "FEE;TAX"
}

data Step {
  row: u8,
  action: Action,
  amount: SmallAmount,
  has_cents: Bool,
  quantity: SmallQuantity = 2.5,
  discount: Percent = 10,
  rates: Rates = Rates { fee: 12, tax: 8.25 },
  folds_while_carrying: Bool,
  destination: u8,
  goes_ahead: Bool,
}

type Steps = List<Step> where it.size <= 10

fn Step.price(self) -> Price { Price(Money.units(100 * @amount + Int(@has_cents))) }

fn Step.typed(self) -> Text {
  @action.fields
    .replace("#", @price().text())
    .replace("QUANTITY", @quantity.text())
    .replace("DISCOUNT", @discount.text())
    .replace("FEE", @rates.fee.text())
    .replace("TAX", @rates.tax.text())
}

fn go_to_row(edit screen: Driver, row: u8) {
  screen.press("\x1b[H" + down.repeat(Int(row) % screen.app.visible_rows().size))
}

// Takes the step as far as its warning, if it has one.
fn begin(edit screen: Driver, step: Step) {
  go_to_row(edit screen, step.row)
  amount = step.price()
  screen.press(step.action.key)
  for field in step.typed().split(';') {
    if screen.app.form is not none { screen.press("{field}\r") }
  }

  expect screen.app.form is none
  if step.action == :set_budget { expect screen.app.scheme().budget == amount }
  if step.action == :clear_budget { expect screen.app.scheme().budget is none }
  if step.action == :set_rates { expect screen.app.scheme().rates == step.rates }
  if step.action == :reprice and screen.app.current().kind is :item(lot) {
    expect lot.price == amount
  }

  if step.action is :reprice | :set_quantity | :set_discount | :clear_discount | :set_rates {
    expect screen.app.history.held is none
  }

  if step.action == :copy_row { expect screen.app.history.held is none }
  if screen.app.carried is not none {
    if step.folds_while_carrying { screen.press(left + left) }
    go_to_row(edit screen, step.destination)
    screen.press("m")
  }
}

// As many rows as a sketch and ten additions can make. Copies of copies could outgrow both the
// screen and the model, which lists every completion.
const max_rows = 23

fn is_too_large_a_copy(screen: Driver, step: Step, steps_after: Int) -> Bool {
  if step.action != :copy_row { return false }
  (root, rows) = (screen.app.scheme().root, screen.app.visible_rows())
  original = root.at(rows[step.row % rows.size].route)
  all_nodes(root).size + all_nodes(original).size + steps_after > max_rows
}

fn model_agreed(scheme: Scheme) -> Text {
  shown(with_charges(agreed_subtotal(scheme.root), scheme.rates))
}

// Confirms the open warning, which has to have said just which rows it's about, which of them would
// be bought, and what Agreed would be.
fn confirm_as_warned(edit screen: Driver) {
  warned = copy screen
  change = warned.app.history.held else panic("a warning is open")
  screen.press("\r")
  (before, after) = (warned.app.scheme(), screen.app.scheme())
  (was, now) = (model_agreed(before), model_agreed(after))
  expect warned.says("Agreed would") == (was != now)
  if was != now { expect warned.says("Agreed would go from {was} to {now}.") }

  (ways, agreed) = (completions(before.root), agreed_nodes(after.root))
  for loss in headlines(change.losses) {
    was_left_out = not ways.any(way => way.bought.has(loss.row.id))
    is_bought = was_left_out and agreed.any(node => node.id == loss.row.id)
    expect warned.says("{loss}") and "{loss}".ends_with(". It would be bought.") == is_bought
    named = node_with_id(before.root, loss.row.id) else panic("it was there")
    expect "{loss}".starts_with("“{called(before.root, named)}” ")
  }
}

// Calls `check` with the outline before each step, and whether the step's warning was accepted.
fn play(
  sketch: Sketch,
  budget: Price?,
  rates: Rates?,
  steps: Steps,
  check: fn(Node, Driver, Bool),
) {
  var screen = Driver(sketched(sketch), budget, (100, 30), rates else Rates {})
  for at, step in steps {
    if is_too_large_a_copy(screen, step, steps.size - at - 1) { continue }
    before = copy screen.app.scheme()
    begin(edit screen, step)
    is_warned = screen.shows("This undoes a choice")
    expect is_warned == (screen.app.history.held is not none)
    if screen.app.history.held is some(change) {
      expect screen.app.scheme() == before
      expect headlines(change.losses).all(loss => screen.says("{loss}"))
    }

    if is_warned and step.goes_ahead {
      confirm_as_warned(edit screen)
    } else {
      screen.press(escape)
    }

    expect screen.app.history.held is none
    if is_warned { expect (screen.app.scheme() != before) == step.goes_ahead }
    if step.action is not :set_budget | :clear_budget | :undo {
      expect screen.app.scheme().budget == before.budget
    }

    if step.action is not :set_rates | :undo { expect screen.app.scheme().rates == before.rates }
    check(before.root, screen, is_warned and step.goes_ahead)
  }
}

// The answer that NOTES.md leaves on a node, once an action on the target has gone through.
fn answer_after(action: Action, target: Id, node: Node, before: Node, after: Node) -> Answer {
  parent = parent_of(before, node.id) else return :open
  is_option = parent.kind is :group
  new_parent = parent_of(after, node.id) else panic("only the room has no parent")
  if new_parent.id != parent.id {
    return if is_option or new_parent.kind is :group { :open } else { node.answer }
  }

  holds_target = node_with_id(node, target) is not none
  is_rival = is_option and target != parent.id and node_with_id(parent, target) is not none
  others = parent.children.filter(other => other.id != target)
  is_last_left = is_option and others.all(other => other.answer == :no)
  has_lost_option = new_parent.children.size < parent.children.size
  match action {
    :choose if holds_target and (is_option or node.is_extra) => :yes
    :choose if is_rival and node.answer == :yes => :open
    :reject if node.id == target and (is_option or node.is_extra) and not is_last_left => :no
    :reopen if node.id == target => :open
    :toggle_extra if node.id == target and not is_option => :open
    :toggle_kind if parent.id == target and target != before.id => :open
    else => if has_lost_option and is_last_left { :open } else { node.answer }
  }
}

// What a step makes of the name, kind and optionality of the row that it's taken on.
fn edited(step: Step, target: Node, parent: Node?) -> Node {
  match (step.action, target.kind) {
    (:rename, _) => Node { ..target, name: "Renamed" }
    (:reprice, :item(lot)) => Node { ..target, kind: :item(Lot { ..lot, price: step.price() }) }
    (:set_quantity, :item(lot)) => Node {
      ..target,
      kind: :item(Lot { ..lot, quantity: step.quantity }),
    }
    (:set_discount, _) => Node { ..target, discount: step.discount }
    (:clear_discount, _) => Node { ..target, discount: none }
    (:toggle_kind, :group) => Node { ..target, kind: :package }
    (:toggle_kind, :package) if parent is not none => Node { ..target, kind: :group }
    (:toggle_extra, _) if parent?.kind is some(:package) => Node {
      ..target,
      is_extra: not target.is_extra,
    }
    else => target
  }
}

fn expect_only_what_was_asked(step: Step, target: Node, before: Node, after: Node) {
  is_removal = step.action == :remove and target.id != before.id
  for node in all_nodes(before) {
    found = node_with_id(after, node.id)
    expect (found is none) == (is_removal and node_with_id(target, node.id) is not none)
    now = found else continue
    parent = parent_of(before, node.id)
    expected = if node.id == target.id { edited(step, node, parent) } else { node }
    answer = answer_after(step.action, target.id, node, before, after)
    expect now == Node { ..expected, answer, children: now.children }
    if node.id != target.id { expect parent_of(after, node.id)?.id == parent?.id }
  }
}

fn without_ids(node: Node) -> Node {
  Node { ..node, id: 0, children: node.children.map(child => without_ids(child)) }
}

fn expect_copy(target: Node, before: Node, after: Node) {
  (parent, index) = place_of(after, target.id) else {
    expect after == before
    return
  }

  made = parent.children[index + 1]
  expect all_nodes(after).filter(node => node_with_id(before, node.id) is none) == all_nodes(made)
  is_pick = parent.kind is :group and target.answer == :yes
  answer: Answer = if is_pick { :open } else { target.answer }
  expect without_ids(made)
    == without_ids(Node { ..target, name: Name("{target.name} (copy)"), answer })
  expect range_of(branch_completions(after, made)) == range_of(branch_completions(before, target))
}

fn expect_addition(step: Step, target: Node, before: Node, after: Node) {
  if step.action == :copy_row { return expect_copy(target, before, after) }
  added = all_nodes(after).filter(node => node_with_id(before, node.id) is none)
  (home, index) = place_at(target, before)
  new = match step.action {
    :add_item => item("New", step.price())
    :add_extra if node_with_id(before, home)?.kind is some(:package) =>
      extra(item("New", step.price()))
    :add_package => package("New", [])
    :add_group => group("New", [])
    else => {
      expect added.is_empty()
      return
    }
  }

  [node] = added else panic("one row is added")
  expect node == Node { ..new, id: node.id }
  expect node_with_id(after, home) is some(parent) and parent.children.get(index) == node
}

// A node's parent, and its position there.
fn place_of(root: Node, id: Id) -> (Node, Int)? {
  parent = try parent_of(root, id)
  (parent, try parent.children.find_where(child => child.id == id))
}

// The branch that a new or carried row goes into, and its position there, when nothing is folded.
fn place_at(cursor: Node, root: Node) -> (Id, Int) {
  if cursor.kind is not :item(_) { return (cursor.id, cursor.children.size) }
  (parent, index) = place_of(root, cursor.id) else panic("an item has a parent")
  (parent.id, index + 1)
}

fn expect_placement(step: Step, target: Node, before: Node, after: Node) {
  (parent, index) = place_of(before, target.id) else return
  (new_parent, new_index) = place_of(after, target.id) else return

  // Folding changes which row the destination is. moves.tests has those cases.
  if step.action == :carry and step.folds_while_carrying { return }
  nodes = all_nodes(before)
  cursor = nodes[step.destination % nodes.size]
  expected: (Id, Int) = match step.action {
    :move_up if index > 0 => (parent.id, index - 1)
    :move_down if index + 1 < parent.children.size => (parent.id, index + 1)
    :move_in if parent.children.get(index - 1) is some(above) and above.kind is not :item(_) =>
      place_at(above, before)
    :move_out if place_of(before, parent.id) is some((outer, at)) => (outer.id, at + 1)
    :carry if node_with_id(target, cursor.id) is none => {
      (home, at) = place_at(cursor, before)
      (home, if home == parent.id and at > index { at - 1 } else { at })
    }
    else => (parent.id, index)
  }

  expect (new_parent.id, new_index) == expected
}

// The outline after a step on one of its rows, with any warning accepted.
fn after_step(before: Node, step: Step) -> Node {
  var screen = Driver(before)
  begin(edit screen, step)
  if screen.app.history.held is not none { screen.press("\r") }
  screen.app.scheme().root
}

fn try_every_action_on_every_row(before: Node, drawn: Step) {
  for row, target in all_nodes(before) {
    for action in Action.all {
      step = Step { ..drawn, row: u8(row), action }
      after = after_step(before, step)
      expect_only_what_was_asked(step, target, before, after)
      expect_addition(step, target, before, after)
      expect_placement(step, target, before, after)
    }
  }
}

test "a step does what was asked, and changes nothing else" (sketch: Sketch, drawn: Step) {
  set_time_limit(120s)
  try_every_action_on_every_row(sketched(sketch), drawn)
}

// Few generated outlines are this deep.
test "a step does what was asked in the living room" {
  try_every_action_on_every_row(living_room(), Step {
    row: 0,
    action: :choose,
    amount: 5,
    has_cents: true,
    folds_while_carrying: false,
    destination: 5,
    goes_ahead: true,
  })
}

// Copies a row, and then revises each row of the copy and of the original, in the same session.
fn revise_copy_and_original(root: Node, drawn: Step) {
  var screen = Driver(root)
  begin(edit screen, Step { ..drawn, action: :copy_row })
  (parent, index) = place_of(screen.app.scheme().root, screen.app.cursor) else return
  (original, made) = (parent.children[index - 1], parent.children[index])
  for row, target in all_nodes(screen.app.scheme().root) {
    is_in_copy = node_with_id(made, target.id) is not none
    if not is_in_copy and node_with_id(original, target.id) is none { continue }
    other = if is_in_copy { original.id } else { made.id }
    for action in [Action.rename, :reprice, :set_quantity, :set_discount, :clear_discount] {
      untouched = node_with_id(screen.app.scheme().root, other) else panic("it's there")
      begin(edit screen, Step { ..drawn, row: u8(row), action })
      expect node_with_id(screen.app.scheme().root, other) == untouched
    }
  }
}

test "revising a copy never changes its original, nor the other way round" (
  sketch: Sketch,
  drawn: Step,
) {
  set_time_limit(120s)
  revise_copy_and_original(sketched(sketch), drawn)
  revise_copy_and_original(living_room(), drawn)
}

test "no choice is undone without a warning" (sketch: Sketch, steps: Steps) {
  play(sketch, none, none, steps, (before, screen, was_warned) => {
    if was_warned { return }
    after = screen.app.scheme().root
    (ways_before, ways_after) = (completions(before), completions(after))
    for node in all_nodes(before) {
      now = node_with_id(after, node.id)
      if node.answer == :yes { expect now?.answer == :yes }
      if node.answer == :no { expect now is none or now?.answer == :no }
      if not ways_before.any(way => way.bought.has(node.id)) {
        expect not ways_after.any(way => way.bought.has(node.id))
      }

      if node.answer == :yes {
        for inner in all_nodes(node) {
          if ways_before.all(way => way.bought.has(inner.id)) and is_settled(before, inner.id) {
            expect ways_after.all(way => way.bought.has(inner.id))
          }
        }
      }
    }
  })
}

// Takes the step and accepts its warning, which has to name each item that stops being chosen, or a
// branch that it's in. Any later step could take such an item off the sheet without asking.
fn expect_chosen_or_named(edit screen: Driver, step: Step) {
  before = copy screen.app.scheme().root
  begin(edit screen, step)
  var named = List<Node>()
  if screen.app.history.held is not none {
    named = all_nodes(before).filter(node => screen.says("“{called(before, node)}”"))
    confirm_as_warned(edit screen)
  }

  still_chosen = chosen_items(screen.app.scheme().root).map(node => node.id)
  for node in chosen_items(before) {
    expect still_chosen.has(node.id)
      or named.any(branch => node_with_id(branch, node.id) is not none)
  }
}

fn follow_chosen_items(root: Node, destination: u8) {
  for row in 0..all_nodes(root).size {
    for action in Action.all {
      step = Step {
        row: u8(row),
        action,
        amount: 5,
        has_cents: false,
        folds_while_carrying: false,
        destination,
        goes_ahead: true,
      }

      var screen = Driver(root, none, (80, 40))
      expect_chosen_or_named(edit screen, step)
      expect_chosen_or_named(edit screen, Step { ..step, action: :undo })
    }
  }
}

test "no step, and no undoing of it, ends an item's being chosen unless the warning names it" (
  sketch: Sketch,
  destination: u8,
) {
  set_time_limit(120s)
  follow_chosen_items(sketched(sketch), destination)
}

// Few generated outlines have this much inside what's chosen.
test "chosen items stay chosen, or are named, in nested packages" {
  cushions = package("Cushions", [item("Bolster", 3), chosen(extra(item("Throw", 4)))])
  root = room([
    item("Paint", 1),
    group("Seating", [item("Bench", 2), chosen(package("Set", [item("Sofa", 9), cushions]))]),
    chosen(extra(package("Corner", [item("Lamp", 5)]))),
  ])
  follow_chosen_items(root, u8(each(0, 4, 9)))
}

test "every warning tells rows with one name apart" (sketch: Sketch, names: List<u8>, drawn: Step) {
  root = with_namesakes(sketched(sketch), names)
  for row in 0..all_nodes(root).size {
    for action in [Action.choose, :reopen, :remove, :toggle_kind, :move_out, drawn.action] {
      var screen = Driver(root, none, (80, 40))
      expect_chosen_or_named(edit screen, Step { ..drawn, row: u8(row), action })
    }
  }
}

// The rates have a line of their own, above the rows.
fn first_row_line(screen: Driver) -> Int {
  if screen.app.scheme().rates == Rates {} { 3 } else { 4 }
}

test "a row is drawn dim exactly when every completion with it is over budget" (
  sketch: Sketch,
  budget: SmallAmount,
  rates: Rates?,
  steps: Steps,
) {
  play(sketch, Price(Money(2 * budget)), rates, steps, (_, screen, _) => {
    scheme = screen.app.scheme()
    lines = screen.frame.runs()[first_row_line(screen)..]
    for position, row in screen.app.visible_rows() {
      name =
        lines[position].first_where(run => run.text.contains(row.name)) else panic("it's drawn")
      is_out_of_reach = scheme.budget is some(limit)
        and finishes(scheme.root, scheme.rates, row.id).all(way => way.total > limit)
      expect name.style.dim == is_out_of_reach
    }
  })
}

// The mark that the model gives for the start of a node's name.
fn mark_for(root: Node, node: Node) -> Text {
  if parent_of(root, node.id)?.kind is some(:group) {
    return if node.answer == :yes { "(●) " } else if node.answer == :no { "(×) " } else { "( ) " }
  }

  if not node.is_extra { return "" }
  if node.answer == :yes { "[✓] " } else if node.answer == :no { "[×] " } else { "[ ] " }
}

test "a row shows the client's answer, and is struck exactly when no completion buys it" (
  sketch: Sketch,
  budget: SmallAmount,
  rates: Rates?,
  steps: Steps,
) {
  play(sketch, Price(Money(2 * budget)), rates, steps, (_, screen, _) => {
    root = screen.app.scheme().root
    (lines, runs, ways) = (
      screen.lines()[first_row_line(screen)..],
      screen.frame.runs()[first_row_line(screen)..],
      completions(root),
    )
    for position, row in screen.app.visible_rows() {
      node = node_with_id(root, row.id) else panic("it's there")
      line = lines[position].trim_prefix("▾ ").trim_prefix("▸ ")
      expect line.starts_with("{mark_for(root, node)}{node.name} ")
      name =
        runs[position].first_where(run => run.text.contains(node.name)) else panic("it's drawn")
      expect name.style.strike == not ways.any(way => way.bought.has(node.id))
    }
  })
}

// The figures and the note that the model gives for the end of a node's line. An empty package has
// to say so there, unless it has after its name.
fn figures_for(scheme: Scheme, node: Node, is_tagged_empty: Bool) -> Text {
  (cheapest, dearest) = range_of(branch_completions(scheme.root, node))
  (least, _) = range_of(finishes(scheme.root, scheme.rates, node.id))
  is_empty = node.kind is :package and node.children.is_empty() and node != scheme.root
  expect is_empty or not is_tagged_empty
  note = if is_empty and not is_tagged_empty {
    " nothing in it yet"
  } else if scheme.budget is some(limit) and least > limit {
    " over by {shown(least - limit)}"
  } else if not completions(scheme.root).any(way => way.bought.has(node.id)) {
    " left out"
  } else if agreed_items(scheme.root).has(node) {
    " agreed"
  } else {
    ""
  }

  " {shown(cheapest)} {shown(dearest)}{note}"
}

test "the figures beside each row are the model's" (
  sketch: Sketch,
  budget: SmallAmount,
  rates: Rates?,
  steps: Steps,
) {
  play(sketch, Price(Money(2 * budget)), rates, steps, (_, screen, _) => {
    scheme = screen.app.scheme()
    lines = screen.lines()[first_row_line(screen)..]
    for position, row in screen.app.visible_rows() {
      node = node_with_id(scheme.root, row.id) else panic("it's there")
      expect lines[position].contains(node.name)
      is_tagged_empty = lines[position].contains("{node.name} · nothing in it yet ")
      expect lines[position].ends_with(figures_for(scheme, node, is_tagged_empty))
    }
  })
}

test "the totals above the outline, and the line below it, are the model's" (
  sketch: Sketch,
  budget: SmallAmount,
  rates: Rates?,
  steps: Steps,
) {
  play(sketch, Price(Money(2 * budget)), rates, steps, (_, screen, _) => {
    Scheme { root, budget: limit, rates: charged } = screen.app.scheme()
    agreed = shown(with_charges(agreed_subtotal(root), charged))
    (cheapest, dearest) = range_of(finishes(root, charged))
    mark = if limit is some(amount) { "┃ Budget {shown(amount)}" } else { "No budget yet" }
    expect screen.lines()[0]
      == "█ Agreed {agreed} ▒ At least {shown(cheapest)} ░ At most {shown(dearest)} {mark}"

    (least, _) = range_of(finishes(root, charged, screen.app.cursor))
    verdict = match limit {
      none => ""
      some(amount) if least > amount => ", which is {shown(least - amount)} over budget"
      some(amount) => ", which leaves {shown(amount - least)}"
    }

    expect root.children.is_empty() or screen.shows("cheapest finish is {shown(least)}{verdict}.")
  })
}

test "the outline stays well formed, and can be saved and opened" (sketch: Sketch, steps: Steps) {
  play(sketch, none, none, steps, (_, screen, _) => {
    ids = all_nodes(screen.app.scheme().root).map(node => node.id)
    expect Set.of(ids).size == ids.size
    written = scheme_file.encode(screen.app.scheme())
    expect scheme_file.encode(scheme_file.decode(written)) == written
  })
}

test "any keys and clicks leave the cursor on a visible row" (sketch: Sketch, choices: List<u8>) {
  var screen = Driver(sketched(sketch), 9)
  for choice in choices.first_items(60) {
    events = screen.session.active_events()
    screen.session.send_event(events[choice % events.size])
    screen.render()
    expect screen.app.visible_rows().any(row => row.id == screen.app.cursor)
  }
}

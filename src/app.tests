// Plays generated sessions through the real keys and screen, and checks the rules after each step.
import ./choices { headlines }
import ./driver { Driver, down, escape, left }
import ./model {
  agreed_items, all_nodes, completions, is_settled, node_with_id, parent_of, range_of, total_of,
}
import ./money { Money, Price, shown }
import ./samples { Sketch, SmallAmount, sketched }
import ./scheme_file

// A # stands for the step's amount, and \x15 clears a field.
table Action   | keys: Str {
  choose       | "y"
  reject       | "n"
  reopen       | "c"
  remove       | "d"
  toggle_extra | "o"
  toggle_kind  | "t"
  move_up      | "K"
  move_down    | "J"
  move_in      | ">"
  move_out     | "<"
  carry        | "m"
  undo         | "u"
  fold         | "\x1b[D"
  unfold       | "\x1b[C"
  add_item     | "aNew\r#\r"
  add_extra    | "eNew\r#\r"
  add_package  | "pNew\r"
  add_group    | "gNew\r"
  reprice      | "\r\r\x15#\r"
  set_budget   | "b\x15#\r"
  clear_budget | "b\x15\r"
}

data Step {
  row: u8,
  action: Action,
  amount: SmallAmount,
  has_cents: Bool,
  folds_while_carrying: Bool,
  destination: u8,
  goes_ahead: Bool,
}

type Steps = List<Step> where it.size <= 10

fn go_to_row(edit screen: Driver, row: u8) {
  screen.press("\x1b[H" + down.repeat(Int(row) % screen.app.visible_rows().size))
}

// Takes the step as far as its warning, if it has one.
fn begin(edit screen: Driver, step: Step) {
  go_to_row(edit screen, step.row)
  amount = Money.units(100 * step.amount + Int(step.has_cents))
  screen.press(step.action.keys.replace("#", amount.text()))
  if step.action == :set_budget { expect screen.app.scheme().budget == amount }
  if step.action == :clear_budget { expect screen.app.scheme().budget is none }
  if step.action == :reprice and screen.app.current().kind is :item(price) {
    expect price == amount
  }

  if screen.app.carried is not none {
    if step.folds_while_carrying { screen.press(left + left) }
    go_to_row(edit screen, step.destination)
    screen.press("m")
  }
}

// Calls `check` with the outline before each step, and whether the step's warning was accepted.
fn play(sketch: Sketch, budget: Price?, steps: Steps, check: fn(Node, Driver, Bool)) {
  var screen = Driver(sketched(sketch), budget, (100, 30))
  for step in steps {
    before = copy screen.app.scheme()
    begin(edit screen, step)
    is_warned = screen.shows("This undoes a choice")
    expect is_warned == (screen.app.history.held is not none)
    if screen.app.history.held is some(change) {
      expect screen.app.scheme() == before
      expect headlines(change.losses).all(loss => screen.shows("{loss}"))
    }

    screen.press(if is_warned and step.goes_ahead { "\r" } else { escape })
    expect screen.app.history.held is none
    if is_warned { expect (screen.app.scheme() != before) == step.goes_ahead }
    if step.action is not :set_budget | :clear_budget | :undo {
      expect screen.app.scheme().budget == before.budget
    }

    check(before.root, screen, is_warned and step.goes_ahead)
  }
}

test "no choice is undone without a warning" (sketch: Sketch, steps: Steps) {
  play(sketch, none, steps, (before, screen, was_warned) => {
    if was_warned { return }
    after = screen.app.scheme().root
    (ways_before, ways_after) = (completions(before), completions(after))
    for node in all_nodes(before) {
      now = node_with_id(after, node.id)
      if node.answer == :yes { expect now?.answer == :yes }
      if node.answer == :no { expect now is none or now?.answer == :no }
      if not ways_before.any(way => way.bought.has(node.id)) {
        expect not ways_after.any(way => way.bought.has(node.id))
      }

      if node.answer == :yes {
        for inner in all_nodes(node) {
          if ways_before.all(way => way.bought.has(inner.id)) and is_settled(before, inner.id) {
            expect ways_after.all(way => way.bought.has(inner.id))
          }
        }
      }
    }
  })
}

test "a row is drawn dim exactly when every completion with it is over budget" (
  sketch: Sketch,
  budget: SmallAmount,
  steps: Steps,
) {
  play(sketch, Price(Money(2 * budget)), steps, (_, screen, _) => {
    scheme = screen.app.scheme()
    lines = screen.frame.runs()[3..]
    for position, row in screen.app.visible_rows() {
      name =
        lines[position].first_where(run => run.text.contains(row.name)) else panic("it's drawn")
      is_out_of_reach = scheme.budget is some(limit)
        and completions(scheme.root, row.id).all(way => way.total > limit)
      expect name.style.dim == is_out_of_reach
    }
  })
}

// The mark that the model gives for the start of a node's name.
fn mark_for(root: Node, node: Node) -> Text {
  if parent_of(root, node.id)?.kind is some(:group) {
    return if node.answer == :yes { "(●) " } else if node.answer == :no { "(×) " } else { "( ) " }
  }

  if not node.is_extra { return "" }
  if node.answer == :yes { "[✓] " } else if node.answer == :no { "[×] " } else { "[ ] " }
}

test "a row shows the client's answer, and is struck exactly when no completion buys it" (
  sketch: Sketch,
  budget: SmallAmount,
  steps: Steps,
) {
  play(sketch, Price(Money(2 * budget)), steps, (_, screen, _) => {
    root = screen.app.scheme().root
    (lines, runs, ways) = (screen.lines()[3..], screen.frame.runs()[3..], completions(root))
    for position, row in screen.app.visible_rows() {
      node = node_with_id(root, row.id) else panic("it's there")
      line = lines[position].trim_prefix("▾ ").trim_prefix("▸ ")
      expect line.starts_with("{mark_for(root, node)}{node.name} ")
      name =
        runs[position].first_where(run => run.text.contains(node.name)) else panic("it's drawn")
      expect name.style.strike == not ways.any(way => way.bought.has(node.id))
    }
  })
}

// The figures and the note that the model gives for the end of a node's line.
fn figures_for(scheme: Scheme, node: Node) -> Text {
  (cheapest, dearest) = range_of(completions(node))
  (least, _) = range_of(completions(scheme.root, node.id))
  note = if scheme.budget is some(limit) and least > limit {
    " over by {shown(least - limit)}"
  } else if not completions(scheme.root).any(way => way.bought.has(node.id)) {
    " left out"
  } else if agreed_items(scheme.root).has(node) {
    " agreed"
  } else {
    ""
  }

  " {shown(cheapest)} {shown(dearest)}{note}"
}

test "the figures beside each row are the model's" (
  sketch: Sketch,
  budget: SmallAmount,
  steps: Steps,
) {
  play(sketch, Price(Money(2 * budget)), steps, (_, screen, _) => {
    scheme = screen.app.scheme()
    lines = screen.lines()[3..]
    for position, row in screen.app.visible_rows() {
      node = node_with_id(scheme.root, row.id) else panic("it's there")
      expect lines[position].contains(node.name)
      expect lines[position].ends_with(figures_for(scheme, node))
    }
  })
}

test "the totals above the outline, and the line below it, are the model's" (
  sketch: Sketch,
  budget: SmallAmount,
  steps: Steps,
) {
  play(sketch, Price(Money(2 * budget)), steps, (_, screen, _) => {
    Scheme { root, budget: limit } = screen.app.scheme()
    agreed = shown(total_of(agreed_items(root)))
    (cheapest, dearest) = range_of(completions(root))
    mark = if limit is some(amount) { "┃ Budget {shown(amount)}" } else { "No budget yet" }
    expect screen.lines()[0]
      == "█ Agreed {agreed} ▒ At least {shown(cheapest)} ░ At most {shown(dearest)} {mark}"

    (least, _) = range_of(completions(root, screen.app.cursor))
    verdict = match limit {
      none => ""
      some(amount) if least > amount => ", which is {shown(least - amount)} over budget"
      some(amount) => ", which leaves {shown(amount - least)}"
    }

    expect root.children.is_empty() or screen.shows("cheapest finish is {shown(least)}{verdict}.")
  })
}

test "the outline stays well formed, and can be saved and opened" (sketch: Sketch, steps: Steps) {
  play(sketch, none, steps, (_, screen, _) => {
    ids = all_nodes(screen.app.scheme().root).map(node => node.id)
    expect Set.of(ids).size == ids.size
    written = scheme_file.encode(screen.app.scheme())
    expect scheme_file.encode(scheme_file.decode(written)) == written
  })
}

test "any keys and clicks leave the cursor on a visible row" (sketch: Sketch, choices: List<u8>) {
  var screen = Driver(sketched(sketch), 9)
  for choice in choices.first_items(60) {
    events = screen.session.active_events()
    screen.session.send_event(events[choice % events.size])
    screen.render()
    expect screen.app.visible_rows().any(row => row.id == screen.app.cursor)
  }
}

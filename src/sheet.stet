// What the session ends with: the selection sheet and the open questions, as plain text.
part proofs/sheet

import extra/tui { display_width }
import ./costs { Percent }
import ./labels { label_of, repeated_names }
import ./money { Money, shown }
import ./outcomes {
  Outcome, agreed_cents, agreed_share, completes, cost, discount_taken, is_route, total_cents,
}
import ./outline { Node, node_at }
import ./pricing { is_baseline, price_at, price_of }
import ./rows { Row, one_step_further, role_of, rows_of }
import ./scheme { Scheme }
import ./standings { includes, is_rejected, is_row_of, left_out_is_never_bought, row_at }
import ./well_formed { children_fit, editing, is_well_formed }

// The column of amounts has to fit on a screen of 80.
const max_width = 76

// The amounts are set in one column, except on a line that's too long for it.
data Line { label: Text = "", amount: Money? = none, note: Text = "" }

type Question = whether(Row) | which(Row) | what(Row)

pub fn written(scheme: Scheme) -> Text {
  proved require is_well_formed(scheme.root)

  laid_out(
    [Line { label: "SELECTION SHEET: {scheme.root.name}" }, Line {}]
      + selection(scheme.root)
      + [Line {}]
      + bill_lines(scheme)
      + outlook(scheme)
      + [Line {}, Line { label: "OPEN QUESTIONS" }, Line {}]
      + question_lines(scheme)
  )
}

spec fn cents_on(line: Line) -> Int {
  if line.amount is some(amount) { amount.units } else { 0 }
}

// The agreed items and choices, under the names of the branches that they're in.
fn selection(root: Node) -> List<Line> {
  proved require is_well_formed(root)

  claim result.sum(line => cents_on(line)) == agreed_cents(root, none)

  lines = listed_rows(root).map(row => selection_line(row))
  if lines.is_empty() { [Line { label: "  Nothing is agreed yet." }] } else { lines }
}

fn listed_rows(root: Node) -> List<Row> {
  proved require is_well_formed(root)

  claim every row in result { is_row_of(root, row) and row.standing == :agreed }
  claim every row: Row {
    if is_row_of(root, row)
        and row.standing == :agreed
        and (row.kind is :item(_) or row.answer == :yes) {
      result.has(row)
    }
  }

  claim result.sum(row => row.agreed_price().units) == agreed_cents(root, none)

  rows_of(root).filter(row => is_listed(root, row))
}

fn is_listed(root: Node, row: Row) -> Bool {
  if row.route.is_empty() or row.standing != :agreed { return false }
  is_decision(row) or rows_of(root.at(row.route)).any(inner => is_decision(inner))
}

fn is_decision(row: Row) -> Bool {
  row.standing == :agreed and (row.kind is :item(_) or row.answer == :yes)
}

fn selection_line(row: Row) -> Line {
  label = "{"  ".repeat(row.route.size)}{row.name}"
  :item(lot) = row.kind else return Line { label }
  working = if lot.working(row.discount) is some(sum) { " ({sum})" } else { "" }
  Line { label: label + working, amount: lot.cost(row.discount) }
}

fn bill_lines(scheme: Scheme) -> List<Line> {
  spec rates = scheme.rates
  spec subtotal = agreed_cents(scheme.root, none)
  claim result.last() is some(total) and cents_on(total) == total_cents(rates, subtotal)

  // The first line is what the items come to, and the lines above the total add up to it.
  claim result.first() is some(first) and cents_on(first) == subtotal
  claim if result.size > 1 {
    result[..result.size - 1].sum(line => cents_on(line)) == total_cents(rates, subtotal)
  }

  bill = scheme.agreed()
  var lines = List<Line>()
  if scheme.rates.fee > 0 { lines.push(Line { label: "  Fee", amount: bill.fee }) }
  if scheme.rates.tax > 0 { lines.push(Line { label: "  Tax", amount: bill.tax }) }
  if not lines.is_empty() {
    lines.insert(0, Line { label: "  Subtotal", amount: bill.subtotal })
  }

  lines.push(Line { label: "  Total agreed", amount: bill.total })
  lines
}

// Where the total may end up, and what it includes.
fn outlook(scheme: Scheme) -> List<Line> {
  cheapest = scheme.finish(:cheapest)
  dearest = scheme.finish(:dearest)
  var lines = List<Line>()
  if not open_questions(scheme.root).is_empty() {
    lines.push(Line { label: "  Cheapest finish", amount: cheapest })
    lines.push(Line { label: "  Dearest finish", amount: dearest })
  }

  if scheme.budget is some(budget) {
    note = if cheapest > budget { "exceeded by at least {shown(cheapest - budget)}" } else { "" }
    lines.push(Line { label: "  Budget", amount: budget, note })
  }

  if scheme.rates.described() is some(rates) {
    lines.append([
      Line {},
      Line { label: "  Totals include {rates}, as do amounts over budget." },
      Line { label: "  The figures beside items and open questions are before fee and tax." },
    ])
  }

  lines
}

// Nothing is asked about what has been left out.
spec fn is_open(root: Node, question: Question) -> Bool {
  match question {
    :whether(row) => is_row_of(root, row)
      and row.standing != :left_out
      and row.role == :extra
      and row.answer == :open
    :which(row) => is_row_of(root, row)
      and row.standing != :left_out
      and row.kind is :group
      and every option in node_at(root, row.route).children { option.answer != :yes }
    :what(row) => is_row_of(root, row)
      and row.standing != :left_out
      and row.kind is :package
      and is_hollow(root, row.route)
  }
}

// The route leads to a branch, other than the room, that has nothing in it.
spec fn is_hollow(root: Node, route: [Int]) -> Bool {
  node = node_at(root, route)
  route.size > 0 and is_route(root, route) and node.kind is not :item(_) and node.children.size == 0
}

fn open_questions(root: Node) -> List<Question> {
  claim every question: Question { result.has(question) == is_open(root, question) }

  // If nothing is asked, the client can't end up paying anything but the agreed total.
  claim every outcome: Outcome {
    if is_well_formed(root) and result.is_empty() and completes(root, outcome, none) {
      cost(outcome) == agreed_cents(root, none)
    }
  } by {
    settled_costs_what_is_agreed(root, outcome)
  }

  // Nor can they end up buying a package or a group that has nothing in it.
  claim every outcome: Outcome, route: List<Int> {
    if result.is_empty() and completes(root, outcome, none) and is_hollow(root, route) {
      not includes(outcome, route)
    }
  } by {
    left_out_is_never_bought(root, route, outcome, none)
    prove if is_route(root, route) { is_row_of(root, row_at(root, route)) }
  }

  var questions = List<Question>()
  rows = rows_of(root)
  for at, row in rows {
    invariant every done in rows[..at] {
      (not is_open(root, :whether(done)) or questions.has(:whether(done)))
        and (not is_open(root, :which(done)) or questions.has(:which(done)))
        and (not is_open(root, :what(done)) or questions.has(:what(done)))
    }

    if row.standing == :left_out { continue }
    if row.role == :extra and row.answer == :open { questions.push(:whether(row)) }
    if row.kind is :group and not root.at(row.route).has_pick() { questions.push(:which(row)) }
    if row.is_empty_package(root) { questions.push(:what(row)) }
  }

  questions
}

fn question_lines(scheme: Scheme) -> List<Line> {
  var lines = List<Line>()
  baseline = price_of(scheme.root, :cheapest)
  repeated = repeated_names(scheme.root)
  for index, question in open_questions(scheme.root) {
    label = "  {index + 1}. {worded(question, scheme.root, repeated)}"
    match question {
      :whether(row) => lines.push(priced(label, scheme, row.route, baseline))
      :which(row) => lines.append([Line { label }] + option_lines(scheme, row, baseline))
      :what(_) => lines.append([
        Line { label },
        Line { label: "       It has nothing in it yet, so it isn't priced." },
      ])
    }
  }

  if lines.is_empty() { [Line { label: "  None. Everything is settled." }] } else { lines }
}

fn worded(question: Question, root: Node, repeated: Set<Text>) -> Text {
  match question {
    :whether(row) => "Include {label_of(root, row, repeated)}{condition(root, row.parent_route())}?"
    :which(row) => "Which one for {label_of(root, row, repeated)}{condition(root, row.route)}?"
    :what(row) =>
      "What goes in {label_of(root, row, repeated)}{condition(root, row.parent_route())}?"
  }
}

fn option_lines(scheme: Scheme, group: Row, baseline: Money) -> List<Line> {
  proved require is_baseline(baseline, scheme.root, none)

  options = scheme.root.at(group.route).children
  if options.is_empty() {
    return [Line { label: "       It has no options yet, so it isn't priced." }]
  }

  var lines = List<Line>()
  for index, option in options {
    if option.answer == :open {
      lines.push(priced("       {option.name}", scheme, copy group.route + [index], baseline))
    }
  }

  lines
}

// Names the innermost undecided option or extra on the route, which a question there depends on.
fn condition(root: Node, route: [Int]) -> Text {
  for depth in reverse 0..route.size {
    parent = root.at(route[..depth])
    node = parent.children[route[depth]]
    if role_of(node, parent.kind) != :part and node.answer == :open { return " (with {node.name})" }
  }

  ""
}

fn priced(take label: Text, scheme: Scheme, route: [Int], baseline: Money) -> Line {
  proved require is_baseline(baseline, scheme.root, none)

  cheapest = price_at(scheme.root, route, :cheapest)
  dearest = price_at(scheme.root, route, :dearest)
  var notes = List<Text>()
  if dearest != cheapest { notes.push("to {shown(dearest)}") }
  if scheme.excess_with(route, baseline) is some(excess) {
    notes.push("(over budget by {shown(excess)})")
  }

  Line { label, amount: cheapest, note: notes.join(" ") }
}

// The least width that holds a label and its amount.
fn width_of(label: Str, amount: Money) -> Int { display_width(label) + 3 + shown(amount).size }

fn laid_out(lines: [Line]) -> Text {
  widths = lines.filter_map(line => line.amount.map(amount => width_of(line.label, amount)))
  column = widths.filter(width => width <= max_width).max() else panic("the total always fits")
  var page = ""
  for line in lines {
    page.add(line.label)
    if line.amount is some(amount) {
      width = max(column, width_of(line.label, amount))
      page.add(shown(amount).pad_start(width - display_width(line.label)))
    }

    if not line.note.is_empty() { page.add(" {line.note}") }
    page.add("\n")
  }

  page
}

// What the session ends with: the selection sheet and the open questions, as plain text.
import extra/tui { display_width }
import ./money { shown }
import ./outline { Node }
import ./pricing { price_of }
import ./rows { Row, agreed_total, role_of, rows_of }
import ./scheme { Scheme }

// The amounts of all the lines are set in one column.
data Line { label: Text = "", amount: Text = "", note: Text = "" }

type Question = whether(Row) | which(Row)

pub fn written(scheme: Scheme) -> Text {
  laid_out(
    [Line { label: "SELECTION SHEET: {scheme.root.name}" }, Line {}]
      + selection(scheme.root)
      + [Line {}]
      + totals(scheme)
      + [Line {}, Line { label: "OPEN QUESTIONS" }, Line {}]
      + question_lines(scheme)
  )
}

// The agreed items and choices, under the names of the branches that they're in.
fn selection(root: Node) -> List<Line> {
  lines = rows_of(root).filter(row => is_listed(root, row)).map(row => selection_line(row))
  if lines.is_empty() { [Line { label: "  Nothing is agreed yet." }] } else { lines }
}

fn is_listed(root: Node, row: Row) -> Bool {
  if row.route.is_empty() or row.standing != :agreed { return false }
  is_decision(row) or rows_of(root.at(row.route)).any(inner => is_decision(inner))
}

fn is_decision(row: Row) -> Bool {
  row.standing == :agreed and (row.kind is :item(_) or row.answer == :yes)
}

fn selection_line(row: Row) -> Line {
  amount = if row.kind is :item(price) { shown(price) } else { "" }
  Line { label: "{"  ".repeat(row.route.size)}{row.name}", amount }
}

fn totals(scheme: Scheme) -> List<Line> {
  cheapest = price_of(scheme.root, :cheapest)
  dearest = price_of(scheme.root, :dearest)
  var lines: List<Line> = [
    Line { label: "  Total agreed", amount: shown(agreed_total(scheme.root)) },
  ]
  if not open_questions(scheme.root).is_empty() {
    lines.push(Line { label: "  Cheapest finish", amount: shown(cheapest) })
    lines.push(Line { label: "  Dearest finish", amount: shown(dearest) })
  }

  if scheme.budget is some(budget) {
    note = if cheapest > budget { "exceeded by at least {shown(cheapest - budget)}" } else { "" }
    lines.push(Line { label: "  Budget", amount: shown(budget), note })
  }

  lines
}

// Nothing is asked about what has been left out.
fn open_questions(root: Node) -> List<Question> {
  var questions = List<Question>()
  for row in rows_of(root) {
    if row.standing == :left_out { continue }
    if row.role == :extra and row.answer == :open { questions.push(:whether(row)) }
    if row.kind is :group and not root.at(row.route).has_pick() { questions.push(:which(row)) }
  }

  questions
}

fn question_lines(scheme: Scheme) -> List<Line> {
  var lines = List<Line>()
  for index, question in open_questions(scheme.root) {
    match question {
      :whether(row) => {
        label = "  {index + 1}. Include {row.name}{condition(scheme.root, row.parent_route())}?"
        lines.push(priced(label, scheme, row.route))
      }
      :which(row) => {
        lines.push(Line {
          label: "  {index + 1}. Which one for {row.name}{condition(scheme.root, row.route)}?",
        })

        lines.append(option_lines(scheme, row))
      }
    }
  }

  if lines.is_empty() { [Line { label: "  None. Everything is settled." }] } else { lines }
}

fn option_lines(scheme: Scheme, group: Row) -> List<Line> {
  options = scheme.root.at(group.route).children
  if options.is_empty() {
    return [Line { label: "       It has no options yet, so it isn't priced." }]
  }

  var lines = List<Line>()
  for index, option in options {
    if option.answer == :open {
      lines.push(priced("       {option.name}", scheme, copy group.route + [index]))
    }
  }

  lines
}

// Names the innermost undecided option or extra on the route, which a question there depends on.
fn condition(root: Node, route: [Int]) -> Text {
  for depth in reverse 0..route.size {
    parent = root.at(route[..depth])
    node = parent.children[route[depth]]
    if role_of(node, parent.kind) != :part and node.answer == :open { return " (with {node.name})" }
  }

  ""
}

fn priced(take label: Text, scheme: Scheme, route: [Int]) -> Line {
  node = scheme.root.at(route)
  (cheapest, dearest) = (price_of(node, :cheapest), price_of(node, :dearest))
  var notes = List<Text>()
  if dearest != cheapest { notes.push("to {shown(dearest)}") }
  if scheme.excess_with(route) is some(excess) { notes.push("(over budget by {shown(excess)})") }
  Line { label, amount: shown(cheapest), note: notes.join(" ") }
}

fn laid_out(lines: [Line]) -> Text {
  width = lines
      .filter(line => not line.amount.is_empty())
      .map(line => display_width(line.label) + 3 + line.amount.size)
      .max()
    else panic("there's always a total")
  var page = ""
  for line in lines {
    page.add(line.label)
    if not line.amount.is_empty() {
      page.add(line.amount.pad_start(width - display_width(line.label)))
    }

    if not line.note.is_empty() { page.add(" {line.note}") }
    page.add("\n")
  }

  page
}

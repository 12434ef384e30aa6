// Compares the screen with the slow model, after each step of a generated session.
import ./charges { Rates }
import ./model {
  agreed_items, agreed_subtotal, branch_completions, completions, finishes, node_with_id, parent_of,
  range_of, with_charges,
}
import ./money { Money, Price, shown }
import ./outline { Node }
import ./samples { Sketch, SmallAmount }
import ./scheme { Scheme }
import ./sessions { play }
import ./steps { Steps }

test "a row is drawn dim exactly when every completion with it is over budget" (
  sketch: Sketch,
  budget: SmallAmount,
  rates: Rates?,
  steps: Steps,
) {
  play(sketch, Price(Money(2 * budget)), rates, steps, (_, screen, _) => {
    scheme = screen.app.scheme()
    lines = screen.frame.runs()[screen.first_row_line()..]
    for position, row in screen.app.visible_rows() {
      name =
        lines[position].first_where(run => run.text.contains(row.name)) else panic("it's drawn")
      is_out_of_reach = scheme.budget is some(limit)
        and finishes(scheme.root, scheme.rates, row.id).all(way => way.total > limit)
      expect name.style.dim == is_out_of_reach
    }
  })
}

// The mark that the model gives for the start of a node's name.
fn mark_for(root: Node, node: Node) -> Text {
  if parent_of(root, node.id)?.kind is some(:group) {
    return if node.answer == :yes { "(●) " } else if node.answer == :no { "(×) " } else { "( ) " }
  }

  if not node.is_extra { return "" }
  if node.answer == :yes { "[✓] " } else if node.answer == :no { "[×] " } else { "[ ] " }
}

test "a row shows the client's answer, and is struck exactly when no completion buys it" (
  sketch: Sketch,
  budget: SmallAmount,
  rates: Rates?,
  steps: Steps,
) {
  play(sketch, Price(Money(2 * budget)), rates, steps, (_, screen, _) => {
    root = screen.app.scheme().root
    (lines, runs, ways) = (
      screen.lines()[screen.first_row_line()..],
      screen.frame.runs()[screen.first_row_line()..],
      completions(root),
    )
    for position, row in screen.app.visible_rows() {
      node = node_with_id(root, row.id) else panic("it's there")
      line = lines[position].trim_prefix("▾ ").trim_prefix("▸ ")
      expect line.starts_with("{mark_for(root, node)}{node.name} ")
      name =
        runs[position].first_where(run => run.text.contains(node.name)) else panic("it's drawn")
      expect name.style.strike == not ways.any(way => way.bought.has(node.id))
    }
  })
}

// The figures and the note that the model gives for the end of a node's line. An empty package has
// to say so there, unless it has after its name.
fn figures_for(scheme: Scheme, node: Node, is_tagged_empty: Bool) -> Text {
  (cheapest, dearest) = range_of(branch_completions(scheme.root, node))
  (least, _) = range_of(finishes(scheme.root, scheme.rates, node.id))
  is_empty = node.kind is :package and node.children.is_empty() and node != scheme.root
  expect is_empty or not is_tagged_empty
  note = if is_empty and not is_tagged_empty {
    " nothing in it yet"
  } else if scheme.budget is some(limit) and least > limit {
    " over by {shown(least - limit)}"
  } else if not completions(scheme.root).any(way => way.bought.has(node.id)) {
    " left out"
  } else if agreed_items(scheme.root).has(node) {
    " agreed"
  } else {
    ""
  }

  " {shown(cheapest)} {shown(dearest)}{note}"
}

test "the figures beside each row are the model's" (
  sketch: Sketch,
  budget: SmallAmount,
  rates: Rates?,
  steps: Steps,
) {
  play(sketch, Price(Money(2 * budget)), rates, steps, (_, screen, _) => {
    scheme = screen.app.scheme()
    lines = screen.lines()[screen.first_row_line()..]
    for position, row in screen.app.visible_rows() {
      node = node_with_id(scheme.root, row.id) else panic("it's there")
      expect lines[position].contains(node.name)
      is_tagged_empty = lines[position].contains("{node.name} · nothing in it yet ")
      expect lines[position].ends_with(figures_for(scheme, node, is_tagged_empty))
    }
  })
}

test "the totals above the outline, and the line below it, are the model's" (
  sketch: Sketch,
  budget: SmallAmount,
  rates: Rates?,
  steps: Steps,
) {
  play(sketch, Price(Money(2 * budget)), rates, steps, (_, screen, _) => {
    Scheme { root, budget: limit, rates: charged } = screen.app.scheme()
    agreed = shown(with_charges(agreed_subtotal(root), charged))
    (cheapest, dearest) = range_of(finishes(root, charged))
    mark = if limit is some(amount) { "┃ Budget {shown(amount)}" } else { "No budget yet" }
    expect screen.lines()[0]
      == "█ Agreed {agreed} ▒ At least {shown(cheapest)} ░ At most {shown(dearest)} {mark}"

    (least, _) = range_of(finishes(root, charged, screen.app.cursor))
    verdict = match limit {
      none => ""
      some(amount) if least > amount => ", which is {shown(least - amount)} over budget"
      some(amount) => ", which leaves {shown(amount - least)}"
    }

    expect root.children.is_empty() or screen.shows("cheapest finish is {shown(least)}{verdict}.")
  })
}

// Draws the outline, and the money above and below it.
import extra/term_ui as ui
import extra/tui { Frame, Run, Style, display_width, row_width }
import ./app { App }
import ./costs { briefly }
import ./money { Money, shown }
import ./outline { Answer, Node }
import ./pricing { is_baseline, price_at, price_of }
import ./rows { Role, Row }
import ./scheme { Scheme }

const min_name_width = 24
const min_indent_width = 8
const table_margins = 6  // The padding, the gaps between the columns, and the scrollbar.
const empty_note = "nothing in it yet"
const agreed_style = Style { color: :green }
const over_style = Style { color: :red }

// The budget, the totals, and a bar that compares them.
pub fn summary(scheme: Scheme, width: Int) {
  agreed = scheme.agreed().total
  cheapest = scheme.finish(:cheapest)
  dearest = scheme.finish(:dearest)
  limit = if scheme.budget is some(budget) { "┃ Budget {shown(budget)}" } else { "No budget yet" }
  figures = [
    Run { text: "█ Agreed {shown(agreed)}  ", style: agreed_style },
    Run { text: "▒ At least {shown(cheapest)}  ", style: Style { color: :cyan } },
    Run { text: "░ At most {shown(dearest)}  " },
    Run { text: limit, style: Style { bold: true } },
  ]
  per_line = if row_width(figures) <= width { 4 } else { 2 }
  for line in figures.chunks(per_line) { ui.styled_text(copy line) }

  ui.canvas(
    height: :fixed(1),
    (edit frame) => draw_bar(edit frame, agreed, cheapest, dearest, scheme.budget),
  )
  if scheme.rates.described() is some(rates) {
    ui.text("Totals include {rates}. Row figures are before fee and tax.")
  }
}

fn draw_bar(edit frame: Frame, agreed: Money, cheapest: Money, dearest: Money, budget: Money?) {
  whole = max(dearest, budget else 0)
  if whole == 0 or frame.columns == 0 { return }
  width = frame.columns - 1
  frame.put(0, 0, "░".repeat(cells(dearest, whole, width)), Style {})
  frame.put(0, 0, "▒".repeat(cells(cheapest, whole, width)), Style { color: :cyan })
  frame.put(0, 0, "█".repeat(cells(agreed, whole, width)), agreed_style)
  if budget is some(limit) {
    frame.put(cells(limit, whole, width), 0, "┃", Style {
      bold: true,
      color: if cheapest > limit { :red } else { :usual },
    })
  }
}

fn cells(amount: Money, whole: Money, width: Size) -> Int {
  width.mul_div(amount.units, whole.units, :half_even) else panic("it's no more than the width")
}

type Column = name | cheapest | dearest | note

// `step` is the indentation for each level.
data Layout { step: Int, max_indent: Int, name_width: Int, has_notes: Bool }

fn Layout.indent(self, row: Row) -> Int { min(@step * row.route.size, @max_indent) }

// On a narrow screen the notes give way to the names, and so does the indentation of a deep
// outline. If the cursor's name is still cut short, it's given whole below the rows.
pub fn outline(edit app: App, width: Size, height: Size) {
  rows = app.visible_rows()
  most = sum_of_costs(app.scheme().root)
  amount_width = max(shown(most).size, "Cheapest".size)
  excess_width = max(shown(app.scheme().rates.bill(most).total).size, amount_width)
  has_empty = rows.any(row => row.is_empty_package(app.scheme().root))
  full_note_width = max(excess_width + "over by ".size, if has_empty { empty_note.size } else { 0 })
  leftover = width - 2 * amount_width - min_name_width
  deepest = rows.map(row => row.route.size).max() else panic("the root is a row")
  has_notes = leftover >= full_note_width + max(deepest, min_indent_width)
  note_width = if has_notes { full_note_width } else { 0 }
  spare_width = leftover - note_width
  layout = Layout {
    step: (spare_width / max(deepest, 1)).clamp(1, 4),
    max_indent: max(spare_width, min_indent_width),
    name_width: width - table_margins - 2 * amount_width - note_width,
    has_notes,
  }

  columns = [
    ui.TableColumn { title: "" },
    ui.TableColumn { title: "Cheapest", width: :fixed(amount_width), align: :right },
    ui.TableColumn { title: "Dearest", width: :fixed(amount_width), align: :right },
    ui.TableColumn { title: "", width: :fixed(note_width) },
  ]
  baseline = price_of(app.scheme().root, :cheapest)
  moved_to = ui.table_list("outline", columns, rows.size, app.position(), (position, column) => {
    row = rows[position]
    cell(app, row, Column.all[column], baseline, layout)
  })

  current = rows[moved_to]
  app.cursor = current.id
  ui.separator()
  if is_name_cut(app, current, layout) {
    // The rows keep at least half of what the headings and the separator leave.
    ui.column(height: :at_most(max(height - 2, 0) / 2), () => ui.text(current.name))
  }
}

fn room_after_name(app: App, row: Row, layout: Layout) -> Int {
  layout.name_width - layout.indent(row) - display_width(marks(app, row) + row.name)
}

fn is_name_cut(app: App, row: Row, layout: Layout) -> Bool {
  spare = room_after_name(app, row, layout)

  // If a tag doesn't fit, the ellipsis needs a column.
  spare < 0 or (spare == 0 and not tag(app, row, layout).is_empty())
}

// An empty package says so in its note, if that won't fit after its name.
fn has_empty_note(app: App, row: Row, layout: Layout) -> Bool {
  row.is_empty_package(app.scheme().root)
    and layout.has_notes
    and room_after_name(app, row, layout) < display_width(" · {empty_note}")
}

// No figure beside a row can be larger than this.
fn sum_of_costs(node: Node) -> Money {
  if node.kind is :item(lot) {
    lot.cost(none)
  } else {
    node.children.sum(child => sum_of_costs(child))
  }
}

fn cell(app: App, row: Row, column: Column, baseline: Money, layout: Layout) {
  proved require is_baseline(baseline, app.scheme().root, none)

  root = app.scheme().root
  excess = app.scheme().excess_with(row.route, baseline)

  // Nothing else in the outline is dim, so that dimming has one meaning.
  base = Style { dim: excess is not none }
  tag_style = Style { ..base, color: :cyan }
  style = Style {
    ..base,
    strike: row.standing == :left_out,
    bold: row.answer == :yes and not base.dim,
  }

  match column {
    :name => ui.styled_text(
      runs: [
        Run { text: " ".repeat(layout.indent(row)) + marks(app, row), style: base },
        Run { text: row.name, style },
        Run { text: tag(app, row, layout), style: tag_style },
      ],
      wraps: false,
    )
    :cheapest => ui.label(shown(price_at(root, row.route, :cheapest)), style: style, align: :right)
    :dearest => ui.label(shown(price_at(root, row.route, :dearest)), style: style, align: :right)
    :note => if has_empty_note(app, row, layout) {
      ui.label(empty_note, style: tag_style)
    } else if excess is some(amount) {
      ui.label("over by {shown(amount)}", style: Style { ..over_style, dim: true })
    } else if row.standing == :left_out {
      ui.label("left out")
    } else if row.standing == :agreed and row.kind is :item(_) {
      ui.label("agreed", style: agreed_style)
    }
  }
}

// What comes before a row's name.
fn marks(app: App, row: Row) -> Text { "{fold_mark(app, row)} {answer_mark(row.role, row.answer)}" }

fn fold_mark(app: App, row: Row) -> Str {
  if row.kind is :item(_) { " " } else if app.is_unfolded(row) { "▾" } else { "▸" }
}

table answer_mark(role: Role, answer: Answer) -> Str {
  :part   | _     => ""
  :option | :open => "( ) "
  :option | :yes  => "(●) "
  :option | :no   => "(×) "
  :extra  | :open => "[ ] "
  :extra  | :yes  => "[✓] "
  :extra  | :no   => "[×] "
}

// What comes after a row's name.
fn tag(app: App, row: Row, layout: Layout) -> Text {
  if has_empty_note(app, row, layout) { return "" }
  if row.is_empty_package(app.scheme().root) { return " · {empty_note}" }
  node = app.scheme().root.at(row.route)
  if node.kind is not :group { return "" }
  if node.children.first_where(option => option.answer == :yes) is some(pick) {
    return " · {pick.name}"
  }

  if node.children.is_empty() { " · no options yet" } else { " · pick one" }
}

// The quantity and discount behind the figures of the row under the cursor.
pub fn working(root: Node, row: Row) {
  if row.kind is :item(lot) {
    if lot.working(row.discount) is some(sum) { ui.text("This is {sum}.") }
  } else if root.at(row.route).discount is some(percent) {
    ui.text("This has {briefly(percent)}% off.")
  }
}

// What the row under the cursor would do to the budget.
pub fn detail(scheme: Scheme, row: Row) {
  lead = if row.standing == :agreed {
    "The cheapest finish is"
  } else {
    "With this, the cheapest finish is"
  }

  total = scheme.finish_with(row.route)
  budget = scheme.budget else return ui.text("{lead} {shown(total)}.")
  if scheme.excess_with(row.route) is some(excess) {
    ui.text("{lead} {shown(total)}, which is {shown(excess)} over budget.", style: over_style)
  } else {
    ui.text("{lead} {shown(total)}, which leaves {shown(budget - total)}.")
  }
}

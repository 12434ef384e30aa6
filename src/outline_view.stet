// Draws the outline, and the money above and below it.
import extra/term_ui as ui
import extra/tui { Frame, Run, Style, row_width }
import ./app { App }
import ./costs { briefly }
import ./money { Money, shown }
import ./outline { Id, Node }
import ./pricing { price_of }
import ./row_view { Column, Layout, agreed_style, over_style }
import ./rows { Row }
import ./scheme { Scheme }

// The budget, the totals, and a bar that compares them.
pub fn summary(scheme: Scheme, width: Int) {
  agreed = scheme.agreed().total
  cheapest = scheme.finish(:cheapest)
  dearest = scheme.finish(:dearest)
  limit = if scheme.budget is some(budget) { "┃ Budget {shown(budget)}" } else { "No budget yet" }
  figures = [
    Run { text: "█ Agreed {shown(agreed)}  ", style: agreed_style },
    Run { text: "▒ At least {shown(cheapest)}  ", style: Style { color: :cyan } },
    Run { text: "░ At most {shown(dearest)}  " },
    Run { text: limit, style: Style { bold: true } },
  ]
  per_line = if row_width(figures) <= width { 4 } else { 2 }
  for line in figures.chunks(per_line) { ui.styled_text(copy line) }

  ui.canvas(
    height: :fixed(1),
    (edit frame) => draw_bar(edit frame, agreed, cheapest, dearest, scheme.budget),
  )
  if scheme.rates.described() is some(rates) {
    ui.text("Totals include {rates}. Row figures are before fee and tax.")
  }
}

fn draw_bar(edit frame: Frame, agreed: Money, cheapest: Money, dearest: Money, budget: Money?) {
  whole = max(dearest, budget else 0)
  if whole == 0 or frame.columns == 0 { return }
  width = frame.columns - 1
  frame.put(0, 0, "░".repeat(cells(dearest, whole, width)), Style {})
  frame.put(0, 0, "▒".repeat(cells(cheapest, whole, width)), Style { color: :cyan })
  frame.put(0, 0, "█".repeat(cells(agreed, whole, width)), agreed_style)
  if budget is some(limit) {
    frame.put(cells(limit, whole, width), 0, "┃", Style {
      bold: true,
      color: if cheapest > limit { :red } else { :usual },
    })
  }
}

fn cells(amount: Money, whole: Money, width: Size) -> Int {
  width.mul_div(amount.units, whole.units, :half_even) else panic("it's no more than the width")
}

// Draws the rows, and returns the one that the cursor is on after any key or click.
pub fn outline(app: App, width: Size, height: Size) -> Id {
  rows = app.visible_rows()
  layout = Layout(app.scheme(), rows, width)
  current = rows[row_table(app, rows, layout)]
  ui.separator()
  if row_view.is_name_cut(app, current, layout) { whole_name(current, height) }
  current.id
}

// Returns the cursor's new position.
fn row_table(app: App, rows: [Row], layout: Layout) -> Size {
  columns = [
    ui.TableColumn { title: "" },
    ui.TableColumn { title: "Cheapest", width: :fixed(layout.amount_width), align: :right },
    ui.TableColumn { title: "Dearest", width: :fixed(layout.amount_width), align: :right },
    ui.TableColumn { title: "", width: :fixed(layout.note_width) },
  ]
  baseline = price_of(app.scheme().root, :cheapest)
  ui.table_list("outline", columns, rows.size, app.position(), (position, column) => {
    row_view.cell(app, rows[position], Column.all[column], baseline, layout)
  })
}

fn whole_name(row: Row, outline_height: Size) {
  // The rows keep at least half of what the headings and the separator leave.
  ui.column(height: :at_most(max(outline_height - 2, 0) / 2), () => ui.text(row.name))
}

// The quantity and discount behind the figures of the row under the cursor.
pub fn working(root: Node, row: Row) {
  if row.kind is :item(lot) {
    if lot.working(row.discount) is some(sum) { ui.text("This is {sum}.") }
  } else if root.at(row.route).discount is some(percent) {
    ui.text("This has {briefly(percent)}% off.")
  }
}

// What the row under the cursor would do to the budget.
pub fn detail(scheme: Scheme, row: Row) {
  lead = if row.standing == :agreed {
    "The cheapest finish is"
  } else {
    "With this, the cheapest finish is"
  }

  total = scheme.finish_with(row.route)
  budget = scheme.budget else return ui.text("{lead} {shown(total)}.")
  if scheme.excess_with(row.route) is some(excess) {
    ui.text("{lead} {shown(total)}, which is {shown(excess)} over budget.", style: over_style)
  } else {
    ui.text("{lead} {shown(total)}, which leaves {shown(budget - total)}.")
  }
}

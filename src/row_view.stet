// What one row of the outline says, and how much room each of its columns has.
import extra/term_ui as ui
import extra/tui { Run, Style, display_width }
import ./app { App }
import ./money { Money, shown }
import ./outline { Answer, Node }
import ./pricing { is_baseline, price_at }
import ./rows { Role, Row }
import ./scheme { Scheme }

const min_name_width = 24
const min_indent_width = 8
const table_margins = 6  // The padding, the gaps between the columns, and the scrollbar.
const empty_remark = "nothing in it yet"
pub const agreed_style = Style { color: :green }
pub const over_style = Style { color: :red }

pub type Column = name | cheapest | dearest | note

pub fn cell(app: App, row: Row, column: Column, baseline: Money, layout: Layout) {
  proved require is_baseline(baseline, app.scheme().root, none)

  root = app.scheme().root
  excess = app.scheme().excess_with(row.route, baseline)

  // Nothing else in the outline is dim, so that dimming has one meaning.
  base = Style { dim: excess is not none }
  style = Style {
    ..base,
    strike: row.standing == :left_out,
    bold: row.answer == :yes and not base.dim,
  }

  match column {
    :name => ui.styled_text(
      runs: [
        Run { text: " ".repeat(layout.indent(row)) + marks(app, row), style: base },
        Run { text: row.name, style },
        remarks(app, row, layout, excess).tag,
      ],
      wraps: false,
    )
    :cheapest => ui.label(shown(price_at(root, row.route, :cheapest)), style: style, align: :right)
    :dearest => ui.label(shown(price_at(root, row.route, :dearest)), style: style, align: :right)
    :note => if remarks(app, row, layout, excess).note is some(note) {
      ui.label(note.text, style: note.style)
    }
  }
}

// What comes before a row's name.
fn marks(app: App, row: Row) -> Text { "{fold_mark(app, row)} {answer_mark(row.role, row.answer)}" }

fn fold_mark(app: App, row: Row) -> Str {
  if row.kind is :item(_) { " " } else if app.is_unfolded(row) { "▾" } else { "▸" }
}

table answer_mark(role: Role, answer: Answer) -> Str {
  :part   | _     => ""
  :option | :open => "( ) "
  :option | :yes  => "(●) "
  :option | :no   => "(×) "
  :extra  | :open => "[ ] "
  :extra  | :yes  => "[✓] "
  :extra  | :no   => "[×] "
}

// The tag comes just after a row's name, and the note in the last column.
data Remarks { tag: Run = Run { text: "" }, note: Run? }

fn remarks(app: App, row: Row, layout: Layout, excess: Money?) -> Remarks {
  root = app.scheme().root
  style = Style { color: :cyan, dim: excess is not none }
  note = standing_note(row, excess)
  if row.kind is :group {
    return Remarks { tag: Run { text: " · {group_remark(root.at(row.route))}", style }, note }
  }

  if not row.is_empty_package(root) { return Remarks { note } }

  // An empty package says so after its name, or in place of its note if it only fits there.
  tag = Run { text: " · {empty_remark}", style }
  if layout.note_width > 0 and room_after_name(app, row, layout) < display_width(tag.text) {
    Remarks { note: Run { text: empty_remark, style } }
  } else {
    Remarks { tag, note }
  }
}

fn group_remark(group: Node) -> Str {
  if group.children.first_where(option => option.answer == :yes) is some(pick) { return pick.name }
  if group.children.is_empty() { "no options yet" } else { "pick one" }
}

fn standing_note(row: Row, excess: Money?) -> Run? {
  if excess is some(amount) {
    Run { text: "over by {shown(amount)}", style: Style { ..over_style, dim: true } }
  } else if row.standing == :left_out {
    Run { text: "left out" }
  } else if row.standing == :agreed and row.kind is :item(_) {
    Run { text: "agreed", style: agreed_style }
  } else {
    none
  }
}

pub data Layout {
  step: Int,  // The indentation for each level.
  max_indent: Int,
  name_width: Int,
  amount_width: Size,
  note_width: Size,  // This is 0 if there's no room for notes.
}

// On a narrow screen the notes give way to the names, and so does the indentation of a deep
// outline.
pub fn Layout.new(scheme: Scheme, rows: [Row], width: Size) -> Layout {
  (amount_width, full_note_width) = widest_amount_and_note(scheme, rows)
  leftover = width - 2 * amount_width - min_name_width
  deepest = rows.map(row => row.route.size).max() else panic("the root is a row")
  has_notes = leftover >= full_note_width + max(deepest, min_indent_width)
  note_width = if has_notes { full_note_width } else { 0 }
  spare_width = leftover - note_width
  Layout {
    step: (spare_width / max(deepest, 1)).clamp(1, 4),
    max_indent: max(spare_width, min_indent_width),
    name_width: width - table_margins - 2 * amount_width - note_width,
    amount_width,
    note_width,
  }
}

fn widest_amount_and_note(scheme: Scheme, rows: [Row]) -> (Size, Size) {
  most = sum_of_costs(scheme.root)
  amount = max(shown(most).size, "Cheapest".size)
  over_by = "over by ".size + max(shown(scheme.rates.bill(most).total).size, amount)
  has_empty = rows.any(row => row.is_empty_package(scheme.root))
  (amount, if has_empty { max(over_by, empty_remark.size) } else { over_by })
}

// No figure beside a row can be larger than this.
fn sum_of_costs(node: Node) -> Money {
  if node.kind is :item(lot) {
    lot.cost(none)
  } else {
    node.children.sum(child => sum_of_costs(child))
  }
}

fn Layout.indent(self, row: Row) -> Int { min(@step * row.route.size, @max_indent) }

fn room_after_name(app: App, row: Row, layout: Layout) -> Int {
  layout.name_width - layout.indent(row) - display_width(marks(app, row) + row.name)
}

pub fn is_name_cut(app: App, row: Row, layout: Layout) -> Bool {
  spare = room_after_name(app, row, layout)

  // If a tag doesn't fit, the ellipsis needs a column. An excess would change only the tag's style.
  spare < 0 or (spare == 0 and not remarks(app, row, layout, excess: none).tag.text.is_empty())
}

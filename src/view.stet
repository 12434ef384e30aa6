// What the screen shows, and what each key does.
import extra/term_ui as ui
import extra/tui { Style }
import ./app { App }
import ./dialogs
import ./edits { parent_at }
import ./history { History }
import ./outline_view
import ./rows { Row, row_with_id }
import ./sheet

// Any wider, and the eye loses its way from a name to its price.
const max_width = 100

const help = """
  The client's answers                  Building the outline
    y  Space  choose                      a  add an item
    n         reject                      e  add an optional extra
    c         clear the answer            p  add a package
                                          g  add a pick-one group
  Getting around                          v  copy it, with all that's in it
    ↑ ↓       go to a row                 Enter  change the name or price
    ← →       fold or unfold              x  set an item's quantity
                                          %  set a discount
  The session                             o  make it optional, or required
    b  set the budget                     t  turn package into group, or back
    f  set the fee and tax                d  delete
    u  undo
    s  look at the selection sheet      Rearranging
    q  finish, and print the sheet        K J  move up or down (or Shift ↑ ↓)
                                          > <  move in or out (or Shift → ←)
                                          m    pick it up, or put it down

  ( ) is an option: pick exactly one in its group. [ ] is an optional extra.
  A dim row is out of reach: even the cheapest finish with it is over budget.
  A new or carried row goes into the branch under the cursor if that's
  unfolded, and otherwise just after the cursor.
  """

// This runs again after every key, so the state changes only inside a handler.
pub fn show(edit app: App) {
  // No key swaps the history for a new one.
  claim never uses History.new

  if app.page is none { show_outline(edit app) } else { show_page(edit app) }
}

fn show_page(edit app: App) {
  page = app.page else return
  lines = page.lines()
  ui.column(padding: (1, 0), () => {
    ui.scroll_list("page", lines.size, position => ui.text(lines[position]))
    ui.separator()
    save_warning(app)
    ui.key_help()
  })

  if ui.is_pressed(:escape, help: "back to the outline") { app.page = none }
  if ui.is_pressed(:char('q'), help: "finish") { ui.quit() }
}

fn show_outline(edit app: App) {
  // A notice lasts until the next key.
  ui.intercept_keys(_ => {
    app.notice = none
    false
  })

  ui.with_size((columns, _) => {
    width = min(columns, max_width)
    ui.column(width: :fixed(width), height: :fill, padding: (1, 0), () => {
      outline_view.summary(app.scheme(), width - 2)
      ui.with_size((_, height) => app.cursor = outline_view.outline(app, width, height))
      footer(app)
    })
  })

  if ui.is_pressed(:left) { app.fold() }
  if ui.is_pressed(:right) { app.unfold() }
  if app.carried is none { outline_keys(edit app) } else { carrying_keys(edit app) }
  dialogs.form(edit app)
  dialogs.form_refusal(edit app)
  if app.history.held is some(change) { dialogs.warning(edit app, change) }
}

fn footer(app: App) {
  row = app.current()
  outline_view.working(app.scheme().root, row)
  save_warning(app)
  status_line(app, row)

  // A dialog lists its own keys.
  if app.has_dialog() { ui.label("") } else { ui.key_help() }
}

fn save_warning(app: App) {
  if app.save_problem is some(problem) {
    ui.text("Not saved: {problem}", style: Style { color: :red, bold: true })
  }
}

fn status_line(app: App, row: Row) {
  if app.notice is some(refusal) {
    return ui.text(refusal.message, style: Style { color: :yellow })
  }

  root = app.scheme().root
  if root.children.is_empty() {
    return ui.text("Press a to add an item, p for a package or g for a pick-one group.")
  }

  id = app.carried else return outline_view.detail(app.scheme(), row)
  position = if app.place() is :after(_) { ", after “{row.name}”" } else { "" }
  question =
    "Move “{row_with_id(root, id).name}” into “{parent_at(root, app.place()).name}”{position}?"
  ui.text(question, style: Style { color: :cyan, bold: true })
}

// Enter doesn't put the row down, since a second Enter would then confirm its warning unread.
fn carrying_keys(edit app: App) {
  if ui.is_pressed(:char('m'), help: "put it there") { app.put_down() }
  if ui.is_pressed(:escape, help: "leave it where it was") { app.carried = none }
}

fn outline_keys(edit app: App) {
  if ui.is_pressed(:char('y'), help: "choose") or ui.is_pressed(:char(' ')) { app.run(:choose) }
  if ui.is_pressed(:char('n'), help: "reject") { app.run(:reject) }
  if ui.is_pressed(:char('c')) { app.run(:reopen) }
  if ui.is_pressed(:char('a'), help: "add") { app.open_form(:add(:item)) }
  if ui.is_pressed(:char('e')) { app.open_form(:add(:extra)) }
  if ui.is_pressed(:char('p')) { app.open_form(:add(:package)) }
  if ui.is_pressed(:char('g')) { app.open_form(:add(:group)) }
  if ui.is_pressed(:char('v')) { app.copy_row() }
  if ui.is_pressed(:enter) { app.open_form(:revise) }
  if ui.is_pressed(:char('x')) { app.open_form(:quantity) }
  if ui.is_pressed(:char('%')) { app.open_form(:discount) }
  if ui.is_pressed(:char('b'), help: "budget") { app.open_form(:budget) }
  if ui.is_pressed(:char('f')) { app.open_form(:rates) }
  if ui.is_pressed(:char('d')) or ui.is_pressed(:delete) { app.run(:remove) }
  if ui.is_pressed(:char('o')) { app.run(:toggle_extra) }
  if ui.is_pressed(:char('t')) { app.run(:toggle_kind) }
  if ui.is_pressed(:char('K')) or ui.is_pressed(:up, mods: :shift) { app.run(:move_up) }
  if ui.is_pressed(:char('J')) or ui.is_pressed(:down, mods: :shift) { app.run(:move_down) }
  if ui.is_pressed(:char('>')) or ui.is_pressed(:right, mods: :shift) { app.run(:move_in) }
  if ui.is_pressed(:char('<')) or ui.is_pressed(:left, mods: :shift) { app.run(:move_out) }
  if ui.is_pressed(:char('m'), help: "move") { app.pick_up() }
  if ui.is_pressed(:char('u'), help: "undo") { app.undo() }
  if ui.is_pressed(:char('s'), help: "sheet") { app.page = sheet.written(app.scheme()) }
  if ui.is_pressed(:char('?'), help: "keys") { app.page = help }
  if ui.is_pressed(:char('q'), help: "finish") { ui.quit() }
}

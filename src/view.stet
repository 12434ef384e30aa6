// What the screen shows, and what each key does.
import extra/term_ui as ui
import extra/tui { Style }
import ./app { App }
import ./dialogs
import ./form { Form }
import ./outline_view

// This runs again after every key, so the state changes only inside a handler.
pub fn show(edit app: App) {
  // A notice lasts until the next key.
  ui.intercept_keys(_ => {
    app.notice.clear()
    false
  })

  ui.column(padding: (1, 0), () => {
    outline_view.summary(app.scheme())
    outline_view.outline(edit app)
    ui.separator()
    status_line(app)
    ui.key_help()
  })

  if ui.is_pressed(:left) { app.fold() }
  if ui.is_pressed(:right) { app.unfold() }
  outline_keys(edit app)
  dialogs.form(edit app)
  if app.history.held is some(change) { dialogs.warning(edit app, change.losses) }
}

fn status_line(app: App) {
  if app.notice.is_empty() { return outline_view.detail(app.scheme(), app.current()) }
  ui.text(app.notice, style: Style { color: :yellow })
}

fn outline_keys(edit app: App) {
  if ui.is_pressed(:char('y'), help: "choose") or ui.is_pressed(:char(' ')) { app.run(:choose) }
  if ui.is_pressed(:char('n'), help: "reject") { app.run(:reject) }
  if ui.is_pressed(:char('c')) { app.run(:reopen) }
  if ui.is_pressed(:char('a'), help: "add") { app.start_adding(:item) }
  if ui.is_pressed(:char('e')) { app.start_adding(:extra) }
  if ui.is_pressed(:char('p')) { app.start_adding(:package) }
  if ui.is_pressed(:char('g')) { app.start_adding(:group) }
  if ui.is_pressed(:enter) { app.form = Form.to_revise(app.current()) }
  if ui.is_pressed(:char('b'), help: "budget") { app.form = Form.for_budget(app.scheme().budget) }
  if ui.is_pressed(:char('d')) or ui.is_pressed(:delete) { app.run(:remove) }
  if ui.is_pressed(:char('o')) { app.run(:toggle_extra) }
  if ui.is_pressed(:char('t')) { app.run(:toggle_kind) }
  if ui.is_pressed(:char('u'), help: "undo") { app.undo() }
  if ui.is_pressed(:char('q'), help: "finish") { ui.quit() }
}

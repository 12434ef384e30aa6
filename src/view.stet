// What the screen shows, and what each key does.
import extra/term_ui as ui
import ./app { App }
import ./outline_view

// This runs again after every key, so the state changes only inside a handler.
pub fn show(edit app: App) {
  ui.column(padding: (1, 0), () => {
    outline_view.summary(app.scheme)
    outline_view.outline(edit app)
    ui.separator()
    outline_view.detail(app.scheme, app.current())
    ui.key_help()
  })

  if ui.is_pressed(:left) { app.fold() }
  if ui.is_pressed(:right) { app.unfold() }
  if ui.is_pressed(:char('q'), help: "finish") { ui.quit() }
}

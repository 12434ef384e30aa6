// The dialogs that open over the outline.
import extra/term_ui as ui
import extra/tui { Style }
import ./app { App }
import ./choices { Loss, headlines }

const dialog_width: ui.Length = :fixed(72)

// Enter confirms, and not y, so that pressing y twice can't undo a choice unread.
pub fn warning(edit app: App, losses: [Loss]) {
  ui.dialog("warning", "This undoes a choice of the client's", width: dialog_width, () => {
    for loss in headlines(losses) { ui.text("{loss}", style: Style { color: :yellow }) }
    ui.label("")
    if ui.is_pressed(:enter, help: "go ahead") { app.confirm() }
    if ui.is_pressed(:escape, help: "leave it as it is") { app.history.cancel() }
    ui.key_help()
  })
}

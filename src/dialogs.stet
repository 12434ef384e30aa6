// The dialogs that open over the outline.
import extra/term_ui as ui
import extra/tui { Style }
import ./app { App }
import ./form as forms { Entry }
import ./history { HeldChange, History }
import ./warnings

const dialog_width: ui.Length = :fixed(72)

// Enter confirms, and not y, so that pressing y twice can't undo a choice unread.
pub fn warning(edit app: App, change: HeldChange) {
  claim before History.confirm(_) { last ui.is_pressed(key) returned true and key == :enter }

  ui.dialog("warning", warnings.title, width: dialog_width, () => {
    // A long list scrolls above the rest.
    listed = warnings.listed(change)
    ui.scroll_list("losses", listed.size, height: :fit, position => {
      ui.text(warnings.line(listed[position]), style: Style { color: :yellow })
    })

    if warnings.figures(change) is some(figures) { ui.text(figures, style: Style { bold: true }) }
    ui.label("")
    if ui.is_pressed(:enter, help: "go ahead") { app.confirm() }
    if ui.is_pressed(:escape, help: "leave it as it is") { app.history.cancel() }
    ui.key_help()
  })
}

// Enter goes on to the next field, and submits the form from its last.
pub fn form(edit app: App) {
  edit typed = app.form else return
  ui.intercept_keys(event => {
    for edit entry in typed.entries {
      if ui.has_focus(entry.field.title) { entry.touch(event) }
    }

    false
  })

  var is_submitted = false, is_canceled = false
  ui.dialog("form", typed.title, width: dialog_width, () => {
    for index in 0..typed.entries.size {
      if not field(edit typed.entries[index]) { continue }
      if typed.entries.get(index + 1) is some(next) {
        ui.focus(next.field.title)
      } else {
        is_submitted = true
      }
    }

    ui.label(typed.mistake?.problem.message else "", style: Style { color: :red })
    is_canceled = ui.is_pressed(:escape)
    ui.label("Press Enter to go on, or Esc to cancel.", style: ui.theme().muted)
  })

  if is_canceled { app.form = none }
  if is_submitted {
    app.submit()
    if app.form?.mistake is some(mistake) { ui.focus(mistake.field.title) }
  }
}

// Returns true when Enter is pressed in it.
fn field(edit entry: Entry) -> Bool {
  title = entry.field.title
  var is_entered = false
  ui.row(() => {
    ui.label(title, style: Style { bold: true }, width: :fixed(max(title.size + 2, 8)))
    is_entered = ui.text_input(title, edit entry.text)
  })

  is_entered
}

// This is a dialog and not a notice, so that what's typed for the form can't run as commands.
pub fn form_refusal(edit app: App) {
  refusal = app.form_refusal else return
  ui.dialog("refusal", "That can't be done here", width: dialog_width, () => {
    ui.text(refusal.message, style: Style { color: :yellow })
    ui.label("")
    ui.label("Esc closes this.")
    if ui.is_pressed(:escape) { app.form_refusal = none }
  })
}

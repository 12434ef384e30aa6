// The dialogs that open over the outline.
import extra/term_ui as ui
import extra/tui { Style }
import ./app { App }
import ./choices { Loss, headlines }
import ./history { History }

const dialog_width: ui.Length = :fixed(72)

// Enter confirms, and not y, so that pressing y twice can't undo a choice unread.
pub fn warning(edit app: App, losses: [Loss]) {
  claim before History.confirm(_) { last ui.is_pressed(key) returned true and key == :enter }

  ui.dialog("warning", "This undoes a choice of the client's", width: dialog_width, () => {
    // A long list scrolls above the keys, so what the client said yes to comes first.
    listed =
      headlines(losses).sorted_by(loss => (loss.row.answer != :yes, loss.row.answer == :open))
    ui.scroll_list("losses", listed.size, height: :fit, position => {
      ui.text("{listed[position]}", style: Style { color: :yellow })
    })

    ui.label("")
    if ui.is_pressed(:enter, help: "go ahead") { app.confirm() }
    if ui.is_pressed(:escape, help: "leave it as it is") { app.history.cancel() }
    ui.key_help()
  })
}

// Enter goes on from the name to the amount, and submits the form from its last field.
pub fn form(edit app: App) {
  edit typed = app.form else return
  ui.intercept_keys(event => {
    if ui.has_focus("Amount") { typed.touch_amount(event) }
    false
  })

  var is_submitted = false, is_canceled = false
  ui.dialog("form", typed.title, width: dialog_width, () => {
    if edit typed.name is some(name) and field("Name", edit name) {
      if typed.amount is none { is_submitted = true } else { ui.focus("Amount") }
    }

    if edit typed.amount is some(amount) and field("Amount", edit amount) { is_submitted = true }
    ui.label(typed.mistake?.message else "", style: Style { color: :red })
    is_canceled = ui.is_pressed(:escape)
    ui.label("Press Enter to go on, or Esc to cancel.", style: ui.theme().muted)
  })

  if is_canceled { app.form = none }
  if is_submitted {
    app.submit()
    if app.form?.mistake is some(:no_name | :bad_name) { ui.focus("Name") }
  }
}

// Returns true when Enter is pressed in it.
fn field(title: Str, edit value: Text) -> Bool {
  var is_entered = false
  ui.row(() => {
    ui.label(title, style: Style { bold: true }, width: :fixed(8))
    is_entered = ui.text_input(title, edit value)
  })

  is_entered
}

// Draws the open form, and takes its keys.
import extra/term_ui as ui
import ./app { App }
import ./form { Input }
import ./look

pub fn show(edit app: App) {
  edit form = app.form else return
  var is_submitted = false, is_canceled = false

  // The dialog grows with its labels, so that the inputs keep their room.
  label_width = max(11, form.inputs.map(input => input.label.size + 2).max() else 0)
  ui.dialog("form", copy form.title, width: :fixed(max(68, label_width + 46)), () => {
    count = form.inputs.size
    for i in 0..count {
      ui.row(() => {
        ui.label(form.inputs[i].label, style: look.strong, width: :fixed(label_width))
        if line_input("input {i}", edit form.inputs[i]) {
          if i + 1 < count { ui.focus("input {i + 1}") } else { is_submitted = true }
        }
      })
    }

    ui.separator()
    if not form.hint.is_empty() { ui.text(form.hint, style: look.muted) }
    if not form.refusal.is_empty() { ui.text(form.refusal, style: look.warning) }
    ui.label("enter accept  ctrl-u clear  esc cancel", style: look.muted)
    if ui.is_pressed(:escape) { is_canceled = true }
  })

  if is_submitted { app.submit_form() }
  if is_canceled { app.form = none }
}

// A text input in which Ctrl-U clears the whole line. Returns true at Enter.
fn line_input(name: Str, edit input: Input) -> Bool {
  var is_clearing = false
  ui.intercept_keys(event => {
    is_clearing = event is :key(:char('u'), :ctrl)
    false
  })

  // The widget's own Ctrl-U stops at the cursor, and its cursor goes to the end of any new text. So
  // it's given a blank for the pass before it gets that key. Emptying the text here instead would
  // leave nothing for Ctrl-Y or Ctrl-_ to bring back.
  var blank = ""
  edit text = if is_clearing and ui.has_focus(name) { blank } else { input.text }
  ui.text_input(name, edit text, placeholder: input.placeholder)
}

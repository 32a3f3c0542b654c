// The frame around the screens, and the keys that work on all of them.
import extra/term_ui as ui
import ./app { App }
import ./statement_screen

// This runs again after every key or timer, so change the state only inside a handler, such as
// `if ui.is_pressed(…)` or `if ui.every(…)`.
pub fn show(edit app: App) {
  ui.column(height: :fill, () => match app.book.outcome.value {
    :ready(result) => statement_screen.show(app.book.voyage.value, result)
    :incomplete(problem) => ui.text(problem.message())
  })

  if ui.is_pressed(:char('q'), help: "quit") { ui.quit() }
  ui.key_help()
}

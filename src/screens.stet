// The frame around the screens, and the keys that work on all of them.
import printf
import unicode
import extra/term_ui as ui
import extra/tui { Style }
import ./app { App, Message, Screen }
import ./clocks_screen
import ./contract { Terms }
import ./form_dialog
import ./help
import ./log_screen
import ./look
import ./statement { Statement }
import ./statement_screen
import ./terms_screen
import ./wording { money_text }
import ./workbook { Outcome }

const max_currency_width = 10

// This runs again after every key or timer, so change the state only inside a handler, such as
// `if ui.is_pressed(…)` or `if ui.every(…)`.
pub fn show(edit app: App) {
  ui.intercept_keys(_ => {
    app.message = none
    false
  })

  title_bar(edit app)
  ui.column(height: :fill, () => current_screen(edit app))
  if ui.is_pressed(:char('u'), help: "undo") { app.undo() }
  if ui.is_pressed(:char('?'), help: "help") { app.is_help_open = true }
  if ui.is_pressed(:char('q'), help: "quit") { ui.quit() }
  if app.message is some(message) { show_message(message) } else { ui.key_help() }
  form_dialog.show(edit app)
  help.show(edit app)
}

fn show_message(message: Message) {
  ui.with_size(height: :fixed(1), (columns, _) => ui.row(style: look.disputed, () => {
    ui.label(message.words, width: :at_most(max(columns - message.ending.size, 0)))
    ui.label(message.ending)
  }))
}

// Adds a line below the screen's keys.
pub fn show_warning(warning: Str) { ui.label(warning, style: look.warning) }

fn title_bar(edit app: App) {
  ui.row(() => {
    for i, screen in Screen.all {
      is_open = screen == app.screen
      ui.row(() => {
        ui.label(" {i + 1} {screen.title} ", style: Style { reverse: is_open, bold: is_open })
        if ui.is_clicked() or ui.is_pressed(:char(Char(u8('1' + i)))) { app.open(screen) }
      })
    }

    terms = abridged(app.voyage().terms)
    ui.label(terms.ship, style: look.muted, align: :center, width: :fill)
    if app.book.outcome.value is :ready(result) {
      ui.label("Gap {money_text(result.gap(), terms)} ", style: look.strong)
    }
  })
}

fn current_screen(edit app: App) {
  // These are shared, so that a screen can read them while it changes the app.
  voyage = copy app.book.voyage
  outcome = copy app.book.outcome
  terms = abridged(voyage.value.terms)
  log = voyage.value.log
  match app.screen {
    :log => log_screen.show(edit app, log, outcome.value)
    :terms => terms_screen.show(edit app, voyage.value)
    :clocks => if_ready(outcome.value, result => clocks_screen.show(edit app, terms, log, result))
    :statement => {
      if_ready(outcome.value, result => statement_screen.show(terms, log, result, app.is_hiding))
      statement_screen.take_keys(edit app)
    }
  }
}

// The currency goes before every amount, so a long one would push the amounts off the screen.
fn abridged(terms: Terms) -> Terms {
  currency = printf.replace_control_chars(terms.currency)
  Terms { ..terms, currency: unicode.truncate(currency, max_currency_width) }
}

fn if_ready(outcome: Outcome, screen: fn(Statement)) {
  match outcome {
    :ready(result) => screen(result)
    :incomplete(problem) => ui.panel("Not ready", padding: (1, 0), () => ui.text(problem.message()))
  }
}

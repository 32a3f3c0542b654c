// Runs the view with no terminal.
import extra/term_ui as ui
import ./app { App, Screen }
import ./model_words { squeezed }
import ./port_log { Spell }
import ./view
import ./voyage { Voyage }

pub const up = "\x1b[A"
pub const down = "\x1b[B"
pub const right = "\x1b[C"
pub const left = "\x1b[D"
pub const home = "\x1b[H"
pub const end = "\x1b[F"
pub const delete = "\x1b[3~"
pub const clear = "\x15"
pub const escape = "\x1b"

pub data Driver { app: App, session: ui.Session }

pub fn Driver.new(take voyage: Voyage = Voyage.example()) -> Driver {
  Driver { app: App(voyage), session: ui.Session.new((80, 24)) }
}

pub fn Driver.voyage(self) -> Voyage { @app.voyage() }

pub fn Driver.screen(edit self) -> Text {
  @session.render((edit provider) => with ui.View = edit provider { view.show(edit @app) }).text()
}

// Types the keys, and returns the text on the screen.
pub fn Driver.press(edit self, keys: Str) -> Text {
  @session.send_keys(keys)
  @screen()
}

pub fn Driver.wait(edit self, time: Duration) -> Text {
  @session.advance(time)
  @screen()
}

pub fn screen_after(keys: Str) -> Text {
  var driver = Driver()
  driver.press(keys)
}

// Fills in the open form for this spell, over whatever it holds.
pub fn spell_keys(spell: Spell) -> Text {
  var texts: List<Text> = ["{spell.from}", "{spell.to}", spell.remark]
  if spell.cause is :breakdown(crane) { texts.insert(0, "{crane}") }
  if spell.cause is :stoppage(stoppage) {
    texts.insert(0, stoppage.name)
    texts.insert(3, stoppage.clause)
    for view in [stoppage.owner, stoppage.charterer] {
      texts.append(["{view.counts}", if view.still_applies { "yes" } else { "no" }])
    }
  }

  texts.map(text => "{clear}{text}\r").join("")
}

// Opens a screen on a terminal that is large enough to show all of it.
pub fn Driver.large(take voyage: Voyage, screen: Screen) -> Driver {
  var driver = Driver { app: App(voyage), session: ui.Session.new((120, 72)) }
  driver.app.open(screen)
  driver
}

// The words on each line of a screen, without the borders and the spacing.
pub fn words_on(screen: Str) -> List<Text> {
  var text = Text(screen)
  for border in ["╭", "─", "╮", "│", "╰", "╯"] { text = text.replace(border, " ") }
  text.lines().map(squeezed)
}

// Types into the interface with no terminal, and reads back what the analyst sees, on the screen or
// in print.
import extra/term_ui as ui
import ./app { App, Screen }
import ./model_words { squeezed }
import ./port_log { Spell }
import ./report
import ./screens
import ./statement
import ./voyage { Voyage }

pub const up = "\x1b[A"
pub const down = "\x1b[B"
pub const right = "\x1b[C"
pub const left = "\x1b[D"
pub const home = "\x1b[H"
pub const end = "\x1b[F"
pub const delete = "\x1b[3~"
pub const clear = "\x15"
pub const escape = "\x1b"

// Opens the terms, and renames the ship.
pub const rename_to_tern = "2\r\x15Tern\r"

pub data Driver { app: App, session: ui.Session }

pub fn Driver.new(take voyage: Voyage = Voyage.example()) -> Driver {
  Driver { app: App(voyage), session: ui.Session.new((80, 24)) }
}

// Opens a screen on a terminal that is large enough to show all of it.
pub fn Driver.large(take voyage: Voyage, screen: Screen) -> Driver {
  var driver = Driver { app: App(voyage), session: ui.Session.new((120, 72)) }
  driver.app.open(screen)
  driver
}

// Types these times into a new voyage's rows, from the top.
pub fn Driver.with_times(times: [Str]) -> Driver {
  var driver = Driver(Voyage {})
  for time in times { _ = driver.press("\r{time}\r") }
  expect driver.app.form is none
  driver
}

pub fn Driver.voyage(self) -> Voyage { @app.voyage() }

pub fn Driver.screen(edit self) -> Text {
  @session
    .render((edit provider) => with ui.View = edit provider { screens.show(edit @app) })
    .text()
}

// Types the keys, and returns the text on the screen.
pub fn Driver.press(edit self, keys: Str) -> Text {
  @session.send_keys(keys)
  @screen()
}

pub fn Driver.wait(edit self, time: Duration) -> Text {
  @session.advance(time)
  @screen()
}

pub fn screen_after(keys: Str) -> Text {
  var driver = Driver()
  driver.press(keys)
}

// Fills in the open form for this spell, over whatever it holds.
pub fn spell_keys(spell: Spell) -> Text {
  var texts: List<Text> = ["{spell.from}", "{spell.to}", spell.remark]
  if spell.cause is :breakdown(crane) { texts.insert(0, "{crane}") }
  if spell.cause is :stoppage(stoppage) {
    texts.insert(0, stoppage.name)
    texts.insert(3, stoppage.clause)
    for view in [stoppage.owner, stoppage.charterer] {
      texts.append(["{view.counts}", if view.still_applies { "yes" } else { "no" }])
    }
  }

  texts.map(text => "{clear}{text}\r").join("")
}

// The words on each line of a screen, without the borders and the spacing.
pub fn words_on(screen: Str) -> List<Text> {
  var text = Text(screen)
  for border in ["╭", "─", "╮", "│", "╰", "╯"] { text = text.replace(border, " ") }
  text.lines().map(squeezed)
}

// Types the keys, and returns the words on each line, without a scroll bar.
pub fn Driver.lines_after(edit self, keys: Str) -> List<Text> {
  words_on(@press(keys).replace("┃", " "))
}

pub fn Driver.expect_bills(edit self, owner: Str, charterer: Str) {
  expect @lines_after("4{home}").has("Demurrage USD {owner} USD {charterer}")
}

pub fn printed(voyage: Voyage, is_short: Bool = false) -> Text {
  report.full_text(voyage, statement.for_voyage(voyage), is_short)
}

// The price of the disagreement, from below its headings to its end, without the currency.
fn prices_in(lines: [Text]) -> List<Text> {
  heading =
    lines.find("If the owner concedes This alone Each in turn") else panic("it has a heading")
  below = lines[heading + 1..]
  below[..below.find("") else panic("the table ends")].map(line => line.replace("USD ", ""))
}

pub fn Driver.prices_after(edit self, keys: Str) -> List<Text> { prices_in(@lines_after(keys)) }

pub fn printed_prices(voyage: Voyage, is_short: Bool) -> List<Text> {
  prices_in(words_on(printed(voyage, is_short)))
}

// The row of the price that the others add up to.
pub fn total(amount: Str) -> Text { "Owner's bill less charterer's {amount}" }

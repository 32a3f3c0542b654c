import random
import ./contract { Citations }
import ./driver { Driver, clear, down, end, escape, left, right, screen_after, up, words_on }
import ./random_voyages { random_voyage }
import ./voyage { Voyage }

test "the statement has both bills and the price of the disagreement" {
  expect screen_after("4").contains(each("51,902.78", "18,564.24", "33,338.54"))
}

test "an incomplete log says what it needs" {
  var tester = Driver(Voyage {})
  expect tester.press(each("1", "3", "4")).contains("needs a time for “Notice given”")
}

test "? opens the help, and Esc closes it" {
  var tester = Driver()
  expect tester.press("?").contains("partly counted")
  expect not tester.press(escape).contains("partly counted")
}

test "q or a second ? closes the help too, and doesn't quit" {
  var tester = Driver()
  expect tester.press("?").contains("partly counted")
  expect tester.press(each("q", "?")) == screen_after("") and not tester.session.has_quit()
}

test "a click on a screen's name in the title bar opens it" {
  var tester = Driver()
  expect tester.screen().lines()[0][8..15] == "2 Terms"

  // The mouse button goes down and up on the 11th column of the top row.
  expect tester.press("\x1b[<0;11;1M\x1b[<0;11;1m") == screen_after("2")
}

test "all of the help fits at 80 by 24, and it explains s" {
  expect screen_after("?").contains(
    each("The Port Time Clock", "s adds any other stoppage", "s stoppage", "escape close")
  )
}

test "z is among the Statement screen's keys, and the help explains it" {
  expect screen_after("4").lines()[23].trim_end() == "z hide 0.00 rows  u undo  ? help  q quit"
  expect screen_after("4z").lines()[23].trim_end() == "z show all rows  u undo  ? help  q quit"
  expect screen_after("?").contains(each("z hides the rows", "z again brings them back."))
}

test "the Log shows the key for each kind of spell" {
  expect screen_after("1").lines()[22].trim_end()
    == "r rain  h holiday  c crane  w worked  s stoppage"
}

test "every screen's keys fit on the bottom line" {
  expect screen_after(each("1", "2", "3", "4")).lines()[23].trim_end().ends_with("? help  q quit")
}

// The amounts, times, lengths and shares on each line of a screen.
fn figures_on(screen: Str) -> List<List<Text>> {
  words_on(screen).map(line => line.words().filter_map(word => {
    if word.bytes.any(byte => byte.is_digit()) { Text(word) } else { none }
  }))
}

// Adds to every stoppage's name, and replaces its clause.
fn extend_stoppages(edit voyage: Voyage, more_name: Str, clause: Str) {
  for edit spell in voyage.log.spells {
    if edit spell.cause is :stoppage(stoppage) {
      stoppage.name = "{stoppage.name}{more_name}"
      stoppage.clause = clause
    }
  }
}

test "however long the analyst's words are, they push no figure off the screen" (seed: u32) {
  set_time_limit(120s)
  var plain = random_voyage(seed), rng = random.new(seed)
  plain.terms.citations = Citations {}
  extend_stoppages(edit plain, "", clause: "")

  // A rate in rupiah has four more digits.
  plain.terms.daily_rate *= [1, 10_000][rng.below(2)]

  var wordy = plain
  words = List.filled_by(9, _ => ["x", "船", "\t"][rng.below(3)].repeat(rng.below(90)))
  (wordy.terms.ship, wordy.terms.currency) = (words[0], words[1])
  wordy.terms.citations = Citations {
    allowance: words[2],
    demurrage: words[2],
    notice: words[3],
    holidays: words[4],
    rain: words[5],
    cranes: words[6],
  }

  extend_stoppages(edit wordy, "", clause: words[7])

  var expected = Driver(plain), actual = Driver(wordy)
  for keys in ["3", end, "4", end] {
    expect figures_on(actual.press(keys)) == figures_on(expected.press(keys))
  }

  // A long name takes another line in a clock's panel, so what is below its verdict moves down.
  extend_stoppages(edit wordy, words[8], clause: words[7])
  (expected, actual) = (Driver(plain), Driver(wordy))
  for keys in ["3", "n", "n", end] {
    expect figures_on(actual.press(keys))[..7] == figures_on(expected.press(keys))[..7]
  }

  for keys in ["4", end] {
    expect figures_on(actual.press(keys)) == figures_on(expected.press(keys))
  }
}

// Single keys, and whole entries that get past the forms.
const moves: List<Text> = [
  "1",
  "2",
  "3",
  "4",
  "n",
  "p",
  " ",
  "d",
  "u",
  "z",
  "?",
  "\t",
  "\r",
  "é",
  up,
  down,
  left,
  right,
  end,
  escape,
  down.repeat(5),
  "\r{clear}1\r",
  "\r{clear}0h\r",
  "\r{clear}27 12:00\r",
  "r01:00\r23:00\r\r",
  "h00:00\r24:00\r\r",
  "c4\r03:00\r03:01\r\r",
  "sStrike\r02:00\r22:00\r\r\r{clear}50\r\r\r{clear}y\r",
]

test "no keys break the interface at any size, and undo always leads back" (seed: u32) {
  set_time_limit(120s)
  var tester = Driver(), rng = random.new(seed)
  for _ in 0..60 {
    if rng.below(10) == 0 { tester.session.resize((rng.below(100), rng.below(30))) }
    _ = tester.press(moves[rng.below(moves.size)])
    _ = tester.wait(1s)
    expect Voyage.from_file(tester.voyage().to_file()) == tester.voyage()
  }

  while tester.app.book.undo() is not none {}
  expect tester.voyage() == Voyage.example()
}

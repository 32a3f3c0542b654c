// Worked cases of z, typed at 80 by 24. Their figures were worked out by hand.
import ./driver { Driver, clear, down, end, escape, home, spell_keys, total }
import ./helpers {
  disputed, five_days, hundred_trucks, shifting, shifting_and_survey, spell, stopped,
}
import ./port_log { Spell }
import ./stoppage { View }
import ./voyage { Voyage }

fn prices_hiding(take spells: List<Spell>) -> List<Text> {
  var tester = Driver(five_days(spells))
  tester.prices_after("4z")
}

const shifting_row = "Shifting, Mon 01 Mar 10:00 2,000.00 2,000.00"

const all_six: List<Text> = [
  "Notice 0.00 0.00",
  "Holidays 0.00 0.00",
  "Rain 0.00 0.00",
  "Cranes 0.00 0.00",
  shifting_row,
  "Survey, Fri 05 Mar 09:00 0.00 0.00",
  total("2,000.00"),
]

test "with nothing in dispute, z leaves the headings and the total" {
  expect prices_hiding([]) == [total("0.00"), "4 rows hidden"]
}

test "z hides the clauses and stoppages that are worth nothing, and z brings them back" {
  var tester = Driver(shifting_and_survey())
  expect tester.prices_after("4z") == [shifting_row, total("2,000.00"), "5 rows hidden"]
  expect tester.prices_after("z") == all_six
}

test "rows come and go with an edit and its undo, and hiding is neither undone nor saved" {
  var tester = Driver(shifting_and_survey())
  _ = tester.press("4z1{home}{down.repeat(5)}\r{"\r".repeat(8)}{clear}yes\r")
  expect tester.prices_after("4") == [
    shifting_row,
    "Survey, Fri 05 Mar 09:00 3,000.00 3,000.00",
    total("5,000.00"),
    "4 rows hidden",
  ]
  for _ in 0..2 {
    expect tester.prices_after("u") == [shifting_row, total("2,000.00"), "5 rows hidden"]
  }

  expect tester.screen().contains("nothing to undo")
  var reopened = Driver(Voyage.from_file(tester.voyage().to_file()))
  expect reopened.prices_after("4") == all_six
}

test "a negative price isn't nothing" {
  survey = spell(stopped("Survey", charterer: View { counts: 100 }), "03 09:00", "03 12:00")
  expect prices_hiding([survey])
    == ["Survey, Wed 03 Mar 09:00 -3,000.00 -3,000.00", total("-3,000.00"), "4 rows hidden"]
}

test "a row that is worth something alone stays, though it's worth nothing in turn" {
  expect prices_hiding([
    disputed("Conveyor", "02 12:00", "02 24:00"),
    disputed("Strike", "02 14:00", "02 18:00"),
  ])
    == [
      "Conveyor, Tue 02 Mar 12:00 12,000.00 12,000.00",
      "Strike, Tue 02 Mar 14:00 4,000.00 0.00",
      total("12,000.00"),
      "4 rows hidden",
    ]
}

test "the prices in turn that z leaves add up to the total" {
  expect prices_hiding([shifting(), disputed("Survey", "04 08:00", "04 09:00")])
    == [shifting_row, "Survey, Thu 04 Mar 08:00 0.00 1,000.00", total("3,000.00"), "4 rows hidden"]
}

test "the worked example has no row to hide, until a survey falls on demurrage" {
  var tester = Driver()
  rows = tester.prices_after("4")
  expect rows.size == 5 and rows[4] == total("33,338.54")
  expect tester.prices_after("z") == rows + ["No rows hidden"]
  survey = spell_keys(disputed("Survey", "31 02:00", "31 04:00"))
  expect tester.prices_after("1s{survey}4") == rows + ["1 row hidden"]
}

test "from the end of a hundred stoppages, z leaves what remains in view" {
  set_time_limit(120s)
  var tester = Driver(five_days([shifting()] + hundred_trucks("04 12:00", minutes: 10)))
  expect not tester.press("4{end}").contains("Shifting")
  expect tester.prices_after("z") == [shifting_row, total("2,000.00"), "104 rows hidden"]
}

test "z does nothing on the other screens, or in the help" {
  var tester = Driver(shifting_and_survey())
  before = tester.press(each("1", "2", "3", "4?"))
  expect tester.press("z") == before
  _ = tester.press(escape)
  expect tester.prices_after("4") == all_six
}

test "in a form, z is just a letter" {
  var tester = Driver()
  _ = tester.press("2\r{clear}Suez\r")
  expect tester.voyage().terms.ship == "Suez" and not tester.press("4").contains("hidden")
}

test "z works while the log isn't ready" {
  var tester = Driver(shifting_and_survey())
  expect tester.press("1{home}d4z").contains("Not ready")
  expect tester.prices_after("u") == [shifting_row, total("2,000.00"), "5 rows hidden"]
}

fn text_for(voyage: Voyage) -> Text { full_text(voyage, statement.for_voyage(voyage)) }

// Whether a line of the example's statement has just these words, however they're spaced.
fn has_line(expected: Str) -> Bool {
  text_for(Voyage.example()).lines().any(line => line.words().list().join(" ") == expected)
}

// The owner has 4,040 minutes over and the charterer 1,445, each at 18,500 for 1,440.
test "the example's bills match a calculation by hand" {
  expect has_line("Clock starts Wed 24 Mar 2027 00:30 Wed 24 Mar 2027 14:00")
  expect has_line("Allowance runs out Sun 28 Mar 2027 16:00 Tue 30 Mar 2027 06:00")
  expect has_line("Time over 2d 19h 20m 1d 5m")
  expect has_line("Demurrage USD 51,902.78 USD 18,564.24")
  expect has_line("Holidays cl. 7 USD 12,333.34 USD 6,166.66")
  expect has_line("Owner's bill less charterer's USD 33,338.54")
}

test "the time sheet cites one clause for each party in each period" {
  expect has_line(
    "Fri 26 Mar 20:00-24:00 holiday, rain Holidays cl. 7 0% 1d 20h Holidays cl. 7 0% 1d 3h"
  )
  expect has_line(
    "Tue 30 Mar 19:00-22:00 rain, 1 crane down Demurrage cl. 11 100% 5d 6h Cranes cl. 9 75% 3d 10h 45m +45m"
  )
}

test "the statement lists the readings that it rests on" {
  expect has_line("Office hours for notice any time 08:00-17:00")
}

test "text from a file can't send commands to the terminal" {
  var voyage = Voyage.example()
  voyage.terms.ship = "\x1b[2J"
  voyage.terms.currency = "\x1b[2J"
  voyage.terms.citations.rain = "\x1b[2J"
  expect not text_for(voyage).contains("\x1b")
}

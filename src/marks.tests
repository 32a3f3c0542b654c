// Worked cases of misdated spells, typed at 80 by 24. Their figures were worked out by hand.
import ./driver { Driver, clear, home, words_on }
import ./helpers { five_days, march }

fn expect_bills(edit tester: Driver, amount: Str) {
  expect words_on(tester.press("4{home}")).has("Demurrage USD {amount} USD {amount}")
}

// The row of the first spell, below the headings and the four milestones.
fn first_spell(edit tester: Driver) -> Text { words_on(tester.press("1"))[6] }

test "rain that is read as last month's overruns the stay, until its From is put right" {
  var voyage = five_days([])
  voyage.log.loading_ended = march("25 08:00")
  var tester = Driver(voyage)
  _ = tester.press("1r20 08:00\r2027-03-20 10:00\r\r")
  expect first_spell(edit tester) == "Rain Sat 20 Feb 2027 08:00 Sat 20 Mar 10:00 overruns the stay"
  expect_bills(edit tester, "46,000.00")

  _ = tester.press("1\r{clear}2027-03-20 08:00\r\r\r")
  expect first_spell(edit tester) == "Rain Sat 20 Mar 2027 08:00 Sat 20 Mar 10:00"
  expect_bills(edit tester, "504,000.00")
}

test "rain that ends next year overruns the stay" {
  var tester = Driver(five_days([]))
  _ = tester.press("1r2 08:00\r2028-03-02 10:00\r\r")
  expect first_spell(edit tester) == "Rain Tue 02 Mar 2027 08:00 Thu 02 Mar 10:00 overruns the stay"
  expect_bills(edit tester, "0.00")
}

test "a spell may reach 24 hours beyond the stay, and not a minute more" {
  (keys, ending, bill) = each(
    ("h2027-02-28 08:00\r2027-03-01 10:00", "Mon 01 Mar 10:00", "46,000.00"),
    ("h2027-02-28 07:59\r2027-03-01 10:00", "Mon 01 Mar 10:00 overruns the stay", "46,000.00"),
    ("r6 06:00\r7 08:00", "Sun 07 Mar 08:00", "48,000.00"),
    ("r6 06:00\r7 08:01", "Sun 07 Mar 08:01 overruns the stay", "48,000.00"),
    ("r6 08:00\r9 08:00", "Tue 09 Mar 08:00 outside the stay", "48,000.00"),
  )

  var tester = Driver(five_days([]))
  _ = tester.press("1{keys}\r\r")
  expect first_spell(edit tester).ends_with(ending)
  expect_bills(edit tester, bill)
}

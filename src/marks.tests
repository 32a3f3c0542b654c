// Worked cases of misdated spells, typed at 80 by 24. Their figures were worked out by hand.
import ./driver { Driver, clear, printed, words_on }
import ./helpers { five_days, march }
import ./model_words { squeezed }

// The row of the first spell, below the headings and the four milestones.
fn first_spell(edit tester: Driver) -> Text { words_on(tester.press("1"))[6] }

// Both printed statements list these rows just before the time sheet.
fn expect_listed(voyage: Voyage, rows: [Text]) {
  for is_short in [false, true] {
    sections = printed(voyage, is_short).split_text("\n\n")
    expect sections[3].lines().map(squeezed) == ["OUTSIDE THE STAY", "Name From To Mark"] + rows
    expect sections[4].starts_with("TIME SHEET")
  }
}

fn expect_no_warning(edit tester: Driver) {
  for keys in ["1", "4", "z"] {
    screen = tester.press(keys)
    expect not screen.contains(" the stay") and not screen.contains("Check the dates")
  }

  expect [false, true].all(is_short => not printed(tester.voyage(), is_short).contains("THE STAY"))
}

test "rain that is read as last month's overruns the stay, until its From is put right" {
  var voyage = five_days([])
  voyage.log.loading_ended = march("25 08:00")
  var tester = Driver(voyage)
  _ = tester.press("1r20 08:00\r2027-03-20 10:00\r\r")
  expect first_spell(edit tester) == "Rain Sat 20 Feb 2027 08:00 Sat 20 Mar 10:00 overruns the stay"
  tester.expect_bills("46,000.00", "46,000.00")
  expect tester.screen().contains("Check the dates of 1 entry in the Log.")

  _ = tester.press("1\r{clear}2027-03-20 08:00\r\r\r")
  expect first_spell(edit tester) == "Rain Sat 20 Mar 2027 08:00 Sat 20 Mar 10:00"
  tester.expect_bills("504,000.00", "504,000.00")
  expect_no_warning(edit tester)
}

test "rain that ends next year overruns the stay" {
  var tester = Driver(five_days([]))
  _ = tester.press("1r2 08:00\r2028-03-02 10:00\r\r")
  expect first_spell(edit tester) == "Rain Tue 02 Mar 2027 08:00 Thu 02 Mar 10:00 overruns the stay"
  tester.expect_bills("0.00", "0.00")
  expect_listed(tester.voyage(), [
    "Rain Tue 02 Mar 2027 08:00 Thu 02 Mar 2028 10:00 overruns the stay",
  ])
}

test "a spell may reach 24 hours beyond the stay, and not a minute more" {
  (keys, ending, bill) = each(
    ("h2027-02-28 08:00\r2027-03-01 10:00", "Mon 01 Mar 10:00", "46,000.00"),
    ("h2027-02-28 07:59\r2027-03-01 10:00", "Mon 01 Mar 10:00 overruns the stay", "46,000.00"),
    ("r6 06:00\r7 08:00", "Sun 07 Mar 08:00", "48,000.00"),
    ("r6 06:00\r7 08:01", "Sun 07 Mar 08:01 overruns the stay", "48,000.00"),
    ("r6 08:00\r9 08:00", "Tue 09 Mar 08:00 outside the stay", "48,000.00"),
  )

  var tester = Driver(five_days([]))
  _ = tester.press("1{keys}\r\r")
  expect first_spell(edit tester).ends_with(ending)
  tester.expect_bills(bill, bill)
}

test "the statement warns of a strike and rain in the wrong month, even as it hides their rows" {
  var tester = Driver(five_days([]))
  _ = tester.press("1sStrike\r2027-02-02 08:00\r2000\r\r\r{clear}100\r\r\r\r")
  _ = tester.press("r2027-02-03 08:00\r1000\r\r")
  for keys in ["4", "z"] {
    expect tester.press(keys).contains("Check the dates of 2 entries in the Log.")
  }

  tester.expect_bills("48,000.00", "48,000.00")
  expect_listed(tester.voyage(), [
    "Strike Tue 02 Feb 2027 08:00 Tue 02 Feb 2027 20:00 outside the stay",
    "Rain Wed 03 Feb 2027 08:00 Wed 03 Feb 2027 10:00 outside the stay",
  ])
  expect printed(tester.voyage(), is_short: true).contains("\n5 rows hidden\n")
}

test "the worked example has no mark and no warning" {
  var tester = Driver()
  expect_no_warning(edit tester)
}

test "in a stay that took no time, rain is outside the stay and the time sheet has no row" {
  var tester = Driver.with_times(["2027-03-01 08:00", "0800", "0800", "0800"])
  _ = tester.press("r0700\r0900\r\r")
  expect first_spell(edit tester) == "Rain Mon 01 Mar 2027 07:00 Mon 01 Mar 09:00 outside the stay"
  expect tester.press("4").contains("Check the dates of 1 entry in the Log.")

  sections = printed(tester.voyage()).split_text("\n\n").map(words_on)
  for title in ["Notice takes effect", "Clock starts", "Allowance runs out"] {
    expect sections[1].has("{title} not in this stay not in this stay")
  }

  expect sections[4]
    == ["TIME SHEET", "Period In port Owner Counts Clock Charterer Counts Clock Disputed"]
}

// Worked cases, typed into the interface at 80 by 24. Their figures were worked out by hand.
import ./driver { Driver, clear, down, end, home, printed, right, spell_keys, total, words_on }
import ./helpers { hundred_trucks, spell, stopped }
import ./port_log { Spell }
import ./voyage { Voyage }

const counted = View { counts: 100 }
const excused = View { counts: 0 }
const half = View { counts: 50 }
const lasting_half = View { counts: 50, still_applies: true }

// Five days in port with three allowed, at 1,000 an hour, so both bills are 48,000.
fn with_stoppages(entries: [Spell]) -> Driver {
  var tester = Driver.with_times(["2027-03-01 08:00", "12:00", "14:00", "2027-03-06 08:00"])
  _ = tester.press("2{down.repeat(6)}\r{clear}24,000\r")
  tester.expect_bills("48,000.00", "48,000.00")
  for entry in entries { _ = tester.press("1s{spell_keys(entry)}") }
  tester
}

// The Clocks screen, at the period that begins with these words.
fn clocks_at(edit tester: Driver, period: Str) -> List<Text> {
  var lines = tester.lines_after("3{home}")
  for _ in 0..50 {
    if lines[1].starts_with(period) { return lines }
    lines = tester.lines_after(right)
  }

  panic("no period is {period}")
}

const worthless_clauses: List<Text> = [
  "Notice 0.00 0.00", "Holidays 0.00 0.00", "Rain 0.00 0.00", "Cranes 0.00 0.00",
]

test "shifting is excused before loading begins, but not before the clock starts" {
  shifting = Stoppage { name: "Shifting", clause: "cl. 12", owner: counted, charterer: excused }
  var tester = with_stoppages([spell(:stoppage(shifting), "01 10:00", "01 12:00")])
  lines = clocks_at(edit tester, "Mon 01 Mar 10:00-12:00 Shifting, waiting")
  expect lines.has("Counts: Allowance Excused: Shifting cl. 12")
    and lines.has("Shifting: never excused")
  expect lines.has("Mon 01 Mar 10:00-12:00 100% Allowance 0% Shifting cl. 12 +2h")
  tester.expect_bills("48,000.00", "46,000.00")
  expect tester.prices_after("4{end}")
    == worthless_clauses
      + ["Shifting cl. 12, Mon 01 Mar 10:00 2,000.00 2,000.00", total("2,000.00")]

  _ = tester.press("2{home}{down.repeat(11)}\r{clear}3h\r{right}\r{clear}3h\r")
  var reopened = Driver(Voyage.from_file(tester.voyage().to_file()))
  expect reopened.press("4") == tester.press("4")
  expect tester.lines_after("4").has("Clock starts Mon 01 Mar 2027 11:00 Mon 01 Mar 2027 11:00")
  tester.expect_bills("45,000.00", "44,000.00")
}

test "a strike outlasts the allowance only for the party who says so" {
  var tester =
    with_stoppages([spell(stopped("Strike", half, lasting_half), "04 04:00", "04 16:00")])
  expect tester.lines_after("4")
    .has("Allowance runs out Thu 04 Mar 2027 12:00 Thu 04 Mar 2027 12:00")
  expect clocks_at(edit tester, "Thu 04 Mar 12:00-16:00 Strike")[6..8] == [
    "Counts: Demurrage Counts 50%: Strike",
    "Strike: not excused on demurrage Strike: still applies on demurrage",
  ]
  tester.expect_bills("44,000.00", "42,000.00")
  expect tester.prices_after("4{end}")[4..]
    == ["Strike, Thu 04 Mar 04:00 2,000.00 2,000.00", total("2,000.00")]
}

test "rain is cited before a stoppage that excuses no more" {
  var tester = with_stoppages([spell(stopped("Conveyor", half, excused), "02 12:00", "02 18:00")])
  _ = tester.press("r2 10:00\r14:00\r\r")
  expect clocks_at(edit tester, "Tue 02 Mar 10:00-12:00")[6] == "Excused: Rain Excused: Rain"
  expect clocks_at(edit tester, "Tue 02 Mar 12:00-14:00 rain, Conveyor")[6]
    == "Excused: Rain Excused: Rain"
  expect clocks_at(edit tester, "Tue 02 Mar 14:00-18:00")[6]
    == "Counts 50%: Conveyor Excused: Conveyor"
  tester.expect_bills("42,000.00", "40,000.00")
  expect tester.prices_after("4{end}")
    == worthless_clauses + ["Conveyor, Tue 02 Mar 12:00 2,000.00 2,000.00", total("2,000.00")]
}

test "stoppages that overlap are cited and priced in the log's order" {
  var tester = with_stoppages([
    spell(stopped("Conveyor", counted, excused), "02 12:00", "02 24:00"),
    spell(stopped("Strike", counted, excused), "02 06:00", "02 18:00"),
  ])
  for (period, name) in [
    ("06:00-12:00", "Strike"),
    ("12:00-18:00", "Strike"),
    ("18:00-24:00", "Conveyor"),
  ] {
    expect clocks_at(edit tester, "Tue 02 Mar {period}")[6] == "Counts: Allowance Excused: {name}"
  }

  both: List<Text> = [
    "Strike, Tue 02 Mar 06:00 12,000.00 12,000.00",
    "Conveyor, Tue 02 Mar 12:00 12,000.00 6,000.00",
    total("18,000.00"),
  ]
  tester.expect_bills("48,000.00", "30,000.00")
  expect tester.prices_after("4{end}")[4..] == both

  _ = tester.press("1{home}{down.repeat(4)}\r\r\r\r\r\r{clear}0\r\r\r\r")
  tester.expect_bills("36,000.00", "30,000.00")
  expect tester.prices_after("4{end}")[4..]
    == ["Conveyor, Tue 02 Mar 12:00 6,000.00 6,000.00", total("6,000.00")]

  _ = tester.press("u")
  tester.expect_bills("48,000.00", "30,000.00")
  expect tester.prices_after("4{end}")[4..] == both
}

test "of two surveys, only the disputed one is marked and priced, and both are listed" {
  var tester = with_stoppages([
    spell(stopped("Survey", excused, excused), "02 09:00", "02 10:00"),
    spell(stopped("Survey", excused, counted), "03 09:00", "03 12:00"),
  ])
  expect tester.lines_after("1")[6..8] == [
    "Survey Tue 02 Mar 2027 09:00 Tue 02 Mar 10:00",
    "Survey ≠ Wed 03 Mar 2027 09:00 Wed 03 Mar 12:00",
  ]
  tester.expect_bills("44,000.00", "47,000.00")
  expect tester.prices_after("4{end}")[4..]
    == ["Survey, Wed 03 Mar 09:00 -3,000.00 -3,000.00", total("-3,000.00")]

  lines = words_on(printed(tester.voyage()))
  title = lines.find("STOPPAGES") else panic("it has no such section")
  expect lines[title + 2..title + 5] == [
    "Survey Tue 02 Mar 2027 09:00 Tue 02 Mar 2027 10:00 0% counts, doesn't apply on demurrage 0% counts, doesn't apply on demurrage",
    "Survey Wed 03 Mar 2027 09:00 Wed 03 Mar 2027 12:00 0% counts, doesn't apply on demurrage 100% counts, doesn't apply on demurrage",
    "",
  ]
}

test "a strike in the worked example changes what the clauses are worth" {
  var tester = Driver()
  _ = tester.press(
    "1s{spell_keys(spell(stopped("Strike", half, lasting_half), "30 00:00", "30 16:00"))}"
  )
  expect tester.lines_after("4")
    .has("Allowance runs out Sun 28 Mar 2027 16:00 Tue 30 Mar 2027 12:00")
  expect clocks_at(edit tester, "Tue 30 Mar 12:00-14:00")[6].ends_with("Counts 50%: Strike")
  expect clocks_at(edit tester, "Tue 30 Mar 14:00-16:00")[6].ends_with("Counts 50%: Cranes cl. 9")
  tester.expect_bills("51,902.78", "14,710.07")
  expect tester.prices_after("4{end}") == [
    "Notice cl. 6 20,427.09 20,427.09",
    "Holidays cl. 7 12,333.34 8,093.75",
    "Rain cl. 8 11,177.09 5,395.83",
    "Cranes cl. 9 4,046.88 2,890.62",
    "Strike, Tue 30 Mar 00:00 6,166.67 385.42",
    total("37,192.71"),
  ]
  expect tester.lines_after("4").has("Owner's bill less charterer's USD 37,192.71")
}

test "a stoppage outside the stay is pointed out, and has a row that is worth nothing" {
  var tester =
    with_stoppages([spell(stopped("Shifting", counted, excused), "20 08:00", "20 12:00")])
  expect tester.lines_after("1")[6]
    == "Shifting ≠ Sat 20 Mar 2027 08:00 Sat 20 Mar 12:00 outside the stay"
  expect tester.prices_after("4{end}")[4..]
    == ["Shifting, Sat 20 Mar 08:00 0.00 0.00", total("0.00")]
}

test "keys reach every row of a hundred disputed stoppages, and the total" {
  set_time_limit(120s)
  var voyage = with_stoppages([]).voyage()
  voyage.log.spells = hundred_trucks("01 14:00", minutes: 15)
  var tester = Driver(voyage), seen = List<Text>()
  tester.expect_bills("48,000.00", "23,000.00")
  for _ in 0..100 {
    for line in tester.lines_after(down) {
      if line.starts_with("Trucks") { seen.push_unique(line) }
    }
  }

  expect seen.size == 100 and seen.all(line => line.ends_with(" USD 250.00 USD 250.00"))
  lines = tester.lines_after(home + end)
  expect lines.has("Trucks, Wed 03 Mar 15:30 USD 250.00 USD 250.00")
  expect lines.has("Owner's bill less charterer's USD 25,000.00")
}

// Worked cases, typed into the interface at 80 by 24. Their figures were worked out by hand.
import ./driver { Driver, clear, down, end, home, right, spell_keys, words_on }
import ./helpers { at, spell, stopped }
import ./model_words { squeezed }
import ./port_log { Spell }
import ./port_time { Time }
import ./report
import ./statement
import ./voyage { Voyage }

const counted = View { counts: 100 }
const excused = View { counts: 0 }
const half = View { counts: 50 }
const lasting_half = View { counts: 50, still_applies: true }

// Five days in port with three allowed, at 1,000 an hour, so both bills are 48,000.
fn with_stoppages(entries: [Spell]) -> Driver {
  var tester = Driver(Voyage {})
  _ = tester.press("\r2027-03-01 08:00\r\r12:00\r\r14:00\r\r2027-03-06 08:00\r")
  _ = tester.press("2{down.repeat(6)}\r{clear}24,000\r")
  expect_bills(edit tester, "48,000.00", "48,000.00")
  for entry in entries { _ = tester.press("1s{spell_keys(entry)}") }
  tester
}

// The lines of a screen, without a scroll bar.
fn lines_after(edit tester: Driver, keys: Str) -> List<Text> {
  words_on(tester.press(keys).replace("┃", " "))
}

fn expect_bills(edit tester: Driver, owner: Str, charterer: Str) {
  expect lines_after(edit tester, "4{home}").has("Demurrage USD {owner} USD {charterer}")
}

// The rows of the price of the disagreement, from Notice to the last stoppage.
fn prices(edit tester: Driver) -> List<Text> {
  lines = lines_after(edit tester, "4{end}")
  heading =
    lines.find("If the owner concedes This alone Each in turn") else panic("it has a heading")
  total =
    lines.find_where(line => line.starts_with("Owner's bill less")) else panic("it has a total")
  lines[heading + 1..total].map(line => line.replace("USD ", ""))
}

// The Clocks screen, at the period that begins with these words.
fn clocks_at(edit tester: Driver, period: Str) -> List<Text> {
  var lines = lines_after(edit tester, "3{home}")
  for _ in 0..50 {
    if lines[1].starts_with(period) { return lines }
    lines = lines_after(edit tester, right)
  }

  panic("no period is {period}")
}

const worthless_clauses: List<Text> = [
  "Notice 0.00 0.00", "Holidays 0.00 0.00", "Rain 0.00 0.00", "Cranes 0.00 0.00",
]

test "shifting is excused before loading begins, but not before the clock starts" {
  shifting = Stoppage { name: "Shifting", clause: "cl. 12", owner: counted, charterer: excused }
  var tester = with_stoppages([spell(:stoppage(shifting), "01 10:00", "01 12:00")])
  lines = clocks_at(edit tester, "Mon 01 Mar 10:00-12:00 Shifting, waiting")
  expect lines.has("Counts: Allowance Excused: Shifting cl. 12")
    and lines.has("Shifting: never excused")
  expect lines.has("Mon 01 Mar 10:00-12:00 100% Allowance 0% Shifting cl. 12 +2h")
  expect_bills(edit tester, "48,000.00", "46,000.00")
  expect prices(edit tester)
    == worthless_clauses + ["Shifting cl. 12, Mon 01 Mar 10:00 2,000.00 2,000.00"]

  _ = tester.press("2{home}{down.repeat(11)}\r{clear}3h\r{right}\r{clear}3h\r")
  var reopened = Driver(Voyage.from_file(tester.voyage().to_file()))
  expect reopened.press("4") == tester.press("4")
  expect lines_after(edit tester, "4")
    .has("Clock starts Mon 01 Mar 2027 11:00 Mon 01 Mar 2027 11:00")
  expect_bills(edit tester, "45,000.00", "44,000.00")
}

test "a strike outlasts the allowance only for the party who says so" {
  var tester =
    with_stoppages([spell(stopped("Strike", half, lasting_half), "04 04:00", "04 16:00")])
  expect lines_after(edit tester, "4")
    .has("Allowance runs out Thu 04 Mar 2027 12:00 Thu 04 Mar 2027 12:00")
  expect clocks_at(edit tester, "Thu 04 Mar 12:00-16:00 Strike")[6..8] == [
    "Counts: Demurrage Counts 50%: Strike",
    "Strike: not excused on demurrage Strike: still applies on demurrage",
  ]
  expect_bills(edit tester, "44,000.00", "42,000.00")
  expect prices(edit tester)[4..] == ["Strike, Thu 04 Mar 04:00 2,000.00 2,000.00"]
}

test "rain is cited before a stoppage that excuses no more" {
  var tester = with_stoppages([spell(stopped("Conveyor", half, excused), "02 12:00", "02 18:00")])
  _ = tester.press("r2 10:00\r14:00\r\r")
  expect clocks_at(edit tester, "Tue 02 Mar 10:00-12:00")[6] == "Excused: Rain Excused: Rain"
  expect clocks_at(edit tester, "Tue 02 Mar 12:00-14:00 rain, Conveyor")[6]
    == "Excused: Rain Excused: Rain"
  expect clocks_at(edit tester, "Tue 02 Mar 14:00-18:00")[6]
    == "Counts 50%: Conveyor Excused: Conveyor"
  expect_bills(edit tester, "42,000.00", "40,000.00")
  expect prices(edit tester) == worthless_clauses + ["Conveyor, Tue 02 Mar 12:00 2,000.00 2,000.00"]
}

test "stoppages that overlap are cited and priced in the log's order" {
  var tester = with_stoppages([
    spell(stopped("Conveyor", counted, excused), "02 12:00", "02 24:00"),
    spell(stopped("Strike", counted, excused), "02 06:00", "02 18:00"),
  ])
  for (period, name) in [
    ("06:00-12:00", "Strike"),
    ("12:00-18:00", "Strike"),
    ("18:00-24:00", "Conveyor"),
  ] {
    expect clocks_at(edit tester, "Tue 02 Mar {period}")[6] == "Counts: Allowance Excused: {name}"
  }

  both: List<Text> = [
    "Strike, Tue 02 Mar 06:00 12,000.00 12,000.00",
    "Conveyor, Tue 02 Mar 12:00 12,000.00 6,000.00",
  ]
  expect_bills(edit tester, "48,000.00", "30,000.00")
  expect prices(edit tester)[4..] == both

  _ = tester.press("1{home}{down.repeat(4)}\r\r\r\r\r\r{clear}0\r\r\r\r")
  expect_bills(edit tester, "36,000.00", "30,000.00")
  expect prices(edit tester)[4..] == ["Conveyor, Tue 02 Mar 12:00 6,000.00 6,000.00"]

  _ = tester.press("u")
  expect_bills(edit tester, "48,000.00", "30,000.00")
  expect prices(edit tester)[4..] == both
}

test "of two surveys, only the disputed one is marked and priced, and both are listed" {
  var tester = with_stoppages([
    spell(stopped("Survey", excused, excused), "02 09:00", "02 10:00"),
    spell(stopped("Survey", excused, counted), "03 09:00", "03 12:00"),
  ])
  expect lines_after(edit tester, "1")[6..8] == [
    "Survey Tue 02 Mar 2027 09:00 Tue 02 Mar 10:00",
    "Survey ≠ Wed 03 Mar 2027 09:00 Wed 03 Mar 12:00",
  ]
  expect_bills(edit tester, "44,000.00", "47,000.00")
  expect prices(edit tester)[4..] == ["Survey, Wed 03 Mar 09:00 -3,000.00 -3,000.00"]

  printed = report.full_text(tester.voyage(), statement.for_voyage(tester.voyage()))
  lines = printed.lines().map(squeezed)
  title = lines.find("STOPPAGES") else panic("it has no such section")
  expect lines[title + 2..title + 5] == [
    "Survey Tue 02 Mar 2027 09:00 Tue 02 Mar 2027 10:00 0% counts, doesn't apply on demurrage 0% counts, doesn't apply on demurrage",
    "Survey Wed 03 Mar 2027 09:00 Wed 03 Mar 2027 12:00 0% counts, doesn't apply on demurrage 100% counts, doesn't apply on demurrage",
    "",
  ]
}

test "a strike in the worked example changes what the clauses are worth" {
  var tester = Driver()
  _ = tester.press(
    "1s{spell_keys(spell(stopped("Strike", half, lasting_half), "30 00:00", "30 16:00"))}"
  )
  expect lines_after(edit tester, "4")
    .has("Allowance runs out Sun 28 Mar 2027 16:00 Tue 30 Mar 2027 12:00")
  expect clocks_at(edit tester, "Tue 30 Mar 12:00-14:00")[6].ends_with("Counts 50%: Strike")
  expect clocks_at(edit tester, "Tue 30 Mar 14:00-16:00")[6].ends_with("Counts 50%: Cranes cl. 9")
  expect_bills(edit tester, "51,902.78", "14,710.07")
  expect prices(edit tester) == [
    "Notice cl. 6 20,427.09 20,427.09",
    "Holidays cl. 7 12,333.34 8,093.75",
    "Rain cl. 8 11,177.09 5,395.83",
    "Cranes cl. 9 4,046.88 2,890.62",
    "Strike, Tue 30 Mar 00:00 6,166.67 385.42",
  ]
  expect lines_after(edit tester, "4").has("Owner's bill less charterer's USD 37,192.71")
}

test "a stoppage outside the stay is pointed out, and has a row that is worth nothing" {
  var tester =
    with_stoppages([spell(stopped("Shifting", counted, excused), "20 08:00", "20 12:00")])
  expect lines_after(edit tester, "1")[6]
    == "Shifting ≠ Sat 20 Mar 2027 08:00 Sat 20 Mar 12:00 outside the stay"
  expect prices(edit tester)[4..] == ["Shifting, Sat 20 Mar 08:00 0.00 0.00"]
}

test "keys reach every row of a hundred disputed stoppages, and the total" {
  set_time_limit(120s)
  var voyage = with_stoppages([]).voyage()
  for number in 0..100 {
    from = at("01 14:00") + 30 * number
    voyage.log.spells.push(Spell {
      cause: stopped("Trucks", counted, excused),
      from: Time { minute: from },
      to: Time { minute: from + 15 },
    })
  }

  var tester = Driver(voyage), seen = List<Text>()
  expect_bills(edit tester, "48,000.00", "23,000.00")
  for _ in 0..100 {
    for line in lines_after(edit tester, down) {
      if line.starts_with("Trucks") { seen.push_unique(line) }
    }
  }

  expect seen.size == 100 and seen.all(line => line.ends_with(" USD 250.00 USD 250.00"))
  lines = lines_after(edit tester, home + end)
  expect lines.has("Trucks, Wed 03 Mar 15:30 USD 250.00 USD 250.00")
  expect lines.has("Owner's bill less charterer's USD 25,000.00")
}

import random { Rng }
import ./driver { Driver, clear, down, end, escape, home, spell_keys, words_on }
import ./helpers { first_to_fifth, march, spell, stopped }
import ./model { minute_of }
import ./model_words {
  length_words, mark_words, name_words, stoppage_words, time_words, view_words,
}
import ./port_log { Milestone }
import ./port_time { Time }
import ./random_voyages { misdated_voyage, random_stoppage, random_voyage }
import ./stoppage { View }
import ./voyage { Voyage }

test "a new log is typed in from the top, with short dates after the first" {
  expect Driver.with_times(first_to_fifth).voyage().log == PortLog {
    notice: march("01 08:00"),
    berthed: march("01 09:00"),
    loading_began: march("01 10:00"),
    loading_ended: march("05 12:00"),
  }
}

// Types over the selected row, and leaves its form open.
fn expect_refused(edit tester: Driver, typed: Str, read_as: Str) {
  before = copy tester.voyage()
  screen = tester.press("\r{clear}{typed}\r")
  expect tester.app.form is some(form) and form.inputs[0].text == typed
  expect screen.contains(read_as) and screen.contains("whole date")
  expect tester.voyage() == before
}

test "a long wait at anchor needs its whole date, and is then billed" {
  var tester = Driver.with_times(["2027-03-01 09:00"])
  expect_refused(edit tester, "24 08:00", read_as: "2027-02-24")
  expect tester.voyage().log.berthed is none

  _ = tester.press("{clear}2027-03-24 08:00\r\r1000\r\r2 12:00\r")
  lines = words_on(tester.press("2{down.repeat(6)}\r{clear}20,000\r4"))
  expect lines.has("Time counted 32d 3h 32d 3h") and lines.has("Time over 29d 3h 29d 3h")
  expect lines.has("Demurrage USD 582,500.00 USD 582,500.00")
}

test "a berthing even a day before the notice needs its whole date" {
  (typed, read_as) = each(("20 08:00", "2027-03-20"), ("24 23:00", "2027-03-24"))
  var tester = Driver.with_times(["2027-03-25 09:00"])
  expect_refused(edit tester, typed, read_as)
  _ = tester.press("{clear}2027-03-24 23:00\r")
  expect tester.voyage().log.berthed == march("24 23:00")
}

test "a day alone reaches 15 days ahead, even into the next year" {
  var tester = Driver.with_times(["2027-12-28 09:00"])
  expect_refused(edit tester, "13 08:00", read_as: "2027-12-13")
  _ = tester.press("{clear}12 08:00\r")
  expect tester.voyage().log.berthed == Time.read("2028-01-12 08:00")
}

test "a day 15 ahead needs its whole date if February's is nearer" {
  var tester = Driver.with_times(["2027-03-01 09:00"])
  expect_refused(edit tester, "16 08:00", read_as: "2027-02-16")
  _ = tester.press("{clear}15 08:00\r")
  expect tester.voyage().log.berthed == march("15 08:00")
}

test "24:00 is judged by the date that it's logged on" {
  var tester = Driver.with_times(["2027-03-25 09:00"])
  expect_refused(edit tester, "23 24:00", read_as: "2027-03-24 00:00")
  _ = tester.press("{clear}24 24:00\r")
  expect tester.voyage().log.berthed == march("25 00:00")
}

test "a berthing earlier on the day of the notice needs no date" {
  tester = Driver.with_times(["2027-03-04 14:00", each("4 06:00", "0600")])
  expect tester.voyage().log.berthed == march("04 06:00")
}

test "a long loading needs its whole date" {
  var tester = Driver.with_times(["2027-02-20 09:00", "2 08:00", "1000"])
  expect tester.voyage().log.loading_began == march("02 10:00")
  expect_refused(edit tester, "21 12:00", read_as: "2027-02-21")
}

test "a row that has a time isn't moved back from it by a day alone" {
  var tester = Driver.with_times(["2027-03-24 08:00", "0800", "1000", "2027-04-02 12:00"])
  expect_refused(edit tester, "1 12:00", read_as: "2027-04-01")
  _ = tester.press("{clear}3 12:00\r")
  expect tester.voyage().log.loading_ended == Time.read("2027-04-03 12:00")
}

test "a spell's day may be before the end of loading that it's read from" {
  var tester = Driver.with_times(["2027-03-04 14:00", "4 15:00", "1600", "9 17:20"])
  _ = tester.press("r5 22:15\r6 01:40\r\r")
  expect tester.voyage().log.spells == [spell(:rain, "05 22:15", "06 01:40")]
}

test "one key begins each kind of spell, and spells are listed in order" {
  var tester = Driver.with_times(first_to_fifth)
  _ = tester.press(
    "r3 22:00\r4 02:00\r\rh2 00:00\r24:00\r\rw0800\r1600\r\rc3\r09:00\r10:00\rWire\r"
  )
  expect tester.voyage().log.spells == [
    spell(:holiday, "02 00:00", "03 00:00"),
    spell(:worked, "02 08:00", "02 16:00"),
    Spell { ..spell(:breakdown(3), "02 09:00", "02 10:00"), remark: "Wire" },
    spell(:rain, "03 22:00", "04 02:00"),
  ]
}

test "a spell that can't have happened is refused" {
  (keys, reason) = each(
    ("r22:00\r02:00\r\r", "To has to be after From"),
    ("r22:00\r22:00\r\r", "To has to be after From"),
    ("rsoon\r02:00\r\r", "From needs a time"),
    ("c5\r01:00\r02:00\r\r", "only 4 cranes"),
  )

  var tester = Driver.with_times(first_to_fifth)
  expect tester.press(keys).contains(reason)
  _ = tester.press(escape)
  expect tester.voyage() == Driver.with_times(first_to_fifth).voyage()
}

test "s adds a stoppage with short times, whose views start at 0% and no" {
  var tester = Driver.with_times(first_to_fifth)
  _ = tester.press("s")
  _ = tester.press(" Shifting \r3 22:00\r2300\r\r\r\r\r\r\r")
  view = View { counts: 0, still_applies: false }
  expect tester.voyage().log.spells
    == [spell(stopped("Shifting", view, view), "03 22:00", "03 23:00")]
}

test "a stoppage that is refused says why, stays open as typed, and changes nothing" {
  (input, typed, reason) = each(
    (0, "   ", "Name can't be blank"),
    (0, "\u{a0}", "Name can't be blank"),
    (2, "10:00", "To has to be after From"),
    (5, "101", "Owner's share needs a whole percentage from 0 to 100"),
    (7, "12.5", "Charterer's share needs a whole percentage from 0 to 100"),
    (7, "", "Charterer's share needs a whole percentage from 0 to 100"),
    (6, "maybe", "Owner's “still applies on demurrage” needs yes or no"),
  )

  var texts: List<Text> = [
    "Strike", "2 10:00", "12:00", "cl. 14", "Dockers", "100", "N", "0%", "Yes",
  ]
  texts[input] = typed
  var tester = Driver.with_times(first_to_fifth)
  expect tester.press("s" + texts.map(text => "{clear}{text}\r").join("")).contains(reason)
  expect tester.app.form is some(form) and form.inputs.map(filled => filled.text) == texts
  expect tester.voyage() == Driver.with_times(first_to_fifth).voyage()
}

test "a stoppage's form opens with all that it holds" (seed: u32) {
  var rng = random.new(seed), tester = Driver.with_times(first_to_fifth)
  entry = Spell {
    ..spell(:stoppage(random_stoppage(edit rng)), "02 10:00", "04 12:00"),
    remark: "Tugs",
  }

  _ = tester.press("s{spell_keys(entry)}{"\r".repeat(10)}")
  expect tester.app.form is none and tester.voyage().log.spells == [entry]
}

test "a To whose day is taken for last month's says so" {
  var tester = Driver.with_times(first_to_fifth)
  expect tester.press("c1\r3 08:00\r20 10:00\r\r").contains("2027-02-20 10:00")
}

test "editing a spell moves it to its new place, and the cursor follows" {
  var tester = Driver()
  _ = tester.press("1{end}\r{clear}23 20:00\r{clear}21:00\r\r")
  expect tester.voyage().log.spells.size == 10 and tester.app.log_row == 4
  expect tester.voyage().log.spells[0]
    == Spell { ..spell(:rain, "23 20:00", "23 21:00"), remark: "Hatches closed" }
}

test "a spell that keeps its start is changed in its place" {
  var tester = Driver()
  _ = tester.press("1{down.repeat(5)}\r\r{clear}15:00\r\r")
  var expected = Voyage.example()
  expected.log.spells[1].to = march("25 15:00")
  expect tester.voyage() == expected
}

test "accepting a row's form as it opens changes nothing" {
  row = each(0..14)
  var tester = Driver()
  _ = tester.press("1{down.repeat(row)}\r")
  while tester.app.form is not none { _ = tester.press("\r") }
  expect tester.press("u").contains("nothing to undo")
}

test "d deletes a row, and u brings it back" {
  var tester = Driver()
  _ = tester.press("1{end}d")
  expect tester.voyage().log.spells == Voyage.example().log.spells[..9]
  expect tester.press("d".repeat(10)).contains("needs a time for “Loading ended”")
  _ = tester.press("u".repeat(11))
  expect tester.voyage() == Voyage.example()
}

test "a spell outside the stay is pointed out" {
  var tester = Driver.with_times(first_to_fifth)
  expect not tester.press("r5 11:00\r13:00\r\r").contains("outside the stay")
  expect tester.press("r5 12:00\r13:00\r\r").contains("outside the stay")
}

fn model_rows(voyage: Voyage) -> List<Text> {
  log = voyage.log
  var rows: List<Text> = [
    "Event From To Remark",
    "Notice given {time_words(log.notice?.minute)}",
    "Ship berthed {time_words(log.berthed?.minute)}",
    "Loading began {time_words(log.loading_began?.minute)}",
    "Loading ended {time_words(log.loading_ended?.minute)}",
  ]

  for entry in log.spells {
    is_disputed = entry.cause is :stoppage(stoppage) and stoppage.owner != stoppage.charterer
    title = name_words(entry.cause) + if is_disputed { " ≠" } else { "" }
    times = "{time_words(entry.from.minute)} {time_words(entry.to.minute, has_year: false)}"
    rows.push("{title} {times} {mark_words(voyage, entry) else entry.remark}")
  }

  rows
}

test "the log shows each entry, and marks just the spells that lie outside the stay or overrun it" (
  seed: u32,
) {
  set_time_limit(120s)
  voyage = misdated_voyage(seed)
  rows = model_rows(voyage)
  var tester = Driver.large(voyage, :log)
  lines = words_on(tester.press(end))
  expect lines[1..=rows.size] == rows
  if voyage.log.spells.last() is some(last) {
    expect lines.has("Lasts {length_words(last.to.minute - last.from.minute)}. {last.remark}")
  }
}

test "the row under the cursor stays in sight, with both views if it's a stoppage" (seed: u32) {
  set_time_limit(120s)
  voyage = random_voyage(seed)
  var tester = Driver(voyage)
  _ = tester.press("1{down.repeat(3)}")
  for entry in voyage.log.spells {
    lines = words_on(tester.press(down))
    expect lines.any(
      line => line.contains(
        "{time_words(entry.from.minute)} {time_words(entry.to.minute, has_year: false)}"
      )
    )
    :stoppage(stoppage) = entry.cause else continue
    expect lines[18..21] == [
      stoppage_words(stoppage),
      "Owner {view_words(stoppage.owner)}",
      "Charterer {view_words(stoppage.charterer)}",
    ]
  }
}

test "a long name or remark hides neither the mark of a dispute nor the views" {
  var tester = Driver.with_times(first_to_fifth)
  cause = stopped("Shore breakdown ".repeat(9), View {}, View { still_applies: true })
  entry = Spell { ..spell(cause, "02 10:00", "02 12:00"), remark: "Belt torn. ".repeat(50) }
  lines = words_on(tester.press("s{spell_keys(entry)}"))
  expect lines[6].contains("… ≠ Tue 02 Mar 2027 10:00")
  expect lines.has("Charterer 0% counts, still applies on demurrage")
}

test "an impossible log says what is wrong with it" {
  var early = Voyage.example(), small = Voyage.example()
  early.log.loading_began = march("24 15:59")
  small.terms.cranes = 2
  (voyage, reason) = each(
    (early, "“Loading began” can't be before “Ship berthed”."),
    (small, "The log has crane 3, but the terms give the ship fewer cranes."),
  )

  var tester = Driver(voyage)
  expect tester.press(each("1", "3", "4")).contains(reason) and not tester.screen().contains("Gap")
}

test "a strike's views are shown while the ship still loads, and while the log is out of order" {
  strike: List<Text> = [
    "Strike cl. 12",
    "Owner 100% counts, doesn't apply on demurrage",
    "Charterer 0% counts, doesn't apply on demurrage",
    "Lasts 4h. Pickets",
  ]

  var tester = Driver.with_times(["2027-03-01 08:00", "1200", "1400"])
  var lines = words_on(tester.press("sStrike\r2 08:00\r1200\rcl. 12\rPickets\r{clear}100\r\r\r\r"))
  expect lines[17..22] == ["The log needs a time for “Loading ended”."] + strike

  _ = tester.press("{home}{down.repeat(3)}\r6 08:00\r{home}{down.repeat(2)}\r{clear}1000\r")
  lines = words_on(tester.press(end))
  expect lines[17..22] == ["“Loading began” can't be before “Ship berthed”."] + strike
}

// Spoils the log in one of the ways that stop the clocks, and returns what's then wrong with it.
fn spoil(edit rng: Rng, edit voyage: Voyage) -> Text {
  too_late = Time { minute: minute_of(voyage.log.loading_ended) + 1 }
  match rng.below(7) {
    0 => {
      voyage.log.berthed = too_late
      "“Loading began” can't be before “Ship berthed”."
    }
    1 => {
      voyage.log.loading_began = too_late
      "“Loading ended” can't be before “Loading began”."
    }
    2 => {
      voyage.log.notice = too_late
      "“Loading ended” can't be before “Notice given”."
    }
    3 => {
      voyage.terms.cranes = 9
      voyage.log.spells.insert(0, spell(:breakdown(10), "02 08:00", "02 09:00"))
      "The log has crane 10, but the terms give the ship fewer cranes."
    }
    else => {
      milestone = Milestone.all[rng.below(4)]
      voyage.log.set_time(milestone, none)
      "The log needs a time for “{milestone.title}”."
    }
  }
}

test "whatever is wrong with the log, that and all about the spell under the cursor are shown" (
  seed: u32,
) {
  set_time_limit(120s)
  var voyage = random_voyage(seed), rng = random.new(seed)
  problem = spoil(edit rng, edit voyage)
  var tester = Driver(voyage)
  expect words_on(tester.press(down.repeat(3)))[21] == problem
  for entry in voyage.log.spells {
    var expected: List<Text> = [problem]
    if entry.cause is :stoppage(stoppage) {
      expected.append([
        stoppage_words(stoppage),
        "Owner {view_words(stoppage.owner)}",
        "Charterer {view_words(stoppage.charterer)}",
      ])
    }

    expected.push(
      "Lasts {length_words(entry.to.minute - entry.from.minute)}. {entry.remark}".trim()
    )
    lines = words_on(tester.press(down))
    expect lines[22 - expected.size..22] == expected
    expect not lines.any(line => line.contains(" the stay"))
  }
}

test "no remark is long enough to hide what's wrong with the log, or the views" {
  var voyage = Driver.with_times(["2027-03-01 08:00"]).voyage()
  remark = "Belt torn. ".repeat(each(50, 120, 500))
  voyage.log.spells.push(Spell { ..spell(stopped("Conveyor"), "02 10:00", "02 12:00"), remark })
  var tester = Driver(voyage)
  expect tester.press(end).contains(each("needs a time for “Ship berthed”", "Charterer  0% counts"))
}

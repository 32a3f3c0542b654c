import random { Rng }
import ./driver { Driver, clear, down, end, home, spell_keys, words_on }
import ./helpers { first_to_fifth, march, spell, stopped }
import ./model { minute_of }
import ./model_words {
  length_words, mark_words, name_words, stoppage_words, time_words, view_words,
}
import ./port_log { Milestone }
import ./port_time { Time }
import ./random_voyages { misdated_voyage, random_voyage }
import ./stoppage { View }
import ./voyage { Voyage }

test "d deletes a row, and u brings it back" {
  var tester = Driver()
  _ = tester.press("1{end}d")
  expect tester.voyage().log.spells == Voyage.example().log.spells[..9]
  expect tester.press("d".repeat(10)).contains("needs a time for “Loading ended”")
  _ = tester.press("u".repeat(11))
  expect tester.voyage() == Voyage.example()
}

test "a spell outside the stay is pointed out" {
  var tester = Driver.with_times(first_to_fifth)
  expect not tester.press("r5 11:00\r13:00\r\r").contains("outside the stay")
  expect tester.press("r5 12:00\r13:00\r\r").contains("outside the stay")
}

fn model_rows(voyage: Voyage) -> List<Text> {
  log = voyage.log
  var rows: List<Text> = [
    "Event From To Remark",
    "Notice given {time_words(log.notice?.minute)}",
    "Ship berthed {time_words(log.berthed?.minute)}",
    "Loading began {time_words(log.loading_began?.minute)}",
    "Loading ended {time_words(log.loading_ended?.minute)}",
  ]

  for entry in log.spells {
    is_disputed = entry.cause is :stoppage(stoppage) and stoppage.owner != stoppage.charterer
    title = name_words(entry.cause) + if is_disputed { " ≠" } else { "" }
    times = "{time_words(entry.from.minute)} {time_words(entry.to.minute, has_year: false)}"
    rows.push("{title} {times} {mark_words(voyage, entry) else entry.remark}")
  }

  rows
}

test "the log shows each entry, and marks just the spells that lie outside the stay or overrun it" (
  seed: u32,
) {
  set_time_limit(120s)
  voyage = misdated_voyage(seed)
  rows = model_rows(voyage)
  var tester = Driver.large(voyage, :log)
  lines = words_on(tester.press(end))
  expect lines[1..=rows.size] == rows
  if voyage.log.spells.last() is some(last) {
    expect lines.has("Lasts {length_words(last.to.minute - last.from.minute)}. {last.remark}")
  }
}

test "the row under the cursor stays in sight, with both views if it's a stoppage" (seed: u32) {
  set_time_limit(120s)
  voyage = random_voyage(seed)
  var tester = Driver(voyage)
  _ = tester.press("1{down.repeat(3)}")
  for entry in voyage.log.spells {
    lines = words_on(tester.press(down))
    expect lines.any(
      line => line.contains(
        "{time_words(entry.from.minute)} {time_words(entry.to.minute, has_year: false)}"
      )
    )
    :stoppage(stoppage) = entry.cause else continue
    expect lines[18..21] == [
      stoppage_words(stoppage),
      "Owner {view_words(stoppage.owner)}",
      "Charterer {view_words(stoppage.charterer)}",
    ]
  }
}

test "a long name or remark hides neither the mark of a dispute nor the views" {
  var tester = Driver.with_times(first_to_fifth)
  cause = stopped("Shore breakdown ".repeat(9), View {}, View { still_applies: true })
  entry = Spell { ..spell(cause, "02 10:00", "02 12:00"), remark: "Belt torn. ".repeat(50) }
  lines = words_on(tester.press("s{spell_keys(entry)}"))
  expect lines[6].contains("… ≠ Tue 02 Mar 2027 10:00")
  expect lines.has("Charterer 0% counts, still applies on demurrage")
}

test "an impossible log says what is wrong with it" {
  var early = Voyage.example(), small = Voyage.example()
  early.log.loading_began = march("24 15:59")
  small.terms.cranes = 2
  (voyage, reason) = each(
    (early, "“Loading began” can't be before “Ship berthed”."),
    (small, "The log has crane 3, but the terms give the ship fewer cranes."),
  )

  var tester = Driver(voyage)
  expect tester.press(each("1", "3", "4")).contains(reason) and not tester.screen().contains("Gap")
}

test "a strike's views are shown while the ship still loads, and while the log is out of order" {
  strike: List<Text> = [
    "Strike cl. 12",
    "Owner 100% counts, doesn't apply on demurrage",
    "Charterer 0% counts, doesn't apply on demurrage",
    "Lasts 4h. Pickets",
  ]

  var tester = Driver.with_times(["2027-03-01 08:00", "1200", "1400"])
  var lines = words_on(tester.press("sStrike\r2 08:00\r1200\rcl. 12\rPickets\r{clear}100\r\r\r\r"))
  expect lines[17..22] == ["The log needs a time for “Loading ended”."] + strike

  _ = tester.press("{home}{down.repeat(3)}\r6 08:00\r{home}{down.repeat(2)}\r{clear}1000\r")
  lines = words_on(tester.press(end))
  expect lines[17..22] == ["“Loading began” can't be before “Ship berthed”."] + strike
}

// Spoils the log in one of the ways that stop the clocks, and returns what's then wrong with it.
fn spoil(edit rng: Rng, edit voyage: Voyage) -> Text {
  too_late = Time { minute: minute_of(voyage.log.loading_ended) + 1 }
  match rng.below(7) {
    0 => {
      voyage.log.berthed = too_late
      "“Loading began” can't be before “Ship berthed”."
    }
    1 => {
      voyage.log.loading_began = too_late
      "“Loading ended” can't be before “Loading began”."
    }
    2 => {
      voyage.log.notice = too_late
      "“Loading ended” can't be before “Notice given”."
    }
    3 => {
      voyage.terms.cranes = 9
      voyage.log.spells.insert(0, spell(:breakdown(10), "02 08:00", "02 09:00"))
      "The log has crane 10, but the terms give the ship fewer cranes."
    }
    else => {
      milestone = Milestone.all[rng.below(4)]
      voyage.log.set_time(milestone, none)
      "The log needs a time for “{milestone.title}”."
    }
  }
}

test "whatever is wrong with the log, that and all about the spell under the cursor are shown" (
  seed: u32,
) {
  set_time_limit(120s)
  var voyage = random_voyage(seed), rng = random.new(seed)
  problem = spoil(edit rng, edit voyage)
  var tester = Driver(voyage)
  expect words_on(tester.press(down.repeat(3)))[21] == problem
  for entry in voyage.log.spells {
    var expected: List<Text> = [problem]
    if entry.cause is :stoppage(stoppage) {
      expected.append([
        stoppage_words(stoppage),
        "Owner {view_words(stoppage.owner)}",
        "Charterer {view_words(stoppage.charterer)}",
      ])
    }

    expected.push(
      "Lasts {length_words(entry.to.minute - entry.from.minute)}. {entry.remark}".trim()
    )
    lines = words_on(tester.press(down))
    expect lines[22 - expected.size..22] == expected
    expect not lines.any(line => line.contains(" the stay"))
  }
}

test "no remark is long enough to hide what's wrong with the log, or the views" {
  var voyage = Driver.with_times(["2027-03-01 08:00"]).voyage()
  remark = "Belt torn. ".repeat(each(50, 120, 500))
  voyage.log.spells.push(Spell { ..spell(stopped("Conveyor"), "02 10:00", "02 12:00"), remark })
  var tester = Driver(voyage)
  expect tester.press(end).contains(each("needs a time for “Ship berthed”", "Charterer  0% counts"))
}

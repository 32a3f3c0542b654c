import ./contract { Exception }
import ./driver { Driver, down, end, left, right, screen_after, words_on }
import ./helpers { march, spell, stopped }
import ./model { ModelClock, is_during, minute_of, model_clocks, parts_per_minute }
import ./model_words as words { squeezed }
import ./port_log { Cause, Milestone }
import ./random_voyages { random_voyage }
import ./ruling { Ground }
import ./stoppage { View }
import ./voyage { Voyage }

// The period that the clocks have reached is on the second line.
fn reached(screen: Str) -> Text { screen.lines()[1].trim().first_bytes(22) }

test "the arrows step through the periods, and stop at each end" {
  expect reached(screen_after(left)) == "Tue 23 Mar 18:30-24:00"
  expect reached(screen_after(right + down + right + left)) == "Wed 24 Mar 00:30-11:00"
  expect reached(screen_after(end + right)) == "Wed 31 Mar 01:00-11:20"
}

test "n and p go to where the clocks diverge" {
  expect reached(screen_after("n")) == "Wed 24 Mar 00:30-11:00"
  expect reached(screen_after("nnnnn")) == "Sun 28 Mar 08:00-16:00"
  expect reached(screen_after(end + "p")) == "Tue 30 Mar 19:00-22:00"
  expect screen_after(end + "n").contains("every later period alike")
  expect screen_after("p").contains("every earlier period alike")
  expect not screen_after("pn").contains("alike")
}

test "each clock cites its clause, and says what is owed so far" {
  expect screen_after(end + "p").contains(
    each(
      "5d 6h of 3d allowed",
      "Counts: Demurrage cl. 11",
      "Owed so far: USD 41,625.00",
      "3d 10h 45m of 3d allowed",
      "Counts 75%: Cranes cl. 9",
      "Cranes: still applies on demurrage",
      "Gap so far USD 33,338.54",
    )
  )
}

test "Space plays the stay to its end, and then from the start" {
  var player = Driver()
  _ = player.press(" ")
  expect reached(player.wait(play_interval)) == "Wed 24 Mar 00:00-00:30"
  for _ in 0..40 { _ = player.wait(play_interval) }
  expect reached(player.screen()) == "Wed 31 Mar 01:00-11:20" and not player.app.is_playing
  expect reached(player.press(" ")) == "Tue 23 Mar 18:30-24:00"
}

test "a step by hand pauses" {
  var player = Driver()
  _ = player.press(" " + right)
  expect reached(player.wait(10s)) == "Wed 24 Mar 00:00-00:30"
}

test "leaving the screen pauses" {
  var player = Driver()
  _ = player.press(" 1")
  _ = player.wait(2s)
  screen = player.press("3")
  expect reached(screen) == "Tue 23 Mar 18:30-24:00"
  expect screen.lines()[23].starts_with("space play")
}

test "on a screen of fewer than 21 rows, the chart gives way to the list of periods" {
  (rows, has_chart) = each((21, true), (20, false))
  var tester = Driver()
  tester.session.resize((80, rows))
  lines = words_on(tester.screen())
  expect lines.any(line => line.starts_with("In port")) == has_chart
  expect lines.has("Period Owner counts Charterer counts Disputed")
  expect lines.any(line => line.starts_with("Wed 24 Mar 00:00-00:30"))
}

test "a stay that took no time has no clocks to step through" {
  var voyage = Voyage.example()
  for milestone in Milestone.all { voyage.log.set_time(milestone, march("01 00:00")) }
  var player = Driver(voyage)
  expect player.press("np " + right).contains("took no time")
}

// The words on the screen at 80 by 24, while these stoppages overlap rain and two broken cranes.
// The parties have the same view of each, and both are on demurrage.
fn words_during(stoppages: [(Str, View)]) -> List<Text> {
  var voyage = Voyage.example()
  voyage.terms.allowance = 0
  for (name, view) in stoppages {
    _ = voyage.log.add(spell(stopped(name, view, view), "30 17:00", "30 19:00"))
  }

  var tester = Driver(voyage)
  screen = tester.press(end + left.repeat(4))
  expect reached(screen) == "Tue 30 Mar 17:00-19:00"
  expect words_on(screen).any(line => line.starts_with("Tue 30 Mar 17:00-19:00 0% "))
  words_on(screen)
}

test "a crowded headline keeps the number of cranes and the stoppage, even with a long currency" {
  var voyage = Voyage.example()
  voyage.terms.currency = "US dollars"
  for cause in [Cause.holiday, :worked, :rain, :breakdown(1), stopped("Strike")] {
    _ = voyage.log.add(spell(cause, "23 18:30", "23 20:00"))
  }

  var tester = Driver(voyage)
  expect words_on(tester.screen())[1].starts_with("Tue 23 Mar 18:30-20:00 1 crane down, Strike, ")
}

const lasting = View { still_applies: true }

test "a panel grows to say why each stoppage doesn't excuse the period" {
  lines = words_during([("Strike", lasting), ("Conveyor", lasting), ("Survey", View {})])
  expect lines[6..14] == [
    "Excused: Strike Excused: Strike",
    "Rain: not excused on demurrage Rain: not excused on demurrage",
    "Cranes: not excused on demurrage Cranes: overlaps, not excused twice",
    "Strike: still applies on demurrage Strike: still applies on demurrage",
    "Conveyor: Conveyor:",
    "overlaps, not excused twice overlaps, not excused twice",
    "Survey: not excused on demurrage Survey: not excused on demurrage",
    "",
  ]
}

test "stoppages that are too many to name are counted by their reason" {
  views = [lasting, View {}, View { counts: 100, still_applies: true }]
  lines = words_during(List.filled_by(100, i => ("Trucks"[..], views[i % 3])))
  expect lines[9..16] == [
    "Trucks: still applies on demurrage Trucks: still applies on demurrage",
    "33 stoppages: 33 stoppages:",
    "not excused on demurrage not excused on demurrage",
    "33 stoppages: never excused 33 stoppages: never excused",
    "33 stoppages: 33 stoppages:",
    "overlaps, not excused twice overlaps, not excused twice",
    "",
  ]
}

// What a clock's panel should say of each exception that happened in this minute.
fn model_notes(voyage: Voyage, party: Party, clock: ModelClock, minute: Int) -> List<Text> {
  reading = voyage.reading(party)
  now = clock.at(minute)
  if now.ground == :clause(:notice) {
    return [
      "Notice is good: {words.time_words(clock.notice_good, has_year: false)}",
      "Clock starts: {words.time_words(clock.start, has_year: false)}",
    ]
  }

  is_loading = minute >= minute_of(voyage.log.loading_began)
  is_day_off = model.is_day_off(voyage, reading, minute)
  is_worked = reading.holidays.unless_worked and is_during(voyage, :worked, minute)
  var exceptions: List<(Text, Ground, Exception, Bool)> = [
    ("Day off", :clause(:exception(:holidays)), reading.holidays.exception, is_day_off),
    ("Rain", :clause(:exception(:rain)), reading.rain, is_during(voyage, :rain, minute)),
    (
      "Cranes",
      :clause(:exception(:cranes)),
      reading.cranes.exception,
      model.broken_cranes(voyage, minute) > 0,
    ),
  ]

  for (position, stoppage) in model.stoppages_during(voyage, minute) {
    view = if party == :owner { stoppage.owner } else { stoppage.charterer }
    exception = Exception {
      counts: view.counts,
      applies_before_loading: true,
      still_applies: view.still_applies,
    }

    exceptions.push((stoppage.name, :stoppage(position), exception, true))
  }

  var notes = List<Text>()
  for (subject, ground, exception, has_happened) in exceptions {
    // The first reason that holds is given.
    reasons: List<(Bool, Text)> = [
      (ground == :clause(:exception(:holidays)) and is_worked, "worked, so not excused"),
      (not is_loading and not exception.applies_before_loading, "not excused before loading"),
      (now.is_on_demurrage and not exception.still_applies, "not excused on demurrage"),
      (exception.counts == 100, "never excused"),
      (now.ground != ground, "overlaps, not excused twice"),
      (now.is_on_demurrage, "still applies on demurrage"),
    ]

    if has_happened and reasons.first_where(reason => reason.0) is some(reason) {
      notes.push("{subject}: {reason.1}")
    }
  }

  notes
}

// A bar has 55 cells on the large screen, and a mark where the allowance ends.
fn model_bar(used: Int, allowed: Int, longest: Int) -> Text {
  if longest == 0 { return "" }
  var cells: List<Text> =
    List.filled_by(55, i => if (i + 1) * longest <= used * 55 { "█" } else { "░" })
  cells.insert(allowed * 55 / longest, "┃")
  cells.join("")
}

// The lines of one party's panel, when this minute has ended.
fn model_panel(
  voyage: Voyage,
  party: Party,
  clock: ModelClock,
  longest: Int,
  minute: Int,
) -> List<Text> {
  now = clock.at(minute)
  verdict: Text = match words.share_words(voyage, now) {
    _ if now.ground == :clause(:notice) => "Not started"
    "0%" => "Excused"
    "100%" => "Counts"
    share => "Counts {share}"
  }

  allowance = voyage.terms.allowance
  var lines: List<Text> = [
    "{words.counted_words(voyage, now.used)} of {words.length_words(allowance)} allowed",
    model_bar(now.used, allowance * parts_per_minute(voyage), longest),
    "Owed so far: {words.money_words(voyage, model.model_cents(voyage, now.used))}",
    "{verdict}: {words.ground_words(voyage, now.ground)}",
  ]

  lines.append(model_notes(voyage, party, clock, minute))
  lines
}

// The headline and the two panels, when the clocks have reached the end of a period.
fn model_clock_lines(voyage: Voyage, clocks: [ModelClock; 2], period: Period) -> List<Text> {
  [owner, charterer] = clocks
  last = period.to - 1
  gap = words.gap_words(voyage, owner.at(last).used, charterer.at(last).used)
  var lines: List<Text> = [
    "{words.period_words(period.from, period.to)} {words.facts_words(voyage, last)} Gap so far {gap}",
    "Owner Charterer",
  ]

  longest = max(voyage.terms.allowance * parts_per_minute(voyage), max(owner.used, charterer.used))
  owner_panel = model_panel(voyage, :owner, owner, longest, last)
  charterer_panel = model_panel(voyage, :charterer, charterer, longest, last)
  for i in 0..max(7, max(owner_panel.size, charterer_panel.size)) {
    lines.push("{owner_panel.get(i) else ""} {charterer_panel.get(i) else ""}")
  }

  lines.map(squeezed)
}

fn model_list_row(voyage: Voyage, clocks: [ModelClock; 2], period: Period) -> Text {
  var row = words.period_words(period.from, period.to)
  for clock in clocks {
    minute = clock.at(period.from)
    row.add(" {words.share_words(voyage, minute)} {words.ground_words(voyage, minute.ground)}")
  }

  squeezed("{row} {words.disputed_words(voyage, model.disputed(clocks, period.from, period.to))}")
}

test "at every step, both clocks and the list of periods match the model" (seed: u32) {
  set_time_limit(120s)
  voyage = random_voyage(seed)
  clocks = model_clocks(voyage)
  periods = statement.for_voyage(voyage).periods
  rows = periods.map(period => model_list_row(voyage, clocks, period))
  var tester = Driver.large(voyage, :clocks)
  for period in periods {
    lines = words_on(tester.screen())
    top = model_clock_lines(voyage, clocks, period)
    expect lines[1..=top.size] == top
    expect lines[top.size + 7] == "Period Owner counts Charterer counts Disputed"
    expect lines[top.size + 8..].first_items(rows.size) == rows
    _ = tester.press(right)
  }
}

test "n and p stop at every disputed period, whichever party counts more" (seed: u32) {
  set_time_limit(120s)
  voyage = random_voyage(seed)
  clocks = model_clocks(voyage)
  periods = statement.for_voyage(voyage).periods
  titles = periods.map(period => words.period_words(period.from, period.to))
  var stops = List<Size>()
  for i, period in periods {
    if model.disputed(clocks, period.from, period.to) != 0 { stops.push(i) }
  }

  if periods.is_empty() { return }
  var tester = Driver(voyage)
  for stop in stops {
    if stop > 0 { expect reached(tester.press("n")) == titles[stop] }
  }

  expect tester.press("n").contains("every later period alike")
  _ = tester.press(end)
  for stop in reverse stops {
    if stop < periods.size - 1 { expect reached(tester.press("p")) == titles[stop] }
  }

  expect tester.press("p").contains("every earlier period alike")
}

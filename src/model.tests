// Checks whole statements against a slow model, which works from SPEC.md's and README.md's words a
// minute at a time, and calls none of the program's rules.
import random { Rng }
import ./clocks { Entry }
import ./contract {
  Clause, CraneTerms, Exception, HolidayTerms, Money, NoticeTerms, OfficeHours, Party, Reading,
  Terms, Weekend,
}
import ./helpers { at, stopped }
import ./port_log { Cause, PortLog, Spell }
import ./port_time { Time }
import ./ruling { Ground, Phase, whole_minute }
import ./statement { Dispute, Statement }
import ./stoppage { Stoppage, View }
import ./voyage { Voyage }

// Times fall on a coarse grid, so that events often overlap and tie.
const step = 233

fn random_exception(edit rng: Rng) -> Exception {
  Exception {
    counts: [0, 0, 33, 50, 50, 100][rng.below(6)],
    applies_before_loading: toss(edit rng),
    still_applies: toss(edit rng),
  }
}

fn random_reading(edit rng: Rng) -> Reading {
  opens = rng.below(12) * 60
  office_hours = OfficeHours { opens, closes: opens + 60 + rng.below(13) * 60 }
  Reading {
    notice: NoticeTerms {
      needs_berth: toss(edit rng),
      office_hours: if toss(edit rng) { office_hours } else { none },
      turn_time: rng.below(13) * 60,
      starts_with_loading: toss(edit rng),
    },
    holidays: HolidayTerms {
      exception: random_exception(edit rng),
      weekend: Weekend.all[rng.below(Weekend.all.size)],
      unless_worked: toss(edit rng),
    },
    rain: random_exception(edit rng),
    cranes: CraneTerms { exception: random_exception(edit rng), is_pro_rata: toss(edit rng) },
  }
}

fn random_view(edit rng: Rng) -> View {
  View { counts: [0, 0, 33, 50, 50, 100][rng.below(6)], still_applies: toss(edit rng) }
}

// There are few names, so that stoppages often share one.
pub fn random_stoppage(edit rng: Rng) -> Stoppage {
  owner = random_view(edit rng)
  Stoppage {
    name: ["Shifting", "Strike", "Survey"][rng.below(3)],
    clause: ["", "cl. 12", "cl. 14(b)"][rng.below(3)],
    owner,
    charterer: if rng.below(4) == 0 { owner } else { random_view(edit rng) },
  }
}

fn toss(edit rng: Rng) -> Bool { rng.below(2) == 0 }

// The values are drawn evenly, since generated ones lean toward quiet stays with no overlaps.
pub fn random_voyage(seed: u32) -> Voyage {
  var rng = random.new(seed)
  first_day = at("01 00:00") + rng.below(7) * 1440
  notice = first_day + rng.below(5) * step
  berthed = first_day + rng.below(8) * step
  began = berthed + rng.below(4) * step
  cranes = 1 + rng.below(10)

  var spells = List<Spell>()
  for number in 0..rng.below(14) {
    crane = 1 + rng.below(cranes)
    causes: [Cause; 5] = [:rain, :holiday, :worked, :breakdown(crane), :breakdown(crane)]
    from = first_day + (rng.below(24) - 2) * step
    to = from + (1 + rng.below(8)) * step
    spells.push(Spell {
      cause: causes[rng.below(5)],
      from: Time { minute: from },
      to: Time { minute: to },
      remark: "Entry {number}",
    })
  }

  for number in 0..rng.below(6) {
    from = first_day + (rng.below(20) - 2) * step
    spells.insert(rng.below(spells.size + 1), Spell {
      cause: :stoppage(random_stoppage(edit rng)),
      from: Time { minute: from },
      to: Time { minute: from + (1 + rng.below(8)) * step },
      remark: "Stoppage {number}",
    })
  }

  Voyage {
    terms: Terms {
      ..Voyage.example().terms,
      currency: "EUR",
      cranes,
      allowance: rng.below(12) * step,
      daily_rate: Money.units(rng.below(5_000_000)),
    },
    owner: random_reading(edit rng),
    charterer: random_reading(edit rng),
    log: PortLog {
      notice: Time { minute: notice },
      berthed: Time { minute: berthed },
      loading_began: Time { minute: began },
      loading_ended: Time { minute: max(began, notice) + rng.below(20) * step },
      spells,
    },
  }
}

// A random voyage with a few more spells of any kind. Their ends are at the stay's, or a day, a
// month or a year from them, give or take a minute.
pub fn misdated_voyage(seed: u32) -> Voyage {
  var voyage = random_voyage(seed), rng = random.new(seed)
  for number in 0..1 + rng.below(4) {
    [one, other] = [time_around(edit rng, voyage), time_around(edit rng, voyage)]
    if one == other { continue }
    causes: [Cause; 5] = [
      :rain,
      :holiday,
      :worked,
      :breakdown(voyage.terms.cranes),
      :stoppage(random_stoppage(edit rng)),
    ]
    voyage.log.spells.insert(rng.below(voyage.log.spells.size + 1), Spell {
      cause: causes[rng.below(5)],
      from: Time { minute: min(one, other) },
      to: Time { minute: max(one, other) },
      remark: "Misdated {number}",
    })
  }

  voyage
}

fn time_around(edit rng: Rng, voyage: Voyage) -> Int {
  distance = [0, 1, 1, 1, 28, 366][rng.below(6)] * 1440 + rng.below(3) - 1
  if toss(edit rng) {
    beginning_of(voyage) - distance
  } else {
    minute_of(voyage.log.loading_ended) + distance
  }
}

pub fn beginning_of(voyage: Voyage) -> Int {
  min(minute_of(voyage.log.notice), minute_of(voyage.log.berthed))
}

pub fn minute_of(time: Time?) -> Int { time?.minute else panic("the log is complete") }

pub fn is_during(voyage: Voyage, cause: Cause, minute: Int) -> Bool {
  voyage.log.spells.any(s => s.cause == cause and s.from.minute <= minute < s.to.minute)
}

// Each stoppage that is going on, with its position in the log.
pub fn stoppages_during(voyage: Voyage, minute: Int) -> List<(Size, Stoppage)> {
  var found = List<(Size, Stoppage)>()
  for position, spell in voyage.log.spells {
    if spell.cause is :stoppage(stoppage) and spell.from.minute <= minute < spell.to.minute {
      found.push((position, stoppage))
    }
  }

  found
}

pub fn is_day_off(voyage: Voyage, reading: Reading, minute: Int) -> Bool {
  day = (minute - first_monday) / 1440 % 7
  is_during(voyage, :holiday, minute) or match reading.holidays.weekend {
    :no_days => false
    :sunday => day == 6
    :saturday_and_sunday => day >= 5
    :friday => day == 4
    :friday_and_saturday => day == 4 or day == 5
  }
}

const first_monday = 4 * 1440

fn accepts_notice(voyage: Voyage, reading: Reading, minute: Int) -> Bool {
  if minute < minute_of(voyage.log.notice) { return false }
  if reading.notice.needs_berth and minute < minute_of(voyage.log.berthed) { return false }
  OfficeHours { opens, closes } = reading.notice.office_hours else return true
  opens <= minute % 1440 < closes and not is_day_off(voyage, reading, minute)
}

// One minute on one clock. `share` and `used` are in parts, of which a whole minute has 100 for
// each crane. `used` is what the clock shows when the minute ends.
pub data ModelMinute { ground: Ground, share: Int, used: Int, is_on_demurrage: Bool }

pub data ModelClock {
  beginning: Int,
  minutes: List<ModelMinute> = [],
  notice_good: Int? = none,
  start: Int? = none,
  runs_out: Int? = none,
  used: Int = 0,
}

pub fn ModelClock.at(self, minute: Int) -> ModelMinute { @minutes[minute - @beginning] }

pub fn parts_per_minute(voyage: Voyage) -> Int { 100 * voyage.terms.cranes }

pub fn broken_cranes(voyage: Voyage, minute: Int) -> Int {
  var broken = 0
  for crane in 1..=voyage.terms.cranes {
    if is_during(voyage, :breakdown(crane), minute) { broken += 1 }
  }

  broken
}

// Returns the ground and share of a minute in which the clock is running.
fn model_ruling(voyage: Voyage, party: Party, minute: Int, has_run_out: Bool) -> (Ground, Int) {
  reading = if party == :owner { voyage.owner } else { voyage.charterer }
  cranes = voyage.terms.cranes
  is_loading = minute >= minute_of(voyage.log.loading_began)
  var broken = broken_cranes(voyage, minute)
  if broken > 0 and not reading.cranes.is_pro_rata { broken = cranes }
  is_rest = is_day_off(voyage, reading, minute)
    and not (reading.holidays.unless_worked and is_during(voyage, :worked, minute))

  // Each exception, with the number of cranes that it idles.
  candidates: [(Clause, Exception, Int); 3] = [
    (:exception(:holidays), reading.holidays.exception, if is_rest { cranes } else { 0 }),
    (:exception(:rain), reading.rain, if is_during(voyage, :rain, minute) { cranes } else { 0 }),
    (:exception(:cranes), reading.cranes.exception, broken),
  ]

  var best: (Ground, Int) =
    (:clause(if has_run_out { :demurrage } else { :allowance }), 100 * cranes)
  for (clause, exception, idle) in candidates {
    if has_run_out and not exception.still_applies { continue }
    if not is_loading and not exception.applies_before_loading { continue }
    share = 100 * (cranes - idle) + exception.counts * idle
    if share < best.1 { best = (:clause(clause), share) }
  }

  for (position, stoppage) in stoppages_during(voyage, minute) {
    view = if party == :owner { stoppage.owner } else { stoppage.charterer }
    if has_run_out and not view.still_applies { continue }
    if view.counts * cranes < best.1 { best = (:stoppage(position), view.counts * cranes) }
  }

  best
}

pub fn model_clock(voyage: Voyage, party: Party) -> ModelClock {
  reading = if party == :owner { voyage.owner } else { voyage.charterer }
  log = voyage.log
  allowed = voyage.terms.allowance * parts_per_minute(voyage)
  var clock = ModelClock { beginning: min(minute_of(log.notice), minute_of(log.berthed)) }
  for minute in clock.beginning..minute_of(log.loading_ended) {
    if clock.notice_good is none and accepts_notice(voyage, reading, minute) {
      clock.notice_good = minute
    }

    has_waited = clock.notice_good is some(good) and minute - good >= reading.notice.turn_time
    is_loading = minute >= minute_of(log.loading_began)
    if not has_waited and not (is_loading and reading.notice.starts_with_loading) {
      clock.minutes.push(ModelMinute {
        ground: :clause(:notice),
        share: 0,
        used: 0,
        is_on_demurrage: false,
      })

      continue
    }

    if clock.start is none { clock.start = minute }
    is_on_demurrage = clock.used >= allowed
    if clock.runs_out is none and is_on_demurrage { clock.runs_out = minute }
    (ground, share) = model_ruling(voyage, party, minute, is_on_demurrage)
    clock.used += share
    clock.minutes.push(ModelMinute { ground, share, used: clock.used, is_on_demurrage })
    if clock.runs_out is none and clock.used >= allowed { clock.runs_out = minute + 1 }
  }

  clock
}

// The owner's clock, and then the charterer's.
pub fn model_clocks(voyage: Voyage) -> [ModelClock; 2] {
  [model_clock(voyage, :owner), model_clock(voyage, :charterer)]
}

// How much more the owner counts between two times.
pub fn disputed(clocks: [ModelClock; 2], from: Int, to: Int) -> Int {
  var total = 0
  for minute in from..to {
    total += clocks[0].at(minute).share - clocks[1].at(minute).share
  }

  total
}

pub fn model_over(voyage: Voyage, used: Int) -> Int {
  max(used - voyage.terms.allowance * parts_per_minute(voyage), 0)
}

pub fn model_cents(voyage: Voyage, used: Int) -> Int {
  day = 1440 * parts_per_minute(voyage)
  Int((i128(model_over(voyage, used)) * voyage.terms.daily_rate.units + day / 2) / day)
}

fn owners_bill(voyage: Voyage) -> Int { model_cents(voyage, model_clock(voyage, :owner).used) }

// Each clause and each disputed stoppage, with its price in cents alone and in turn.
pub fn model_prices(voyage: Voyage) -> List<(Ground, Int, Int)> {
  Voyage { owner, charterer, .. } = voyage
  alone = [
    Reading { ..owner, notice: charterer.notice },
    Reading { ..owner, holidays: charterer.holidays },
    Reading { ..owner, rain: charterer.rain },
    Reading { ..owner, cranes: charterer.cranes },
  ].map(reading => owners_bill(Voyage { ..voyage, owner: reading }))
  in_turn = [
    owner,
    Reading { ..owner, notice: charterer.notice },
    Reading { ..charterer, rain: owner.rain, cranes: owner.cranes },
    Reading { ..charterer, cranes: owner.cranes },
    charterer,
  ].map(reading => owners_bill(Voyage { ..voyage, owner: reading }))

  clauses: [Clause; 4] = [:notice, :exception(:holidays), :exception(:rain), :exception(:cranes)]
  var prices: List<(Ground, Int, Int)> = List.filled_by(
    4,
    i => (Ground.clause(clauses[i]), in_turn[0] - alone[i], in_turn[i] - in_turn[i + 1]),
  )

  var so_far = Voyage { ..voyage, owner: charterer }
  for position, spell in voyage.log.spells {
    if spell.cause is :stoppage(stoppage) and stoppage.owner != stoppage.charterer {
      before = owners_bill(so_far)
      so_far = with_conceded(so_far, position)
      prices.push(
        (
          :stoppage(position),
          in_turn[0] - owners_bill(with_conceded(voyage, position)),
          before - owners_bill(so_far),
        )
      )
    }
  }

  prices
}

// Gives the owner the charterer's view of one entry, as an analyst would by editing it.
fn with_conceded(take voyage: Voyage, position: Size) -> Voyage {
  if edit voyage.log.spells[position].cause is :stoppage(stoppage) {
    stoppage.owner = stoppage.charterer
  }

  voyage
}

// Converts the program's counted time to the model's parts, which has to leave nothing over.
fn in_parts(voyage: Voyage, counted: Int) -> Int {
  expect counted * parts_per_minute(voyage) % whole_minute == 0
  counted * parts_per_minute(voyage) / whole_minute
}

test "every minute, both accounts and the gap match the model" (seed: u32) {
  set_time_limit(120s)
  voyage = random_voyage(seed)
  actual = statement.for_voyage(voyage)
  clocks = model_clocks(voyage)
  for i, party in [Party.owner, :charterer] {
    clock = clocks[i]
    var minutes = List<(Ground, Int, Bool)>()
    for period in actual.periods {
      Entry { phase, ruling, used } = period.entry(party)
      share = in_parts(voyage, ruling.share)
      minutes.grow_by(period.to - period.from, (ruling.ground, share, phase == :on_demurrage))
      expect in_parts(voyage, used) == clock.at(period.to - 1).used
    }

    expect minutes
      == clock.minutes.map(minute => (minute.ground, minute.share, minute.is_on_demurrage))

    account = actual.account(party)
    expect account.notice_good == clock.notice_good and account.setting.start == clock.start
    expect actual.runs_out(party) == clock.runs_out
    expect in_parts(voyage, account.used) == clock.used
    expect account.bill.units == model_cents(voyage, clock.used)
  }

  expect actual.gap().units
    == model_cents(voyage, clocks[0].used) - model_cents(voyage, clocks[1].used)
}

test "a period ends wherever a stoppage begins or ends" (seed: u32) {
  voyage = random_voyage(seed)
  for period in statement.for_voyage(voyage).periods {
    for spell in voyage.log.spells {
      if spell.cause is not :stoppage(_) { continue }
      expect [spell.from, spell.to].all(time => not period.from < time.minute < period.to)
    }
  }
}

test "each clause's and each stoppage's price matches the model" (seed: u32) {
  set_time_limit(120s)
  voyage = random_voyage(seed)
  expect statement.for_voyage(voyage).disputes
      .map(dispute => (dispute.ground, dispute.alone.units, dispute.in_turn.units))
    == model_prices(voyage)
}

test "a stoppage's price alone is what editing it takes off the bill, and the prices in turn add up" (
  seed: u32,
) {
  set_time_limit(120s)
  voyage = random_voyage(seed)
  actual = statement.for_voyage(voyage)
  expect actual.disputes.sum(dispute => dispute.in_turn.units) == actual.gap().units
  for dispute in actual.disputes {
    :stoppage(position) = dispute.ground else continue
    edited = statement.for_voyage(with_conceded(voyage, position))
    expect dispute.alone == actual.owner.bill - edited.owner.bill
  }
}

// What a party's clock does in each minute of the stay.
fn minutes_of(result: Statement, party: Party) -> List<(Phase, Int)> {
  result.periods.flat_map(period => {
    entry = period.entry(party)
    List.filled(period.to - period.from, (entry.phase, Int(entry.ruling.share)))
  })
}

test "a stoppage that both parties count at 100% changes no clock, bill or price" (seed: u32) {
  set_time_limit(120s)
  var voyage = random_voyage(seed), rng = random.new(seed)
  before = statement.for_voyage(voyage)
  position = rng.below(voyage.log.spells.size + 1)
  from = minute_of(voyage.log.berthed) + rng.below(3000) - 500
  [owner, charterer] = [toss(edit rng), toss(edit rng)]
  voyage.log.spells.insert(position, Spell {
    cause: stopped(
      "Void",
      View { counts: 100, still_applies: owner },
      View { counts: 100, still_applies: charterer },
    ),
    from: Time { minute: from },
    to: Time { minute: from + 1 + rng.below(3000) },
  })

  after = statement.for_voyage(voyage)
  for party in Party.all {
    expect minutes_of(after, party) == minutes_of(before, party)
    expect after.runs_out(party) == before.runs_out(party)
    expect after.account(party).bill == before.account(party).bill
  }

  // It has a row of its own if its views differ about demurrage, and that's worth nothing.
  own_row = Dispute { ground: :stoppage(position), alone: 0, in_turn: 0 }
  expect after.disputes.has(own_row) == (owner != charterer)
  expect after.disputes.filter(row => row != own_row).map(row => (row.alone, row.in_turn))
    == before.disputes.map(row => (row.alone, row.in_turn))
}

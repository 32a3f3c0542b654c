// Checks whole statements against a slow model, which works from SPEC.md's and README.md's words a
// minute at a time, and calls none of the program's rules.
import random { Rng }
import ./contract {
  Clause, CraneTerms, Exception, HolidayTerms, Money, NoticeTerms, OfficeHours, Party, Reading,
  Terms, Weekend,
}
import ./helpers { at }
import ./port_log { Cause, PortLog, Spell }
import ./port_time { Time }
import ./ruling { whole_minute }
import ./statement
import ./voyage { Voyage }

// Times fall on a coarse grid, so that events often overlap and tie.
const step = 233

fn random_exception(edit rng: Rng) -> Exception {
  Exception {
    counts: [0, 0, 33, 50, 50, 100][rng.below(6)],
    applies_before_loading: toss(edit rng),
    still_applies: toss(edit rng),
  }
}

fn random_reading(edit rng: Rng) -> Reading {
  opens = rng.below(12) * 60
  office_hours = OfficeHours { opens, closes: opens + 60 + rng.below(13) * 60 }
  Reading {
    notice: NoticeTerms {
      needs_berth: toss(edit rng),
      office_hours: if toss(edit rng) { office_hours } else { none },
      turn_time: rng.below(13) * 60,
      starts_with_loading: toss(edit rng),
    },
    holidays: HolidayTerms {
      exception: random_exception(edit rng),
      weekend: Weekend.all[rng.below(Weekend.all.size)],
      unless_worked: toss(edit rng),
    },
    rain: random_exception(edit rng),
    cranes: CraneTerms { exception: random_exception(edit rng), is_pro_rata: toss(edit rng) },
  }
}

fn toss(edit rng: Rng) -> Bool { rng.below(2) == 0 }

// The values are drawn evenly, since generated ones lean toward quiet stays with no overlaps.
fn random_voyage(seed: u32) -> Voyage {
  var rng = random.new(seed)
  first_day = at("01 00:00") + rng.below(7) * 1440
  notice = first_day + rng.below(5) * step
  berthed = first_day + rng.below(8) * step
  began = berthed + rng.below(4) * step
  cranes = 1 + rng.below(10)

  var spells = List<Spell>()
  for _ in 0..rng.below(14) {
    crane = 1 + rng.below(cranes)
    causes: [Cause; 5] = [:rain, :holiday, :worked, :breakdown(crane), :breakdown(crane)]
    from = first_day + (rng.below(24) - 2) * step
    to = from + (1 + rng.below(8)) * step
    spells.push(Spell {
      cause: causes[rng.below(5)],
      from: Time { minute: from },
      to: Time { minute: to },
    })
  }

  Voyage {
    terms: Terms {
      cranes,
      allowance: rng.below(12) * step,
      daily_rate: Money.units(rng.below(5_000_000)),
    },
    owner: random_reading(edit rng),
    charterer: random_reading(edit rng),
    log: PortLog {
      notice: Time { minute: notice },
      berthed: Time { minute: berthed },
      loading_began: Time { minute: began },
      loading_ended: Time { minute: max(began, notice) + rng.below(20) * step },
      spells,
    },
  }
}

fn minute_of(time: Time?) -> Int { time?.minute else panic("the log is complete") }

fn is_during(voyage: Voyage, cause: Cause, minute: Int) -> Bool {
  voyage.log.spells.any(s => s.cause == cause and s.from.minute <= minute < s.to.minute)
}

fn is_day_off(voyage: Voyage, reading: Reading, minute: Int) -> Bool {
  day = (minute - first_monday) / 1440 % 7
  is_during(voyage, :holiday, minute) or match reading.holidays.weekend {
    :no_days => false
    :sunday => day == 6
    :saturday_and_sunday => day >= 5
    :friday => day == 4
    :friday_and_saturday => day == 4 or day == 5
  }
}

const first_monday = 4 * 1440

fn accepts_notice(voyage: Voyage, reading: Reading, minute: Int) -> Bool {
  if minute < minute_of(voyage.log.notice) { return false }
  if reading.notice.needs_berth and minute < minute_of(voyage.log.berthed) { return false }
  OfficeHours { opens, closes } = reading.notice.office_hours else return true
  opens <= minute % 1440 < closes and not is_day_off(voyage, reading, minute)
}

// Returns each minute's clause and share, where a whole minute is 100 for each crane.
fn model_minutes(voyage: Voyage, reading: Reading) -> List<(Clause, Int)> {
  log = voyage.log
  cranes = voyage.terms.cranes
  var minutes = List<(Clause, Int)>(), used = 0, since_notice = 0
  for minute in min(minute_of(log.notice), minute_of(log.berthed))..minute_of(log.loading_ended) {
    if since_notice > 0 or accepts_notice(voyage, reading, minute) { since_notice += 1 }
    is_loading = minute >= minute_of(log.loading_began)
    if since_notice <= reading.notice.turn_time
        and not (is_loading and reading.notice.starts_with_loading) {
      minutes.push((:notice, 0))
      continue
    }

    var broken = 0
    for crane in 1..=cranes {
      if is_during(voyage, :breakdown(crane), minute) { broken += 1 }
    }

    if broken > 0 and not reading.cranes.is_pro_rata { broken = cranes }
    is_rest = is_day_off(voyage, reading, minute)
      and not (reading.holidays.unless_worked and is_during(voyage, :worked, minute))

    // Each exception, with the number of cranes that it idles.
    candidates: [(Clause, Exception, Int); 3] = [
      (:exception(:holidays), reading.holidays.exception, if is_rest { cranes } else { 0 }),
      (:exception(:rain), reading.rain, if is_during(voyage, :rain, minute) { cranes } else { 0 }),
      (:exception(:cranes), reading.cranes.exception, broken),
    ]

    has_run_out = used >= voyage.terms.allowance * 100 * cranes
    var best: (Clause, Int) = (if has_run_out { :demurrage } else { :allowance }, 100 * cranes)
    for (clause, exception, idle) in candidates {
      if has_run_out and not exception.still_applies { continue }
      if not is_loading and not exception.applies_before_loading { continue }
      share = 100 * (cranes - idle) + exception.counts * idle
      if share < best.1 { best = (clause, share) }
    }

    used += best.1
    minutes.push(best)
  }

  minutes
}

fn model_cents(voyage: Voyage, reading: Reading) -> Int {
  scale = 100 * voyage.terms.cranes
  over = model_minutes(voyage, reading).sum(minute => minute.1) - voyage.terms.allowance * scale
  Int((i128(max(over, 0)) * voyage.terms.daily_rate.units + 720 * scale) / (1440 * scale))
}

test "every minute and both bills match the model" (seed: u32) {
  set_time_limit(120s)
  voyage = random_voyage(seed)
  actual = statement.for_voyage(voyage)
  for party in Party.all {
    var minutes = List<(Clause, Int)>()
    for period in actual.periods {
      ruling = period.entry(party).ruling
      expect ruling.share * 100 * voyage.terms.cranes % whole_minute == 0
      share = ruling.share * 100 * voyage.terms.cranes / whole_minute
      minutes.grow_by(period.to - period.from, (ruling.clause, share))
    }

    expect minutes == model_minutes(voyage, voyage.reading(party))
    expect actual.account(party).bill.units == model_cents(voyage, voyage.reading(party))
  }
}

test "each clause's price matches the model" (seed: u32) {
  set_time_limit(120s)
  voyage = random_voyage(seed)
  Voyage { owner, charterer, .. } = voyage
  alone = [
    Reading { ..owner, notice: charterer.notice },
    Reading { ..owner, holidays: charterer.holidays },
    Reading { ..owner, rain: charterer.rain },
    Reading { ..owner, cranes: charterer.cranes },
  ].map(reading => model_cents(voyage, reading))
  in_turn = [
    owner,
    Reading { ..owner, notice: charterer.notice },
    Reading { ..charterer, rain: owner.rain, cranes: owner.cranes },
    Reading { ..charterer, cranes: owner.cranes },
    charterer,
  ].map(reading => model_cents(voyage, reading))

  for i, dispute in statement.for_voyage(voyage).disputes {
    expect dispute.alone.units == in_turn[0] - alone[i]
    expect dispute.in_turn.units == in_turn[i] - in_turn[i + 1]
  }
}

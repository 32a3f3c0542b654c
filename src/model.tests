// A slow model of the calculation, which works from SPEC.md's and README.md's words a minute at a
// time, and calls none of the program's rules.
import ./contract { Clause, Exception, OfficeHours, Party, Reading }
import ./port_log { Cause }
import ./port_time { Time }
import ./ruling { Ground }
import ./stoppage { Stoppage }
import ./voyage { Voyage }

pub fn beginning_of(voyage: Voyage) -> Int {
  min(minute_of(voyage.log.notice), minute_of(voyage.log.berthed))
}

pub fn minute_of(time: Time?) -> Int { time?.minute else panic("the log is complete") }

pub fn is_during(voyage: Voyage, cause: Cause, minute: Int) -> Bool {
  voyage.log.spells.any(s => s.cause == cause and s.from.minute <= minute < s.to.minute)
}

// Each stoppage that is going on, with its position in the log.
pub fn stoppages_during(voyage: Voyage, minute: Int) -> List<(Size, Stoppage)> {
  var found = List<(Size, Stoppage)>()
  for position, spell in voyage.log.spells {
    if spell.cause is :stoppage(stoppage) and spell.from.minute <= minute < spell.to.minute {
      found.push((position, stoppage))
    }
  }

  found
}

pub fn is_day_off(voyage: Voyage, reading: Reading, minute: Int) -> Bool {
  day = (minute - first_monday) / 1440 % 7
  is_during(voyage, :holiday, minute) or match reading.holidays.weekend {
    :no_days => false
    :sunday => day == 6
    :saturday_and_sunday => day >= 5
    :friday => day == 4
    :friday_and_saturday => day == 4 or day == 5
  }
}

const first_monday = 4 * 1440

fn accepts_notice(voyage: Voyage, reading: Reading, minute: Int) -> Bool {
  if minute < minute_of(voyage.log.notice) { return false }
  if reading.notice.needs_berth and minute < minute_of(voyage.log.berthed) { return false }
  OfficeHours { opens, closes } = reading.notice.office_hours else return true
  opens <= minute % 1440 < closes and not is_day_off(voyage, reading, minute)
}

// One minute on one clock. `share` and `used` are in parts, of which a whole minute has 100 for
// each crane. `used` is what the clock shows when the minute ends.
pub data ModelMinute { ground: Ground, share: Int, used: Int, is_on_demurrage: Bool }

pub data ModelClock {
  beginning: Int,
  minutes: List<ModelMinute> = [],
  notice_good: Int? = none,
  start: Int? = none,
  runs_out: Int? = none,
  used: Int = 0,
}

pub fn ModelClock.at(self, minute: Int) -> ModelMinute { @minutes[minute - @beginning] }

pub fn parts_per_minute(voyage: Voyage) -> Int { 100 * voyage.terms.cranes }

pub fn broken_cranes(voyage: Voyage, minute: Int) -> Int {
  var broken = 0
  for crane in 1..=voyage.terms.cranes {
    if is_during(voyage, :breakdown(crane), minute) { broken += 1 }
  }

  broken
}

// Returns the ground and share of a minute in which the clock is running.
fn model_ruling(voyage: Voyage, party: Party, minute: Int, has_run_out: Bool) -> (Ground, Int) {
  reading = if party == :owner { voyage.owner } else { voyage.charterer }
  cranes = voyage.terms.cranes
  is_loading = minute >= minute_of(voyage.log.loading_began)
  var broken = broken_cranes(voyage, minute)
  if broken > 0 and not reading.cranes.is_pro_rata { broken = cranes }
  is_rest = is_day_off(voyage, reading, minute)
    and not (reading.holidays.unless_worked and is_during(voyage, :worked, minute))

  // Each exception, with the number of cranes that it idles.
  candidates: [(Clause, Exception, Int); 3] = [
    (:exception(:holidays), reading.holidays.exception, if is_rest { cranes } else { 0 }),
    (:exception(:rain), reading.rain, if is_during(voyage, :rain, minute) { cranes } else { 0 }),
    (:exception(:cranes), reading.cranes.exception, broken),
  ]

  var best: (Ground, Int) =
    (:clause(if has_run_out { :demurrage } else { :allowance }), 100 * cranes)
  for (clause, exception, idle) in candidates {
    if has_run_out and not exception.still_applies { continue }
    if not is_loading and not exception.applies_before_loading { continue }
    share = 100 * (cranes - idle) + exception.counts * idle
    if share < best.1 { best = (:clause(clause), share) }
  }

  for (position, stoppage) in stoppages_during(voyage, minute) {
    view = if party == :owner { stoppage.owner } else { stoppage.charterer }
    if has_run_out and not view.still_applies { continue }
    if view.counts * cranes < best.1 { best = (:stoppage(position), view.counts * cranes) }
  }

  best
}

pub fn model_clock(voyage: Voyage, party: Party) -> ModelClock {
  reading = if party == :owner { voyage.owner } else { voyage.charterer }
  log = voyage.log
  allowed = voyage.terms.allowance * parts_per_minute(voyage)
  var clock = ModelClock { beginning: min(minute_of(log.notice), minute_of(log.berthed)) }
  for minute in clock.beginning..minute_of(log.loading_ended) {
    if clock.notice_good is none and accepts_notice(voyage, reading, minute) {
      clock.notice_good = minute
    }

    has_waited = clock.notice_good is some(good) and minute - good >= reading.notice.turn_time
    is_loading = minute >= minute_of(log.loading_began)
    if not has_waited and not (is_loading and reading.notice.starts_with_loading) {
      clock.minutes.push(ModelMinute {
        ground: :clause(:notice),
        share: 0,
        used: 0,
        is_on_demurrage: false,
      })

      continue
    }

    if clock.start is none { clock.start = minute }
    is_on_demurrage = clock.used >= allowed
    if clock.runs_out is none and is_on_demurrage { clock.runs_out = minute }
    (ground, share) = model_ruling(voyage, party, minute, is_on_demurrage)
    clock.used += share
    clock.minutes.push(ModelMinute { ground, share, used: clock.used, is_on_demurrage })
    if clock.runs_out is none and clock.used >= allowed { clock.runs_out = minute + 1 }
  }

  clock
}

// The owner's clock, and then the charterer's.
pub fn model_clocks(voyage: Voyage) -> [ModelClock; 2] {
  [model_clock(voyage, :owner), model_clock(voyage, :charterer)]
}

// How much more the owner counts between two times.
pub fn disputed(clocks: [ModelClock; 2], from: Int, to: Int) -> Int {
  var total = 0
  for minute in from..to {
    total += clocks[0].at(minute).share - clocks[1].at(minute).share
  }

  total
}

pub fn model_over(voyage: Voyage, used: Int) -> Int {
  max(used - voyage.terms.allowance * parts_per_minute(voyage), 0)
}

pub fn model_cents(voyage: Voyage, used: Int) -> Int {
  day = 1440 * parts_per_minute(voyage)
  Int((i128(model_over(voyage, used)) * voyage.terms.daily_rate.units + day / 2) / day)
}

fn owners_bill(voyage: Voyage) -> Int { model_cents(voyage, model_clock(voyage, :owner).used) }

// Each clause and each disputed stoppage, with its price in cents alone and in turn.
pub fn model_prices(voyage: Voyage) -> List<(Ground, Int, Int)> {
  Voyage { owner, charterer, .. } = voyage
  alone = [
    Reading { ..owner, notice: charterer.notice },
    Reading { ..owner, holidays: charterer.holidays },
    Reading { ..owner, rain: charterer.rain },
    Reading { ..owner, cranes: charterer.cranes },
  ].map(reading => owners_bill(Voyage { ..voyage, owner: reading }))
  in_turn = [
    owner,
    Reading { ..owner, notice: charterer.notice },
    Reading { ..charterer, rain: owner.rain, cranes: owner.cranes },
    Reading { ..charterer, cranes: owner.cranes },
    charterer,
  ].map(reading => owners_bill(Voyage { ..voyage, owner: reading }))

  clauses: [Clause; 4] = [:notice, :exception(:holidays), :exception(:rain), :exception(:cranes)]
  var prices: List<(Ground, Int, Int)> = List.filled_by(
    4,
    i => (Ground.clause(clauses[i]), in_turn[0] - alone[i], in_turn[i] - in_turn[i + 1]),
  )

  var so_far = Voyage { ..voyage, owner: charterer }
  for position, spell in voyage.log.spells {
    if spell.cause is :stoppage(stoppage) and stoppage.owner != stoppage.charterer {
      before = owners_bill(so_far)
      so_far = with_conceded(so_far, position)
      prices.push(
        (
          :stoppage(position),
          in_turn[0] - owners_bill(with_conceded(voyage, position)),
          before - owners_bill(so_far),
        )
      )
    }
  }

  prices
}

// Gives the owner the charterer's view of one entry, as an analyst would by editing it.
pub fn with_conceded(take voyage: Voyage, position: Size) -> Voyage {
  if edit voyage.log.spells[position].cause is :stoppage(stoppage) {
    stoppage.owner = stoppage.charterer
  }

  voyage
}

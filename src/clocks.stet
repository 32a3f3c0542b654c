// Runs two clocks side by side through a stay, one for each party's reading.
//
// The clocks jump from one change to the next. The claims say that this gives just what ruling on
// each minute in turn would.
import ./contract { Party }
import ./notice
import ./port_log { Stay }
import ./port_time { Minute, last_minute }
import ./ruling { Phase, Ruling, due_share, is_right, rule, whole_minute }
import ./stance { Stance }
import ./timeline { Facts, Stretch, Timeline, is_true_to, logged_facts }

// Counted time, in parts of a minute.
pub type Counted = Int where 0 <= it <= last_minute * whole_minute

// All that decides how one clock runs. `start` is none if the clock never starts.
pub data Setting { stance: Stance, allowance: Minute, start: Minute? }

// What one clock does in a period. `used` is what it shows when the period ends.
pub data Entry { phase: Phase, ruling: Ruling, used: Counted }

// A time in which neither the facts nor either clock's ruling changes.
pub data Period { from: Minute, to: Minute, facts: Facts, owner: Entry, charterer: Entry }
  where from < to

pub fn Period.entry(self, party: Party) -> Entry {
  if party == :owner { @owner } else { @charterer }
}

// How much more of the period the owner counts than the charterer does.
pub fn Period.difference(self) -> Int {
  (@owner.ruling.share - @charterer.ruling.share) * (@to - @from)
}

pub spec fn due_setting(stay: Stay, stance: Stance, allowance: Minute) -> Setting {
  Setting { stance, allowance, start: notice.due_start(stay, stance.reading) }
}

pub fn Setting.new(timeline: Timeline, stance: Stance, allowance: Minute) -> Setting {
  claim result == due_setting(timeline.stay, stance, allowance)

  // This carries what `clock_start` claims about the wait after the notice over to the clock.
  claim result.start == notice.clock_start(timeline, stance.reading)

  Setting { stance, allowance, start: notice.clock_start(timeline, stance.reading) }
}

// A minute's phase goes by what the clock shows as that minute begins.
pub spec fn phase_of(setting: Setting, minute: Int, used: Int) -> Phase {
  if setting.start is some(start) and minute >= start {
    if used < setting.allowance * whole_minute { :in_allowance } else { :on_demurrage }
  } else {
    :not_started
  }
}

// What a clock shows at `time`, after ruling on each earlier minute of the stay once.
pub spec fn used_by(stay: Stay, setting: Setting, time: Int) -> Int {
  claim 0 <= result <= max(time - stay.beginning(), 0) * whole_minute

  if time <= stay.beginning() or time > stay.loading_ended { return 0 }
  before = used_by(stay, setting, time - 1)
  phase = phase_of(setting, time - 1, before)
  before + due_share(setting.stance, logged_facts(stay, time - 1), phase)
}

// The entry is right for every minute from `from` to `to`.
pub spec fn is_faithful(
  entry: Entry,
  from: Minute,
  to: Minute,
  stay: Stay,
  setting: Setting,
) -> Bool {
  entry.used == used_by(stay, setting, to) and every minute in from..to {
    entry.phase == phase_of(setting, minute, used_by(stay, setting, minute))
      and is_right(entry.ruling, setting.stance, logged_facts(stay, minute), entry.phase)
  }
}

// The periods lead from `from` to `to`, with no gap and no overlap.
pub spec fn tiles(periods: [Period], from: Int, to: Int) -> Bool {
  if periods.size == 0 { return from == to }
  periods[0].from == from
    and periods[periods.size - 1].to == to
    and every i in 1..periods.size { periods[i - 1].to == periods[i].from }
}

pub spec fn are_faithful(
  periods: [Period],
  stay: Stay,
  owner: Setting,
  charterer: Setting,
) -> Bool {
  every period in periods {
    is_faithful(period.owner, period.from, period.to, stay, owner)
      and is_faithful(period.charterer, period.from, period.to, stay, charterer)
  }
}

pub fn run(timeline: Timeline, owner: Setting, charterer: Setting) -> List<Period> {
  claim tiles(result, timeline.stay.beginning(), timeline.stay.loading_ended)
  claim are_faithful(result, timeline.stay, owner, charterer)

  spec stay = timeline.stay
  var periods = List<Period>(), owner_used: Counted = 0, charterer_used: Counted = 0
  for at, stretch in timeline.stretches {
    // The periods so far cover the stretches so far, and both clocks are right up to there.
    invariant tiles(periods, stay.beginning(), timeline.reached(at))
    invariant are_faithful(periods, stay, owner, charterer)
    invariant owner_used == used_by(stay, owner, timeline.reached(at))
    invariant charterer_used == used_by(stay, charterer, timeline.reached(at))

    // A clock may start or go on demurrage partway through a stretch.
    var from = stretch.from
    while from < stretch.to {
      invariant stretch.from <= from <= stretch.to and tiles(periods, stay.beginning(), from)

      to = min(
        owner.phase_end(stretch, from, owner_used),
        charterer.phase_end(stretch, from, charterer_used),
      )
      period = Period {
        from,
        to,
        facts: stretch.facts,
        owner: owner.advance(timeline.stay, stretch, from, to, owner_used),
        charterer: charterer.advance(timeline.stay, stretch, from, to, charterer_used),
      }

      (from, owner_used, charterer_used) = (to, period.owner.used, period.charterer.used)
      periods.push(period)
    }
  }

  periods
}

// What one clock shows when loading ends. Each price needs this twice, so it keeps no periods.
pub fn Setting.total(self, timeline: Timeline) -> Counted {
  claim result == used_by(timeline.stay, self, timeline.stay.loading_ended)

  var used: Counted = 0
  for at, stretch in timeline.stretches {
    invariant used == used_by(timeline.stay, self, timeline.reached(at))

    var from = stretch.from
    while from < stretch.to {
      invariant stretch.from <= from <= stretch.to and used == used_by(timeline.stay, self, from)

      to = @phase_end(stretch, from, used)
      (from, used) = (to, @advance(timeline.stay, stretch, from, to, used).used)
    }
  }

  used
}

fn Setting.phase(self, minute: Minute, used: Counted) -> Phase {
  claim result == phase_of(self, minute, used)

  start = @start else return :not_started
  if minute < start { return :not_started }
  if used >= @allowance * whole_minute { :on_demurrage } else { :in_allowance }
}

// A clock that shows `used` when the stretch begins keeps its phase until `to`.
spec fn keeps_phase(setting: Setting, from: Int, to: Int, facts: Facts, used: Int) -> Bool {
  phase = phase_of(setting, from, used)
  share = due_share(setting.stance, facts, phase)
  every minute in from..to {
    phase_of(setting, minute, used + share * (minute - from)) == phase
  }
}

// Returns when the clock starts or its allowance runs out, or else the end of the stretch.
fn Setting.phase_end(self, stretch: Stretch, from: Minute, used: Counted) -> Minute {
  require from < stretch.to
  claim from < result <= stretch.to
  claim keeps_phase(self, from, result, stretch.facts, used)

  match @phase(from, used) {
    :not_started => if @start is some(start) { min(start, stretch.to) } else { stretch.to }
    :on_demurrage => stretch.to
    :in_allowance => {
      share = rule(@stance, stretch.facts, :in_allowance).share
      if share == 0 { return stretch.to }
      minutes_left = (@allowance * whole_minute - used).ceil_div(share)
      min(from + minutes_left, stretch.to)
    }
  }
}

fn Setting.advance(
  self,
  stay: Stay,
  stretch: Stretch,
  from: Minute,
  to: Minute,
  used: Counted,
) -> Entry {
  proved require is_true_to(stretch, stay)
    and stay.beginning() <= stretch.from <= from < to <= stretch.to
  proved require used == used_by(stay, self, from)
  proved require keeps_phase(self, from, to, stretch.facts, used)
  claim is_faithful(result, from, to, stay, self)

  // While the facts and the phase last, each minute adds the same share.
  prove every time in from..=to {
    used_by(stay, self, time)
      == used + due_share(@stance, stretch.facts, phase_of(self, from, used)) * (time - from)
  }

  phase = @phase(from, used)
  ruling = rule(@stance, stretch.facts, phase)
  Entry { phase, ruling, used: used + ruling.share * (to - from) }
}

// Cuts a stay into stretches in which nothing changes, so that overlapping spells become one set
// of facts for each minute. No reading of the contract comes into it.
import ./port_log { Cause, Crane, Spell, Stay, max_cranes }
import ./port_time { Minute, Weekday, minutes_per_day, start_of_day, weekday_of }

// All that the log and the calendar say about a minute.
pub data Facts {
  weekday: Weekday,
  has_loading_begun: Bool,
  is_raining: Bool,
  is_holiday: Bool,
  is_worked: Bool,
  cranes: Crane,
  cranes_down: Size,
  // The position in the log of each stoppage that is going on, from the top.
  stoppages: List<Size>,
} where cranes_down <= cranes

// A stretch never runs past midnight, since a statement goes day by day.
pub data Stretch { from: Minute, to: Minute, facts: Facts } where from < to

const crane_numbers: [Crane; max_cranes] = [1, 2, 3, 4, 5, 6, 7, 8, 9, 10]

spec fn is_logged(spells: [Spell], cause: Cause, minute: Int) -> Bool {
  any spell in spells {
    spell.cause == cause and spell.from.minute <= minute < spell.to.minute
  }
}

// A crane that is logged twice is still one crane.
spec fn logged_cranes(stay: Stay, minute: Int) -> Int {
  crane_numbers[..stay.cranes].count(crane => is_logged(stay.spells, :breakdown(crane), minute))
}

spec fn is_stopped_by(spell: Spell, minute: Int) -> Bool {
  spell.cause is :stoppage(_) and spell.from.minute <= minute < spell.to.minute
}

// The stoppages among the first `count` spells.
pub spec fn logged_stoppages(spells: [Spell], count: Size, minute: Int) -> [Size] {
  require count <= spells.size
  claim result.size <= count and every i in 1..result.size { result[i - 1] < result[i] }
  claim every position: Size {
    result.has(position) == (position < count and is_stopped_by(spells[position], minute))
  }

  if count == 0 { return [] }
  earlier = logged_stoppages(spells, count - 1, minute)
  if is_stopped_by(spells[count - 1], minute) { earlier + [count - 1] } else { earlier }
}

proof fn same_stoppages(spells: [Spell], count: Size, minute: Int, other: Int) {
  require count <= spells.size
  require every spell in spells { is_stopped_by(spell, minute) == is_stopped_by(spell, other) }
  claim logged_stoppages(spells, count, minute) == logged_stoppages(spells, count, other)

  if count > 0 { same_stoppages(spells, count - 1, minute, other) }
}

// Two logs have the same rain, holidays, work and broken cranes.
pub spec fn differ_only_in_stoppages(spells: [Spell], others: [Spell]) -> Bool {
  every cause: Cause {
    cause is :stoppage(_) or every minute: Minute {
      is_logged(spells, cause, minute) == is_logged(others, cause, minute)
    }
  }
}

pub proof fn same_other_facts(stay: Stay, other: Stay, minute: Minute) {
  require differ_only_in_stoppages(stay.spells, other.spells)
  require stay.cranes == other.cranes and stay.loading_began == other.loading_began
  claim Facts { ..logged_facts(stay, minute), stoppages: [] }
    == Facts { ..logged_facts(other, minute), stoppages: [] }
}

// What the log says about one minute.
pub spec fn logged_facts(stay: Stay, minute: Minute) -> Facts {
  Facts {
    weekday: weekday_of(minute),
    has_loading_begun: minute >= stay.loading_began,
    is_raining: is_logged(stay.spells, :rain, minute),
    is_holiday: is_logged(stay.spells, :holiday, minute),
    is_worked: is_logged(stay.spells, :worked, minute),
    cranes: stay.cranes,
    cranes_down: logged_cranes(stay, minute),
    stoppages: logged_stoppages(stay.spells, stay.spells.size, minute),
  }
}

pub type Timeline { pub readonly stay: Stay, pub readonly stretches: List<Stretch> }
  // The stretches cover the stay from end to end, with no gap and no overlap.
  claim if @stretches.is_empty() {
    @stay.beginning() == @stay.loading_ended
  } else {
    @stretches[0].from == @stay.beginning()
      and @stretches[@stretches.size - 1].to == @stay.loading_ended
  }
  claim every i in 1..@stretches.size { @stretches[i - 1].to == @stretches[i].from }
  claim every stretch in @stretches { is_true_to(stretch, @stay) }

// The time that the first `count` stretches lead up to.
pub spec fn Timeline.reached(self, count: Int) -> Int {
  if 0 < count <= @stretches.size { @stretches[count - 1].to } else { @stay.beginning() }
}

pub spec fn is_true_to(stretch: Stretch, stay: Stay) -> Bool {
  stretch.to <= min(stay.loading_ended, start_of_day(stretch.from) + minutes_per_day)
    and every minute in stretch.from..stretch.to { stretch.facts == logged_facts(stay, minute) }
}

pub fn Timeline.new(take stay: Stay) -> Timeline {
  claim result.stay == stay

  var stretches = List<Stretch>(), from = stay.beginning()
  while from < stay.loading_ended {
    stretch = stretch_from(stay, from)
    from = stretch.to
    stretches.push(stretch)
  }

  Timeline { stay, stretches }
}

fn stretch_from(stay: Stay, from: Minute) -> Stretch {
  require from < stay.loading_ended
  claim result.from == from
  claim is_true_to(result, stay)

  to = next_change(stay, from)
  prove every minute in from..to {
    logged_stoppages(stay.spells, stay.spells.size, minute)
      == logged_stoppages(stay.spells, stay.spells.size, from)
  } by {
    same_stoppages(stay.spells, stay.spells.size, minute, from)
  }

  Stretch { from, to, facts: facts_at(stay, from) }
}

fn next_change(stay: Stay, after: Minute) -> Minute {
  require after < stay.loading_ended
  claim after < result <= min(stay.loading_ended, start_of_day(after) + minutes_per_day)
  claim not after < stay.loading_began < result
  claim every spell in stay.spells {
    not after < spell.from.minute < result and not after < spell.to.minute < result
  }

  var next: Minute = min(stay.loading_ended, start_of_day(after) + minutes_per_day)
  for milestone in [stay.notice, stay.berthed, stay.loading_began] {
    if after < milestone < next { next = milestone }
  }

  for spell in stay.spells {
    if after < spell.from.minute < next { next = spell.from.minute }
    if after < spell.to.minute < next { next = spell.to.minute }
  }

  next
}

fn facts_at(stay: Stay, minute: Minute) -> Facts {
  claim result == logged_facts(stay, minute)

  var causes = List<Cause>(), stoppages = List<Size>()
  for at, spell in stay.spells {
    invariant every cause: Cause {
      cause is :stoppage(_) or causes.has(cause) == is_logged(stay.spells[..at], cause, minute)
    }

    invariant stoppages == logged_stoppages(stay.spells, at, minute)

    if spell.from.minute <= minute < spell.to.minute {
      if spell.cause is :stoppage(_) { stoppages.push(at) } else { causes.push(spell.cause) }
    }
  }

  Facts {
    weekday: weekday_of(minute),
    has_loading_begun: minute >= stay.loading_began,
    is_raining: causes.has(:rain),
    is_holiday: causes.has(:holiday),
    is_worked: causes.has(:worked),
    cranes: stay.cranes,
    cranes_down: crane_numbers[..stay.cranes].count(crane => causes.has(:breakdown(crane))),
    stoppages,
  }
}

// How much of one minute counts under one reading, and which clause says so.
import ./contract { Clause, Excuse, Reading, is_weekend }
import ./port_time { minutes_per_day }
import ./stance { Stance }
import ./stoppage { View }
import ./timeline { Facts }

// Counted time is kept in parts of a minute. This many parts divide evenly into hundredths, and
// then among 1 to 10 cranes, so no share is ever rounded.
pub const whole_minute = 100 * 2520
pub const whole_day = minutes_per_day * whole_minute
pub type Share = Int where 0 <= it <= whole_minute

pub type Phase = not_started | in_allowance | on_demurrage

// What can be cited or conceded: a clause of the contract, or the stoppage at a position in the
// log.
pub type Ground = clause(Clause) | stoppage(Size)

pub data Ruling { ground: Ground, share: Share }

// Whether an exception covers a minute, and if not, why not.
pub type Standing = absent | worked | before_loading | lapsed | in_force(Share)

// Whether this reading lets the exception cover a minute with these facts.
pub spec fn covers(excuse: Excuse, reading: Reading, facts: Facts, phase: Phase) -> Bool {
  is_day_off = facts.is_holiday or is_weekend(reading.holidays.weekend, facts.weekday)
  (has_happened, exception) = match excuse {
    :holidays => (
      is_day_off and not (reading.holidays.unless_worked and facts.is_worked),
      reading.holidays.exception,
    )
    :rain => (facts.is_raining, reading.rain)
    :cranes => (facts.cranes_down > 0, reading.cranes.exception)
  }

  has_happened
    and (facts.has_loading_begun or exception.applies_before_loading)
    and (phase != :on_demurrage or exception.still_applies)
}

// How much of a minute would count if this were the only exception.
pub spec fn share_alone(excuse: Excuse, reading: Reading, facts: Facts, phase: Phase) -> Int {
  claim 0 <= result <= whole_minute

  if not covers(excuse, reading, facts, phase) { return whole_minute }
  match excuse {
    :holidays => whole_minute * reading.holidays.exception.counts / 100
    :rain => whole_minute * reading.rain.counts / 100
    :cranes => {
      broken = whole_minute * reading.cranes.exception.counts / 100
      if not reading.cranes.is_pro_rata { return broken }
      working = facts.cranes - facts.cranes_down
      (whole_minute * working + broken * facts.cranes_down) / facts.cranes
    }
  }
}

pub spec fn view_at(views: [View?], position: Int) -> View? {
  if 0 <= position < views.size { views[position] } else { none }
}

// How much of a minute would count if this stoppage were the only exception.
pub spec fn stoppage_share(views: [View?], position: Int, phase: Phase) -> Int {
  claim 0 <= result <= whole_minute

  view = view_at(views, position) else return whole_minute
  if phase == :on_demurrage and not view.still_applies { return whole_minute }
  whole_minute * view.counts / 100
}

// How much would count if these stoppages were the only exceptions.
pub spec fn least_share(views: [View?], stoppages: [Size], phase: Phase) -> Int {
  claim 0 <= result <= whole_minute
  claim every position in stoppages { result <= stoppage_share(views, position, phase) }
  claim result == whole_minute
    or any position in stoppages { result == stoppage_share(views, position, phase) }

  last = stoppages.last() else return whole_minute
  earlier = least_share(views, stoppages[..stoppages.size - 1], phase)
  min(earlier, stoppage_share(views, last, phase))
}

// Overlapping exceptions don't add up or multiply. The one that excuses most decides.
pub spec fn due_share(stance: Stance, facts: Facts, phase: Phase) -> Int {
  claim 0 <= result <= whole_minute

  if phase == :not_started { return 0 }
  Stance { reading, views } = stance
  min(
    min(share_alone(:holidays, reading, facts, phase), share_alone(:rain, reading, facts, phase)),
    min(share_alone(:cranes, reading, facts, phase), least_share(views, facts.stoppages, phase)),
  )
}

// In a tie, the holiday is cited before rain, rain before the cranes, and then the stoppages from
// the top of the log.
spec fn wins_ties(ruling: Ruling, stance: Stance, facts: Facts, phase: Phase) -> Bool {
  Stance { reading, views } = stance
  beats_holiday = ruling.share < share_alone(:holidays, reading, facts, phase)
  beats_rain = ruling.share < share_alone(:rain, reading, facts, phase)
  beats_cranes = ruling.share < share_alone(:cranes, reading, facts, phase)
  match ruling.ground {
    :clause(:exception(:rain)) => beats_holiday
    :clause(:exception(:cranes)) => beats_holiday and beats_rain
    :clause(_) => true
    :stoppage(position) => beats_holiday
      and beats_rain
      and beats_cranes
      and facts.stoppages.first_where(other => stoppage_share(views, other, phase) == ruling.share)
        == position
  }
}

// The ruling counts what is due, and cites the first ground that accounts for that share.
pub spec fn is_right(ruling: Ruling, stance: Stance, facts: Facts, phase: Phase) -> Bool {
  ruling.share == due_share(stance, facts, phase)
    and wins_ties(ruling, stance, facts, phase)
    and match ruling.ground {
      :clause(:notice) => phase == :not_started
      :clause(:allowance) => phase == :in_allowance and ruling.share == whole_minute
      :clause(:demurrage) => phase == :on_demurrage and ruling.share == whole_minute
      :clause(:exception(excuse)) => phase != :not_started
        and ruling.share < whole_minute
        and ruling.share == share_alone(excuse, stance.reading, facts, phase)
      :stoppage(position) => phase != :not_started
        and ruling.share < whole_minute
        and facts.stoppages.has(position)
        and ruling.share == stoppage_share(stance.views, position, phase)
    }
}

pub fn rule(stance: Stance, facts: Facts, phase: Phase) -> Ruling {
  claim is_right(result, stance, facts, phase)

  // Once on demurrage, only an exception that is marked as still applying takes any time off.
  claim if phase == :on_demurrage and result.share < whole_minute {
    match result.ground {
      :clause(:exception(excuse)) => stance.reading.exception(excuse).still_applies
      :clause(_) => false
      :stoppage(position) => view_at(stance.views, position) is some(view) and view.still_applies
    }
  }

  var ruling = match phase {
    :not_started => return Ruling { ground: :clause(:notice), share: 0 }
    :in_allowance => Ruling { ground: :clause(:allowance), share: whole_minute }
    :on_demurrage => Ruling { ground: :clause(:demurrage), share: whole_minute }
  }

  for excuse in Excuse.all {
    if standing(excuse, stance.reading, facts, phase) is :in_force(share) and share < ruling.share {
      ruling = Ruling { ground: :clause(:exception(excuse)), share }
    }
  }

  for position in facts.stoppages {
    if stoppage_standing(stance.views, position, phase) is :in_force(share)
        and share < ruling.share {
      ruling = Ruling { ground: :stoppage(position), share }
    }
  }

  ruling
}

pub fn is_day_off(reading: Reading, facts: Facts) -> Bool {
  facts.is_holiday or is_weekend(reading.holidays.weekend, facts.weekday)
}

pub fn standing(excuse: Excuse, reading: Reading, facts: Facts, phase: Phase) -> Standing {
  claim (result is :in_force(_)) == covers(excuse, reading, facts, phase)
  claim if result is :in_force(share) { share == share_alone(excuse, reading, facts, phase) }

  has_happened = match excuse {
    :holidays => is_day_off(reading, facts)
    :rain => facts.is_raining
    :cranes => facts.cranes_down > 0
  }

  exception = reading.exception(excuse)
  if not has_happened { return :absent }
  if excuse == :holidays and reading.holidays.unless_worked and facts.is_worked { return :worked }
  if not facts.has_loading_begun and not exception.applies_before_loading { return :before_loading }
  if phase == :on_demurrage and not exception.still_applies { return :lapsed }

  lost = whole_minute / 100 * (100 - exception.counts)
  if excuse == :cranes and reading.cranes.is_pro_rata {
    :in_force(whole_minute - lost / facts.cranes * facts.cranes_down)
  } else {
    :in_force(whole_minute - lost)
  }
}

// A stoppage applies before loading begins too, and on a day off that was worked.
pub fn stoppage_standing(views: [View?], position: Size, phase: Phase) -> Standing {
  claim stoppage_share(views, position, phase)
    == if result is :in_force(share) { share } else { whole_minute }

  view = views[position] else panic("there's a view of each stoppage")
  if phase == :on_demurrage and not view.still_applies { return :lapsed }
  :in_force(whole_minute / 100 * view.counts)
}

// When the notice of readiness takes effect, and so when a party's clock starts.
import ./contract { Reading, is_weekend }
import ./port_log { Stay }
import ./port_time { Minute, minutes_per_day, start_of_day }
import ./ruling { is_day_off }
import ./timeline { Stretch, Timeline, is_true_to, logged_facts }

spec fn can_take_effect(stay: Stay, reading: Reading, minute: Minute) -> Bool {
  facts = logged_facts(stay, minute)
  is_office_open = match reading.notice.office_hours {
    none => true
    some(hours) => hours.opens <= minute % minutes_per_day < hours.closes
      and not facts.is_holiday
      and not is_weekend(reading.holidays.weekend, facts.weekday)
  }

  minute >= stay.notice
    and (minute >= stay.berthed or not reading.notice.needs_berth)
    and is_office_open
}

// Tries each minute of the stay in turn, beginning at `from`.
spec fn search(stay: Stay, reading: Reading, from: Minute) -> Minute? {
  claim if result is some(minute) {
    from <= minute < stay.loading_ended and can_take_effect(stay, reading, minute)
  }

  claim every minute in from..(result else stay.loading_ended) {
    not can_take_effect(stay, reading, minute)
  }

  decreases stay.loading_ended - from

  if from >= stay.loading_ended { return none }
  if can_take_effect(stay, reading, from) { from } else { search(stay, reading, from + 1) }
}

// When the notice is good, by the log and the reading alone.
pub spec fn due_notice(stay: Stay, reading: Reading) -> Minute? {
  search(stay, reading, stay.beginning())
}

// When the clock starts, by the log and the reading alone.
pub spec fn due_start(stay: Stay, reading: Reading) -> Minute? {
  latest = if reading.notice.starts_with_loading { stay.loading_began } else { stay.loading_ended }
  if due_notice(stay, reading) is some(good) and good + reading.notice.turn_time < latest {
    return good + reading.notice.turn_time
  }

  if latest < stay.loading_ended { latest } else { none }
}

// Two stays have the same milestones and holidays, whatever else is in their logs.
pub spec fn are_alike_for_notice(stay: Stay, other: Stay) -> Bool {
  stay.notice == other.notice
    and stay.berthed == other.berthed
    and stay.loading_began == other.loading_began
    and stay.loading_ended == other.loading_ended
    and every minute: Minute {
      logged_facts(stay, minute).is_holiday == logged_facts(other, minute).is_holiday
    }
}

// Nothing else in the log, such as a stoppage, delays the notice or the wait after it.
pub proof fn only_holidays_move_the_start(stay: Stay, other: Stay, reading: Reading) {
  require are_alike_for_notice(stay, other)
  claim due_notice(stay, reading) == due_notice(other, reading)
  claim due_start(stay, reading) == due_start(other, reading)
}

// Returns the first minute in which the notice is good, or none if loading ends before that.
pub fn takes_effect(timeline: Timeline, reading: Reading) -> Minute? {
  claim result == due_notice(timeline.stay, reading)
  claim if result is some(minute) {
    minute < timeline.stay.loading_ended and can_take_effect(timeline.stay, reading, minute)
  }

  claim every minute in timeline.stay.beginning()..(result else timeline.stay.loading_ended) {
    not can_take_effect(timeline.stay, reading, minute)
  }

  for at, stretch in timeline.stretches {
    invariant every minute in timeline.stay.beginning()..timeline.reached(at) {
      not can_take_effect(timeline.stay, reading, minute)
    }

    if first_good_minute(timeline.stay, reading, stretch) is some(minute) { return minute }
  }

  none
}

fn first_good_minute(stay: Stay, reading: Reading, stretch: Stretch) -> Minute? {
  proved require is_true_to(stretch, stay)
  claim if result is some(minute) {
    stretch.from <= minute < stretch.to and can_take_effect(stay, reading, minute)
  }

  claim every minute in stretch.from..(result else stretch.to) {
    not can_take_effect(stay, reading, minute)
  }

  var from: Int = max(stretch.from, stay.notice), to: Int = stretch.to
  if reading.notice.needs_berth { from = max(from, stay.berthed) }
  if reading.notice.office_hours is some(hours) {
    if is_day_off(reading, stretch.facts) { return none }
    midnight = start_of_day(stretch.from)
    from = max(from, midnight + hours.opens)
    to = min(to, midnight + hours.closes)
  }

  if from < to { from } else { none }
}

// Returns the first minute on the clock, or none if loading ends before the clock starts.
pub fn clock_start(timeline: Timeline, reading: Reading) -> Minute? {
  claim result == due_start(timeline.stay, reading)

  // The clock starts when the turn time is up, or with loading under a reading that says so.
  claim every minute in 0..timeline.stay.loading_ended {
    (result is some(start) and start <= minute)
      == ((takes_effect(timeline, reading) is some(good)
          and minute >= good + reading.notice.turn_time)
        or (reading.notice.starts_with_loading and minute >= timeline.stay.loading_began))
  }

  stay = timeline.stay
  var start: Int = stay.loading_ended
  if takes_effect(timeline, reading) is some(good) { start = good + reading.notice.turn_time }
  if reading.notice.starts_with_loading { start = min(start, stay.loading_began) }
  if start < stay.loading_ended { start } else { none }
}

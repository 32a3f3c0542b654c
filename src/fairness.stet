// What must never happen to either party, whatever the log and the reading. These are said of
// `used_by`, which `clocks.run` is proved to follow.
import ./clocks { Setting, phase_of, used_by }
import ./port_log { Stay }
import ./ruling { whole_minute }
import ./timeline { Facts, logged_facts }

// A minute is never charged twice, and never credited twice: over any part of the stay, a clock
// neither runs faster than real time nor goes backward.
pub proof fn never_gains_or_rewinds(stay: Stay, setting: Setting, from: Int, to: Int) {
  require from <= to <= stay.loading_ended
  claim 0 <= used_by(stay, setting, to) - used_by(stay, setting, from) <= (to - from) * whole_minute
  decreases to - from

  if from < to { never_gains_or_rewinds(stay, setting, from, to - 1) }
}

// With no exception marked as still applying, an owner is paid for every minute from the one in
// which the ship is first on demurrage.
pub proof fn once_on_demurrage_always(stay: Stay, setting: Setting, from: Int, to: Int) {
  require stay.beginning() <= from <= to <= stay.loading_ended
  require phase_of(setting, from, used_by(stay, setting, from)) == :on_demurrage
  require not setting.reading.holidays.exception.still_applies
  require not setting.reading.rain.still_applies
  require not setting.reading.cranes.exception.still_applies
  claim used_by(stay, setting, to) - used_by(stay, setting, from) == (to - from) * whole_minute

  if from < to { once_on_demurrage_always(stay, setting, from, to - 1) }
}

// A charterer is never worse off for finding more rain in the log, whatever it overlaps.
pub proof fn more_rain_never_adds_time(dry: Stay, wet: Stay, setting: Setting, time: Int) {
  require wet.beginning() == dry.beginning() and wet.loading_ended == dry.loading_ended
  require every minute in dry.beginning()..dry.loading_ended {
    logged_facts(wet, minute) == logged_facts(dry, minute)
      or logged_facts(wet, minute) == Facts { ..logged_facts(dry, minute), is_raining: true }
  }

  claim used_by(wet, setting, time) <= used_by(dry, setting, time)

  if dry.beginning() < time <= dry.loading_ended {
    more_rain_never_adds_time(dry, wet, setting, time - 1)
  }
}

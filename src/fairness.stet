// What must never happen to either party, whatever the log and the reading. The first few are
// said of `used_by`, which `clocks.run` is proved to follow, and the rest of a voyage's statement.
import ./allowance_end { runs_out }
import ./clocks { Setting, phase_of, used_by }
import ./contract { Party }
import ./port_log { Stay, logged_stay }
import ./ruling { is_right, whole_minute }
import ./statement { for_voyage }
import ./timeline { Facts, logged_facts }
import ./voyage { Voyage }

// A minute is never charged twice, and never credited twice: over any part of the stay, a clock
// neither runs faster than real time nor goes backward.
pub proof fn never_gains_or_rewinds(stay: Stay, setting: Setting, from: Int, to: Int) {
  require from <= to <= stay.loading_ended
  claim 0 <= used_by(stay, setting, to) - used_by(stay, setting, from) <= (to - from) * whole_minute
  decreases to - from

  if from < to { never_gains_or_rewinds(stay, setting, from, to - 1) }
}

// A charterer is never charged for time before the clock starts.
pub proof fn nothing_counts_before_the_start(stay: Stay, setting: Setting, time: Int) {
  require if setting.start is some(start) { time <= start }
  claim used_by(stay, setting, time) == 0
}

// With no exception marked as still applying, an owner is paid for every minute from the one in
// which the ship is first on demurrage.
pub proof fn once_on_demurrage_always(stay: Stay, setting: Setting, from: Int, to: Int) {
  require stay.beginning() <= from <= to <= stay.loading_ended
  require phase_of(setting, from, used_by(stay, setting, from)) == :on_demurrage
  require not setting.stance.reading.holidays.exception.still_applies
  require not setting.stance.reading.rain.still_applies
  require not setting.stance.reading.cranes.exception.still_applies
  require every view in setting.stance.views {
    if view is some(held) { not held.still_applies }
  }

  claim used_by(stay, setting, to) - used_by(stay, setting, from) == (to - from) * whole_minute

  if from < to { once_on_demurrage_always(stay, setting, from, to - 1) }
}

// A charterer is never worse off for finding more rain in the log, whatever it overlaps.
pub proof fn more_rain_never_adds_time(dry: Stay, wet: Stay, setting: Setting, time: Int) {
  require wet.beginning() == dry.beginning() and wet.loading_ended == dry.loading_ended
  require every minute in dry.beginning()..dry.loading_ended {
    logged_facts(wet, minute) == logged_facts(dry, minute)
      or logged_facts(wet, minute) == Facts { ..logged_facts(dry, minute), is_raining: true }
  }

  claim used_by(wet, setting, time) <= used_by(dry, setting, time)

  if dry.beginning() < time <= dry.loading_ended {
    more_rain_never_adds_time(dry, wet, setting, time - 1)
  }
}

// From the moment that the statement gives as "Allowance runs out", an owner loses time only to an
// exception that this party's own reading, or its own view of a stoppage, marks as still applying.
pub proof fn only_marked_exceptions_outlast_the_allowance(voyage: Voyage, party: Party) {
  claim if for_voyage(voyage) returns shown and runs_out(shown, party) is some(moment) {
    every period in shown.periods {
      ruling = period.entry(party).ruling
      if period.to > moment and ruling.share < whole_minute {
        match ruling.ground {
          :clause(:exception(excuse)) => voyage.reading(party).exception(excuse).still_applies
          :clause(_) => false
          :stoppage(position) => position < voyage.log.spells.size
            and voyage.log.spells[position].cause is :stoppage(stoppage)
            and stoppage.view(party).still_applies
        }
      }
    }
  }

  if for_voyage(voyage) returns shown
      and runs_out(shown, party) is some(moment)
      and logged_stay(voyage.log, voyage.terms.cranes) is some(stay) {
    setting = shown.account(party).setting
    prove setting.stance == voyage.stance(party)

    // A clock never goes backward, so it stays on demurrage.
    prove every time in moment..stay.loading_ended {
      phase_of(setting, time, used_by(stay, setting, time)) == :on_demurrage
    } by {
      never_gains_or_rewinds(stay, setting, moment, time)
    }

    prove every period in shown.periods {
      if period.to > moment {
        period.to <= stay.loading_ended
          and period.entry(party).phase
            == phase_of(setting, period.to - 1, used_by(stay, setting, period.to - 1))
      }
    }

    // So each later period is ruled on as demurrage, under the party's own stance.
    prove every period in shown.periods {
      if period.to > moment {
        is_right(
          period.entry(party).ruling,
          setting.stance,
          logged_facts(stay, period.to - 1),
          :on_demurrage,
        )
      }
    }
  }
}

// A charterer is never billed by a statement which says that the allowance didn't run out.
pub proof fn no_bill_until_the_allowance_runs_out(voyage: Voyage, party: Party) {
  claim if for_voyage(voyage) returns shown and runs_out(shown, party) is none {
    shown.account(party).bill == 0
  }

  if for_voyage(voyage) returns shown
      and logged_stay(voyage.log, voyage.terms.cranes) is some(stay) {
    setting = shown.account(party).setting
    if setting.start is none {
      nothing_counts_before_the_start(stay, setting, stay.loading_ended)
    }
  }
}

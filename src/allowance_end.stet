// Finds the moment at which a clock goes on demurrage.
import ./contract { Party }
import ./port_log { Stay }
import ./port_time { Minute }
import ./ruling { whole_minute }
import ./statement { Statement }
import ./statement_spec { has_clocks_for, is_running_out, lasts_until }

// When the party's clock reaches the allowance, or none if it never does.
pub fn runs_out(statement: Statement, party: Party) -> Minute? {
  spec setting = statement.account(party).setting
  claim every stay: Stay {
    starts_within = if setting.start is some(start) {
      stay.beginning() <= start < stay.loading_ended
    }

    if has_clocks_for(statement, stay) and starts_within { is_running_out(result, stay, setting) }
  }

  allowance = statement.account(party).setting.allowance * whole_minute
  for at, period in statement.periods {
    invariant every stay: Stay {
      if has_clocks_for(statement, stay) and at > 0 {
        previous = statement.periods[at - 1]
        lasts_until(stay, setting, previous.to)
          and (previous.entry(party).phase == :not_started
            or previous.entry(party).used < allowance)
      }
    }

    entry = period.entry(party)
    if entry.phase == :on_demurrage { return period.from }
    if entry.phase == :in_allowance and entry.used >= allowance { return period.to }
  }

  none
}

// Short ways to write logs. Days are in March 2027, which begins on a Monday.
import ./port_log { Cause, Spell, Stay }
import ./port_time { Minute, Time }
import ./stoppage { Name, Stoppage, View }

// Reads a day of the month and a time, such as "04 08:30".
pub fn march(text: Str) -> Time {
  Time.read("2027-03-{text}") else panic("{text} isn't a time")
}

pub fn at(text: Str) -> Minute { march(text).minute }

pub fn spell(cause: Cause, from: Str, to: Str) -> Spell {
  Spell { cause, from: march(from), to: march(to) }
}

pub fn stopped(take name: Name, owner: View = View {}, charterer: View = View {}) -> Cause {
  :stoppage(Stoppage { name, owner, charterer })
}

// A ship with four cranes that gives notice, berths and begins loading all at once.
pub fn prompt_stay(from: Str, to: Str, take spells: List<Spell> = []) -> Stay {
  Stay {
    cranes: 4,
    notice: at(from),
    berthed: at(from),
    loading_began: at(from),
    loading_ended: at(to),
    spells,
  }
}

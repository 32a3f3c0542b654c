// Short ways to write logs. Days are in March 2027, which begins on a Monday.
import ./contract { Terms }
import ./port_log { Cause, PortLog, Spell, Stay }
import ./port_time { Minute, Time }
import ./stoppage { Name, Stoppage, View }
import ./voyage { Voyage }

// Reads a day of the month and a time, such as "04 08:30".
pub fn march(text: Str) -> Time {
  Time.read("2027-03-{text}") else panic("{text} isn't a time")
}

pub fn at(text: Str) -> Minute { march(text).minute }

pub fn spell(cause: Cause, from: Str, to: Str) -> Spell {
  Spell { cause, from: march(from), to: march(to) }
}

pub fn stopped(take name: Name, owner: View = View {}, charterer: View = View {}) -> Cause {
  :stoppage(Stoppage { name, owner, charterer })
}

// A ship with four cranes that gives notice, berths and begins loading all at once.
pub fn prompt_stay(from: Str, to: Str, take spells: List<Spell> = []) -> Stay {
  Stay {
    cranes: 4,
    notice: at(from),
    berthed: at(from),
    loading_began: at(from),
    loading_ended: at(to),
    spells,
  }
}

// The four milestones of a stay, as they're typed.
pub const first_to_fifth: [Str; 4] = ["2027-03-01 08:00", "0900", "10:00", "5 12:00"]

// A stoppage that the owner counts in full and the charterer excuses, but not on demurrage.
pub fn disputed(take name: Name, from: Str, to: Str) -> Spell {
  spell(stopped(name, owner: View { counts: 100 }), from, to)
}

// Five days in port at 1,000 an hour. With no spells, the allowance runs out at 08:00 on the 4th.
pub fn five_days(take spells: List<Spell>) -> Voyage {
  Voyage {
    terms: Terms { daily_rate: 24_000 },
    log: PortLog {
      notice: march("01 08:00"),
      berthed: march("01 12:00"),
      loading_began: march("01 14:00"),
      loading_ended: march("06 08:00"),
      spells,
    },
  }
}

// Shifting is worth 2,000.00. The survey is on demurrage, so it's worth nothing.
pub fn shifting_and_survey() -> Voyage {
  five_days([shifting(), disputed("Survey", "05 09:00", "05 12:00")])
}

pub fn shifting() -> Spell { disputed("Shifting", "01 10:00", "01 12:00") }

// Disputed stoppages that each last `minutes`, with as long between them.
pub fn hundred_trucks(first: Str, minutes: Int) -> List<Spell> {
  List.filled_by(100, number => {
    from = at(first) + 2 * minutes * number
    Spell {
      cause: stopped("Trucks", owner: View { counts: 100 }),
      from: Time { minute: from },
      to: Time { minute: from + minutes },
    }
  })
}

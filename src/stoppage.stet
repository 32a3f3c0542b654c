// An interruption such as shifting or a strike, which the parties argue over entry by entry.
import unicode
import ./contract { Party, Percent }

pub type Name = Text where not unicode.trim(it).is_empty(), "can't be blank"

// What one party makes of one stoppage.
pub data View {
  // How much of the time still counts: 0 stops the clock, and 100 excuses nothing.
  counts: Percent = 0,
  // Whether it applies once the allowance has run out.
  still_applies: Bool = false,
}

pub data Stoppage {
  name: Name,
  // Where it is in the signed contract, such as "cl. 12".
  clause: Text = "",
  owner: View = View {},
  charterer: View = View {},
}

pub fn Stoppage.view(self, party: Party) -> View {
  if party == :owner { @owner } else { @charterer }
}

// As in "Shifting cl. 12".
pub fn Stoppage.cite(self) -> Text {
  if @clause.is_empty() { @name } else { "{@name} {@clause}" }
}

pub fn Stoppage.is_disputed(self) -> Bool { @owner != @charterer }

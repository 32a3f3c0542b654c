// All that the analyst enters about one stay in port.
import ./contract { Party, Reading, Terms }
import ./port_log { PortLog }

pub data Voyage {
  terms: Terms = Terms {},
  owner: Reading = Reading {},
  charterer: Reading = Reading {},
  log: PortLog = PortLog {},
}

pub fn Voyage.reading(self, party: Party) -> edit Reading {
  if party == :owner { @owner } else { @charterer }
}

// All that the analyst enters about one stay in port.
import json { Json }
import ./contract { Party, Reading, Terms }
import ./port_log { PortLog }
import ./stance { Stance }

const example_file: [u8] = embed "example.json"

pub data Voyage {
  terms: Terms = Terms {},
  owner: Reading = Reading {},
  charterer: Reading = Reading {},
  log: PortLog = PortLog {},
}

pub Voyage is Json { is_saved = true }

// Fails with a json.Error, even for a field that is only unknown, since saving would erase it.
pub fn Voyage.from_file(contents: [u8]) -> Voyage { json.decode_saved<Voyage>(contents) }

pub fn Voyage.to_file(self) -> Text { json.pretty(json.encode(self)) + "\n" }

// A worked example, in which the parties dispute all four clauses.
pub fn Voyage.example() -> Voyage {
  Voyage.from_file(example_file) catch _ { panic("the example is valid") }
}

pub fn Voyage.reading(self, party: Party) -> edit Reading {
  if party == :owner { @owner } else { @charterer }
}

pub fn Voyage.stance(self, party: Party) -> Stance {
  claim result.reading == if party == :owner { @owner } else { @charterer }
  claim result.views == @log.views(party)

  Stance { reading: @reading(party), views: @log.views(party) }
}

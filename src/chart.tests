import ./contract { Exception, Reading, Terms }
import ./helpers { march, spell }
import ./port_log { PortLog, Spell }
import ./statement
import ./voyage { Voyage }

// Draws two days, of which one is allowed. Only the charterer excuses rain on demurrage.
fn chart_of(take spells: List<Spell>, cells: Int) -> List<Text> {
  start = march("02 00:00")
  voyage = Voyage {
    terms: Terms { allowance: minutes_per_day },
    charterer: Reading { rain: Exception { still_applies: true } },
    log: PortLog {
      notice: start,
      berthed: start,
      loading_began: start,
      loading_ended: march("04 00:00"),
      spells,
    },
  }

  var frame = Frame.new((margin + cells + 1, height))
  draw(edit frame, statement.for_voyage(voyage).periods, 0)
  frame.text().lines().map(line => Text(line.trim_end()))
}

test "the chart lines up the log, the clocks and their dispute" {
  expect chart_of([spell(:rain, "02 06:00", "02 12:00"), spell(:rain, "03 12:00", "03 18:00")], 16)
    == [
      "           ▏Tue 2  ▏Wed 3",
      " In port   --//--------//--",
      " Owner     ██··██████▓▓▓▓▓▓",
      " Charterer ██··██████▓▓··▓▓",
      " Disputed   ▲          ≠≠",
    ]
}

test "a dispute of one minute can be seen" {
  expect chart_of([spell(:rain, "03 13:00", "03 13:01")], 16)[4].contains("≠")
}

test "the chart fits any width, even one with more cells than minutes" {
  expect chart_of([], each(-5, 0, 1, 5000)) succeeds
}

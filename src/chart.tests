import ./contract { Party, Terms }
import ./helpers { march, spell }
import ./model { ModelMinute, is_during, model_clocks }
import ./port_log { PortLog, Spell }
import ./random_voyages { random_voyage }
import ./statement
import ./voyage { Voyage }

// Draws two days, of which one is allowed. Only the lenient party excuses rain on demurrage.
fn chart_of(take spells: List<Spell>, cells: Int, lenient: Party = :charterer) -> List<Text> {
  start = march("02 00:00")
  var voyage = Voyage {
    terms: Terms { allowance: minutes_per_day },
    log: PortLog {
      notice: start,
      berthed: start,
      loading_began: start,
      loading_ended: march("04 00:00"),
      spells,
    },
  }

  voyage.reading(lenient).rain.still_applies = true
  var frame = Frame.new((margin + cells + 1, height))
  draw(edit frame, statement.for_voyage(voyage).periods, 0)
  frame.text().lines().map(line => Text(line.trim_end()))
}

test "the chart lines up the log, the clocks and their dispute" {
  expect chart_of([spell(:rain, "02 06:00", "02 12:00"), spell(:rain, "03 12:00", "03 18:00")], 16)
    == [
      "           ▏Tue 2  ▏Wed 3",
      " In port   --//--------//--",
      " Owner     ██··██████▓▓▓▓▓▓",
      " Charterer ██··██████▓▓··▓▓",
      " Disputed   ▲          ≠≠",
    ]
}

test "a dispute of one minute can be seen, whichever party counts it" {
  expect chart_of([spell(:rain, "03 13:00", "03 13:01")], 16, each(Party.all))[4].contains("≠")
}

test "the chart fits any width, even one with more cells than minutes" {
  expect chart_of([], each(-5, 0, 1, 5000)) succeeds
}

fn model_facts_symbol(voyage: Voyage, minute: Int) -> Str {
  if is_during(voyage, :rain, minute) { return "/" }
  if model.broken_cranes(voyage, minute) > 0 { return "c" }
  if not model.stoppages_during(voyage, minute).is_empty() { return "s" }
  if is_during(voyage, :worked, minute) { return "w" }
  if is_during(voyage, :holiday, minute) { return "H" }
  if minute < model.minute_of(voyage.log.loading_began) { "~" } else { "-" }
}

fn model_clock_symbol(minute: ModelMinute) -> Str {
  match minute.ground {
    :clause(:notice) => " "
    :clause(:allowance) => "█"
    :clause(:demurrage) => "▓"
    :clause(:exception(_)) | :stoppage(_) => if minute.share == 0 { "·" } else { "▄" }
  }
}

test "with a cell for each minute, the chart matches the model" (seed: u32) {
  set_time_limit(120s)
  voyage = random_voyage(seed)
  periods = statement.for_voyage(voyage).periods
  if periods.is_empty() { return }

  [owner, charterer] = model_clocks(voyage)
  var rows: List<Text> = [" In port   ", " Owner     ", " Charterer ", " Disputed  "]
  for minute in owner.beginning..owner.beginning + owner.minutes.size {
    is_disputed = owner.at(minute).share != charterer.at(minute).share
    rows[0].add(model_facts_symbol(voyage, minute))
    rows[1].add(model_clock_symbol(owner.at(minute)))
    rows[2].add(model_clock_symbol(charterer.at(minute)))
    rows[3].add(if minute == periods[0].to - 1 { "▲" } else if is_disputed { "≠" } else { " " })
  }

  var frame = Frame.new((margin + owner.minutes.size + 1, height))
  draw(edit frame, periods, 0)
  drawn = frame.text()
  for i, row in rows { expect drawn.lines()[i + 1].trim_end() == row.trim_end() }
}

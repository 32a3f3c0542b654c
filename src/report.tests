import ./driver { printed, printed_prices, total }
import ./helpers { disputed, five_days, shifting, spell, stopped }
import ./model { model_clocks }
import ./model_words as words { squeezed }
import ./port_log { Spell }
import ./random_voyages { misdated_voyage, random_voyage }
import ./stoppage { Stoppage, View }

// Whether a line of the example's statement has just these words, however they're spaced.
fn has_line(expected: Str) -> Bool {
  printed(Voyage.example()).lines().any(line => squeezed(line) == expected)
}

// The owner has 4,040 minutes over and the charterer 1,445, each at 18,500 for 1,440.
test "the example's bills match a calculation by hand" {
  expect has_line("Clock starts Wed 24 Mar 2027 00:30 Wed 24 Mar 2027 14:00")
  expect has_line("Allowance runs out Sun 28 Mar 2027 16:00 Tue 30 Mar 2027 06:00")
  expect has_line("Time over 2d 19h 20m 1d 5m")
  expect has_line("Demurrage USD 51,902.78 USD 18,564.24")
  expect has_line("Holidays cl. 7 USD 12,333.34 USD 6,166.66")
  expect has_line("Owner's bill less charterer's USD 33,338.54")
}

test "the time sheet cites one clause for each party in each period" {
  expect has_line(
    "Fri 26 Mar 20:00-24:00 holiday, rain Holidays cl. 7 0% 1d 20h Holidays cl. 7 0% 1d 3h"
  )
  expect has_line(
    "Tue 30 Mar 19:00-22:00 rain, 1 crane down Demurrage cl. 11 100% 5d 6h Cranes cl. 9 75% 3d 10h 45m +45m"
  )
}

test "the statement lists the readings that it rests on" {
  expect has_line("Office hours for notice any time 08:00-17:00")
}

test "text from a file can't send commands to the terminal" {
  var voyage = Voyage.example()
  voyage.terms.ship = "\x1b[2J"
  voyage.terms.currency = "\x1b[2J"
  voyage.terms.citations.rain = "\x1b[2J"
  stoppage = Stoppage { name: "\x1b[2J", clause: "\x1b[2J", owner: View { counts: 100 } }
  voyage.log.spells.push(Spell {
    ..spell(:stoppage(stoppage), "25 14:00", "25 16:00"),
    remark: "\x1b[2J",
  })

  voyage.log.spells.push(spell(:stoppage(stoppage), "01 14:00", "01 16:00"))
  expect not printed(voyage).contains("\x1b")
}

// The program chooses where its periods end, and the model says what each one has to show.
fn time_sheet_lines(voyage: Voyage) -> List<Text> {
  clocks = model_clocks(voyage)
  var lines: List<Text> = ["Period In port Owner Counts Clock Charterer Counts Clock Disputed"]
  for period in statement.for_voyage(voyage).periods {
    last = period.to - 1
    var cells: List<Text> = [
      words.period_words(period.from, period.to),
      words.facts_words(voyage, last),
    ]
    for clock in clocks {
      cells.push(words.ground_words(voyage, clock.at(last).ground))
      cells.push(words.share_words(voyage, clock.at(last)))
      cells.push(words.counted_words(voyage, clock.at(last).used))
    }

    cells.push(words.disputed_words(voyage, model.disputed(clocks, period.from, period.to)))
    lines.push(squeezed(cells.join(" ")))
  }

  lines
}

fn stoppage_lines(voyage: Voyage) -> List<Text> {
  voyage.log.spells.filter_map(entry => {
    :stoppage(stoppage) = entry.cause else return none
    times = "{words.time_words(entry.from.minute)} {words.time_words(entry.to.minute)}"
    views = "{words.view_words(stoppage.owner)} {words.view_words(stoppage.charterer)}"
    squeezed("{stoppage.name} {times} {stoppage.clause} {views} {entry.remark}")
  })
}

fn marked_lines(voyage: Voyage) -> List<Text> {
  voyage.log.spells.filter_map(entry => {
    mark = try words.mark_words(voyage, entry)
    times = "{words.time_words(entry.from.minute)} {words.time_words(entry.to.minute)}"
    "{words.name_words(entry.cause)} {times} {mark}"
  })
}

fn expect_statement_of_model(voyage: Voyage, is_short: Bool = false) {
  var sections: List<(Text, List<Text>)> = [
    ("STATEMENT OF TIME IN PORT", ["Ship {voyage.terms.ship}", "Port {voyage.terms.port}"]),
    ("THE TWO BILLS", words.bills_lines(voyage)),
    ("THE PRICE OF THE DISAGREEMENT", words.prices_lines(voyage, is_short)),
    ("TIME SHEET", time_sheet_lines(voyage)),
    ("TERMS AND READINGS", ["Owner Charterer"] + words.terms_rows(voyage).map(row => row.line())),
  ]

  listed = stoppage_lines(voyage)
  if not listed.is_empty() {
    sections.insert(4, ("STOPPAGES", ["Name From To Clause Owner Charterer Remark"] + listed))
  }

  marked = marked_lines(voyage)
  if not marked.is_empty() {
    sections.insert(3, ("OUTSIDE THE STAY", ["Name From To Mark"] + marked))
  }

  expect printed(voyage, is_short).lines().map(squeezed).join("\n")
    == sections.map(((title, lines)) => "{title}\n{lines.join("\n")}").join("\n\n")
}

test "every word of the statement matches the model" (seed: u32) {
  set_time_limit(120s)
  expect_statement_of_model(random_voyage(seed))
}

test "every word of the short statement matches the model" (seed: u32) {
  set_time_limit(120s)
  expect_statement_of_model(random_voyage(seed), is_short: true)
}

test "both statements list just the marked spells, and their figures match the model" (
  seed: u32,
  is_short: Bool,
) {
  set_time_limit(120s)
  expect_statement_of_model(misdated_voyage(seed), is_short)
}

test "the example's statement matches the model, whichever party has the harsher reading" {
  var voyage = Voyage.example()
  expect_statement_of_model(voyage)
  swap(edit voyage.owner, edit voyage.charterer)
  expect_statement_of_model(voyage)
  expect printed(voyage).contains("USD -33,338.54")
}

test "the gap stands under the column that adds up to it" {
  lines = printed(Voyage.example()).split_text("\n\n")[2].lines()[1..]
  expect lines[0] == "If the owner concedes             This alone   Each in turn"
  expect lines[5] == "Owner's bill less charterer's                 USD 33,338.54"
}

// The survey is on the owner's demurrage, until conceding the shifting brings it into the
// allowance.
test "a row that is worth nothing alone stays, if the total needs its price in turn" {
  voyage = five_days([shifting(), disputed("Survey", "04 08:00", "04 09:00")])
  expect printed_prices(voyage, is_short: true) == [
    "Shifting, Mon 01 Mar 10:00 2,000.00 2,000.00",
    "Survey, Thu 04 Mar 08:00 0.00 1,000.00",
    total("3,000.00"),
    "4 rows hidden",
  ]
}

// In turn, the survey is worth 500.00 and the strike -500.00.
test "rows that are worth nothing alone are hidden, if their prices in turn cancel" {
  voyage = five_days([
    shifting(),
    disputed("Survey", "04 08:00", "04 08:30"),
    spell(stopped("Strike", charterer: View { counts: 100 }), "04 09:00", "04 09:30"),
  ])
  expect printed_prices(voyage, is_short: true)
    == ["Shifting, Mon 01 Mar 10:00 2,500.00 2,500.00", total("2,500.00"), "6 rows hidden"]
}

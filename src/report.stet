// The statement as text. Its tables replace any control characters in what the analyst entered.
import unicode
import ./allowance_end { runs_out }
import ./billing { time_over }
import ./clocks { Entry }
import ./contract { Party, Terms }
import ./fields
import ./hiding
import ./marks
import ./port_log { PortLog, Spell }
import ./port_time { Minute, length_text, long_text, short_text }
import ./statement { Statement }
import ./voyage { Voyage }
import ./wording {
  counted_text, difference_text, facts_text, ground_text, money_text, period_text, share_text,
  view_text,
}

// A table under a title. Columns past the end of `alignments` are aligned left.
pub data Section {
  title: Text,
  rows: List<List<Text>>,
  alignments: List<unicode.Align> = [],
  footnote: Text = "",
  // By row, the end of a first cell that a screen keeps if it has to cut the cell short.
  kept_endings: Map<Size, Text> = Map(),
}

fn Section.body(self) -> Text { unicode.format_table(@rows, @alignments) + @footnote }

// The whole statement, to print or to send to the other party. A short one hides the rows of the
// price that are worth nothing.
pub fn full_text(voyage: Voyage, result: Statement, is_short: Bool = false) -> Text {
  var sections = [heading(voyage.terms)] + summary(voyage.terms, voyage.log, result, is_short)
  if marked_spells(voyage.log, result) is some(section) { sections.push(section) }
  sections.push(time_sheet(voyage.terms, voyage.log, result))
  if stoppages(voyage.log) is some(section) { sections.push(section) }
  sections.push(readings(voyage))
  sections.map(section => "{section.title.upper_ascii()}\n{section.body().trim_end()}\n").join("\n")
}

// The sections that are on the Statement screen too.
pub fn summary(terms: Terms, log: PortLog, result: Statement, is_short: Bool) -> List<Section> {
  [bills(terms, result), price_table(terms, log, result, is_short)]
}

const title_and_two_figures: List<unicode.Align> = [:left, :right, :right]

fn heading(terms: Terms) -> Section {
  rows: List<List<Text>> = [["Ship", terms.ship], ["Port", terms.port]]
  Section { title: "Statement of time in port", rows }
}

fn bills(terms: Terms, result: Statement) -> Section {
  rows: List<List<Text>> = [
    ["", "Owner", "Charterer"],
    row_for_both("Notice takes effect", party => time_text(result.account(party).notice_good)),
    row_for_both("Clock starts", party => time_text(result.account(party).setting.start)),
    row_for_both("Allowance runs out", party => time_text(runs_out(result, party))),
    row_for_both("Time counted", party => counted_text(result.account(party).used)),
    row_for_both("Time allowed", _ => length_text(terms.allowance)),
    row_for_both("Time over", party => counted_text(time_over(terms, result.account(party).used))),
    row_for_both("Daily rate", _ => money_text(terms.daily_rate, terms)),
    row_for_both("Demurrage", party => money_text(result.account(party).bill, terms)),
  ]

  Section { title: "The two bills", rows, alignments: title_and_two_figures }
}

fn row_for_both(title: Str, cell: fn(Party) -> Text) -> List<Text> {
  [title, cell(:owner), cell(:charterer)]
}

fn time_text(time: Minute?) -> Text {
  if time is some(minute) { long_text(minute) } else { "not in this stay" }
}

fn price_table(terms: Terms, log: PortLog, result: Statement, is_short: Bool) -> Section {
  shown = if is_short { hiding.short_prices(result) } else { result.prices() }
  var rows: List<List<Text>> = [["If the owner concedes", "This alone", "Each in turn"]]
  var kept_endings = Map<Size, Text>()
  for price in shown {
    var title = ground_text(price.ground, terms, log)
    if price.ground is :stoppage(position) {
      from = " {short_text(log.spells[position].from.minute)}"
      title.add(",{from}")
      kept_endings[rows.size] = from
    }

    rows.push([title, money_text(price.alone, terms), money_text(price.in_turn, terms)])
  }

  rows.push(["Owner's bill less charterer's", "", money_text(result.gap(), terms)])
  Section {
    title: "The price of the disagreement",
    rows,
    alignments: title_and_two_figures,
    footnote: if is_short { hidden_text(result.prices().size - shown.size) } else { "" },
    kept_endings,
  }
}

fn hidden_text(count: Int) -> Text {
  if count == 0 { "No rows hidden" } else { "{count.with_noun("row", "rows")} hidden" }
}

fn marked_spells(log: PortLog, result: Statement) -> Section? {
  rows = marks.in_log(log, result)
    .map(((position, mark)) => spell_row(log.spells[position], [mark.title]))
  spell_list("Outside the stay", ["Mark"], rows)
}

fn stoppages(log: PortLog) -> Section? {
  rows = log.spells.filter_map(spell => {
    :stoppage(stoppage) = spell.cause else return none
    spell_row(spell, [
      stoppage.clause,
      view_text(stoppage.owner),
      view_text(stoppage.charterer),
      spell.remark,
    ])
  })

  spell_list("Stoppages", ["Clause", "Owner", "Charterer", "Remark"], rows)
}

// `details` head the columns after each spell's name and times. An empty list has no section.
fn spell_list(title: Str, details: [Text], take rows: List<List<Text>>) -> Section? {
  if rows.is_empty() { return none }
  rows.insert(0, ["Name", "From", "To"] + details)
  Section { title, rows }
}

fn spell_row(spell: Spell, take details: List<Text>) -> List<Text> {
  [spell.cause.title(), long_text(spell.from.minute), long_text(spell.to.minute)] + details
}

fn time_sheet(terms: Terms, log: PortLog, result: Statement) -> Section {
  var rows: List<List<Text>> = [
    ["Period", "In port", "Owner", "Counts", "Clock", "Charterer", "Counts", "Clock", "Disputed"],
  ]

  for period in result.periods {
    var row: List<Text> = [period_text(period), facts_text(period.facts, log)]
    for party in Party.all { row.append(entry_cells(terms, log, period.entry(party))) }
    row.push(difference_text(period.difference()))
    rows.push(row)
  }

  alignments: List<unicode.Align> = [
    :left,
    :left,
    :left,
    :right,
    :right,
    :left,
    :right,
    :right,
    :right,
  ]
  Section { title: "Time sheet", rows, alignments }
}

fn entry_cells(terms: Terms, log: PortLog, entry: Entry) -> List<Text> {
  [
    ground_text(entry.ruling.ground, terms, log),
    share_text(entry.ruling.share),
    counted_text(entry.used),
  ]
}

fn readings(voyage: Voyage) -> Section {
  var rows: List<List<Text>> = [["", "Owner", "Charterer"]]
  for field in fields.all {
    rows.push(match field {
      :agreed(term) => row_for_both(field.title(), _ => term.value(voyage.terms))
      :read(point) => row_for_both(field.title(), party => point.value(voyage.reading(party)))
    })
  }

  Section { title: "Terms and readings", rows }
}

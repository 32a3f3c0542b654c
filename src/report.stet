// The statement as text. Its tables replace any control characters in what the analyst entered.
import unicode
import ./allowance_end { runs_out }
import ./billing { time_over }
import ./clocks { Entry }
import ./contract { Party, Terms, clause_title }
import ./fields
import ./hiding
import ./marks
import ./port_log { PortLog }
import ./port_time { Minute, length_text, long_text, short_text }
import ./statement { Statement }
import ./voyage { Voyage }
import ./wording {
  counted_text, difference_text, facts_text, ground_text, money_text, period_text, share_text,
  view_text,
}

// A table under a title. Columns past the end of `alignments` are aligned left.
data Section {
  title: Text,
  rows: List<List<Text>>,
  alignments: List<unicode.Align> = [],
  footnote: Text = "",
}

fn Section.body(self) -> Text { unicode.format_table(@rows, @alignments) + @footnote }

// A title and two figures. A stoppage's title ends with its From, which a screen keeps if it has to
// cut the words.
pub data Row { words: Text, from: Text = "", figures: List<Text> }

pub fn Row.title(self) -> Text {
  if @from.is_empty() { @words } else { "{@words} {@from}" }
}

fn Row.cells(self) -> List<Text> { [@title()] + @figures }

// A table that is on the Statement screen too.
pub data Summary { title: Text, rows: List<Row>, footnote: Text = "" }

fn Summary.section(self) -> Section {
  Section {
    title: @title,
    rows: @rows.map(row => row.cells()),
    alignments: [:left, :right, :right],
    footnote: @footnote,
  }
}

// The whole statement, to print or to send to the other party. A short one hides the rows of the
// price that are worth nothing.
pub fn full_text(voyage: Voyage, result: Statement, is_short: Bool = false) -> Text {
  parts = summary(voyage.terms, voyage.log, result, is_short)
  var sections = [heading(voyage.terms)] + parts.map(part => part.section())
  if marked_spells(voyage.log, result) is some(section) { sections.push(section) }
  sections.push(time_sheet(voyage.terms, voyage.log, result))
  if stoppages(voyage.log) is some(section) { sections.push(section) }
  sections.push(readings(voyage))
  sections.map(section => "{section.title.upper_ascii()}\n{section.body().trim_end()}\n").join("\n")
}

pub fn summary(terms: Terms, log: PortLog, result: Statement, is_short: Bool) -> List<Summary> {
  [bills(terms, result), price_table(terms, log, result, is_short)]
}

fn heading(terms: Terms) -> Section {
  rows: List<List<Text>> = [["Ship", terms.ship], ["Port", terms.port]]
  Section { title: "Statement of time in port", rows }
}

fn bills(terms: Terms, result: Statement) -> Summary {
  rows: List<Row> = [
    Row { words: "", figures: ["Owner", "Charterer"] },
    row_for_both("Notice takes effect", party => time_text(result.account(party).notice_good)),
    row_for_both("Clock starts", party => time_text(result.account(party).setting.start)),
    row_for_both("Allowance runs out", party => time_text(runs_out(result, party))),
    row_for_both("Time counted", party => counted_text(result.account(party).used)),
    row_for_both("Time allowed", _ => length_text(terms.allowance)),
    row_for_both("Time over", party => counted_text(time_over(terms, result.account(party).used))),
    row_for_both("Daily rate", _ => money_text(terms.daily_rate, terms)),
    row_for_both("Demurrage", party => money_text(result.account(party).bill, terms)),
  ]

  Summary { title: "The two bills", rows }
}

fn row_for_both(title: Str, cell: fn(Party) -> Text) -> Row {
  Row { words: title, figures: [cell(:owner), cell(:charterer)] }
}

fn time_text(time: Minute?) -> Text {
  if time is some(minute) { long_text(minute) } else { "not in this stay" }
}

fn price_table(terms: Terms, log: PortLog, result: Statement, is_short: Bool) -> Summary {
  shown = if is_short { hiding.short_prices(result) } else { result.prices() }
  var rows: List<Row> = [
    Row { words: "If the owner concedes", figures: ["This alone", "Each in turn"] },
  ]
  for price in shown {
    words = ground_text(price.ground, terms, log)
    figures: List<Text> = [money_text(price.alone, terms), money_text(price.in_turn, terms)]
    rows.push(match price.ground {
      :clause(_) => Row { words, figures }
      :stoppage(position) => Row {
        words: "{words},",
        from: short_text(log.spells[position].from.minute),
        figures,
      }
    })
  }

  rows.push(Row {
    words: "Owner's bill less charterer's",
    figures: ["", money_text(result.gap(), terms)],
  })

  footnote = if is_short { hidden_text(result.prices().size - shown.size) } else { "" }
  Summary { title: "The price of the disagreement", rows, footnote }
}

fn hidden_text(count: Int) -> Text {
  if count == 0 { "No rows hidden" } else { "{count.with_noun("row", "rows")} hidden" }
}

// Returns none if no spell has a mark.
fn marked_spells(log: PortLog, result: Statement) -> Section? {
  var rows: List<List<Text>> = [["Name", "From", "To", "Mark"]]
  for spell in log.spells {
    mark = marks.of_spell(spell, result) else continue
    rows.push([
      spell.cause.title(),
      long_text(spell.from.minute),
      long_text(spell.to.minute),
      mark.title,
    ])
  }

  if rows.size == 1 { none } else { Section { title: "Outside the stay", rows } }
}

fn time_sheet(terms: Terms, log: PortLog, result: Statement) -> Section {
  var rows: List<List<Text>> = [
    ["Period", "In port", "Owner", "Counts", "Clock", "Charterer", "Counts", "Clock", "Disputed"],
  ]

  for period in result.periods {
    var row: List<Text> = [period_text(period), facts_text(period.facts, log)]
    for party in Party.all { row.append(entry_cells(terms, log, period.entry(party))) }
    row.push(difference_text(period.disputed()))
    rows.push(row)
  }

  alignments: List<unicode.Align> = [
    :left,
    :left,
    :left,
    :right,
    :right,
    :left,
    :right,
    :right,
    :right,
  ]
  Section { title: "Time sheet", rows, alignments }
}

fn entry_cells(terms: Terms, log: PortLog, entry: Entry) -> List<Text> {
  [
    ground_text(entry.ruling.ground, terms, log),
    share_text(entry.ruling.share),
    counted_text(entry.used),
  ]
}

// Returns none if the log has no stoppages.
fn stoppages(log: PortLog) -> Section? {
  var rows: List<List<Text>> = [["Name", "From", "To", "Clause", "Owner", "Charterer", "Remark"]]
  for spell in log.spells {
    :stoppage(stoppage) = spell.cause else continue
    rows.push([
      stoppage.name,
      long_text(spell.from.minute),
      long_text(spell.to.minute),
      stoppage.clause,
      view_text(stoppage.owner),
      view_text(stoppage.charterer),
      spell.remark,
    ])
  }

  if rows.size == 1 { none } else { Section { title: "Stoppages", rows } }
}

fn readings(voyage: Voyage) -> Section {
  var rows: List<List<Text>> = [["", "Owner", "Charterer"]]
  for field in fields.all {
    row = match field {
      :agreed(term) => row_for_both(field.title(), _ => term.value(voyage.terms))
      :read(point) => row_for_both(field.title(), party => point.value(voyage.reading(party)))
    }

    rows.push(row.cells())
  }

  Section { title: "Terms and readings", rows }
}

// The two clocks, above the list of periods that they step through.
import unicode
import extra/term_ui as ui
import extra/tui { Frame }
import ./app { App }
import ./billing { bill_for }
import ./chart
import ./clocks { Counted, Entry, Period }
import ./contract { Party, Terms }
import ./explain
import ./look
import ./port_log { PortLog }
import ./port_time { length_text }
import ./ruling { whole_minute }
import ./statement { Statement }
import ./timeline { Facts }
import ./wording {
  counted_text, difference_text, facts_text, ground_text, money_text, period_text, share_text,
}

const play_interval = 700ms

// On a short screen, the chart gives way to the list.
const min_list_rows = 4

// A panel grows only if stoppages give it more notes than usual.
const min_note_rows = 3
const rows_besides_notes = 6

// The columns that a panel's border and padding take.
const panel_edges = 4

const period_columns = [
  ui.TableColumn { title: "Period", width: :fixed(22) },
  ui.TableColumn { title: "Owner counts" },
  ui.TableColumn { title: "Charterer counts" },
  ui.TableColumn { title: "Disputed", width: :fit, align: :right },
]

pub fn show(edit app: App, terms: Terms, log: PortLog, result: Statement) {
  if result.periods.is_empty() {
    return ui.text("The stay took no time, so neither clock moves.")
  }

  period = result.periods[app.period]
  headline(terms, log, period)
  ui.with_size((columns, rows) => {
    notes = Party.all.map(
      party => explain.notes(result.account(party), log, period, party, columns / 2 - panel_edges)
    )
    panel_rows = rows_besides_notes + max(min_note_rows, max(notes[0].size, notes[1].size))
    ui.row(
      height: :fixed(panel_rows),
      () => for i, party in Party.all { clock_panel(terms, log, result, period, party, notes[i]) },
    )

    if rows - panel_rows >= chart.height + min_list_rows {
      ui.canvas(
        height: :fixed(chart.height),
        (edit frame) => chart.draw(edit frame, result.periods, app.period),
      )
    }

    period_list(edit app, terms, log, result.periods)
  })

  if ui.is_pressed(:right) { app.go_to(app.period + 1) }
  if ui.is_pressed(:left) { app.go_to(app.period - 1) }
  if ui.is_pressed(:char(' '), help: if app.is_playing { "pause" } else { "play" }) {
    app.play_or_pause()
  }

  if ui.is_pressed(:char('n'), help: "next dispute") { app.next_dispute() }
  if ui.is_pressed(:char('p'), help: "previous") { app.previous_dispute() }
  if app.is_playing and ui.every("play", play_interval) { app.play_step() }
}

fn headline(terms: Terms, log: PortLog, period: Period) {
  gap = bill_for(terms, period.owner.used) - bill_for(terms, period.charterer.used)
  ui.row(gap: 1, padding: (1, 0), () => {
    ui.label(period_text(period), style: look.strong)
    ui.with_size(
      width: :fill,
      height: :fixed(1),
      (columns, _) => ui.label(facts_within(period.facts, log, columns), style: look.excused),
    )
    ui.label(
      "Gap so far {money_text(gap, terms)}",
      style: if gap == 0 { look.muted } else { look.disputed },
    )
  })
}

// If they will be cut short, the number of cranes and the stoppages go first.
fn facts_within(facts: Facts, log: PortLog, columns: Int) -> Text {
  whole = facts_text(facts, log)
  if unicode.display_width(whole) <= columns { return whole }
  facts_text(facts, log, are_stops_first: true)
}

fn clock_panel(
  terms: Terms,
  log: PortLog,
  result: Statement,
  period: Period,
  party: Party,
  notes: [Text],
) {
  entry = period.entry(party)
  border = if period.difference() == 0 { look.plain } else { look.disputed }
  ui.panel(party.title, width: :fill, padding: (1, 0), border_style: border, () => {
    ui.row(gap: 1, () => {
      ui.label(counted_text(entry.used), style: look.strong)
      ui.label("of {length_text(terms.allowance)} allowed", style: look.muted)
    })

    // Both bars have one scale, so that they can be compared.
    allowed = terms.allowance * whole_minute
    longest = max(allowed, max(result.owner.used, result.charterer.used))
    ui.canvas(height: :fixed(1), (edit frame) => draw_bar(edit frame, entry.used, allowed, longest))

    owed = bill_for(terms, entry.used)
    ui.with_size(
      height: :fixed(1),
      (columns, _) => ui.label(
        unicode.truncate_start("Owed so far: {money_text(owed, terms)}", columns),
        style: if owed == 0 { look.muted } else { look.strong },
      ),
    )
    ui.label(
      "{verdict(entry)}: {ground_text(entry.ruling.ground, terms, log)}",
      style: look.of_entry(entry),
    )
    for note in notes { ui.label(note) }
  })
}

fn verdict(entry: Entry) -> Text {
  if entry.phase == :not_started { return "Not started" }
  if entry.ruling.share == 0 { return "Excused" }
  if entry.ruling.share == whole_minute {
    "Counts"
  } else {
    "Counts {share_text(entry.ruling.share)}"
  }
}

// A mark divides the allowance from demurrage.
fn draw_bar(edit frame: Frame, used: Counted, allowed: Counted, longest: Counted) {
  if longest == 0 { return }
  cells = frame.columns - 1
  mark = allowed * cells / longest
  filled = used * cells / longest
  frame.put(mark, 0, "┃", look.strong)
  for cell in 0..cells {
    (column, style) = if cell < mark {
      (cell, look.in_allowance)
    } else {
      (cell + 1, look.on_demurrage)
    }

    if cell < filled {
      frame.put(column, 0, "█", style)
    } else {
      frame.put(column, 0, "░", look.muted)
    }
  }
}

fn period_list(edit app: App, terms: Terms, log: PortLog, periods: [Period]) {
  selected = ui.table_list("periods", period_columns, periods.size, app.period, (row, column) => {
    period_cell(terms, log, periods[row], column)
  })

  if selected != app.period { app.go_to(selected) }
}

fn period_cell(terms: Terms, log: PortLog, period: Period, column: Size) {
  match column {
    0 => ui.label(period_text(period))
    1 => ruling_cell(terms, log, period.owner)
    2 => ruling_cell(terms, log, period.charterer)
    else => ui.label(difference_text(period.difference()), style: look.disputed, align: :right)
  }
}

fn ruling_cell(terms: Terms, log: PortLog, entry: Entry) {
  share = share_text(entry.ruling.share).pad_start(4)
  ui.label("{share} {ground_text(entry.ruling.ground, terms, log)}", style: look.of_entry(entry))
}

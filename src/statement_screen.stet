// The two bills, and the price of each disputed clause and stoppage.
import unicode
import extra/term_ui as ui
import extra/tui { Style }
import ./app { App }
import ./contract { Terms }
import ./look
import ./marks
import ./port_log { PortLog }
import ./report { Section }
import ./statement { Statement }

pub fn show(terms: Terms, log: PortLog, result: Statement, is_hiding: Bool) {
  // This is above what scrolls, so that it's always in view.
  marked = marks.in_log(log, result).size
  if marked > 0 {
    ui.label(
      " Check the dates of {marked.with_noun("entry", "entries")} in the Log.",
      style: look.warning,
    )
  }

  ui.scroll("statement", () => {
    for section in report.summary(terms, log, result, is_short: is_hiding) {
      ui.panel(section.title, padding: (1, 0), () => {
        show_table(section)
        if not section.footnote.is_empty() { ui.label(section.footnote, style: look.muted) }
      })
    }

    ui.column(
      padding: (2, 0),
      () => ui.text(
        "Clauses affect each other, since a later start can keep a shower inside the allowance. So only the second column adds up. Run with --statement to print all of this and the time sheet.",
        style: look.muted,
      ),
    )
  })
}

pub fn take_keys(edit app: App) {
  help = if app.is_hiding { "show all rows" } else { "hide 0.00 rows" }
  if ui.is_pressed(:char('z'), help: help) { app.is_hiding = not app.is_hiding }
}

// Where a row doesn't fit, its title is cut short, and its figures are kept.
fn show_table(section: Section) {
  rows = section.rows
  titles = unicode.format_table(rows.map(row => copy row[..1]), [])
  figures = unicode.format_table(rows.map(row => copy row[1..]), section.alignments[1..])
  ui.with_size(height: :fixed(rows.size), (columns, _) => {
    title_width = min(width_of(titles), max(columns - width_of(figures) - 2, 0))
    figure_lines = figures.lines()
    for i, title in titles.lines() {
      cut = cut_title(title.trim_end(), section.kept_endings.get(i) else "", title_width)

      // A table begins with its headings, and ends with its result.
      style = Style { dim: i == 0, bold: i == rows.size - 1 }
      ui.label("{unicode.fit(cut, title_width)}  {figure_lines[i]}", style: style)
    }
  })
}

// A stoppage's name and clause are cut before its From, and then the weekday before the time.
fn cut_title(title: Str, ending: Str, columns: Int) -> Text {
  room = columns - ending.size
  if room < 1 { return unicode.truncate_start(ending.trim_start(), columns) }
  unicode.truncate(title.trim_suffix(ending), room) + ending
}

fn width_of(text: Str) -> Int { text.lines().map(unicode.display_width).max() else 0 }

// The two bills, and the price of each disputed clause and stoppage.
import unicode
import extra/term_ui as ui
import extra/tui { Style }
import ./contract { Terms }
import ./look
import ./port_log { PortLog }
import ./report
import ./statement { Statement }

pub fn show(terms: Terms, log: PortLog, result: Statement) {
  ui.scroll("statement", () => {
    for section in report.summary(terms, log, result) {
      ui.panel(section.title, padding: (1, 0), () => show_table(section.rows))
    }

    ui.column(
      padding: (2, 0),
      () => ui.text(
        "Clauses affect each other, since a later start can keep a shower inside the allowance. So only the second column adds up. Run with --statement to print all of this and the time sheet.",
        style: look.muted,
      ),
    )
  })
}

// Where a row doesn't fit, its title is cut short, and its figures are kept.
fn show_table(rows: [List<Text>]) {
  titles = unicode.format_table(rows.map(row => copy row[..1]), [])
  figures = unicode.format_table(rows.map(row => copy row[1..]), [:right, :right])
  ui.with_size(height: :fixed(rows.size), (columns, _) => {
    title_width = min(width_of(titles), max(columns - width_of(figures) - 2, 0))
    for i, line in figures.lines() {
      // A table begins with its headings, and ends with its result.
      style = Style { dim: i == 0, bold: i == rows.size - 1 }
      ui.label("{unicode.fit(titles.lines()[i], title_width)}  {line}", style: style)
    }
  })
}

fn width_of(text: Str) -> Int { text.lines().map(unicode.display_width).max() else 0 }

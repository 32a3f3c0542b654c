// The two bills, and the price of each disputed clause.
import extra/term_ui as ui
import extra/tui { Style }
import ./look
import ./report
import ./statement { Statement }
import ./voyage { Voyage }

pub fn show(voyage: Voyage, result: Statement) {
  ui.scroll("statement", () => {
    for section in report.summary(voyage, result) {
      ui.panel(section.title, padding: (1, 0), () => {
        // A table begins with its headings, and ends with its result.
        lines = section.body.lines()
        for i, line in lines {
          ui.label(line, style: Style { dim: i == 0, bold: i == lines.size - 1 })
        }
      })
    }

    ui.column(
      padding: (2, 0),
      () => ui.text(
        "Clauses affect each other, since a later start can keep a shower inside the allowance. So only the second column adds up. Run with --statement to print all of this and the time sheet.",
        style: look.muted,
      ),
    )
  })
}

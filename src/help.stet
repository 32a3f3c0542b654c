// What the screens are for, and the keys that don't fit on the bottom line.
import extra/term_ui as ui
import ./app { App }
import ./chart
import ./look

const topics: [(Str, Str); 6] = [
  (
    "1 Log",
    "What happened in port. Give the first four rows a time, then add rain, holidays, broken cranes, and work done on days off. Entries may overlap.",
  ),
  (
    "Stoppages",
    "On the Log, s adds any other stoppage, such as a strike, with each party's view of it. ≠ marks one whose views differ.",
  ),
  ("2 Terms", "The contract, and how each party reads it. ≠ marks a dispute."),
  (
    "3 Clocks",
    "Step through the stay with the arrows, Home and End. The clocks show the end of the selected period. Disputed is how much more of it the owner counts.",
  ),
  (
    "4 Statement",
    "Both bills, and what each disputed clause and stoppage is worth. The arrows, Home and End scroll it. z hides the rows that are worth nothing, and z again brings them back.",
  ),
  ("Overlaps", "A minute is excused once, by the exception that excuses most."),
]

pub fn show(edit app: App) {
  if not app.is_help_open { return }
  ui.dialog("help", "The Port Time Clock", width: :fixed(78), () => {
    for (title, body) in topics {
      ui.row(() => {
        ui.label(title, style: look.strong, width: :fixed(13))
        ui.text(body, width: :fill)
      })
    }

    ui.separator()
    for line in chart.legend { ui.label(line) }
    ui.separator()
    if ui.is_pressed(:escape, help: "close")
        or ui.is_pressed(:char('?'))
        or ui.is_pressed(:char('q')) {
      app.is_help_open = false
    }

    ui.key_help()
  })
}

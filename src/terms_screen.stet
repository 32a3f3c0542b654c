// The contract's terms, with the two readings side by side.
import extra/term_ui as ui
import extra/tui { Style }
import ./app { App }
import ./contract { Party }
import ./fields { Field }
import ./look
import ./voyage { Voyage }

const title_width = 34
const value_width = 18

pub fn show(edit app: App, voyage: Voyage) {
  ui.row(() => {
    ui.label(" Term", style: look.strong, width: :fixed(title_width))
    for party in Party.all {
      ui.label(" {party.title}", style: look.strong, width: :fixed(value_width))
    }
  })

  app.field = ui.list("terms", fields.all.size, app.field, i => {
    field_row(voyage, fields.all[i], if i == app.field { app.party } else { none })
  })

  if ui.is_pressed(:left, help: "owner") { app.party = :owner }
  if ui.is_pressed(:right, help: "charterer") { app.party = :charterer }
  if ui.is_pressed(:enter, help: "change") or ui.is_pressed(:char(' ')) { app.change_field() }
}

// `cursor` is the party whose value Enter would change, if this is the selected row.
fn field_row(voyage: Voyage, field: Field, cursor: Party?) {
  ui.row(() => {
    is_heading = field is :agreed(:citation(_))
    ui.label(" {field.title()}", style: Style { bold: is_heading }, width: :fixed(title_width))
    match field {
      :agreed(term) =>
        ui.label(with_cursor(term.value(voyage.terms), cursor is not none), width: :fill)
      :read(point) => {
        is_disputed = point.value(voyage.owner) != point.value(voyage.charterer)
        style = if is_disputed { look.disputed } else { look.plain }
        for party in Party.all {
          value = with_cursor(point.value(voyage.reading(party)), cursor == party)
          ui.label(value, style: style, width: :fixed(value_width))
        }

        if is_disputed { ui.label("≠", style: style) }
      }
    }
  })
}

fn with_cursor(value: Str, has_cursor: Bool) -> Text {
  if has_cursor { "[{value}]" } else { " {value}" }
}

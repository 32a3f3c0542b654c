// The port's event log.
import extra/term_ui as ui
import ./app { App, log_row_at }
import ./contract { Party }
import ./look
import ./marks
import ./port_log { PortLog, Spell }
import ./port_time { length_text, long_text, short_text }
import ./stoppage { Stoppage }
import ./wording { view_text }
import ./workbook { Outcome }

const columns = [
  ui.TableColumn { title: "Event", width: :fixed(17) },
  ui.TableColumn { title: "From", width: :fixed(21) },
  ui.TableColumn { title: "To", width: :fixed(16) },
  ui.TableColumn { title: "Remark" },
]

pub fn show(edit app: App, log: PortLog, outcome: Outcome) {
  app.log_row = ui.table_list("log", columns, app.log_row_count(), app.log_row, (row, column) => {
    match log_row_at(row) {
      :milestone(milestone) => match (column, log.time_of(milestone)) {
        (0, _) => ui.label(milestone.title, style: look.strong)
        (1, some(time)) => ui.label(long_text(time.minute))
        (1, none) => ui.label("not entered yet", style: look.muted)
        else => ui.label("")
      }
      :spell(position) => spell_cell(log.spells[position], column, outcome)
    }
  })

  // The problem goes first, so that a long remark can't push it off the screen.
  if outcome is :incomplete(problem) { ui.text(problem.message(), style: look.disputed) }
  if log_row_at(app.log_row) is :spell(position) {
    show_details(log.spells[position])
  } else if outcome is :ready(_) {
    ui.label("")
  }

  // The bottom line has no room for the keys that add a spell, so they have a line above it.
  ui.label("r rain  h holiday  c crane  w worked  s stoppage", style: look.muted)
  if ui.is_pressed(:char('r')) { app.add_spell(:rain) }
  if ui.is_pressed(:char('h')) { app.add_spell(:holiday) }
  if ui.is_pressed(:char('c')) { app.add_spell(:breakdown) }
  if ui.is_pressed(:char('w')) { app.add_spell(:worked) }
  if ui.is_pressed(:char('s')) { app.add_spell(:stoppage) }
  if ui.is_pressed(:enter, help: "edit") { app.change_log_row() }
  if ui.is_pressed(:char('d'), help: "del") or ui.is_pressed(:delete) { app.delete_log_row() }
}

fn show_details(spell: Spell) {
  if spell.cause is :stoppage(stoppage) { show_views(stoppage) }
  ui.text(
    "Lasts {length_text(spell.to.minute - spell.from.minute)}. {spell.remark}",
    style: look.muted,
  )
}

fn show_views(stoppage: Stoppage) {
  ui.label(stoppage.cite(), style: look.strong)
  style = if stoppage.is_disputed() { look.disputed } else { look.plain }
  for party in Party.all {
    ui.label("{party.title.pad_end(10)} {view_text(stoppage.view(party))}", style: style)
  }
}

fn spell_cell(spell: Spell, column: Size, outcome: Outcome) {
  match column {
    0 => ui.row(gap: 1, () => {
      ui.label(spell.cause.title(), width: :fill)
      if spell.cause is :stoppage(stoppage) and stoppage.is_disputed() {
        ui.label("≠", style: look.disputed)
      }
    })
    1 => ui.label(long_text(spell.from.minute))
    2 => ui.label(short_text(spell.to.minute))
    _ if outcome is :ready(result) and marks.of_spell(spell, result) is some(mark) => {
      ui.label(mark.title, style: look.warning)
    }
    else => ui.label(spell.remark)
  }
}

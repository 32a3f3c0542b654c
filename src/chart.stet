// The whole stay from left to right: what happened, what each clock did, and where they diverge.
import extra/tui { Frame, Style }
import ./clocks { Entry, Period }
import ./look
import ./port_time { date_of, minutes_per_day, weekday_of }
import ./ruling { whole_minute }
import ./timeline { Facts }

pub const height = 5
const row_titles = ["", "In port", "Owner", "Charterer", "Disputed"]
const margin = 11

pub const legend: [Str; 3] = [
  "In port: ~ waiting  - loading  / rain  c crane  H holiday  w worked",
  "         s stoppage",
  "Clocks:  █ counted  ▓ on demurrage  ▄ partly counted  · excused",
]

// Maps the stay onto `cells` columns.
type Scale { from: Int, length: Int, cells: Int }

fn Scale.cell_of(self, minute: Int) -> Int { (minute - @from) * @cells / @length }
fn Scale.minute_of(self, cell: Int) -> Int { @from + cell * @length / @cells }

// What is later than the current period is dimmed, since the clocks haven't reached it.
pub fn draw(edit frame: Frame, periods: [Period], current: Size) {
  require current < periods.size

  from = periods[0].from
  scale = Scale {
    from,
    length: periods[periods.size - 1].to - from,
    cells: frame.columns - margin - 1,
  }

  if scale.cells < 1 { return }
  for row, title in row_titles { frame.put(1, row, title, look.muted) }
  draw_days(edit frame, scale)

  now = scale.cell_of(periods[current].to - 1)
  for cell in 0..scale.cells {
    shown = if cell == now { current } else { period_in(periods, scale, cell) }
    period = periods[shown]
    dim = shown > current
    column = margin + cell
    frame.put(column, 1, facts_symbol(period.facts), Style { dim })
    frame.put(column, 2, entry_symbol(period.owner), Style { ..look.of_entry(period.owner), dim })
    frame.put(column, 3, entry_symbol(period.charterer), Style {
      ..look.of_entry(period.charterer),
      dim,
    })

    if period.difference() != 0 {
      frame.put(column, 4, "≠", Style { color: look.disputed.color, dim })
    }
  }

  frame.put(margin + now, 4, "▲", look.strong)
}

// Returns the period that fills most of a cell, unless a dispute begins there, which could
// otherwise be too short to see.
fn period_in(periods: [Period], scale: Scale, cell: Int) -> Size {
  from = scale.minute_of(cell)
  to = max(scale.minute_of(cell + 1), from + 1)
  first = periods.partition_point(period => period.to <= from)
  end = periods.partition_point(period => period.from < to)
  best = periods[first..end].find_max_by(
    period => (
      period.difference() != 0 and period.from >= from,
      min(period.to, to) - max(period.from, from),
    )
  )

  first + (best else panic("the periods cover the stay"))
}

// Labels as many midnights as there is room for.
fn draw_days(edit frame: Frame, scale: Scale) {
  var free = 0
  for midnight in scale.from.round_up(minutes_per_day)
      ..scale.from + scale.length by minutes_per_day {
    cell = scale.cell_of(midnight)
    label = "▏{weekday_of(midnight).short_name} {date_of(midnight).day}"
    if cell < free or margin + cell + label.char_count() > frame.columns { continue }
    frame.put(margin + cell, 0, label, look.muted)
    free = cell + label.char_count()
  }
}

fn facts_symbol(facts: Facts) -> Str {
  if facts.is_raining { return "/" }
  if facts.cranes_down > 0 { return "c" }
  if not facts.stoppages.is_empty() { return "s" }
  if facts.is_worked { return "w" }
  if facts.is_holiday { return "H" }
  if facts.has_loading_begun { "-" } else { "~" }
}

fn entry_symbol(entry: Entry) -> Str {
  if entry.phase == :not_started { return " " }
  if entry.ruling.share == 0 { return "·" }
  if entry.ruling.share < whole_minute { return "▄" }
  if entry.phase == :on_demurrage { "▓" } else { "█" }
}

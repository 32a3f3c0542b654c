import time
import ./app { App }
import ./port_time { Minute, clock_text, minutes_per_day }

// Any later, and its day of the month could have come round again.
type Days = Int where 1 <= it <= 27

test "a To with just its day is logged as meant, or its refusal leads to a way that works" (
  from: Time,
  days: Days,
) {
  to = Time { minute: Minute.of(from.minute + days * minutes_per_day) else return }
  var voyage = Voyage {}, form = for_new_spell(:rain, none)
  form.inputs[0].text = "{from}"
  form.inputs[1].text = "{date_of(to.minute).day} {clock_text(to.minute % minutes_per_day)}"
  _ = form.apply(edit voyage) catch refusal {
    expect refusal.message.contains("whole date") or refusal.message.contains("such as 2027-03-04")
    form.inputs[1].text = "{to}"
    form.apply(edit voyage)
  }

  expect voyage.log.spells == [Spell { cause: :rain, from, to }]
}

fn enter(edit app: App, typed: Str) {
  edit filled = app.form else panic("no form is open")
  filled.inputs[0].text = typed
  app.submit_form()
}

// February is so short that its 16th is nearer to 1 March than the 16th of March is.
fn is_in_reach(meant: Time, days_ahead: Int) -> Bool {
  date = date_of(meant.minute)
  is_also_in_february = date.month == 3 and time.Date.of(date.year, 2, date.day) is not none
  0 <= days_ahead <= if is_also_in_february { 14 } else { 15 }
}

type TimeOfDay = Int where 0 <= it < minutes_per_day

test "a milestone with just its day is logged as meant, or refused until it has its whole date" (
  first: Time,
  is_entered: [Bool; 4],
  milestone: Milestone,
  clock: TimeOfDay,
) {
  // The rows are three days apart, so that it matters which of them the day is read from.
  var voyage = Voyage {}, read_from: Time? = none
  for row, each_milestone in Milestone.all {
    if not is_entered[row] { continue }
    entered = Time { minute: Minute.of(first.minute + 3 * row * minutes_per_day) else return }
    voyage.log.set_time(each_milestone, entered)
    if row <= Int(milestone) { read_from = entered }
  }

  entry = read_from else return

  // Any further either way, and a date in reach could have the same day of the month.
  for days in -13..=27 {
    day = entry.minute / minutes_per_day + days
    meant = Time { minute: Minute.of(day * minutes_per_day + clock) else continue }
    var app = App(voyage)
    app.log_row = Int(milestone)
    app.change_log_row()
    enter(edit app, "{date_of(meant.minute).day} {clock_text(clock)}")
    if not is_in_reach(meant, days) {
      expect app.form is not none and not app.book.has_changes()
      enter(edit app, "{meant}")
    }

    var expected = copy voyage
    expected.log.set_time(milestone, meant)
    expect app.form is none and app.voyage() == expected
  }
}

// Which date a form takes a day or a time alone for, and when it asks for the whole date.
import time
import ./app { App }
import ./driver { Driver, clear, down, words_on }
import ./form { for_new_spell }
import ./helpers { first_to_fifth, march, spell }
import ./port_log { Milestone, PortLog, Spell }
import ./port_time { Minute, Time, clock_text, date_of, minutes_per_day }
import ./voyage { Voyage }

test "a new log is typed in from the top, with short dates after the first" {
  expect Driver.with_times(first_to_fifth).voyage().log == PortLog {
    notice: march("01 08:00"),
    berthed: march("01 09:00"),
    loading_began: march("01 10:00"),
    loading_ended: march("05 12:00"),
  }
}

// Types over the selected row, and leaves its form open.
fn expect_refused(edit tester: Driver, typed: Str, read_as: Str) {
  before = copy tester.voyage()
  screen = tester.press("\r{clear}{typed}\r")
  expect tester.app.form is some(form) and form.inputs[0].text == typed
  expect screen.contains(read_as) and screen.contains("whole date")
  expect tester.voyage() == before
}

test "a long wait at anchor needs its whole date, and is then billed" {
  var tester = Driver.with_times(["2027-03-01 09:00"])
  expect_refused(edit tester, "24 08:00", read_as: "2027-02-24")
  expect tester.voyage().log.berthed is none

  _ = tester.press("{clear}2027-03-24 08:00\r\r1000\r\r2 12:00\r")
  lines = words_on(tester.press("2{down.repeat(6)}\r{clear}20,000\r4"))
  expect lines.has("Time counted 32d 3h 32d 3h") and lines.has("Time over 29d 3h 29d 3h")
  expect lines.has("Demurrage USD 582,500.00 USD 582,500.00")
}

test "a berthing even a day before the notice needs its whole date" {
  (typed, read_as) = each(("20 08:00", "2027-03-20"), ("24 23:00", "2027-03-24"))
  var tester = Driver.with_times(["2027-03-25 09:00"])
  expect_refused(edit tester, typed, read_as)
  _ = tester.press("{clear}2027-03-24 23:00\r")
  expect tester.voyage().log.berthed == march("24 23:00")
}

test "a day alone reaches 15 days ahead, even into the next year" {
  var tester = Driver.with_times(["2027-12-28 09:00"])
  expect_refused(edit tester, "13 08:00", read_as: "2027-12-13")
  _ = tester.press("{clear}12 08:00\r")
  expect tester.voyage().log.berthed == Time.read("2028-01-12 08:00")
}

test "a day 15 ahead needs its whole date if February's is nearer" {
  var tester = Driver.with_times(["2027-03-01 09:00"])
  expect_refused(edit tester, "16 08:00", read_as: "2027-02-16")
  _ = tester.press("{clear}15 08:00\r")
  expect tester.voyage().log.berthed == march("15 08:00")
}

test "24:00 is judged by the date that it's logged on" {
  var tester = Driver.with_times(["2027-03-25 09:00"])
  expect_refused(edit tester, "23 24:00", read_as: "2027-03-24 00:00")
  _ = tester.press("{clear}24 24:00\r")
  expect tester.voyage().log.berthed == march("25 00:00")
}

test "a berthing earlier on the day of the notice needs no date" {
  tester = Driver.with_times(["2027-03-04 14:00", each("4 06:00", "0600")])
  expect tester.voyage().log.berthed == march("04 06:00")
}

test "a long loading needs its whole date" {
  var tester = Driver.with_times(["2027-02-20 09:00", "2 08:00", "1000"])
  expect tester.voyage().log.loading_began == march("02 10:00")
  expect_refused(edit tester, "21 12:00", read_as: "2027-02-21")
}

test "a row that has a time isn't moved back from it by a day alone" {
  var tester = Driver.with_times(["2027-03-24 08:00", "0800", "1000", "2027-04-02 12:00"])
  expect_refused(edit tester, "1 12:00", read_as: "2027-04-01")
  _ = tester.press("{clear}3 12:00\r")
  expect tester.voyage().log.loading_ended == Time.read("2027-04-03 12:00")
}

test "a spell's day may be before the end of loading that it's read from" {
  var tester = Driver.with_times(["2027-03-04 14:00", "4 15:00", "1600", "9 17:20"])
  _ = tester.press("r5 22:15\r6 01:40\r\r")
  expect tester.voyage().log.spells == [spell(:rain, "05 22:15", "06 01:40")]
}

test "a To whose day is taken for last month's says so" {
  var tester = Driver.with_times(first_to_fifth)
  expect tester.press("c1\r3 08:00\r20 10:00\r\r").contains("2027-02-20 10:00")
}

// Any later, and its day of the month could have come round again.
type Days = Int where 1 <= it <= 27

test "a To with just its day is logged as meant, or its refusal leads to a way that works" (
  from: Time,
  days: Days,
) {
  to = Time { minute: Minute.of(from.minute + days * minutes_per_day) else return }
  var voyage = Voyage {}, form = for_new_spell(:rain, none)
  form.inputs[0].text = "{from}"
  form.inputs[1].text = "{date_of(to.minute).day} {clock_text(to.minute % minutes_per_day)}"
  _ = form.apply(edit voyage) catch refusal {
    expect refusal.message.contains("whole date") or refusal.message.contains("such as 2027-03-04")
    form.inputs[1].text = "{to}"
    form.apply(edit voyage)
  }

  expect voyage.log.spells == [Spell { cause: :rain, from, to }]
}

fn enter(edit app: App, typed: Str) {
  edit filled = app.form else panic("no form is open")
  filled.inputs[0].text = typed
  app.submit_form()
}

// February is so short that its 16th is nearer to 1 March than the 16th of March is.
fn is_in_reach(meant: Time, days_ahead: Int) -> Bool {
  date = date_of(meant.minute)
  is_also_in_february = date.month == 3 and time.Date.of(date.year, 2, date.day) is not none
  0 <= days_ahead <= if is_also_in_february { 14 } else { 15 }
}

type TimeOfDay = Int where 0 <= it < minutes_per_day

test "a milestone with just its day is logged as meant, or refused until it has its whole date" (
  first: Time,
  is_entered: [Bool; 4],
  milestone: Milestone,
  clock: TimeOfDay,
) {
  // The rows are three days apart, so that it matters which of them the day is read from.
  var voyage = Voyage {}, read_from: Time? = none
  for row, each_milestone in Milestone.all {
    if not is_entered[row] { continue }
    entered = Time { minute: Minute.of(first.minute + 3 * row * minutes_per_day) else return }
    voyage.log.set_time(each_milestone, entered)
    if row <= Int(milestone) { read_from = entered }
  }

  entry = read_from else return

  // Any further either way, and a date in reach could have the same day of the month.
  for days in -13..=27 {
    day = entry.minute / minutes_per_day + days
    meant = Time { minute: Minute.of(day * minutes_per_day + clock) else continue }
    var app = App(voyage)
    app.log_row = Int(milestone)
    app.change_log_row()
    enter(edit app, "{date_of(meant.minute).day} {clock_text(clock)}")
    if not is_in_reach(meant, days) {
      expect app.form is not none and not app.book.has_changes()
      enter(edit app, "{meant}")
    }

    var expected = copy voyage
    expected.log.set_time(milestone, meant)
    expect app.form is none and app.voyage() == expected
  }
}

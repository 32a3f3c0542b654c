import ./driver { Driver, clear, down, end, escape, left, right, words_on }
import ./model_words { terms_rows }
import ./random_voyages { random_voyage }

// Opens the terms, and selects a field.
fn at_field(field: Field) -> Driver {
  var tester = Driver()
  tester.app.open(:terms)
  _ = tester.press(down.repeat(fields.all.find(field) else panic("every field is listed")))
  tester
}

test "a new rate reprices the disagreement at once" {
  var tester = at_field(:agreed(:daily_rate))
  expect tester.press("\r{clear}37000\r").contains("[37,000.00]")
  expect tester.screen().contains("Gap USD 66,677.09")
}

test "Enter flips a yes or no for the chosen party alone" {
  var tester = at_field(:read(:still_applies(:rain)))
  _ = tester.press("{right}\r")
  expect tester.voyage().charterer.rain.still_applies
  expect tester.voyage().owner == Voyage.example().owner
}

test "a value that is refused stays in the form, and Esc drops it" {
  var tester = at_field(:read(:counts(:rain)))
  expect tester.press("\r{clear}150q\r").contains(each("150q", "percentage from 0 to 100"))
  _ = tester.press(escape)
  expect tester.app.form is none and tester.voyage() == Voyage.example()
  expect not tester.session.has_quit()
}

test "accepting a term's form as it opens changes nothing" {
  field = each(fields.all)
  if field is :read(point) and not point.is_typed() { return }
  var tester = at_field(field)
  _ = tester.press("{each(left, right)}\r\r")
  expect tester.app.form is none and tester.press("u").contains("nothing to undo")
}

test "the clocks stay inside the stay when a change leaves fewer periods" {
  var tester = at_field(:read(:turn_time))
  tester.app.open(:clocks)
  _ = tester.press(end)
  tester.app.open(:terms)
  _ = tester.press("\r{clear}0h\r")
  tester.app.open(:clocks)
  expect tester.screen().lines()[1].contains("Wed 31 Mar 01:00-11:20")
}

test "each term is shown under its title and its party, and marked if it's disputed" (seed: u32) {
  set_time_limit(120s)
  voyage = random_voyage(seed)
  var expected: List<Text> = ["Term Owner Charterer"]
  for row in terms_rows(voyage) {
    expected.push(
      if row.is_agreed {
        "{row.title} {row.owner}"
      } else if row.owner == row.charterer {
        row.line()
      } else {
        "{row.line()} ≠"
      }
    )
  }

  // The cursor is on the first term.
  expected[1] = "Ship [{voyage.terms.ship}]"
  var tester = Driver.large(voyage, :terms)
  expect words_on(tester.screen())[1..=expected.size] == expected
}

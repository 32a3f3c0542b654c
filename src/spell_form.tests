// The forms for rain, a holiday, work, a broken crane and a stoppage, typed at 80 by 24.
import ./driver { Driver, clear, words_on }
import ./helpers { five_days }

test "a broken crane's form opens with no number, and takes only one from 1 to 10" {
  var tester = Driver(five_days([]))
  lines = words_on(tester.press("1c"))
  expect lines.any(line => line.contains("Broken crane"))
  expect tester.app.form is some(form)
    and form.inputs[0].label == "Crane"
    and form.inputs[0].text == ""
  expect tester.press("0\r2 08:00\r1600\rWire\r").contains("Cranes are numbered from 1 to 10.")
  expect words_on(tester.press("\t{clear}2\r\r\r\r"))[6]
    == "Crane 2 broken Tue 02 Mar 2027 08:00 Tue 02 Mar 16:00 Wire"
  tester.expect_bills("46,000.00", "46,000.00")
}

test "a broken crane's form opens with what was logged, and takes only a crane that the ship has" {
  var tester = Driver(five_days([]))
  expect tester.press("1c2\r2 08:00\r1600\rWire\r\r")
    .contains("2027-03-02 08:30, 2 08:30 and 08:30 all mean the same.")
  expect tester.app.form is some(form)
    and form.inputs.map(input => input.text)
      == ["2", "2027-03-02 08:00", "2027-03-02 16:00", "Wire"]
  expect tester.press("{clear}5\r\r\r\r").contains("The terms give the ship only 4 cranes.")
  expect words_on(tester.press("\t{clear}3\r\r\r\r"))[6].starts_with("Crane 3 broken")
  expect words_on(tester.press("u"))[23] == "Undone: you changed Crane 2 broken, Tue 02 Mar 08:00."
}

// The forms for rain, a holiday, work, a broken crane and a stoppage, typed at 80 by 24.
import random
import ./driver { Driver, clear, down, end, escape, spell_keys, words_on }
import ./helpers { first_to_fifth, five_days, march, spell, stopped }
import ./random_voyages { random_stoppage }
import ./voyage { Voyage }

test "one key begins each kind of spell, and spells are listed in order" {
  var tester = Driver.with_times(first_to_fifth)
  _ = tester.press(
    "r3 22:00\r4 02:00\r\rh2 00:00\r24:00\r\rw0800\r1600\r\rc3\r09:00\r10:00\rWire\r"
  )
  expect tester.voyage().log.spells == [
    spell(:holiday, "02 00:00", "03 00:00"),
    spell(:worked, "02 08:00", "02 16:00"),
    Spell { ..spell(:breakdown(3), "02 09:00", "02 10:00"), remark: "Wire" },
    spell(:rain, "03 22:00", "04 02:00"),
  ]
}

test "a spell that can't have happened is refused" {
  (keys, reason) = each(
    ("r22:00\r02:00\r\r", "To has to be after From"),
    ("r22:00\r22:00\r\r", "To has to be after From"),
    ("rsoon\r02:00\r\r", "From needs a time"),
    ("c5\r01:00\r02:00\r\r", "only 4 cranes"),
  )

  var tester = Driver.with_times(first_to_fifth)
  expect tester.press(keys).contains(reason)
  _ = tester.press(escape)
  expect tester.voyage() == Driver.with_times(first_to_fifth).voyage()
}

test "s adds a stoppage with short times, whose views start at 0% and no" {
  var tester = Driver.with_times(first_to_fifth)
  _ = tester.press("s")
  _ = tester.press(" Shifting \r3 22:00\r2300\r\r\r\r\r\r\r")
  view = View { counts: 0, still_applies: false }
  expect tester.voyage().log.spells
    == [spell(stopped("Shifting", view, view), "03 22:00", "03 23:00")]
}

test "a stoppage that is refused says why, stays open as typed, and changes nothing" {
  (input, typed, reason) = each(
    (0, "   ", "Name can't be blank"),
    (0, "\u{a0}", "Name can't be blank"),
    (2, "10:00", "To has to be after From"),
    (5, "101", "Owner's share needs a whole percentage from 0 to 100"),
    (7, "12.5", "Charterer's share needs a whole percentage from 0 to 100"),
    (7, "", "Charterer's share needs a whole percentage from 0 to 100"),
    (6, "maybe", "Owner's “still applies on demurrage” needs yes or no"),
  )

  var texts: List<Text> = [
    "Strike", "2 10:00", "12:00", "cl. 14", "Dockers", "100", "N", "0%", "Yes",
  ]
  texts[input] = typed
  var tester = Driver.with_times(first_to_fifth)
  expect tester.press("s" + texts.map(text => "{clear}{text}\r").join("")).contains(reason)
  expect tester.app.form is some(form) and form.inputs.map(filled => filled.text) == texts
  expect tester.voyage() == Driver.with_times(first_to_fifth).voyage()
}

test "a stoppage's form opens with all that it holds" (seed: u32) {
  var rng = random.new(seed), tester = Driver.with_times(first_to_fifth)
  entry = Spell {
    ..spell(:stoppage(random_stoppage(edit rng)), "02 10:00", "04 12:00"),
    remark: "Tugs",
  }

  _ = tester.press("s{spell_keys(entry)}{"\r".repeat(10)}")
  expect tester.app.form is none and tester.voyage().log.spells == [entry]
}

test "editing a spell moves it to its new place, and the cursor follows" {
  var tester = Driver()
  _ = tester.press("1{end}\r{clear}23 20:00\r{clear}21:00\r\r")
  expect tester.voyage().log.spells.size == 10 and tester.app.log_row == 4
  expect tester.voyage().log.spells[0]
    == Spell { ..spell(:rain, "23 20:00", "23 21:00"), remark: "Hatches closed" }
}

test "a spell that keeps its start is changed in its place" {
  var tester = Driver()
  _ = tester.press("1{down.repeat(5)}\r\r{clear}15:00\r\r")
  var expected = Voyage.example()
  expected.log.spells[1].to = march("25 15:00")
  expect tester.voyage() == expected
}

test "accepting a row's form as it opens changes nothing" {
  row = each(0..14)
  var tester = Driver()
  _ = tester.press("1{down.repeat(row)}\r")
  while tester.app.form is not none { _ = tester.press("\r") }
  expect tester.press("u").contains("nothing to undo")
}

test "a broken crane's form opens with no number, and takes only one from 1 to 10" {
  var tester = Driver(five_days([]))
  lines = words_on(tester.press("1c"))
  expect lines.any(line => line.contains("Broken crane"))
  expect tester.app.form is some(form)
    and form.inputs[0].label == "Crane"
    and form.inputs[0].text == ""
  expect tester.press("0\r2 08:00\r1600\rWire\r").contains("Cranes are numbered from 1 to 10.")
  expect words_on(tester.press("\t{clear}2\r\r\r\r"))[6]
    == "Crane 2 broken Tue 02 Mar 2027 08:00 Tue 02 Mar 16:00 Wire"
  tester.expect_bills("46,000.00", "46,000.00")
}

test "a broken crane's form opens with what was logged, and takes only a crane that the ship has" {
  var tester = Driver(five_days([]))
  expect tester.press("1c2\r2 08:00\r1600\rWire\r\r")
    .contains("2027-03-02 08:30, 2 08:30 and 08:30 all mean the same.")
  expect tester.app.form is some(form)
    and form.inputs.map(input => input.text)
      == ["2", "2027-03-02 08:00", "2027-03-02 16:00", "Wire"]
  expect tester.press("{clear}5\r\r\r\r").contains("The terms give the ship only 4 cranes.")
  expect words_on(tester.press("\t{clear}3\r\r\r\r"))[6].starts_with("Crane 3 broken")
  expect words_on(tester.press("u"))[23] == "Undone: you changed Crane 2 broken, Tue 02 Mar 08:00."
}

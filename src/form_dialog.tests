import random
import ./driver { Driver, clear, down, end, home, left, right }
import ./fields
import ./helpers { disputed, five_days }
import ./voyage { Voyage }

test "Ctrl-U clears a share from its start, and a rate from its middle" {
  var tester = Driver(five_days([]))
  _ = tester.press("1sStrike\r2 08:00\r2000\r\r\r{home}{clear}5\r\r\r\r")
  expect tester.voyage().log.stoppage(0).owner.counts == 5
  tester.expect_bills("36,600.00", "36,000.00")
  expect tester.prices_after("4").has("Strike, Tue 02 Mar 08:00 600.00 600.00")

  _ = tester.press("2{down.repeat(6)}\r{left}{left}{clear}18000\r")
  tester.expect_bills("27,450.00", "27,000.00")
}

// The keys that open each form there is, for a voyage with this many spells.
fn form_openers(spells: Int) -> List<Text> {
  var openers: List<Text> = ["1r", "1h", "1w", "1c", "1s"]
  for row in 0..4 + spells { openers.push("1{down.repeat(row)}\r") }
  for row, field in fields.all {
    if field is :read(point) and not point.is_typed() { continue }
    for side in [left, right] { openers.push("2{down.repeat(row)}{side}\r") }
  }

  openers
}

fn form_texts(tester: Driver) -> List<Text> {
  form = tester.app.form else panic("no form is open")
  form.inputs.map(input => input.text)
}

test "in every form, Ctrl-U empties the cursor's line and no other, wherever the cursor is" (
  seed: u32,
) {
  set_time_limit(120s)
  var voyage = Voyage.example(), rng = random.new(seed)
  _ = voyage.log.add(disputed("Strike", "25 14:00", "25 16:00"))
  openers = form_openers(voyage.log.spells.size)
  paste = "\x1b[200~{"long ".repeat(20)}\x1b[201~"
  moves = [home, end, left, left, right, "7", "船 ", paste]
  for _ in 0..2 {
    var tester = Driver(voyage), line = 0
    _ = tester.press(openers[rng.below(openers.size)])
    for _ in 0..6 {
      _ = tester.press(
        List.filled_by(rng.below(6), _ => Text(moves[rng.below(moves.size)])).join("")
      )
      var expected = form_texts(tester)

      // Keys may come in one burst with it, on either side.
      var keys = ""
      for _ in 0..rng.below(3) {
        line = (line + 1) % expected.size
        keys.add(if line > 0 and rng.below(2) == 0 { "\r" } else { "\t" })
      }

      expected[line] = ["", "5"][rng.below(2)]
      _ = tester.press("{keys}{clear}{expected[line]}")
      expect form_texts(tester) == expected
    }
  }
}

test "Ctrl-Y and Ctrl-_ bring back all of a line that was cleared" {
  var tester = Driver()
  _ = tester.press("2\r{each(end, left, home)}{clear}{each("\x19", "\x1f")}")
  expect form_texts(tester) == ["MV Alder Bay"]
}

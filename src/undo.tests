// Undo has to pass through every version, and say what it took back. These type at 80 by 24.
import random
import ./contract { Party }
import ./driver { Driver, clear, delete, down, right, words_on }
import ./fields
import ./helpers { disputed, five_days }
import ./random_entries { field_keys, random_entry, term_words }
import ./voyage { Voyage }

fn message_after(edit tester: Driver, keys: Str) -> Text { words_on(tester.press(keys))[23] }

test "u names a strike that was deleted, changed and added, as it takes each back" {
  var tester = Driver(five_days([]))
  _ = tester.press("1sStrike\r2 08:00\r2000\r\r\r{clear}100\r\r\r\r")
  _ = tester.press("\r\r{clear}3 08:00\r{clear}2000{"\r".repeat(7)}d4")
  expect message_after(edit tester, "u") == "Undone: you deleted Strike, Wed 03 Mar 08:00."
  expect message_after(edit tester, "u") == "Undone: you changed Strike, Tue 02 Mar 08:00."
  expect message_after(edit tester, "u") == "Undone: you added Strike, Tue 02 Mar 08:00."
  expect words_on(tester.screen()).has("Demurrage USD 48,000.00 USD 48,000.00")
}

test "u names a term with its clause and its party, and a milestone by its row" {
  var tester = Driver(five_days([]))
  _ = tester.press("1{down.repeat(3)}\r{clear}7 08:00\r2{down.repeat(22)}{right}\r3")
  expect message_after(edit tester, "u")
    == "Undone: you changed Charterer's Rain clause: Still applies on demurrage."
  expect message_after(edit tester, "u") == "Undone: you changed Loading ended."
}

test "a long name is cut short before its From" {
  name = "Strike " + each("x", "船", "\t", "\n", "\u{200f}x").repeat(90) + "ends"
  var tester = Driver(five_days([disputed(name, "02 08:00", "02 20:00")]))
  message = message_after(edit tester, "1{down.repeat(4)}d{each(1..=4)}u")
  expect message.starts_with("Undone: you deleted Strike")
    and message.ends_with(", Tue 02 Mar 08:00.")
  expect message.contains("…")
}

test "deleting a milestone that has no time does nothing, so one u brings the time back" {
  var tester = Driver(five_days([]))
  keys = message_after(edit tester, "1{down}")
  expect message_after(edit tester, delete) == "Deleted. Press u to undo that."
  expect words_on(tester.screen())[3] == "Ship berthed not entered yet"
  expect message_after(edit tester, "d") == keys and keys.ends_with("q quit")
  expect message_after(edit tester, "u") == "Undone: you deleted Ship berthed."
  tester.expect_bills("48,000.00", "48,000.00")
}

test "u undoes one change at a time" {
  var tester = Driver()
  _ = tester.press("{field_keys(:owner, :read(:weekend))}  u")
  expect tester.voyage().owner.holidays.weekend == :saturday_and_sunday
  expect tester.press("uu").contains("nothing to undo") and tester.voyage() == Voyage.example()
}

fn expect_undone(edit tester: Driver, screen: Int, words: Str) {
  expect message_after(edit tester, "{screen}u") == "Undone: you {words}."
}

test "each entry changes just what it names, and u takes back and names one at a time" (seed: u32) {
  set_time_limit(120s)
  var tester = Driver(), rng = random.new(seed)
  var voyage = Voyage.example(), earlier = List<(Voyage, Text)>()
  for _ in 0..16 {
    if rng.below(6) > 0 {
      before = copy voyage
      entry = random_entry(edit rng, edit voyage)
      _ = tester.press(entry.keys)
      if voyage != before { earlier.push((before, entry.words)) }
    } else if earlier.pop() is some((previous, words)) {
      voyage = previous
      expect_undone(edit tester, 1 + rng.below(4), words)
    } else {
      expect tester.press("u").contains("nothing to undo")
    }

    expect tester.app.form is none and tester.voyage() == voyage
  }

  for (version, words) in reverse earlier {
    expect_undone(edit tester, 1 + rng.below(4), words)
    expect tester.voyage() == version
  }

  expect tester.press("u").contains("nothing to undo")
}

test "u names any term in full at 80 by 24" {
  field = each(fields.all)
  party = each(Party.all)
  typed: Text = match field {
    :read(point) if not point.is_typed() => ""
    :read(:office_hours) => "{clear}01:00-02:00\r"
    :read(:turn_time) | :agreed(:allowance) => "{clear}7h\r"
    else => "{clear}7\r"
  }

  var tester = Driver()
  _ = tester.press("{field_keys(party, field)}\r{typed}")
  expect_undone(edit tester, 4, "changed {term_words(party, field)}")
}

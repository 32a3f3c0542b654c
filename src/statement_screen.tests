import ./driver { Driver, clear, down, end, printed, words_on }
import ./helpers { five_days, spell }
import ./model { model_clocks }
import ./model_words as words
import ./random_voyages { misdated_voyage, random_voyage }
import ./stoppage { Stoppage, View }
import ./voyage { Voyage }

test "the statement screen and the gap above it match the model" (seed: u32) {
  set_time_limit(120s)
  voyage = random_voyage(seed)
  [owner, charterer] = model_clocks(voyage)
  gap = words.gap_words(voyage, owner.used, charterer.used)
  var expected: List<Text> = ["1 Log 2 Terms 3 Clocks 4 Statement {voyage.terms.ship} Gap {gap}"]

  expected.append(words.warning_lines(voyage) + ["The two bills"])
  expected.append(words.bills_lines(voyage))
  expected.append(["", "The price of the disagreement"])

  var tester = Driver.large(voyage, :statement)
  for (keys, is_short) in [("", false), ("z", true), ("z", false)] {
    lines = expected + words.prices_lines(voyage, is_short) + [""]
    expect words_on(tester.press(keys)).first_items(lines.size) == lines
  }
}

test "at 80 by 24 the marked spells are counted, however it's scrolled and whatever is hidden" (
  seed: u32,
) {
  set_time_limit(120s)
  voyage = misdated_voyage(seed)
  var tester = Driver(voyage)
  for keys in ["4", end, "z", end] {
    expect words_on(tester.press(keys)).filter(line => line.contains("Check"))
      == words.warning_lines(voyage)
  }
}

test "a long citation doesn't push the prices off a terminal of 80 by 24" {
  var voyage = Voyage.example()
  voyage.terms.citations.holidays = "cl. 7 and rider clause 43(b), lines 112-118"
  var tester = Driver(voyage)
  lines = words_on(tester.press("4"))
  expect lines.any(line => line.starts_with("Holidays") and line.ends_with("USD 6,166.66"))
  expect lines.has("Owner's bill less charterer's USD 33,338.54")
}

test "a stoppage's name and clause are cut before its From and its prices" {
  long = each("x", "船", "\t", "\u{200f}x").repeat(90)
  (name, clause) = each(("Strike {long}", "cl. 12"), ("Strike", long))
  var voyage = Voyage.example()
  strike = Stoppage { name, clause, owner: View { counts: 100 } }
  _ = voyage.log.add(spell(:stoppage(strike), "25 14:00", "25 16:00"))
  var tester = Driver(voyage)
  line = words_on(tester.press("4")).first_where(line => line.starts_with("Strike"))
    else panic("it has no row")

  // Alone, its two hours also keep eight hours of Sunday inside the allowance.
  expect line.contains("… Thu 25 Mar 14:00 USD 7,708.34 USD 1,541.67")
}

test "a blank currency is left out, and a long one is cut short on the screen but not in print" {
  (currency, on_screen, in_print) =
    each(("", "", ""), ("United States dollars", "United St… ", "United States dollars "))

  var tester = Driver(five_days([]))
  lines = words_on(tester.press("2{down.repeat(7)}\r{clear}{currency}\r4"))
  expect lines[0].ends_with("Gap {on_screen}0.00")
  expect lines.has("Demurrage {on_screen}48,000.00 {on_screen}48,000.00")
  expect words_on(printed(tester.voyage())).has("Demurrage {in_print}48,000.00 {in_print}48,000.00")
}

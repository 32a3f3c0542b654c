import ./driver { Driver, words_on }
import ./model { model_clocks, random_voyage }
import ./model_words as words
import ./voyage { Voyage }

test "the statement screen and the gap above it match the model" (seed: u32) {
  set_time_limit(120s)
  voyage = random_voyage(seed)
  [owner, charterer] = model_clocks(voyage)
  gap = words.gap_words(voyage, owner.used, charterer.used)
  var expected: List<Text> = [
    "1 Log 2 Terms 3 Clocks 4 Statement {voyage.terms.ship} Gap {gap}",
    "The two bills",
  ]

  expected.append(words.bills_lines(voyage))
  expected.append(["", "The price of the disagreement"])
  expected.append(words.prices_lines(voyage))

  var tester = Driver.large(voyage, :statement)
  expect words_on(tester.screen()).first_items(expected.size) == expected
}

test "a long citation doesn't push the prices off a terminal of 80 by 24" {
  var voyage = Voyage.example()
  voyage.terms.citations.holidays = "cl. 7 and rider clause 43(b), lines 112-118"
  var tester = Driver(voyage)
  lines = words_on(tester.press("4"))
  expect lines.any(line => line.starts_with("Holidays") and line.ends_with("USD 6,166.66"))
  expect lines.has("Owner's bill less charterer's USD 33,338.54")
}

import ./driver { Driver, clear, down, home, left, words_on }
import ./helpers { five_days }

fn statement_lines(edit tester: Driver) -> List<Text> {
  words_on(tester.press("4").replace("┃", " ").replace("USD ", ""))
}

test "Ctrl-U clears a share from its start, and a rate from its middle" {
  var tester = Driver(five_days([]))
  _ = tester.press("1sStrike\r2 08:00\r2000\r\r\r{home}{clear}5\r\r\r\r")
  expect tester.voyage().log.stoppage(0).owner.counts == 5
  lines = statement_lines(edit tester)
  expect lines.has("Demurrage 36,600.00 36,000.00")
  expect lines.has("Strike, Tue 02 Mar 08:00 600.00 600.00")

  _ = tester.press("2{down.repeat(6)}\r{left}{left}{clear}18000\r")
  expect statement_lines(edit tester).has("Demurrage 27,450.00 27,000.00")
}

import ./driver { Driver, screen_after }
import ./voyage { Voyage }

test "the statement has both bills and the price of the disagreement" {
  expect screen_after("4").contains(each("51,902.78", "18,564.24", "33,338.54"))
}

test "an incomplete log says what it needs" {
  var tester = Driver(Voyage {})
  expect tester.press(each("1", "3", "4")).contains("needs a time for “Notice given”")
}

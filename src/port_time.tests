fn read_back(text: Str) -> Text? { parse_time(text, none).map(parsed => "{parsed}") }

test "a time reads back as it was written" (written: Time) {
  expect Time.read("{written}") == written
}

test "a length reads back as it was written" (minutes: Minute) {
  expect parse_length(length_text(minutes)) == minutes
}

test "weekdays agree with the calendar" (minute: Minute) {
  expect Int(weekday_of(minute)) + 1 == date_of(minute).weekday()
}

test "times are read as port logs write them" {
  expect read_back(" 2027-03-04  8:30 ") == "2027-03-04 08:30"
  expect read_back("2027-03-04 0830") == "2027-03-04 08:30"
  expect read_back("2028-02-28 24:00") == "2028-02-29 00:00"
  expect read_back("2199-12-31 23:59") == "2199-12-31 23:59"
}

test "a time with no date is on the nearby day" {
  expect parse_time("06:15", Time.read("2027-03-04 22:00")) == Time.read("2027-03-04 06:15")
  expect parse_time("06:15", none) is none
}

test "a day with no month is the nearest such day" {
  expect parse_time("1 06:15", Time.read("2027-12-30 22:00")) == Time.read("2028-01-01 06:15")
  expect parse_time("28 06:15", Time.read("2027-03-02 22:00")) == Time.read("2027-02-28 06:15")
  expect parse_time("31 06:15", Time.read("2027-04-29 22:00")) is none
}

test "impossible times are refused" {
  clock = each("24:01", "08:60", "8:5", "830", "-1:00", "+8:00", "é30", "")
  expect read_back("2027-03-04 {clock}") is none
  expect read_back(each("2027-02-29 08:00", "1969-12-31 23:59", "2199-12-31 24:00")) is none
}

test "a length needs its units, from largest to smallest" {
  expect parse_length("72h") == 4320 and parse_length("2d4h 30m") == 3150
  expect parse_length(each("", "3", "h", "1h 2d", "1.5d", "-1h", "1h x", "99999999999d")) is none
}

test "days and lengths are written for people" {
  expect long_text(0) == "Thu 01 Jan 1970 00:00"
  expect length_text(1441) == "1d 1m" and length_text(0) == "0h"
}

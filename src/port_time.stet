// Times on the port's wall clock, and lengths of time, both in whole minutes.
import time

pub const minutes_per_day = 1440

// Minutes since 1970 began. The range ends with the year 2199.
pub type Minute = Int where 0 <= it <= last_minute
pub const last_minute = 84_006 * minutes_per_day - 1

// A Minute that is written as "2027-03-04 08:30".
pub data Time { minute: Minute }

pub Time is Shown, FromText {
  misfit = "must be a time from 1970 to 2199, such as 2027-03-04 08:30"

  fn text(self) -> Text { "{date_of(@minute)} {clock_text(@minute % minutes_per_day)}" }
  fn read(text: Str) -> Time? { parse_time(text, none) }
}

pub table Weekday | short_name: Str {
  monday          | "Mon"
  tuesday         | "Tue"
  wednesday       | "Wed"
  thursday        | "Thu"
  friday          | "Fri"
  saturday        | "Sat"
  sunday          | "Sun"
}

pub fn weekday_of(minute: Minute) -> Weekday {
  // This counts the days from a Monday, 5 January 1970.
  claim Int(result) == (minute / minutes_per_day - 4).floor_mod(7)

  // 1970 began on a Thursday.
  match minute / minutes_per_day % 7 {
    0 => :thursday
    1 => :friday
    2 => :saturday
    3 => :sunday
    4 => :monday
    5 => :tuesday
    else => :wednesday
  }
}

pub fn start_of_day(minute: Minute) -> Minute {
  claim result % minutes_per_day == 0 and result <= minute < result + minutes_per_day

  minute / minutes_per_day * minutes_per_day
}

pub fn date_of(minute: Minute) -> time.Date { time.Date.from_day_number(minute / minutes_per_day) }

// Writes minutes since midnight as "08:30".
pub fn clock_text(minutes: Int) -> Text {
  "{(minutes / 60).zero_pad(2)}:{(minutes % 60).zero_pad(2)}"
}

// As in "Thu 04 Mar".
pub fn day_text(minute: Minute) -> Text {
  date = date_of(minute)
  month = time.month_names[date.month - 1].first_bytes(3)
  "{weekday_of(minute).short_name} {date.day.zero_pad(2)} {month}"
}

// As in "Thu 04 Mar 08:30".
pub fn short_text(minute: Minute) -> Text {
  "{day_text(minute)} {clock_text(minute % minutes_per_day)}"
}

// As in "Thu 04 Mar 2027 08:30".
pub fn long_text(minute: Minute) -> Text {
  "{day_text(minute)} {date_of(minute).year} {clock_text(minute % minutes_per_day)}"
}

// As in "2d 4h 30m", without the parts that are zero.
pub fn length_text(minutes: Minute) -> Text {
  parts = [(minutes / minutes_per_day, "d"), (minutes / 60 % 24, "h"), (minutes % 60, "m")]
  shown = parts.filter(((count, _)) => count > 0).map(((count, unit)) => "{count}{unit}")
  if shown.is_empty() { "0h" } else { shown.join(" ") }
}

// Reads "08:30", "8:30" or "0830" as minutes since midnight. Logs end a day with "24:00".
pub fn parse_clock(text: Str) -> Int? {
  (hours, minutes) = match text.cut(':') {
    (before, some(after)) => (before, after)
    _ if text.size == 4 => (text.first_bytes(2), text.last_bytes(2))
    else => return none
  }

  if hours.size > 2 or minutes.size != 2 { return none }
  hour = try u8.of(try hours.parse_digits(10))
  minute = try u8.of(try minutes.parse_digits(10))
  total = Int(hour) * 60 + minute
  if minute < 60 and total <= minutes_per_day { total } else { none }
}

// Reads "2027-03-04 08:30". Given a nearby time, it also reads "08:30" as on the same day, and
// "4 08:30" as on the nearest 4th of a month.
pub fn parse_time(text: Str, nearby: Time?) -> Time? {
  (date, clock) = match text.words().list() {
    [day, clock] if day.size <= 2 => (try nearest_date(day, date_of((try nearby).minute)), clock)
    [date, clock] => (try time.Date.parse(date), clock)
    [clock] => (date_of((try nearby).minute), clock)
    else => return none
  }

  Time { minute: try Minute.of(Int(date.day_number()) * minutes_per_day + try parse_clock(clock)) }
}

// The date has to be within half a month, so that the 31st of a short month is refused.
fn nearest_date(day_of_month: Str, nearby: time.Date) -> time.Date? {
  day = try u8.of(try day_of_month.parse_digits(10))
  for distance in 0..=15 {
    for offset in [distance, -distance] {
      if nearby.plus_days(offset) is some(date) and date.day == day { return date }
    }
  }

  none
}

// Reads "72h", "2d 4h 30m" or "2d4h". A number needs its unit, since 3 could be days or hours.
pub fn parse_length(text: Str) -> Minute? {
  if text.is_blank() { return none }
  var rest = text.trim(), total: Minute = 0
  for (unit, minutes) in [("d", minutes_per_day), ("h", 60), ("m", 1)] {
    (digits, some(after)) = rest.cut_text(unit) else continue
    count = try Minute.of(try digits.trim().parse_digits(10))
    total = try Minute.of(total + count * minutes)
    rest = after
  }

  if rest.is_empty() { total } else { none }
}

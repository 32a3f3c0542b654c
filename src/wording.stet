// Puts times, shares, money and facts into words, for the screen and the printed statement.
import ./clocks { Counted, Period }
import ./contract { Money, Terms }
import ./port_log { PortLog }
import ./port_time { clock_text, day_text, length_text, minutes_per_day, start_of_day }
import ./ruling { Ground, Share, whole_minute }
import ./stoppage { View }
import ./timeline { Facts }

// As in "2d 4h 30m". A part of a minute is shown to the nearest hundredth, as in "1h 5.25m".
pub fn counted_text(counted: Counted) -> Text {
  hundredths = (counted + whole_minute / 200) / (whole_minute / 100)
  if hundredths % 100 == 0 { return length_text(hundredths / 100) }
  hours = hundredths / 6000
  minutes = "{hundredths / 100 % 60}.{(hundredths % 100).zero_pad(2)}".without_trailing_zeros()
  if hours == 0 { "{minutes}m" } else { "{length_text(hours * 60)} {minutes}m" }
}

// How much more the owner counts, as in "+3h". It's empty if the parties agree.
pub fn difference_text(difference: Int) -> Text {
  if difference == 0 { return "" }
  sign = if difference > 0 { "+" } else { "-" }
  "{sign}{counted_text(difference.abs())}"
}

// To a tenth of a percent, as in "66.7%".
pub fn share_text(share: Share) -> Text {
  tenths = (share * 1000 + whole_minute / 2) / whole_minute
  if tenths % 10 == 0 { "{tenths / 10}%" } else { "{tenths / 10}.{tenths % 10}%" }
}

pub fn money_text(amount: Money, terms: Terms) -> Text {
  "{terms.currency} {amount.text().with_commas()}".trim_start()
}

// As in "Rain cl. 8" or "Shifting cl. 12".
pub fn ground_text(ground: Ground, terms: Terms, log: PortLog) -> Text {
  match ground {
    :clause(clause) => terms.citations.cite(clause)
    :stoppage(position) => log.stoppage(position).cite()
  }
}

// As in "50% counts, still applies on demurrage".
pub fn view_text(view: View) -> Text {
  applies = if view.still_applies { "still applies" } else { "doesn't apply" }
  "{view.counts}% counts, {applies} on demurrage"
}

// As in "Thu 25 Mar 13:30-24:00".
pub fn period_text(period: Period) -> Text {
  to = period.to - start_of_day(period.from)
  "{day_text(period.from)} {clock_text(period.from % minutes_per_day)}-{clock_text(to)}"
}

// As in "holiday, rain, 2 cranes down, Shifting". With `are_stops_first`, the broken cranes and the
// stoppages come before the day and the weather.
pub fn facts_text(facts: Facts, log: PortLog, are_stops_first: Bool = false) -> Text {
  var conditions = List<Text>(), stops = List<Text>()
  if facts.is_holiday { conditions.push("holiday") }
  if facts.is_worked { conditions.push("worked") }
  if facts.is_raining { conditions.push("rain") }
  if facts.cranes_down > 0 {
    stops.push("{facts.cranes_down.with_noun("crane", "cranes")} down")
  }

  for position in facts.stoppages { stops.push(log.stoppage(position).name) }

  var parts = if are_stops_first { stops + conditions } else { conditions + stops }
  if not facts.has_loading_begun { parts.push("waiting") }
  parts.join(", ")
}

test "a part of a minute is shown only if there is one" {
  expect counted_text(1530 * whole_minute) == "1d 1h 30m"
  expect counted_text(65 * whole_minute + whole_minute / 2) == "1h 5.5m"
  expect counted_text(whole_minute * 2 / 3) == "0.67m"
  expect counted_text(60 * whole_minute - 1) == "1h"
  expect difference_text(-90 * whole_minute) == "-1h 30m"
}

test "a share is shown as all or nothing only if it is" {
  expect share_text(0) == "0%" and share_text(whole_minute) == "100%"
  expect share_text(whole_minute * 2 / 3) == "66.7%"

  // One crane in ten, counted at 99%, is the nearest that a share comes to a whole minute.
  expect share_text(whole_minute * 999 / 1000) == "99.9%"
}

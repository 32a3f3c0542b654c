// Each term of the contract as a field: its title, its value in words, and how it's changed.
import unicode
import ./contract {
  Clause, DailyRate, Excuse, Money, OfficeHours, Percent, Reading, Terms, Weekend, clause_title,
}
import ./port_log { Crane }
import ./port_time { Minute, Time, clock_text, length_text, parse_clock, parse_length, parse_time }

// Why something that was typed can't be used.
pub data Refusal { message: Text }

// A term that both parties accept.
pub type Term = ship | port | cranes | allowance | daily_rate | currency | citation(Clause)

// A point that each party reads in its own way.
pub type Point =
  | needs_berth
  | office_hours
  | turn_time
  | starts_with_loading
  | counts(Excuse)
  | applies_before_loading(Excuse)
  | still_applies(Excuse)
  | weekend
  | unless_worked
  | is_pro_rata

pub type Field = agreed(Term) | read(Point)

// Each clause's citation comes first, as its heading.
pub const all: List<Field> = [
  :agreed(:ship),
  :agreed(:port),
  :agreed(:cranes),
  :agreed(:citation(:allowance)),
  :agreed(:allowance),
  :agreed(:citation(:demurrage)),
  :agreed(:daily_rate),
  :agreed(:currency),
  :agreed(:citation(:notice)),
  :read(:needs_berth),
  :read(:office_hours),
  :read(:turn_time),
  :read(:starts_with_loading),
  :agreed(:citation(:exception(:holidays))),
  :read(:counts(:holidays)),
  :read(:weekend),
  :read(:unless_worked),
  :read(:applies_before_loading(:holidays)),
  :read(:still_applies(:holidays)),
  :agreed(:citation(:exception(:rain))),
  :read(:counts(:rain)),
  :read(:applies_before_loading(:rain)),
  :read(:still_applies(:rain)),
  :agreed(:citation(:exception(:cranes))),
  :read(:counts(:cranes)),
  :read(:is_pro_rata),
  :read(:applies_before_loading(:cranes)),
  :read(:still_applies(:cranes)),
]

pub fn Field.title(self) -> Text {
  match self {
    :agreed(:ship) => "Ship"
    :agreed(:port) => "Port"
    :agreed(:cranes) => "Number of cranes"
    :agreed(:citation(clause)) => "{clause_title(clause)} clause"
    :agreed(:allowance) => "  Time allowed for loading"
    :agreed(:daily_rate) => "  Charge for each day over"
    :agreed(:currency) => "  Currency"
    :read(:needs_berth) => "  Good only once berthed"
    :read(:office_hours) => "  Office hours for notice"
    :read(:turn_time) => "  Wait before the clock starts"
    :read(:starts_with_loading) => "  Loading starts the clock"
    :read(:counts(_)) => "  Share of the time that counts"
    :read(:applies_before_loading(_)) => "  Applies before loading begins"
    :read(:still_applies(_)) => "  Still applies on demurrage"
    :read(:weekend) => "  Weekend days"
    :read(:unless_worked) => "  Counts in full if worked"
    :read(:is_pro_rata) => "  Only the broken cranes' share"
  }
}

// The title with the clause that it's under, if any, as in "Rain clause: Still applies on
// demurrage".
pub fn Field.full_title(self) -> Text {
  position = all.find(self) else panic("every field is listed")
  heading = all[..=position].last_where(field => field is :agreed(:citation(_))) else self
  if heading == self { @title() } else { "{heading.title()}: {@title().trim()}" }
}

pub fn Term.value(self, terms: Terms) -> Text {
  match self {
    :ship => terms.ship
    :port => terms.port
    :cranes => "{terms.cranes}"
    :allowance => length_text(terms.allowance)
    :daily_rate => terms.daily_rate.text().with_commas()
    :currency => terms.currency
    :citation(clause) => terms.citations.of(clause)
  }
}

pub fn Point.value(self, reading: Reading) -> Text {
  match self {
    :needs_berth => yes_or_no(reading.notice.needs_berth)
    :office_hours => match reading.notice.office_hours {
      some(hours) => "{clock_text(hours.opens)}-{clock_text(hours.closes)}"
      none => "any time"
    }
    :turn_time => length_text(reading.notice.turn_time)
    :starts_with_loading => yes_or_no(reading.notice.starts_with_loading)
    :counts(excuse) => "{reading.exception(excuse).counts}%"
    :applies_before_loading(excuse) => yes_or_no(reading.exception(excuse).applies_before_loading)
    :still_applies(excuse) => yes_or_no(reading.exception(excuse).still_applies)
    :weekend => reading.holidays.weekend.title
    :unless_worked => yes_or_no(reading.holidays.unless_worked)
    :is_pro_rata => yes_or_no(reading.cranes.is_pro_rata)
  }
}

pub fn yes_or_no(answer: Bool) -> Str {
  if answer { "yes" } else { "no" }
}

pub fn parse_yes_or_no(text: Str) -> Bool? {
  match text.lower_ascii() {
    "yes" | "y" => true
    "no" | "n" => false
    else => none
  }
}

// Fails with a Refusal, and changes nothing, if the text isn't a value for this term.
pub fn Term.set(self, edit terms: Terms, typed: Str) {
  text = unicode.trim(typed)
  match self {
    :ship => terms.ship = text
    :port => terms.port = text
    :cranes => terms.cranes = parse_crane(text)
    :allowance => terms.allowance = parse_time_allowed(text)
    :daily_rate => terms.daily_rate = parse_rate(text)
      else fail Refusal { message: "Type an amount up to 100 billion, such as 18,500.00." }
    :currency => terms.currency = text
    :citation(clause) => terms.citations.of(clause) = text
  }
}

// The points that have too many values to step through with a key.
pub fn Point.is_typed(self) -> Bool { self is :office_hours | :turn_time | :counts(_) }

// Fails with a Refusal, and changes nothing, if the text isn't a value for this point.
pub fn Point.set(self, edit reading: Reading, typed: Str) {
  text = unicode.trim(typed)
  match self {
    :office_hours if text == "" or text == "any time" => reading.notice.office_hours = none
    :office_hours => reading.notice.office_hours = parse_office_hours(text)
      else fail Refusal { message: "Type hours such as 08:00-17:00, or nothing for any time." }
    :turn_time => reading.notice.turn_time = parse_time_allowed(text)
    :counts(excuse) => reading.exception(excuse).counts = parse_percent(text)
      else fail Refusal { message: "Type a whole percentage from 0 to 100." }
    else => panic("only a typed point is set from text")
  }
}

// Moves a point that isn't typed on to its next value.
pub fn Point.step(self, edit reading: Reading) {
  match self {
    :needs_berth => flip(edit reading.notice.needs_berth)
    :starts_with_loading => flip(edit reading.notice.starts_with_loading)
    :applies_before_loading(excuse) => flip(edit reading.exception(excuse).applies_before_loading)
    :still_applies(excuse) => flip(edit reading.exception(excuse).still_applies)
    :weekend => reading.holidays.weekend = next_weekend(reading.holidays.weekend)
    :unless_worked => flip(edit reading.holidays.unless_worked)
    :is_pro_rata => flip(edit reading.cranes.is_pro_rata)
    :office_hours | :turn_time | :counts(_) => panic("a typed point has no next value")
  }
}

fn flip(edit answer: Bool) { answer = not answer }

fn next_weekend(weekend: Weekend) -> Weekend { Weekend.all[(Int(weekend) + 1) % Weekend.all.size] }

pub fn parse_crane(text: Str) -> Crane {
  if text.trim().to_int() is some(number) and Crane.of(number) is some(crane) { return crane }
  fail Refusal { message: "Cranes are numbered from 1 to 10." }
}

// `label` names the line that it was typed on.
pub fn read_time(label: Str, text: Str, nearby: Time?) -> Time {
  parse_time(text, nearby) else fail Refusal {
    message: "{label} needs a time such as 2027-03-04 08:30, from 1970 to 2199.",
  }
}

fn parse_time_allowed(text: Str) -> Minute {
  parse_length(text) else fail Refusal { message: "Type a length such as 72h or 2d 4h 30m." }
}

// Many countries swap the comma and the point. So a comma has to mark thousands and a point cents,
// or 185,50 would be taken for 18,550, and 18.500 for 18.50.
fn parse_rate(text: Str) -> DailyRate? {
  if text.cut('.') is (_, some(cents)) and cents.size > 2 { return none }
  plain = text.replace(",", "")
  if text != plain and text != plain.with_commas() { return none }
  DailyRate.of(try Money.read(plain))
}

pub fn parse_percent(text: Str) -> Percent? {
  Percent.of(try text.trim_suffix("%").trim().to_int())
}

fn parse_office_hours(text: Str) -> OfficeHours? {
  (before, after) = text.cut('-')
  opens = try parse_clock(before.trim())
  closes = try parse_clock((try after).trim())
  if opens < closes { OfficeHours { opens, closes } } else { none }
}

// What the analyst should read of the model's figures. This calls none of the program's wording.
import time { Date }
import ./contract { Clause, Exception, Reading, Weekend }
import ./helpers { at }
import ./model {
  ModelClock, ModelMinute, beginning_of, broken_cranes, is_during, minute_of, model_cents,
  model_clocks, model_over, model_prices, parts_per_minute, stoppages_during,
}
import ./port_log { Cause, Spell }
import ./ruling { Ground }
import ./stoppage { Stoppage, View }
import ./voyage { Voyage }

// Drops the spacing that lines up columns.
pub fn squeezed(line: Str) -> Text { line.words().list().join(" ") }

fn hour_words(minutes: Int) -> Text { "{(minutes / 60).zero_pad(2)}:{(minutes % 60).zero_pad(2)}" }

// 1 March 2027 is a Monday.
fn day_words(minute: Int) -> Text {
  date = Date.from_day_number(minute / 1440)
  weekday = (minute - at("01 00:00")).floor_div(1440).floor_mod(7)
  day = "Mon Tue Wed Thu Fri Sat Sun".words().list()[weekday]
  month = "Jan Feb Mar Apr May Jun Jul Aug Sep Oct Nov Dec".words().list()[date.month - 1]
  "{day} {date.day.zero_pad(2)} {month}"
}

pub fn time_words(time: Int?, has_year: Bool = true) -> Text {
  minute = time else return "not in this stay"
  year = if has_year { " {Date.from_day_number(minute / 1440).year}" } else { "" }
  "{day_words(minute)}{year} {hour_words(minute % 1440)}"
}

pub fn period_words(from: Int, to: Int) -> Text {
  "{day_words(from)} {hour_words(from % 1440)}-{hour_words(from % 1440 + to - from)}"
}

fn rounded(number: Int, divisor: Int) -> Int { (2 * number + divisor) / (2 * divisor) }

fn hundredths_words(hundredths: Int) -> Text {
  var words = ""
  if hundredths >= 144_000 { words.add("{hundredths / 144_000}d ") }
  if hundredths % 144_000 >= 6000 { words.add("{hundredths % 144_000 / 6000}h ") }
  if hundredths % 6000 > 0 { words.add("{F64(hundredths % 6000) / 100.0}m") }
  if words.is_empty() { "0h" } else { words.trim_end() }
}

pub fn length_words(minutes: Int) -> Text { hundredths_words(minutes * 100) }

pub fn counted_words(voyage: Voyage, parts: Int) -> Text {
  hundredths_words(rounded(parts * 100, parts_per_minute(voyage)))
}

pub fn disputed_words(voyage: Voyage, parts: Int) -> Text {
  if parts > 0 { return "+{counted_words(voyage, parts)}" }
  if parts < 0 { "-{counted_words(voyage, -parts)}" } else { "" }
}

pub fn share_words(voyage: Voyage, minute: ModelMinute) -> Text {
  "{F64(rounded(minute.share * 1000, parts_per_minute(voyage))) / 10.0}%"
}

fn amount_words(cents: Int) -> Text {
  sign = if cents < 0 { "-" } else { "" }
  "{sign}{(cents.abs() / 100).with_commas()}.{(cents.abs() % 100).zero_pad(2)}"
}

pub fn money_words(voyage: Voyage, cents: Int) -> Text {
  "{voyage.terms.currency} {amount_words(cents)}"
}

fn clause_words(voyage: Voyage, clause: Clause) -> Text {
  citations = voyage.terms.citations
  match clause {
    :allowance => "Allowance {citations.allowance}"
    :demurrage => "Demurrage {citations.demurrage}"
    :notice => "Notice {citations.notice}"
    :exception(:holidays) => "Holidays {citations.holidays}"
    :exception(:rain) => "Rain {citations.rain}"
    :exception(:cranes) => "Cranes {citations.cranes}"
  }
}

pub fn stoppage_words(stoppage: Stoppage) -> Text { "{stoppage.name} {stoppage.clause}".trim_end() }

pub fn name_words(cause: Cause) -> Text {
  match cause {
    :rain => "Rain"
    :holiday => "Holiday"
    :worked => "Day off worked"
    :breakdown(crane) => "Crane {crane} broken"
    :stoppage(stoppage) => stoppage.name
  }
}

// Returns none for a spell that has no mark.
pub fn mark_words(voyage: Voyage, spell: Spell) -> Text? {
  before = max(beginning_of(voyage) - spell.from.minute, 0)
  after = max(spell.to.minute - minute_of(voyage.log.loading_ended), 0)
  if before + after >= spell.to.minute - spell.from.minute { return "outside the stay" }
  if max(before, after) > 24 * 60 { "overruns the stay" } else { none }
}

// What the Statement screen says of the marked spells, which is one line or none.
pub fn warning_lines(voyage: Voyage) -> List<Text> {
  match voyage.log.spells.count(spell => mark_words(voyage, spell) is not none) {
    0 => []
    1 => ["Check the dates of 1 entry in the Log."]
    count => ["Check the dates of {count} entries in the Log."]
  }
}

pub fn view_words(view: View) -> Text {
  if view.still_applies { return "{view.counts}% counts, still applies on demurrage" }
  "{view.counts}% counts, doesn't apply on demurrage"
}

pub fn ground_words(voyage: Voyage, ground: Ground) -> Text {
  match ground {
    :clause(clause) => clause_words(voyage, clause)
    :stoppage(position) => {
      :stoppage(stoppage) = voyage.log.spells[position].cause else panic("it's a stoppage")
      stoppage_words(stoppage)
    }
  }
}

pub fn facts_words(voyage: Voyage, minute: Int) -> Text {
  broken = broken_cranes(voyage, minute)
  names = stoppages_during(voyage, minute).map(((_, stoppage)) => Text(stoppage.name))
  facts: List<(Bool, Text)> = [
    (is_during(voyage, :holiday, minute), "holiday"),
    (is_during(voyage, :worked, minute), "worked"),
    (is_during(voyage, :rain, minute), "rain"),
    (broken == 1, "1 crane down"),
    (broken > 1, "{broken} cranes down"),
    (not names.is_empty(), names.join(", ")),
    (minute < minute_of(voyage.log.loading_began), "waiting"),
  ]

  facts.filter(fact => fact.0).map(fact => fact.1).join(", ")
}

// A row's title, with the owner's cell and the charterer's. An agreed term is entered once.
pub data Row { title: Text, owner: Text, charterer: Text, is_agreed: Bool = false }

pub fn Row.line(self) -> Text { squeezed("{@title} {@owner} {@charterer}") }

fn agreed(title: Str, value: Str) -> Row {
  Row { title, owner: value, charterer: value, is_agreed: true }
}

fn point(voyage: Voyage, title: Str, value: fn(Reading) -> Text) -> Row {
  Row { title, owner: value(voyage.owner), charterer: value(voyage.charterer) }
}

fn yes_no(answer: Bool) -> Text {
  if answer { "yes" } else { "no" }
}

table weekend_words(weekend: Weekend) -> Str {
  :no_days             => "none"
  :sunday              => "Sun"
  :saturday_and_sunday => "Sat and Sun"
  :friday              => "Fri"
  :friday_and_saturday => "Fri and Sat"
}

fn office_words(reading: Reading) -> Text {
  hours = reading.notice.office_hours else return "any time"
  "{hour_words(hours.opens)}-{hour_words(hours.closes)}"
}

fn exception_rows(voyage: Voyage, of: fn(Reading) -> Exception, own_rows: [Row]) -> List<Row> {
  [point(voyage, "Share of the time that counts", r => "{of(r).counts}%")] + own_rows + [
    point(voyage, "Applies before loading begins", r => yes_no(of(r).applies_before_loading)),
    point(voyage, "Still applies on demurrage", r => yes_no(of(r).still_applies)),
  ]
}

// Every term of the contract, under the title that says what it does.
pub fn terms_rows(voyage: Voyage) -> List<Row> {
  terms = voyage.terms
  var rows: List<Row> = [
    agreed("Ship", terms.ship),
    agreed("Port", terms.port),
    agreed("Number of cranes", "{terms.cranes}"),
    agreed("Allowance clause", terms.citations.allowance),
    agreed("Time allowed for loading", length_words(terms.allowance)),
    agreed("Demurrage clause", terms.citations.demurrage),
    agreed("Charge for each day over", amount_words(terms.daily_rate.units)),
    agreed("Currency", terms.currency),
    agreed("Notice clause", terms.citations.notice),
    point(voyage, "Good only once berthed", r => yes_no(r.notice.needs_berth)),
    point(voyage, "Office hours for notice", office_words),
    point(voyage, "Wait before the clock starts", r => length_words(r.notice.turn_time)),
    point(voyage, "Loading starts the clock", r => yes_no(r.notice.starts_with_loading)),
  ]

  rows.push(agreed("Holidays clause", terms.citations.holidays))
  rows.append(exception_rows(voyage, r => r.holidays.exception, [
    point(voyage, "Weekend days", r => weekend_words(r.holidays.weekend)),
    point(voyage, "Counts in full if worked", r => yes_no(r.holidays.unless_worked)),
  ]))

  rows.push(agreed("Rain clause", terms.citations.rain))
  rows.append(exception_rows(voyage, r => r.rain, []))

  rows.push(agreed("Cranes clause", terms.citations.cranes))
  rows.append(exception_rows(voyage, r => r.cranes.exception, [
    point(voyage, "Only the broken cranes' share", r => yes_no(r.cranes.is_pro_rata)),
  ]))

  rows
}

fn both(title: Str, clocks: [ModelClock; 2], cell: fn(ModelClock) -> Text) -> Text {
  "{title} {cell(clocks[0])} {cell(clocks[1])}"
}

pub fn bills_lines(voyage: Voyage) -> List<Text> {
  clocks = model_clocks(voyage)
  [
    "Owner Charterer",
    both("Notice takes effect", clocks, clock => time_words(clock.notice_good)),
    both("Clock starts", clocks, clock => time_words(clock.start)),
    both("Allowance runs out", clocks, clock => time_words(clock.runs_out)),
    both("Time counted", clocks, clock => counted_words(voyage, clock.used)),
    both("Time allowed", clocks, _ => length_words(voyage.terms.allowance)),
    both("Time over", clocks, clock => counted_words(voyage, model_over(voyage, clock.used))),
    both("Daily rate", clocks, _ => money_words(voyage, voyage.terms.daily_rate.units)),
    both("Demurrage", clocks, clock => money_words(voyage, model_cents(voyage, clock.used))),
  ]
}

pub fn gap_words(voyage: Voyage, owner_used: Int, charterer_used: Int) -> Text {
  money_words(voyage, model_cents(voyage, owner_used) - model_cents(voyage, charterer_used))
}

pub fn prices_lines(voyage: Voyage, is_short: Bool = false) -> List<Text> {
  var lines: List<Text> = ["If the owner concedes This alone Each in turn"], hidden = 0
  rows = model_prices(voyage)

  // What the second column would lack without the rows that are worth nothing alone.
  lacking = rows.sum(((_, alone, in_turn)) => if alone == 0 { in_turn } else { 0 })
  for (ground, alone, in_turn) in rows {
    if is_short and alone == 0 and (in_turn == 0 or lacking == 0) {
      hidden += 1
      continue
    }

    prices = "{money_words(voyage, alone)} {money_words(voyage, in_turn)}"
    var title = ground_words(voyage, ground)
    if ground is :stoppage(position) {
      title.add(", {time_words(voyage.log.spells[position].from.minute, has_year: false)}")
    }

    lines.push("{title} {prices}")
  }

  clocks = model_clocks(voyage)
  lines.push("Owner's bill less charterer's {gap_words(voyage, clocks[0].used, clocks[1].used)}")
  if is_short {
    lines.push(match hidden {
      0 => "No rows hidden"
      1 => "1 row hidden"
      else => "{hidden} rows hidden"
    })
  }

  lines
}

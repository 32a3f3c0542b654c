// The contract: the terms that both parties accept, and each party's reading of the rest.
import json { Json }
import ./port_log { Crane }
import ./port_time { Minute, Weekday, minutes_per_day }

pub type Money = Decimal(2)

// The range is wide enough for any currency, and keeps the longest stay's bill inside an Int.
pub type DailyRate = Money where 0 <= it <= 100_000_000_000

pub type Percent = Int where 0 <= it <= 100

pub table Party | title: Str {
  owner         | "Owner"
  charterer     | "Charterer"
}

// The exceptions that can stop or slow a running clock. The earlier one is cited in a tie.
pub type Excuse = holidays | rain | cranes

pub type Clause = allowance | demurrage | notice | exception(Excuse)

pub table clause_title(clause: Clause) -> Str {
  :allowance            => "Allowance"
  :demurrage            => "Demurrage"
  :notice               => "Notice"
  :exception(:holidays) => "Holidays"
  :exception(:rain)     => "Rain"
  :exception(:cranes)   => "Cranes"
}

// Where each clause is in the signed contract, such as "cl. 6(b)".
pub data Citations {
  allowance: Text = "",
  demurrage: Text = "",
  notice: Text = "",
  holidays: Text = "",
  rain: Text = "",
  cranes: Text = "",
}

pub fn Citations.of(self, clause: Clause) -> edit Text {
  match clause {
    :allowance => @allowance
    :demurrage => @demurrage
    :notice => @notice
    :exception(:holidays) => @holidays
    :exception(:rain) => @rain
    :exception(:cranes) => @cranes
  }
}

// As in "Rain cl. 8".
pub fn Citations.cite(self, clause: Clause) -> Text {
  if @of(clause).is_empty() { clause_title(clause) } else { "{clause_title(clause)} {@of(clause)}" }
}

pub data Terms {
  ship: Text = "",
  port: Text = "",
  cranes: Crane = 4,
  allowance: Minute = 3 * minutes_per_day,
  daily_rate: DailyRate = 0,
  currency: Text = "USD",
  citations: Citations = Citations {},
}

pub Terms is Json { allowance as "allowance_minutes" }

// In minutes since midnight.
pub data OfficeHours { opens: Int, closes: Int }
  where 0 <= opens < closes <= minutes_per_day, "must close after they open, within one day"

pub data NoticeTerms {
  // A notice from the anchorage takes effect only when the ship berths.
  needs_berth: Bool = false,
  // If there are any, a notice takes effect only in these hours of a working day.
  office_hours: OfficeHours? = none,
  // The wait between the notice taking effect and the clock starting.
  turn_time: Minute = 0,
  // Loading starts the clock, if the notice hasn't yet.
  starts_with_loading: Bool = false,
}

pub NoticeTerms is Json { turn_time as "turn_time_minutes" }

pub data Exception {
  // How much of the time still counts: 0 stops the clock, and 100 makes the exception void.
  counts: Percent = 0,
  applies_before_loading: Bool = true,
  // Whether it applies once the allowance has run out.
  still_applies: Bool = false,
}

pub table Weekend     | title: Str {
  no_days             | "none"
  sunday              | "Sun"
  saturday_and_sunday | "Sat and Sun"
  friday              | "Fri"
  friday_and_saturday | "Fri and Sat"
}

pub table is_weekend(weekend: Weekend, day: Weekday) -> Bool {
  :sunday or :saturday_and_sunday | :sunday                => true
  :saturday_and_sunday or :friday_and_saturday | :saturday => true
  :friday or :friday_and_saturday | :friday                => true
  _                               | _                      => false
}

claim every day: Weekday {
  not is_weekend(:no_days, day)
    and is_weekend(:sunday, day) == (day is :sunday)
    and is_weekend(:saturday_and_sunday, day) == (day is :saturday | :sunday)
    and is_weekend(:friday, day) == (day is :friday)
    and is_weekend(:friday_and_saturday, day) == (day is :friday | :saturday)
}

pub data HolidayTerms {
  exception: Exception = Exception {},
  // These days are holidays too.
  weekend: Weekend = :no_days,
  // The exception doesn't cover time that was worked.
  unless_worked: Bool = false,
}

pub data CraneTerms {
  exception: Exception = Exception {},
  // Only the broken cranes' share of the time is lost. Otherwise one broken crane loses all of it.
  is_pro_rata: Bool = true,
}

pub data Reading {
  notice: NoticeTerms = NoticeTerms {},
  holidays: HolidayTerms = HolidayTerms {},
  rain: Exception = Exception {},
  cranes: CraneTerms = CraneTerms {},
}

pub fn Reading.exception(self, excuse: Excuse) -> edit Exception {
  match excuse {
    :holidays => @holidays.exception
    :rain => @rain
    :cranes => @cranes.exception
  }
}

test "a clause is cited by its title, and its place if that was entered" {
  citations = Citations { rain: "cl. 8" }
  expect citations.cite(:exception(:rain)) == "Rain cl. 8"
  expect citations.cite(:notice) == "Notice"
}

test "each weekend has the days in its title" {
  weekend = each(Weekend.all)
  day = each(Weekday.all)
  expect is_weekend(weekend, day) == weekend.title.contains(day.short_name)
}

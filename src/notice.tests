import ./contract { HolidayTerms, NoticeTerms, OfficeHours }
import ./helpers { at, prompt_stay, spell }

// Gives notice on Friday evening, and berths on Tuesday. Monday is a holiday.
fn start_under(notice: NoticeTerms) -> Minute? {
  stay = Stay {
    ..prompt_stay("09 14:00", "12 00:00", [spell(:holiday, "08 00:00", "08 24:00")]),
    notice: at("05 17:00"),
    berthed: at("09 12:00"),
  }

  reading = Reading { notice, holidays: HolidayTerms { weekend: :saturday_and_sunday } }
  clock_start(Timeline(stay), reading)
}

test "the clock starts a turn time after the notice" {
  expect start_under(NoticeTerms { turn_time: 360 }) == at("05 23:00")
}

test "a notice from the anchorage may have to wait for the berth" {
  expect start_under(NoticeTerms { needs_berth: true, turn_time: 360 }) == at("09 18:00")
}

test "a notice at closing time waits out the weekend and the holiday" {
  closed = OfficeHours { opens: 8 * 60, closes: 17 * 60 }
  expect start_under(NoticeTerms { office_hours: closed }) == at("09 08:00")

  open = OfficeHours { ..closed, closes: 17 * 60 + 1 }
  expect start_under(NoticeTerms { office_hours: open }) == at("05 17:00")
}

test "loading can cut the turn time short, but never delays the clock" {
  notice = NoticeTerms { turn_time: 360, starts_with_loading: true }
  expect start_under(NoticeTerms { ..notice, needs_berth: true }) == at("09 14:00")
  expect start_under(notice) == at("05 23:00")
}

test "the clock never starts if loading ends first" {
  expect start_under(NoticeTerms { turn_time: 7 * minutes_per_day }) is none
}

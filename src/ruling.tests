import ./contract { CraneTerms, Exception, HolidayTerms }

const fine_day = Facts {
  weekday: :tuesday,
  has_loading_begun: true,
  is_raining: false,
  is_holiday: false,
  is_worked: false,
  cranes: 4,
  cranes_down: 0,
  stoppages: [],
}

const wet_holiday = Facts { ..fine_day, is_raining: true, is_holiday: true }
const half = Exception { counts: 50 }

fn excused_by(excuse: Excuse, percent_counted: Int = 0) -> Ruling {
  Ruling { ground: :clause(:exception(excuse)), share: whole_minute * percent_counted / 100 }
}

test "rain on a holiday is excused once, by the clause that excuses more" {
  expect rule(Stance {}, wet_holiday, :in_allowance) == excused_by(:holidays)

  half_holidays = Reading { holidays: HolidayTerms { exception: half } }
  expect rule(Stance { reading: half_holidays }, wet_holiday, :in_allowance) == excused_by(:rain)
  expect rule(
    Stance { reading: Reading { ..half_holidays, rain: half } },
    wet_holiday,
    :in_allowance,
  ) == excused_by(:holidays, 50)
}

test "on demurrage, an exception that still applies takes over from one that has lapsed" {
  expect rule(Stance {}, wet_holiday, :on_demurrage)
    == Ruling { ground: :clause(:demurrage), share: whole_minute }

  reading = Reading { rain: Exception { counts: 50, still_applies: true } }
  expect rule(Stance { reading }, wet_holiday, :on_demurrage) == excused_by(:rain, 50)
}

test "a broken crane loses its share of the time, or all of it" {
  facts = Facts { ..fine_day, cranes_down: 1 }
  expect rule(Stance {}, facts, :in_allowance) == excused_by(:cranes, 75)
  expect rule(
    Stance { reading: Reading { cranes: CraneTerms { is_pro_rata: false } } },
    facts,
    :in_allowance,
  ) == excused_by(:cranes)
}

test "a crane's share is exact, however many there are" {
  cranes = each(1..=10)
  reading = Reading { cranes: CraneTerms { exception: Exception { counts: 99 } } }
  ruling = rule(Stance { reading }, Facts { ..fine_day, cranes, cranes_down: 1 }, :in_allowance)
  expect (whole_minute - ruling.share) * cranes * 100 == whole_minute
}

test "a weekend that was worked counts only under an unless-worked reading" {
  facts = Facts { ..fine_day, weekday: :sunday, is_worked: true }
  var reading = Reading { holidays: HolidayTerms { weekend: :sunday } }
  expect rule(Stance { reading }, facts, :in_allowance) == excused_by(:holidays)
  reading.holidays.unless_worked = true
  expect rule(Stance { reading }, facts, :in_allowance).ground == :clause(:allowance)
}

test "rain before loading counts under a reading that needs it to stop work" {
  facts = Facts { ..fine_day, is_raining: true, has_loading_begun: false }
  reading = Reading { rain: Exception { applies_before_loading: false } }
  expect rule(Stance { reading }, facts, :in_allowance).ground == :clause(:allowance)
  expect rule(Stance {}, facts, :in_allowance) == excused_by(:rain)
}

test "a stoppage applies before loading, and on a day off that was worked" {
  facts = Facts {
    ..fine_day,
    has_loading_begun: false,
    is_holiday: true,
    is_worked: true,
    stoppages: [1],
  }

  reading = Reading { holidays: HolidayTerms { unless_worked: true } }
  expect rule(Stance { reading, views: [none, View { counts: 25 }] }, facts, :in_allowance)
    == Ruling { ground: :stoppage(1), share: whole_minute / 4 }
}

test "in a tie, the cranes are cited before a stoppage, and then the highest in the log" {
  views: List<View?> = [View { counts: 76 }, View { counts: 75 }, View { counts: 75 }]
  facts = Facts { ..fine_day, stoppages: [0, 1, 2] }
  expect rule(Stance { views }, facts, :in_allowance).ground == :stoppage(1)
  expect rule(Stance { views }, Facts { ..facts, cranes_down: 1 }, :in_allowance)
    == excused_by(:cranes, 75)
}

test "on demurrage, a stoppage that still applies takes over from one that has lapsed" {
  views: List<View?> = [View {}, View { counts: 50, still_applies: true }]
  expect rule(Stance { views }, Facts { ..fine_day, stoppages: [0, 1] }, :on_demurrage)
    == Ruling { ground: :stoppage(1), share: whole_minute / 2 }
}

test "nothing counts before the clock starts" (stance: Stance, facts: Facts) {
  expect rule(stance, facts, :not_started) == Ruling { ground: :clause(:notice), share: 0 }
}

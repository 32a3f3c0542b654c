import ./helpers { at, prompt_stay, spell, stopped }

test "rain on a holiday is one stretch with both facts" {
  spells = [spell(:rain, "02 08:00", "02 12:00"), spell(:holiday, "02 10:00", "02 18:00")]
  stretches = Timeline(prompt_stay("02 08:00", "02 14:00", spells)).stretches
  expect stretches.map(s => (s.from, s.facts.is_raining, s.facts.is_holiday))
    == [(at("02 08:00"), true, false), (at("02 10:00"), true, true), (at("02 12:00"), false, true)]
}

test "stretches end at midnight" {
  stretches = Timeline(prompt_stay("06 22:00", "08 01:00")).stretches
  expect stretches.map(s => (s.facts.weekday, s.to - s.from))
    == [(Weekday.saturday, 120), (Weekday.sunday, 1440), (Weekday.monday, 60)]
}

test "a crane that is logged twice is down once" {
  spells = [1, 1, 4].map(crane => spell(:breakdown(crane), "01 00:00", "09 00:00"))
  stretches = Timeline(prompt_stay("02 08:00", "02 09:00", spells)).stretches
  expect stretches.map(s => s.facts.cranes_down) == [2]
}

test "a stretch ends wherever a stoppage begins or ends, and tells two alike apart" {
  spells = [
    spell(stopped("Shifting"), "02 07:00", "02 11:00"),
    spell(:rain, "02 08:00", "02 14:00"),
    spell(stopped("Shifting"), "02 10:00", "02 12:00"),
  ]
  stretches = Timeline(prompt_stay("02 08:00", "02 14:00", spells)).stretches
  expect stretches.map(s => "{(s.to - s.from) / 60}h {s.facts.stoppages}")
    == ["2h [0]", "1h [0, 2]", "1h [2]", "2h []"]
}

test "every crane that a ship can have is looked for" {
  expect every crane in 1..=max_cranes { crane_numbers.has(crane) }
}

test "a stay that takes no time has no stretches" {
  expect Timeline(prompt_stay("02 08:00", "02 08:00")).stretches.is_empty()
}

import ./contract { Exception, NoticeTerms, Reading }
import ./helpers { at, prompt_stay, spell }

fn run_both(take stay: Stay, allowance: Minute, owner: Reading, charterer: Reading) -> Clocks {
  timeline = Timeline(stay)
  run(
    timeline,
    Setting(timeline, Stance { reading: owner }, allowance),
    Setting(timeline, Stance { reading: charterer }, allowance),
  )
}

test "rain after the allowance runs out stops only the clock whose exception still applies" {
  stay = prompt_stay("02 08:00", "02 20:00", [spell(:rain, "02 15:00", "02 17:00")])
  clocks = run_both(stay, 360, Reading {}, Reading { rain: Exception { still_applies: true } })
  expect clocks.periods.map(period => (period.to, period.disputed() / whole_minute))
    == [(at("02 14:00"), 0), (at("02 15:00"), 0), (at("02 17:00"), 120), (at("02 20:00"), 0)]
  expect clocks.owner_used == 720 * whole_minute and clocks.charterer_used == 600 * whole_minute
}

test "rain that begins just as the allowance runs out is too late" {
  stay = prompt_stay("02 08:00", "02 20:00", [spell(:rain, "02 14:00", "02 20:00")])
  expect run_both(stay, 360, Reading {}, Reading {}).owner_used == 720 * whole_minute
  expect run_both(stay, 361, Reading {}, Reading {}).owner_used == 360 * whole_minute
}

test "the minute in which the allowance runs out is ruled on as it began" {
  stay = prompt_stay("02 08:00", "02 08:03", [spell(:breakdown(1), "02 08:00", "02 09:00")])
  periods = run_both(stay, 1, Reading {}, Reading {}).periods
  expect periods.map(period => (period.to, period.owner.phase, period.owner.used)) == [
    (at("02 08:02"), Phase.in_allowance, whole_minute * 3 / 2),
    (at("02 08:03"), Phase.on_demurrage, whole_minute * 5 / 2),
  ]
}

test "a later start splits the period for both clocks" {
  late = Reading { notice: NoticeTerms { turn_time: 60 } }
  periods = run_both(prompt_stay("02 08:00", "02 10:00"), 600, Reading {}, late).periods
  expect periods.map(period => (period.owner.phase, period.charterer.phase))
    == [(Phase.in_allowance, Phase.not_started), (Phase.in_allowance, Phase.in_allowance)]
}

test "with no allowance, a clock starts on demurrage" {
  periods = run_both(prompt_stay("02 08:00", "02 10:00"), 0, Reading {}, Reading {}).periods
  expect periods.map(period => period.owner.phase) == [Phase.on_demurrage]
}

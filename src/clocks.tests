import ./contract { Exception, NoticeTerms, Reading }
import ./helpers { at, prompt_stay, spell }

fn setting_for(timeline: Timeline, allowance: Minute, reading: Reading) -> Setting {
  Setting(timeline, Stance { reading }, allowance)
}

fn run_both(
  take stay: Stay,
  allowance: Minute,
  owner: Reading,
  charterer: Reading,
) -> List<Period> {
  timeline = Timeline(stay)
  run(
    timeline,
    setting_for(timeline, allowance, owner),
    setting_for(timeline, allowance, charterer),
  )
}

// The time that the bill is for.
fn total_of(take stay: Stay, allowance: Minute, reading: Reading) -> Counted {
  timeline = Timeline(stay)
  setting_for(timeline, allowance, reading).total(timeline)
}

test "rain after the allowance runs out stops only the clock whose exception still applies" {
  stay = prompt_stay("02 08:00", "02 20:00", [spell(:rain, "02 15:00", "02 17:00")])
  lasting = Reading { rain: Exception { still_applies: true } }
  expect run_both(stay, 360, Reading {}, lasting)
      .map(period => (period.to, period.difference() / whole_minute))
    == [(at("02 14:00"), 0), (at("02 15:00"), 0), (at("02 17:00"), 120), (at("02 20:00"), 0)]
  expect total_of(stay, 360, Reading {}) == 720 * whole_minute
  expect total_of(stay, 360, lasting) == 600 * whole_minute
}

test "rain that begins just as the allowance runs out is too late" {
  stay = prompt_stay("02 08:00", "02 20:00", [spell(:rain, "02 14:00", "02 20:00")])
  expect total_of(stay, 360, Reading {}) == 720 * whole_minute
  expect total_of(stay, 361, Reading {}) == 360 * whole_minute
}

test "the minute in which the allowance runs out is ruled on as it began" {
  stay = prompt_stay("02 08:00", "02 08:03", [spell(:breakdown(1), "02 08:00", "02 09:00")])
  periods = run_both(stay, 1, Reading {}, Reading {})
  expect periods.map(period => (period.to, period.owner.phase, period.owner.used)) == [
    (at("02 08:02"), Phase.in_allowance, whole_minute * 3 / 2),
    (at("02 08:03"), Phase.on_demurrage, whole_minute * 5 / 2),
  ]
}

test "a later start splits the period for both clocks" {
  late = Reading { notice: NoticeTerms { turn_time: 60 } }
  periods = run_both(prompt_stay("02 08:00", "02 10:00"), 600, Reading {}, late)
  expect periods.map(period => (period.owner.phase, period.charterer.phase))
    == [(Phase.in_allowance, Phase.not_started), (Phase.in_allowance, Phase.in_allowance)]
}

test "with no allowance, a clock starts on demurrage" {
  periods = run_both(prompt_stay("02 08:00", "02 10:00"), 0, Reading {}, Reading {})
  expect periods.map(period => period.owner.phase) == [Phase.on_demurrage]
}

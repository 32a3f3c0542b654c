// Draws voyages for the tests that compare the program with the model.
import random { Rng }
import ./contract {
  CraneTerms, Exception, HolidayTerms, Money, NoticeTerms, OfficeHours, Reading, Terms, Weekend,
}
import ./helpers { at }
import ./model { beginning_of, minute_of }
import ./port_log { Cause, PortLog, Spell }
import ./port_time { Time }
import ./stoppage { Stoppage, View }
import ./voyage { Voyage }

// Times fall on a coarse grid, so that events often overlap and tie.
const step = 233

fn random_exception(edit rng: Rng) -> Exception {
  Exception {
    counts: [0, 0, 33, 50, 50, 100][rng.below(6)],
    applies_before_loading: toss(edit rng),
    still_applies: toss(edit rng),
  }
}

fn random_reading(edit rng: Rng) -> Reading {
  opens = rng.below(12) * 60
  office_hours = OfficeHours { opens, closes: opens + 60 + rng.below(13) * 60 }
  Reading {
    notice: NoticeTerms {
      needs_berth: toss(edit rng),
      office_hours: if toss(edit rng) { office_hours } else { none },
      turn_time: rng.below(13) * 60,
      starts_with_loading: toss(edit rng),
    },
    holidays: HolidayTerms {
      exception: random_exception(edit rng),
      weekend: Weekend.all[rng.below(Weekend.all.size)],
      unless_worked: toss(edit rng),
    },
    rain: random_exception(edit rng),
    cranes: CraneTerms { exception: random_exception(edit rng), is_pro_rata: toss(edit rng) },
  }
}

fn random_view(edit rng: Rng) -> View {
  View { counts: [0, 0, 33, 50, 50, 100][rng.below(6)], still_applies: toss(edit rng) }
}

// There are few names, so that stoppages often share one.
pub fn random_stoppage(edit rng: Rng) -> Stoppage {
  owner = random_view(edit rng)
  Stoppage {
    name: ["Shifting", "Strike", "Survey"][rng.below(3)],
    clause: ["", "cl. 12", "cl. 14(b)"][rng.below(3)],
    owner,
    charterer: if rng.below(4) == 0 { owner } else { random_view(edit rng) },
  }
}

pub fn toss(edit rng: Rng) -> Bool { rng.below(2) == 0 }

// The values are drawn evenly, since generated ones lean toward quiet stays with no overlaps.
pub fn random_voyage(seed: u32) -> Voyage {
  var rng = random.new(seed)
  first_day = at("01 00:00") + rng.below(7) * 1440
  notice = first_day + rng.below(5) * step
  berthed = first_day + rng.below(8) * step
  began = berthed + rng.below(4) * step
  cranes = 1 + rng.below(10)

  var spells = List<Spell>()
  for number in 0..rng.below(14) {
    crane = 1 + rng.below(cranes)
    causes: [Cause; 5] = [:rain, :holiday, :worked, :breakdown(crane), :breakdown(crane)]
    from = first_day + (rng.below(24) - 2) * step
    to = from + (1 + rng.below(8)) * step
    spells.push(Spell {
      cause: causes[rng.below(5)],
      from: Time { minute: from },
      to: Time { minute: to },
      remark: "Entry {number}",
    })
  }

  for number in 0..rng.below(6) {
    from = first_day + (rng.below(20) - 2) * step
    spells.insert(rng.below(spells.size + 1), Spell {
      cause: :stoppage(random_stoppage(edit rng)),
      from: Time { minute: from },
      to: Time { minute: from + (1 + rng.below(8)) * step },
      remark: "Stoppage {number}",
    })
  }

  Voyage {
    terms: Terms {
      ..Voyage.example().terms,
      currency: "EUR",
      cranes,
      allowance: rng.below(12) * step,
      daily_rate: Money.units(rng.below(5_000_000)),
    },
    owner: random_reading(edit rng),
    charterer: random_reading(edit rng),
    log: PortLog {
      notice: Time { minute: notice },
      berthed: Time { minute: berthed },
      loading_began: Time { minute: began },
      loading_ended: Time { minute: max(began, notice) + rng.below(20) * step },
      spells,
    },
  }
}

// A random voyage with a few more spells of any kind. Their ends are at the stay's, or a day, a
// month or a year from them, give or take a minute.
pub fn misdated_voyage(seed: u32) -> Voyage {
  var voyage = random_voyage(seed), rng = random.new(seed)
  for number in 0..1 + rng.below(4) {
    [one, other] = [time_around(edit rng, voyage), time_around(edit rng, voyage)]
    if one == other { continue }
    causes: [Cause; 5] = [
      :rain,
      :holiday,
      :worked,
      :breakdown(voyage.terms.cranes),
      :stoppage(random_stoppage(edit rng)),
    ]
    voyage.log.spells.insert(rng.below(voyage.log.spells.size + 1), Spell {
      cause: causes[rng.below(5)],
      from: Time { minute: min(one, other) },
      to: Time { minute: max(one, other) },
      remark: "Misdated {number}",
    })
  }

  voyage
}

fn time_around(edit rng: Rng, voyage: Voyage) -> Int {
  distance = [0, 1, 1, 1, 28, 366][rng.below(6)] * 1440 + rng.below(3) - 1
  if toss(edit rng) {
    beginning_of(voyage) - distance
  } else {
    minute_of(voyage.log.loading_ended) + distance
  }
}

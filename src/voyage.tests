import ./helpers { spell, stopped }
import ./stoppage { View }

test "a voyage reads back as it was saved" (voyage: Voyage) {
  expect Voyage.from_file(voyage.to_file()) == voyage
}

test "the example has a whole stay" {
  example = Voyage.example()
  expect example.log.stay(example.terms.cranes).spells.size == 10
}

test "a file with an impossible value or an unknown field is refused" {
  (good, bad) = each(
    (`"cranes": 4`, `"cranes": 0`),
    (`"counts": 0`, `"counts": 101`),
    (`18500.00`, `-1`),
    (`"closes": 1020`, `"closes": 480`),
    (`2027-03-25 13:30`, `2027-03-25 10:00`),
    (`2027-03-25 13:30`, `2027-03-32 13:30`),
    (`"ship"`, `"vessel"`),
  )
  expect Voyage.from_file(Voyage.example().to_file().replace(good, bad)) fails json.Error { .. }
}

const file_with_strike = `
  {"log": {"spells": [{
    "cause": {"stoppage": {"name": "Strike", "charterer": {"counts": 50, "still_applies": true}}},
    "from": "2027-03-04 04:00",
    "to": "2027-03-04 16:00"
  }]}}
  `

test "a stoppage is read with both views, which start at 0% and no" {
  strike = stopped(
    "Strike",
    View { counts: 0, still_applies: false },
    View { counts: 50, still_applies: true },
  )
  expect Voyage.from_file(file_with_strike).log.spells == [spell(strike, "04 04:00", "04 16:00")]
}

test "a file with an impossible stoppage is refused" {
  (good, bad) = each(("Strike", "  "), ("50", "101"), ("50", "12.5"))
  expect Voyage.from_file(file_with_strike.replace(good, bad)) fails json.Error { .. }
}

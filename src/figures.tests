// Checks the figures of random voyages, against the model and against each other.
import random
import ./allowance_end { runs_out }
import ./clocks { Entry }
import ./contract { Party }
import ./helpers { stopped }
import ./model {
  minute_of, model_cents, model_clocks, model_prices, parts_per_minute, with_conceded,
}
import ./port_log { Spell }
import ./port_time { Time }
import ./pricing { Price }
import ./random_voyages { random_voyage, toss }
import ./ruling { Ground, Phase, whole_minute }
import ./statement { Statement }
import ./stoppage { View }
import ./voyage { Voyage }

// Converts the program's counted time to the model's parts, which has to leave nothing over.
fn in_parts(voyage: Voyage, counted: Int) -> Int {
  expect counted * parts_per_minute(voyage) % whole_minute == 0
  counted * parts_per_minute(voyage) / whole_minute
}

test "every minute, both accounts and the gap match the model" (seed: u32) {
  set_time_limit(120s)
  voyage = random_voyage(seed)
  actual = statement.for_voyage(voyage)
  clocks = model_clocks(voyage)
  for i, party in [Party.owner, :charterer] {
    clock = clocks[i]
    var minutes = List<(Ground, Int, Bool)>()
    for period in actual.periods {
      Entry { phase, ruling, used } = period.entry(party)
      share = in_parts(voyage, ruling.share)
      minutes.grow_by(period.to - period.from, (ruling.ground, share, phase == :on_demurrage))
      expect in_parts(voyage, used) == clock.at(period.to - 1).used
    }

    expect minutes
      == clock.minutes.map(minute => (minute.ground, minute.share, minute.is_on_demurrage))

    account = actual.account(party)
    expect account.notice_good == clock.notice_good and account.setting.start == clock.start
    expect runs_out(actual, party) == clock.runs_out
    expect in_parts(voyage, account.used) == clock.used
    expect account.bill.units == model_cents(voyage, clock.used)
  }

  expect actual.gap().units
    == model_cents(voyage, clocks[0].used) - model_cents(voyage, clocks[1].used)
}

test "a period ends wherever a stoppage begins or ends" (seed: u32) {
  voyage = random_voyage(seed)
  for period in statement.for_voyage(voyage).periods {
    for spell in voyage.log.spells {
      if spell.cause is not :stoppage(_) { continue }
      expect [spell.from, spell.to].all(time => not period.from < time.minute < period.to)
    }
  }
}

test "each clause's and each stoppage's price matches the model" (seed: u32) {
  set_time_limit(120s)
  voyage = random_voyage(seed)
  expect statement.for_voyage(voyage)
      .prices()
      .map(row => (row.ground, row.alone.units, row.in_turn.units))
    == model_prices(voyage)
}

test "a stoppage's price alone is what editing it takes off the bill, and the prices in turn add up" (
  seed: u32,
) {
  set_time_limit(120s)
  voyage = random_voyage(seed)
  actual = statement.for_voyage(voyage)
  expect actual.prices().sum(row => row.in_turn.units) == actual.gap().units
  for row in actual.prices() {
    :stoppage(position) = row.ground else continue
    edited = statement.for_voyage(with_conceded(voyage, position))
    expect row.alone == actual.owner.bill - edited.owner.bill
  }
}

// What a party's clock does in each minute of the stay.
fn minutes_of(result: Statement, party: Party) -> List<(Phase, Int)> {
  result.periods.flat_map(period => {
    entry = period.entry(party)
    List.filled(period.to - period.from, (entry.phase, Int(entry.ruling.share)))
  })
}

test "a stoppage that both parties count at 100% changes no clock, bill or price" (seed: u32) {
  set_time_limit(120s)
  var voyage = random_voyage(seed), rng = random.new(seed)
  before = statement.for_voyage(voyage)
  position = rng.below(voyage.log.spells.size + 1)
  from = minute_of(voyage.log.berthed) + rng.below(3000) - 500
  [owner, charterer] = [toss(edit rng), toss(edit rng)]
  voyage.log.spells.insert(position, Spell {
    cause: stopped(
      "Void",
      View { counts: 100, still_applies: owner },
      View { counts: 100, still_applies: charterer },
    ),
    from: Time { minute: from },
    to: Time { minute: from + 1 + rng.below(3000) },
  })

  after = statement.for_voyage(voyage)
  for party in Party.all {
    expect minutes_of(after, party) == minutes_of(before, party)
    expect runs_out(after, party) == runs_out(before, party)
    expect after.account(party).bill == before.account(party).bill
  }

  // It has a row of its own if its views differ about demurrage, and that's worth nothing.
  own_row = Price { ground: :stoppage(position), alone: 0, in_turn: 0 }
  expect after.prices().has(own_row) == (owner != charterer)
  expect after.prices().filter(row => row != own_row).map(row => (row.alone, row.in_turn))
    == before.prices().map(row => (row.alone, row.in_turn))
}

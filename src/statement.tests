import ./contract { Exception, NoticeTerms, Reading, Terms }
import ./helpers { march, spell, stopped }
import ./port_log { PortLog }
import ./stoppage { View }

// A day and a half, with one day allowed, at 100 an hour. It rains for the last ten hours.
fn wet_voyage(owner: Reading, charterer: Reading) -> Voyage {
  start = march("02 00:00")
  Voyage {
    terms: Terms { allowance: 1440, daily_rate: 2400 },
    owner,
    charterer,
    log: PortLog {
      notice: start,
      berthed: start,
      loading_began: start,
      loading_ended: march("03 12:00"),
      spells: [spell(:rain, "03 02:00", "03 12:00")],
    },
  }
}

const late_start = Reading { notice: NoticeTerms { turn_time: 180 } }

test "a late start is worth more than its hours if it keeps the rain inside the allowance" {
  statement = for_voyage(wet_voyage(Reading {}, late_start))
  expect statement.owner.bill == 1200 and statement.charterer.bill == 0
  expect statement.prices().map(row => row.in_turn.text()) == ["1200.00", "0.00", "0.00", "0.00"]
}

test "a clause can be worth something alone and nothing in turn" {
  charterer = Reading { ..late_start, rain: Exception { still_applies: true } }
  expect for_voyage(wet_voyage(Reading {}, charterer)).prices()[2]
    == Price { ground: :clause(:exception(:rain)), alone: 1000, in_turn: 0 }
}

test "a stoppage is priced after the clauses, and only if its views differ" {
  var voyage = wet_voyage(Reading {}, Reading { rain: Exception { still_applies: true } })
  strike = stopped("Strike", View {}, View { still_applies: true })
  voyage.log.spells.push(spell(stopped("Survey"), "03 00:00", "03 01:00"))
  voyage.log.spells.push(spell(strike, "03 01:00", "03 04:00"))
  expect for_voyage(voyage).stoppage_prices
    == [Price { ground: :stoppage(2), alone: 300, in_turn: 100 }]
}

test "the gap is negative if the charterer's reading is the harsher one" {
  expect for_voyage(wet_voyage(late_start, Reading {})).gap() == -1200
}

test "the allowance runs out when the clock reaches it, even as loading ends" {
  var voyage = wet_voyage(Reading {}, late_start)
  expect runs_out(for_voyage(voyage), :owner) == march("03 00:00").minute
  expect runs_out(for_voyage(voyage), :charterer) is none
  voyage.log.loading_ended = march("03 00:00")
  expect runs_out(for_voyage(voyage), :owner) == march("03 00:00").minute
  voyage.terms.allowance = 0
  expect runs_out(for_voyage(voyage), :charterer) == march("02 03:00").minute
}

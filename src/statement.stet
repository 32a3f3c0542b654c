// A voyage's statement: the two clocks, the two bills, and the price of the disagreement.
import ./allowance_end { runs_out }
import ./billing { Account, account_under }
import ./clocks { Period, Setting }
import ./contract { Money, Party }
import ./port_log { logged_stay }
import ./pricing { Price, price_clauses, price_stoppages }
import ./statement_spec {
  are_priced, due_cents, has_clocks_for, is_account_of, is_agreed, is_running_out,
  is_stoppage_price, lists_disputed,
}
import ./timeline { Timeline }
import ./voyage { Voyage }

pub data Statement {
  periods: List<Period>,
  owner: Account,
  charterer: Account,
  // Every clause that the parties could read differently, whether or not they do.
  clause_prices: List<Price>,
  // Just the stoppages whose views differ, in the log's order.
  stoppage_prices: List<Price>,
}

// The rows of the price of the disagreement, in the order that they're conceded.
pub fn Statement.prices(self) -> List<Price> {
  claim result == @clause_prices + @stoppage_prices

  @clause_prices + @stoppage_prices
}

pub fn Statement.account(self, party: Party) -> read Account {
  if party == :owner { @owner } else { @charterer }
}

// The price of the disagreement. It's negative if the charterer's reading gives the larger bill.
pub fn Statement.gap(self) -> Money { @owner.bill - @charterer.bill }

// Fails with a Problem if the log isn't complete and in order.
pub fn for_voyage(voyage: Voyage) -> Statement {
  spec logged = logged_stay(voyage.log, voyage.terms.cranes)
  claim succeeds == (logged is not none)

  // Each party gets the account of its own stance, and a clock that covers the whole stay.
  claim if succeeds and logged is some(stay) {
    is_account_of(result.owner, stay, voyage.terms, voyage.stance(:owner))
      and is_account_of(result.charterer, stay, voyage.terms, voyage.stance(:charterer))
      and has_clocks_for(result, stay)
  }

  claim if succeeds and logged is some(stay) {
    result.owner.bill.units == due_cents(stay, voyage.terms, voyage.stance(:owner))
      and result.charterer.bill.units == due_cents(stay, voyage.terms, voyage.stance(:charterer))
  }

  claim if succeeds and logged is some(stay) {
    is_running_out(runs_out(result, :owner), stay, result.owner.setting)
      and is_running_out(runs_out(result, :charterer), stay, result.charterer.setting)
  }

  claim if succeeds and logged is some(stay) {
    are_priced(
      result.clause_prices,
      stay,
      voyage.terms,
      voyage.stance(:owner),
      voyage.stance(:charterer),
    )
  }

  // Below the clauses, there's a row for each disputed stoppage, and no other.
  claim if succeeds and logged is some(stay) {
    lists_disputed(
      result.stoppage_prices,
      voyage.stance(:owner),
      voyage.stance(:charterer),
      voyage.log.spells.size,
    )
      and every row in result.stoppage_prices {
        is_stoppage_price(row, stay, voyage.terms, voyage.stance(:owner), voyage.stance(:charterer))
      }
  }

  claim if succeeds {
    result.prices().sum(row => row.in_turn.units) == result.gap().units
      and result.gap().units == result.owner.bill.units - result.charterer.bill.units
  }

  // Parties who agree are never told that money is in dispute.
  claim if succeeds and voyage.stance(:owner) == voyage.stance(:charterer) {
    every row in result.prices() { row.alone == 0 and row.in_turn == 0 }
  }

  // Money is never put on a clause or a stoppage that the parties read alike.
  claim if succeeds {
    every row in result.prices() {
      if is_agreed(row.ground, voyage) { row.alone == 0 and row.in_turn == 0 }
    }
  }

  terms = voyage.terms
  timeline = Timeline(voyage.log.stay(terms.cranes))
  (owner, charterer) = (voyage.stance(:owner), voyage.stance(:charterer))
  Statement {
    periods: clocks.run(
      timeline,
      Setting(timeline, owner, terms.allowance),
      Setting(timeline, charterer, terms.allowance),
    ),
    owner: account_under(timeline, terms, owner),
    charterer: account_under(timeline, terms, charterer),
    clause_prices: price_clauses(timeline, terms, owner, charterer),
    stoppage_prices: price_stoppages(timeline, terms, owner, charterer),
  }
}

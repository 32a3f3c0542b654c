// Turns the two clocks into two bills, and puts a price on each clause and stoppage that the
// parties dispute.
import ./clocks { Counted, Period, Setting }
import ./contract { Clause, Money, Party, Reading, Terms }
import ./notice
import ./port_log { Stay, logged_stay }
import ./port_time { Minute }
import ./ruling { Ground, whole_day, whole_minute }
import ./stance { Stance }
import ./statement_spec {
  are_priced, conceded_views, due_cents, has_clocks_for, is_account_of, is_agreed, is_bill_for,
  is_running_out, is_stoppage_price, lasts_until, lists_disputed, position_of,
}
import ./timeline { Timeline }
import ./voyage { Voyage }

// One party's result.
pub data Account { setting: Setting, notice_good: Minute?, used: Counted, bill: Money }

// What the owner's bill would fall by if the charterer's reading of one clause or stoppage won.
pub data Price {
  ground: Ground,
  // With nothing else conceded.
  alone: Money,
  // With the rows above it conceded too. They affect each other, so only these add up.
  in_turn: Money,
}

pub data Statement {
  periods: List<Period>,
  owner: Account,
  charterer: Account,
  // Every clause that the parties could read differently, whether or not they do.
  clause_prices: List<Price>,
  // Just the stoppages whose views differ, in the log's order.
  stoppage_prices: List<Price>,
}

// The rows of the price of the disagreement, in the order that they're conceded.
pub fn Statement.prices(self) -> List<Price> {
  claim result == @clause_prices + @stoppage_prices

  @clause_prices + @stoppage_prices
}

pub fn Statement.account(self, party: Party) -> read Account {
  if party == :owner { @owner } else { @charterer }
}

// The price of the disagreement. It's negative if the charterer's reading gives the larger bill.
pub fn Statement.gap(self) -> Money { @owner.bill - @charterer.bill }

// The rows that are left when those that are worth nothing are hidden.
pub fn Statement.short_prices(self) -> List<Price> {
  // They keep their order and figures. Those worth nothing alone go, unless the total needs them.
  spec lacking =
    @gap().units - @prices().filter(row => row.alone != 0).sum(row => row.in_turn.units)
  claim result == @prices().filter(row => row.alone != 0 or (row.in_turn != 0 and lacking != 0))

  // Whoever adds up the short table gets its total, as with the whole one.
  claim if @prices().sum(row => row.in_turn.units) == @gap().units {
    result.sum(row => row.in_turn.units) == @gap().units
  }

  rows = @prices()
  worth_alone = rows.filter(row => row.alone != 0)
  if worth_alone.sum(row => i128(row.in_turn.units)) == @gap().units { return worth_alone }

  // Some are worth nothing alone but something in turn, and the column needs them to add up.
  rows.filter(row => row.alone != 0 or row.in_turn != 0)
}

// When the party's clock reaches the allowance, or none if it never does.
pub fn Statement.runs_out(self, party: Party) -> Minute? {
  spec setting = @account(party).setting
  claim every stay: Stay {
    starts_within = if setting.start is some(start) {
      stay.beginning() <= start < stay.loading_ended
    }

    if has_clocks_for(self, stay) and starts_within { is_running_out(result, stay, setting) }
  }

  allowance = @account(party).setting.allowance * whole_minute
  for at, period in @periods {
    invariant every stay: Stay {
      if has_clocks_for(self, stay) and at > 0 {
        previous = @periods[at - 1]
        lasts_until(stay, setting, previous.to)
          and (previous.entry(party).phase == :not_started
            or previous.entry(party).used < allowance)
      }
    }

    entry = period.entry(party)
    if entry.phase == :on_demurrage { return period.from }
    if entry.phase == :in_allowance and entry.used >= allowance { return period.to }
  }

  none
}

pub fn time_over(terms: Terms, used: Counted) -> Counted {
  max(used - terms.allowance * whole_minute, 0)
}

pub fn bill_for(terms: Terms, used: Counted) -> Money {
  claim is_bill_for(result, terms, used)

  // Nobody pays for time inside the allowance, and the owner never pays the charterer.
  claim result >= 0 and if used <= terms.allowance * whole_minute { result == 0 }

  cents = terms.daily_rate.units.mul_div(time_over(terms, used), whole_day, :half_up)
    else panic("the largest bill fits in an Int")
  Money.units(cents)
}

// Fails with a Problem if the log isn't complete and in order.
pub fn for_voyage(voyage: Voyage) -> Statement {
  spec logged = logged_stay(voyage.log, voyage.terms.cranes)
  claim succeeds == (logged is not none)

  // Each party gets the account of its own stance, and a clock that covers the whole stay.
  claim if succeeds and logged is some(stay) {
    is_account_of(result.owner, stay, voyage.terms, voyage.stance(:owner))
      and is_account_of(result.charterer, stay, voyage.terms, voyage.stance(:charterer))
      and has_clocks_for(result, stay)
  }

  claim if succeeds and logged is some(stay) {
    result.owner.bill.units == due_cents(stay, voyage.terms, voyage.stance(:owner))
      and result.charterer.bill.units == due_cents(stay, voyage.terms, voyage.stance(:charterer))
  }

  claim if succeeds and logged is some(stay) {
    is_running_out(result.runs_out(:owner), stay, result.owner.setting)
      and is_running_out(result.runs_out(:charterer), stay, result.charterer.setting)
  }

  claim if succeeds and logged is some(stay) {
    are_priced(
      result.clause_prices,
      stay,
      voyage.terms,
      voyage.stance(:owner),
      voyage.stance(:charterer),
    )
  }

  // Below the clauses, there's a row for each disputed stoppage, and no other.
  claim if succeeds and logged is some(stay) {
    lists_disputed(
      result.stoppage_prices,
      voyage.stance(:owner),
      voyage.stance(:charterer),
      voyage.log.spells.size,
    )
      and every row in result.stoppage_prices {
        is_stoppage_price(row, stay, voyage.terms, voyage.stance(:owner), voyage.stance(:charterer))
      }
  }

  claim if succeeds {
    result.prices().sum(row => row.in_turn.units) == result.gap().units
      and result.gap().units == result.owner.bill.units - result.charterer.bill.units
  }

  // Parties who agree are never told that money is in dispute.
  claim if succeeds and voyage.stance(:owner) == voyage.stance(:charterer) {
    every row in result.prices() { row.alone == 0 and row.in_turn == 0 }
  }

  // Money is never put on a clause or a stoppage that the parties read alike.
  claim if succeeds {
    every row in result.prices() {
      if is_agreed(row.ground, voyage) { row.alone == 0 and row.in_turn == 0 }
    }
  }

  terms = voyage.terms
  timeline = Timeline(voyage.log.stay(terms.cranes))
  (owner, charterer) = (voyage.stance(:owner), voyage.stance(:charterer))
  Statement {
    periods: clocks.run(
      timeline,
      Setting(timeline, owner, terms.allowance),
      Setting(timeline, charterer, terms.allowance),
    ).periods,
    owner: account_under(timeline, terms, owner),
    charterer: account_under(timeline, terms, charterer),
    clause_prices: price_clauses(timeline, terms, owner, charterer),
    stoppage_prices: price_stoppages(timeline, terms, owner, charterer),
  }
}

fn account_under(timeline: Timeline, terms: Terms, stance: Stance) -> Account {
  claim is_account_of(result, timeline.stay, terms, stance)
  claim result.bill.units == due_cents(timeline.stay, terms, stance)

  setting = Setting(timeline, stance, terms.allowance)
  used = setting.total(timeline)
  Account {
    setting,
    notice_good: notice.takes_effect(timeline, stance.reading),
    used,
    bill: bill_for(terms, used),
  }
}

const disputable: [Clause; 4] = [
  :notice,
  :exception(:holidays),
  :exception(:rain),
  :exception(:cranes),
]

// Moves from the owner's reading to the charterer's, a clause at a time. The views of the stoppages
// stay the owner's.
fn price_clauses(
  timeline: Timeline,
  terms: Terms,
  owner: Stance,
  charterer: Stance,
) -> List<Price> {
  claim are_priced(result, timeline.stay, terms, owner, charterer)
  claim result.sum(row => row.in_turn.units)
    == due_cents(timeline.stay, terms, owner)
      - due_cents(timeline.stay, terms, Stance { ..charterer, views: owner.views })

  claimed = account_under(timeline, terms, owner).bill
  var rows = List<Price>(), so_far = owner, just_this = owner, remaining = claimed
  for clause in disputable {
    so_far.reading = conceding(so_far.reading, clause, charterer.reading)
    after = account_under(timeline, terms, so_far).bill

    just_this.reading = conceding(owner.reading, clause, charterer.reading)
    alone = claimed - account_under(timeline, terms, just_this).bill
    rows.push(Price { ground: :clause(clause), alone, in_turn: remaining - after })
    remaining = after
  }

  rows
}

// With all four clauses conceded, moves from the owner's views to the charterer's, a stoppage at a
// time.
fn price_stoppages(
  timeline: Timeline,
  terms: Terms,
  owner: Stance,
  charterer: Stance,
) -> List<Price> {
  proved require owner.views.size == charterer.views.size
  claim lists_disputed(result, owner, charterer, owner.views.size)
  claim every row in result {
    is_stoppage_price(row, timeline.stay, terms, owner, charterer)
  }

  spec after_clauses = due_cents(timeline.stay, terms, Stance { ..charterer, views: owner.views })
  claim result.sum(row => row.in_turn.units)
    == after_clauses - due_cents(timeline.stay, terms, charterer)

  claimed = account_under(timeline, terms, owner).bill
  var rows = List<Price>(), so_far = Stance { ..charterer, views: owner.views }
  var remaining = account_under(timeline, terms, so_far).bill
  for position, conceded in charterer.views {
    invariant so_far == Stance { ..charterer, views: conceded_views(owner, charterer, 0, position) }
    invariant remaining.units == due_cents(timeline.stay, terms, so_far)
    invariant rows.sum(row => row.in_turn.units) == after_clauses - remaining.units
    invariant lists_disputed(rows, owner, charterer, position)
    invariant every row in rows {
      position_of(row) < position and is_stoppage_price(row, timeline.stay, terms, owner, charterer)
    }

    if conceded == owner.views[position] { continue }
    so_far.views[position] = conceded
    after = account_under(timeline, terms, so_far).bill

    var just_this = owner
    just_this.views[position] = conceded
    alone = claimed - account_under(timeline, terms, just_this).bill
    rows.push(Price { ground: :stoppage(position), alone, in_turn: remaining - after })
    remaining = after
  }

  rows
}

// Returns `reading` with the other party's view of one clause.
pub fn conceding(reading: Reading, clause: Clause, other: Reading) -> Reading {
  match clause {
    :allowance | :demurrage => reading
    :notice => Reading { ..reading, notice: other.notice }
    :exception(:holidays) => Reading { ..reading, holidays: other.holidays }
    :exception(:rain) => Reading { ..reading, rain: other.rain }
    :exception(:cranes) => Reading { ..reading, cranes: other.cranes }
  }
}

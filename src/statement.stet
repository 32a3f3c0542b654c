// Turns the two clocks into two bills, and puts a price on each clause that the parties dispute.
import ./clocks { Counted, Period, Setting, are_faithful, tiles, used_by }
import ./contract { Clause, Money, Party, Reading, Terms }
import ./notice
import ./port_time { Minute, minutes_per_day }
import ./ruling { whole_minute }
import ./timeline { Timeline }
import ./voyage { Voyage }

const whole_day = minutes_per_day * whole_minute

// One party's result.
pub data Account { setting: Setting, notice_good: Minute?, used: Counted, bill: Money }

// What the owner's bill would fall by if the charterer's reading of one clause won.
pub data Dispute {
  clause: Clause,
  // With no other clause conceded.
  alone: Money,
  // With the earlier clauses conceded too. Clauses affect each other, so only these add up.
  in_turn: Money,
}

pub data Statement {
  periods: List<Period>,
  owner: Account,
  charterer: Account,
  disputes: List<Dispute>,
}

pub fn Statement.account(self, party: Party) -> read Account {
  if party == :owner { @owner } else { @charterer }
}

// The price of the disagreement. It's negative if the charterer's reading gives the larger bill.
pub fn Statement.gap(self) -> Money { @owner.bill - @charterer.bill }

// When the party's clock reaches the allowance, or none if it never does.
pub fn Statement.runs_out(self, party: Party) -> Minute? {
  allowance = @account(party).setting.allowance * whole_minute
  for period in @periods {
    entry = period.entry(party)
    if entry.phase == :on_demurrage { return period.from }
    if entry.phase == :in_allowance and entry.used >= allowance { return period.to }
  }

  none
}

pub fn time_over(terms: Terms, used: Counted) -> Counted {
  max(used - terms.allowance * whole_minute, 0)
}

// The bill is the daily rate for the time beyond the allowance, to the nearest cent, with half a
// cent rounded up.
spec fn is_price(bill: Money, terms: Terms, used: Int) -> Bool {
  exact = max(used - terms.allowance * whole_minute, 0) * terms.daily_rate.units
  -whole_day < 2 * (bill.units * whole_day - exact) <= whole_day
}

pub fn price(terms: Terms, used: Counted) -> Money {
  claim is_price(result, terms, used)

  // Nobody pays for time inside the allowance, and the owner never pays the charterer.
  claim result >= 0 and if used <= terms.allowance * whole_minute { result == 0 }

  cents = terms.daily_rate.units.mul_div(time_over(terms, used), whole_day, :half_up)
    else panic("the largest bill fits in an Int")
  Money.units(cents)
}

spec fn is_right(account: Account, timeline: Timeline, terms: Terms) -> Bool {
  account.used == used_by(timeline.stay, account.setting, timeline.stay.loading_ended)
    and is_price(account.bill, terms, account.used)
}

// Fails with a Problem if the log isn't complete and in order.
pub fn for_voyage(voyage: Voyage) -> Statement {
  timeline = Timeline(voyage.log.stay(voyage.terms.cranes))
  draw_up(timeline, voyage.terms, voyage.owner, voyage.charterer)
}

fn draw_up(timeline: Timeline, terms: Terms, owner: Reading, charterer: Reading) -> Statement {
  claim result.owner.setting == Setting(timeline, owner, terms.allowance)
  claim result.charterer.setting == Setting(timeline, charterer, terms.allowance)
  claim tiles(result.periods, timeline.stay.beginning(), timeline.stay.loading_ended)
  claim are_faithful(result.periods, timeline.stay, result.owner.setting, result.charterer.setting)
  claim is_right(result.owner, timeline, terms) and is_right(result.charterer, timeline, terms)
  claim result.disputes.sum(dispute => dispute.in_turn.units)
    == result.owner.bill.units - result.charterer.bill.units

  // Parties who agree are never told that money is in dispute.
  claim if owner == charterer {
    every dispute in result.disputes { dispute.alone == 0 and dispute.in_turn == 0 }
  }

  Statement {
    periods: clocks.run(
      timeline,
      Setting(timeline, owner, terms.allowance),
      Setting(timeline, charterer, terms.allowance),
    ).periods,
    owner: account_under(timeline, terms, owner),
    charterer: account_under(timeline, terms, charterer),
    disputes: price_disputes(timeline, terms, owner, charterer),
  }
}

fn account_under(timeline: Timeline, terms: Terms, reading: Reading) -> Account {
  claim result.setting == Setting(timeline, reading, terms.allowance)
  claim is_right(result, timeline, terms)

  setting = Setting(timeline, reading, terms.allowance)
  used = clocks.run(timeline, setting, setting).owner_used
  Account {
    setting,
    notice_good: notice.takes_effect(timeline, reading),
    used,
    bill: price(terms, used),
  }
}

const disputable: [Clause; 4] = [
  :notice,
  :exception(:holidays),
  :exception(:rain),
  :exception(:cranes),
]

// Moves from the owner's reading to the charterer's, a clause at a time.
fn price_disputes(
  timeline: Timeline,
  terms: Terms,
  owner: Reading,
  charterer: Reading,
) -> List<Dispute> {
  claimed = account_under(timeline, terms, owner).bill
  var disputes = List<Dispute>(), reading = owner, remaining = claimed
  for clause in disputable {
    reading = conceding(reading, clause, charterer)
    after = account_under(timeline, terms, reading).bill
    alone = claimed - account_under(timeline, terms, conceding(owner, clause, charterer)).bill
    disputes.push(Dispute { clause, alone, in_turn: remaining - after })
    remaining = after
  }

  disputes
}

// Returns `reading` with the other party's view of one clause.
pub fn conceding(reading: Reading, clause: Clause, other: Reading) -> Reading {
  match clause {
    :allowance | :demurrage => reading
    :notice => Reading { ..reading, notice: other.notice }
    :exception(:holidays) => Reading { ..reading, holidays: other.holidays }
    :exception(:rain) => Reading { ..reading, rain: other.rain }
    :exception(:cranes) => Reading { ..reading, cranes: other.cranes }
  }
}

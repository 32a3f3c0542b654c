// Puts a price on each clause and each disputed stoppage, by billing the stay again with it
// conceded.
import ./billing { account_under }
import ./contract { Clause, Money, Reading, Terms }
import ./ruling { Ground }
import ./stance { Stance }
import ./statement_spec {
  are_priced, conceded_views, due_cents, is_stoppage_price, lists_disputed, position_of,
}
import ./timeline { Timeline }

// What the owner's bill would fall by if the charterer's reading of one clause or stoppage won.
pub data Price {
  ground: Ground,
  // With nothing else conceded.
  alone: Money,
  // With the rows above it conceded too. They affect each other, so only these add up.
  in_turn: Money,
}

const disputable: [Clause; 4] = [
  :notice,
  :exception(:holidays),
  :exception(:rain),
  :exception(:cranes),
]

// Moves from the owner's reading to the charterer's, a clause at a time. The views of the stoppages
// stay the owner's.
pub fn price_clauses(
  timeline: Timeline,
  terms: Terms,
  owner: Stance,
  charterer: Stance,
) -> List<Price> {
  claim are_priced(result, timeline.stay, terms, owner, charterer)
  claim result.sum(row => row.in_turn.units)
    == due_cents(timeline.stay, terms, owner)
      - due_cents(timeline.stay, terms, Stance { ..charterer, views: owner.views })

  claimed = account_under(timeline, terms, owner).bill
  var rows = List<Price>(), so_far = owner, just_this = owner, remaining = claimed
  for clause in disputable {
    so_far.reading = conceding(so_far.reading, clause, charterer.reading)
    after = account_under(timeline, terms, so_far).bill

    just_this.reading = conceding(owner.reading, clause, charterer.reading)
    alone = claimed - account_under(timeline, terms, just_this).bill
    rows.push(Price { ground: :clause(clause), alone, in_turn: remaining - after })
    remaining = after
  }

  rows
}

// With all four clauses conceded, moves from the owner's views to the charterer's, a stoppage at a
// time.
pub fn price_stoppages(
  timeline: Timeline,
  terms: Terms,
  owner: Stance,
  charterer: Stance,
) -> List<Price> {
  proved require owner.views.size == charterer.views.size
  claim lists_disputed(result, owner, charterer, owner.views.size)
  claim every row in result {
    is_stoppage_price(row, timeline.stay, terms, owner, charterer)
  }

  spec after_clauses = due_cents(timeline.stay, terms, Stance { ..charterer, views: owner.views })
  claim result.sum(row => row.in_turn.units)
    == after_clauses - due_cents(timeline.stay, terms, charterer)

  claimed = account_under(timeline, terms, owner).bill
  var rows = List<Price>(), so_far = Stance { ..charterer, views: owner.views }
  var remaining = account_under(timeline, terms, so_far).bill
  for position, conceded in charterer.views {
    invariant so_far == Stance { ..charterer, views: conceded_views(owner, charterer, 0, position) }
    invariant remaining.units == due_cents(timeline.stay, terms, so_far)
    invariant rows.sum(row => row.in_turn.units) == after_clauses - remaining.units
    invariant lists_disputed(rows, owner, charterer, position)
    invariant every row in rows {
      position_of(row) < position and is_stoppage_price(row, timeline.stay, terms, owner, charterer)
    }

    if conceded == owner.views[position] { continue }
    so_far.views[position] = conceded
    after = account_under(timeline, terms, so_far).bill

    var just_this = owner
    just_this.views[position] = conceded
    alone = claimed - account_under(timeline, terms, just_this).bill
    rows.push(Price { ground: :stoppage(position), alone, in_turn: remaining - after })
    remaining = after
  }

  rows
}

// Returns `reading` with the other party's view of one clause.
fn conceding(reading: Reading, clause: Clause, other: Reading) -> Reading {
  match clause {
    :allowance | :demurrage => reading
    :notice => Reading { ..reading, notice: other.notice }
    :exception(:holidays) => Reading { ..reading, holidays: other.holidays }
    :exception(:rain) => Reading { ..reading, rain: other.rain }
    :exception(:cranes) => Reading { ..reading, cranes: other.cranes }
  }
}

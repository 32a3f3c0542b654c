// Which rows of the price are left by `z` and `--short`.
import ./pricing { Price }
import ./statement { Statement }

// The rows that are left when those that are worth nothing are hidden.
pub fn short_prices(statement: Statement) -> List<Price> {
  // They keep their order and figures. Those worth nothing alone go, unless the total needs them.
  spec lacking = statement.gap().units
    - statement.prices().filter(row => row.alone != 0).sum(row => row.in_turn.units)
  claim result
    == statement.prices().filter(row => row.alone != 0 or (row.in_turn != 0 and lacking != 0))

  // Whoever adds up the short table gets its total, as with the whole one.
  claim if statement.prices().sum(row => row.in_turn.units) == statement.gap().units {
    result.sum(row => row.in_turn.units) == statement.gap().units
  }

  rows = statement.prices()
  worth_alone = rows.filter(row => row.alone != 0)
  if worth_alone.sum(row => i128(row.in_turn.units)) == statement.gap().units { return worth_alone }

  // Some are worth nothing alone but something in turn, and the column needs them to add up.
  rows.filter(row => row.alone != 0 or row.in_turn != 0)
}

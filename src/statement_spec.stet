// What a right statement is, in terms for the claims to use. Nothing here may call the code that it
// checks, or one slip would change both.
import ./billing { Account }
import ./clocks { Setting, are_faithful, due_setting, tiles, used_by }
import ./contract { Money, Reading, Terms }
import ./notice
import ./port_log { PortLog, Stay }
import ./port_time { Minute }
import ./pricing { Price }
import ./ruling { Ground, whole_day, whole_minute }
import ./stance { Stance }
import ./statement { Statement }
import ./stoppage { View }
import ./voyage { Voyage }

// The periods cover the stay, and follow each party's clock through every minute of it.
pub spec fn has_clocks_for(statement: Statement, stay: Stay) -> Bool {
  tiles(statement.periods, stay.beginning(), stay.loading_ended)
    and are_faithful(statement.periods, stay, statement.owner.setting, statement.charterer.setting)
}

// Whether the clock has started by this time, and shows the whole allowance.
spec fn has_run_out(stay: Stay, setting: Setting, time: Int) -> Bool {
  setting.start is some(start)
    and time >= start
    and used_by(stay, setting, time) >= setting.allowance * whole_minute
}

pub spec fn lasts_until(stay: Stay, setting: Setting, end: Int) -> Bool {
  every time in stay.beginning()..end { not has_run_out(stay, setting, time) }
}

// `moment` is the first time at which the allowance has run out, which may be as loading ends.
pub spec fn is_running_out(moment: Minute?, stay: Stay, setting: Setting) -> Bool {
  time = moment else return lasts_until(stay, setting, stay.loading_ended + 1)
  stay.beginning() <= time <= stay.loading_ended
    and lasts_until(stay, setting, time)
    and has_run_out(stay, setting, time)
}

// The bill is the daily rate for the time beyond the allowance, to the nearest cent, with half a
// cent rounded up.
pub spec fn is_bill_for(bill: Money, terms: Terms, used: Int) -> Bool {
  exact = max(used - terms.allowance * whole_minute, 0) * terms.daily_rate.units
  -whole_day < 2 * (bill.units * whole_day - exact) <= whole_day
}

// The account is what this stance makes of the stay.
pub spec fn is_account_of(account: Account, stay: Stay, terms: Terms, stance: Stance) -> Bool {
  account.setting == due_setting(stay, stance, terms.allowance)
    and account.notice_good == notice.due_notice(stay, stance.reading)
    and account.used == used_by(stay, account.setting, stay.loading_ended)
    and is_bill_for(account.bill, terms, account.used)
}

// What the stay would cost under any one stance, in cents.
pub spec fn due_cents(stay: Stay, terms: Terms, stance: Stance) -> Int {
  used = used_by(stay, due_setting(stay, stance, terms.allowance), stay.loading_ended)
  over = max(used - terms.allowance * whole_minute, 0)
  (over * terms.daily_rate.units + whole_day / 2) / whole_day
}

// The four clauses are listed in order, each with what the owner would lose by conceding it.
pub spec fn are_priced(
  rows: [Price],
  stay: Stay,
  terms: Terms,
  owner: Stance,
  charterer: Stance,
) -> Bool {
  alone = [
    Reading { ..owner.reading, notice: charterer.reading.notice },
    Reading { ..owner.reading, holidays: charterer.reading.holidays },
    Reading { ..owner.reading, rain: charterer.reading.rain },
    Reading { ..owner.reading, cranes: charterer.reading.cranes },
  ]
  in_turn = [
    owner.reading,
    Reading { ..owner.reading, notice: charterer.reading.notice },
    Reading { ..charterer.reading, rain: owner.reading.rain, cranes: owner.reading.cranes },
    Reading { ..charterer.reading, cranes: owner.reading.cranes },
    charterer.reading,
  ]

  rows.map(row => row.ground) == [
    :clause(:notice),
    :clause(:exception(:holidays)),
    :clause(:exception(:rain)),
    :clause(:exception(:cranes)),
  ]
    and every i in 0..alone.size {
      rows[i].alone.units
          == due_cents(stay, terms, owner)
            - due_cents(stay, terms, Stance { ..owner, reading: alone[i] })
        and rows[i].in_turn.units
          == due_cents(stay, terms, Stance { ..owner, reading: in_turn[i] })
            - due_cents(stay, terms, Stance { ..owner, reading: in_turn[i + 1] })
    }
}

// The owner's views, with the charterer's in their place from position `from` up to `to`.
pub spec fn conceded_views(owner: Stance, charterer: Stance, from: Int, to: Int) -> List<View?> {
  require 0 <= from <= to <= owner.views.size and owner.views.size == charterer.views.size

  owner.views[..from] + charterer.views[from..to] + owner.views[to..]
}

// The row is for a stoppage whose views differ, with what the owner would lose by conceding it:
// under the owner's own reading and other views, and after all four clauses and the stoppages above
// it.
pub spec fn is_stoppage_price(
  row: Price,
  stay: Stay,
  terms: Terms,
  owner: Stance,
  charterer: Stance,
) -> Bool {
  :stoppage(at) = row.ground else return false
  if at >= owner.views.size or owner.views.size != charterer.views.size { return false }
  just_this = Stance { ..owner, views: conceded_views(owner, charterer, at, at + 1) }
  before = Stance { ..charterer, views: conceded_views(owner, charterer, 0, at) }
  after = Stance { ..charterer, views: conceded_views(owner, charterer, 0, at + 1) }
  owner.views[at] != charterer.views[at]
    and row.alone.units == due_cents(stay, terms, owner) - due_cents(stay, terms, just_this)
    and row.in_turn.units == due_cents(stay, terms, before) - due_cents(stay, terms, after)
}

pub spec fn position_of(row: Price) -> Int {
  if row.ground is :stoppage(position) { Int(position) } else { -1 }
}

// Each of the first `count` spells whose views differ has one row, in the log's order.
pub spec fn lists_disputed(rows: [Price], owner: Stance, charterer: Stance, count: Int) -> Bool {
  count <= owner.views.size
    and count <= charterer.views.size
    and (every i in 1..rows.size { position_of(rows[i - 1]) < position_of(rows[i]) })
    and every at in 0..count {
      if owner.views[at] != charterer.views[at] {
        any row in rows { position_of(row) == at }
      }
    }
}

spec fn has_disputed_stoppage(log: PortLog, position: Int) -> Bool {
  0 <= position < log.spells.size
    and log.spells[position].cause is :stoppage(stoppage)
    and stoppage.owner != stoppage.charterer
}

pub spec fn is_agreed(ground: Ground, voyage: Voyage) -> Bool {
  Voyage { owner, charterer, log, .. } = voyage
  match ground {
    :clause(:allowance) | :clause(:demurrage) => true
    :clause(:notice) => owner.notice == charterer.notice
    :clause(:exception(:holidays)) => owner.holidays == charterer.holidays
    :clause(:exception(:rain)) => owner.rain == charterer.rain
    :clause(:exception(:cranes)) => owner.cranes == charterer.cranes
    :stoppage(position) => not has_disputed_stoppage(log, position)
  }
}

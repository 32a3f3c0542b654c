// Turns the time on a clock into a bill.
import ./clocks { Counted, Setting }
import ./contract { Money, Terms }
import ./notice
import ./port_time { Minute }
import ./ruling { whole_day, whole_minute }
import ./stance { Stance }
import ./statement_spec { due_cents, is_account_of, is_bill_for }
import ./timeline { Timeline }

// One party's result.
pub data Account { setting: Setting, notice_good: Minute?, used: Counted, bill: Money }

pub fn account_under(timeline: Timeline, terms: Terms, stance: Stance) -> Account {
  claim is_account_of(result, timeline.stay, terms, stance)
  claim result.bill.units == due_cents(timeline.stay, terms, stance)

  setting = Setting(timeline, stance, terms.allowance)
  used = setting.total(timeline)
  Account {
    setting,
    notice_good: notice.takes_effect(timeline, stance.reading),
    used,
    bill: bill_for(terms, used),
  }
}

pub fn time_over(terms: Terms, used: Counted) -> Counted {
  max(used - terms.allowance * whole_minute, 0)
}

pub fn bill_for(terms: Terms, used: Counted) -> Money {
  claim is_bill_for(result, terms, used)

  // Nobody pays for time inside the allowance, and the owner never pays the charterer.
  claim result >= 0 and if used <= terms.allowance * whole_minute { result == 0 }

  cents = terms.daily_rate.units.mul_div(time_over(terms, used), whole_day, :half_up)
    else panic("the largest bill fits in an Int")
  Money.units(cents)
}

// What a change to one stoppage does to a voyage's figures. Each rule compares two voyages.
import ./clocks { Setting, due_setting, used_by }
import ./contract { Terms }
import ./notice { only_holidays_move_the_start }
import ./port_log { PortLog, Spell, Stay, logged_stay }
import ./port_time { Minute }
import ./ruling { Phase, due_share, least_share, stoppage_share }
import ./stance { Stance }
import ./statement { for_voyage }
import ./statement_spec { conceded_views, due_cents }
import ./stoppage { Stoppage, View }
import ./timeline { differ_only_in_stoppages, logged_facts, logged_stoppages, same_other_facts }
import ./voyage { Voyage }

// The voyages are the same, apart from their spells.
spec fn share_the_rest(voyage: Voyage, other: Voyage) -> Bool {
  other == Voyage { ..voyage, log: PortLog { ..voyage.log, spells: other.log.spells } }
}

// `edited` is `spells` with the owner given the charterer's view of the stoppage at `position`.
spec fn concedes(spells: [Spell], edited: [Spell], position: Size) -> Bool {
  position < spells.size
    and edited.size == spells.size
    and (every i in 0..spells.size { i == position or edited[i] == spells[i] })
    and spells[position].cause is :stoppage(stoppage)
    and edited[position] == Spell {
      ..spells[position],
      cause: :stoppage(Stoppage { ..stoppage, owner: stoppage.charterer }),
    }
}

// An owner who concedes one stoppage loses just what its row gave as "This alone".
pub proof fn conceding_costs_the_price_alone(voyage: Voyage, edited: Voyage, position: Size) {
  require share_the_rest(voyage, edited)
    and concedes(voyage.log.spells, edited.log.spells, position)
  claim if for_voyage(voyage) returns before and for_voyage(edited) returns after {
    every row in before.prices() {
      if row.ground == :stoppage(position) {
        row.alone.units == before.owner.bill.units - after.owner.bill.units
      }
    }
  }

  if logged_stay(voyage.log, voyage.terms.cranes) is some(stay)
      and logged_stay(edited.log, edited.terms.cranes) is some(other) {
    stance = edited.stance(:owner)
    prove stance.views
      == conceded_views(voyage.stance(:owner), voyage.stance(:charterer), position, position + 1)
    views_leave_the_facts(stay.spells, other.spells, position)
    same_figures(stay, stance, other, stance, voyage.terms)
  }
}

proof fn views_leave_the_facts(spells: List<Spell>, edited: List<Spell>, position: Size) {
  require concedes(spells, edited, position)
  claim differ_only_in_stoppages(spells, edited)
  claim every minute: Minute {
    logged_stoppages(spells, spells.size, minute) == logged_stoppages(edited, edited.size, minute)
  }
}

// `longer` is `items` with one more at `position`.
spec fn has_one_more<T: Exact>(items: [T], longer: [T], position: Size) -> Bool {
  position <= items.size
    and longer.size == items.size + 1
    and (every i in 0..position { longer[i] == items[i] })
    and (every i in position..items.size { longer[i + 1] == items[i] })
}

// Under any reading, and any views of the other stoppages, one that counts at 100% changes neither
// the clock at any time nor the bill. Every price is the difference between two such bills.
pub proof fn full_count_changes_nothing(
  stay: Stay,
  stance: Stance,
  other: Stay,
  other_stance: Stance,
  position: Size,
  terms: Terms,
) {
  require other == Stay { ..stay, spells: other.spells } and other_stance.reading == stance.reading
  require stance.views.size == stay.spells.size
  require has_one_more(stay.spells, other.spells, position)
    and has_one_more(stance.views, other_stance.views, position)
  require other.spells[position].cause is :stoppage(_)
  require other_stance.views[position] is some(view) and view.counts == 100
  claim are_counted_alike(stay, stance, other, other_stance, terms)

  (views, more_views) = (stance.views, other_stance.views)
  prove every minute: Minute {
    every phase: Phase {
      stopped_share(stay, views, minute, phase) == stopped_share(other, more_views, minute, phase)
    }
  } by {
    full_count_adds_nothing(stay, views, other, more_views, position, minute, phase)
  }

  same_figures(stay, stance, other, other_stance, terms)
}

proof fn full_count_adds_nothing(
  stay: Stay,
  views: List<View?>,
  other: Stay,
  more_views: List<View?>,
  position: Size,
  minute: Minute,
  phase: Phase,
) {
  require views.size == stay.spells.size
  require has_one_more(stay.spells, other.spells, position)
    and has_one_more(views, more_views, position)
  require more_views[position] is some(view) and view.counts == 100
  claim stopped_share(stay, views, minute, phase) == stopped_share(other, more_views, minute, phase)

  before = logged_stoppages(stay.spells, stay.spells.size, minute)
  after = logged_stoppages(other.spells, other.spells.size, minute)
  prove every at in before {
    moved = if at < position { Int(at) } else { at + 1 }
    after.has(moved)
      and stoppage_share(more_views, moved, phase) == stoppage_share(views, at, phase)
  }

  prove every at in after {
    moved = if at <= position { Int(at) } else { at - 1 }
    at == position
      or (before.has(moved)
        and stoppage_share(more_views, at, phase) == stoppage_share(views, moved, phase))
  }
}

// What would count of a minute if the stoppages were the only exceptions.
spec fn stopped_share(stay: Stay, views: List<View?>, minute: Minute, phase: Phase) -> Int {
  least_share(views, logged_stoppages(stay.spells, stay.spells.size, minute), phase)
}

spec fn stops_alike(stay: Stay, views: List<View?>, other: Stay, other_views: List<View?>) -> Bool {
  every minute: Minute {
    every phase: Phase {
      stopped_share(stay, views, minute, phase) == stopped_share(other, other_views, minute, phase)
    }
  }
}

// The two clocks start together, always show the same, and give the same bill.
spec fn are_counted_alike(
  stay: Stay,
  stance: Stance,
  other: Stay,
  other_stance: Stance,
  terms: Terms,
) -> Bool {
  setting = due_setting(stay, stance, terms.allowance)
  other_setting = due_setting(other, other_stance, terms.allowance)
  setting.start == other_setting.start
    and (every time: Int {
      used_by(stay, setting, time) == used_by(other, other_setting, time)
    })
    and due_cents(stay, terms, stance) == due_cents(other, terms, other_stance)
}

proof fn same_figures(stay: Stay, stance: Stance, other: Stay, other_stance: Stance, terms: Terms) {
  require other == Stay { ..stay, spells: other.spells } and other_stance.reading == stance.reading
  require differ_only_in_stoppages(stay.spells, other.spells)
  require stops_alike(stay, stance.views, other, other_stance.views)
  claim are_counted_alike(stay, stance, other, other_stance, terms)

  only_holidays_move_the_start(stay, other, stance.reading)
  setting = due_setting(stay, stance, terms.allowance)
  other_setting = due_setting(other, other_stance, terms.allowance)
  prove every minute: Minute {
    every phase: Phase {
      due_share(stance, logged_facts(stay, minute), phase)
        == due_share(other_stance, logged_facts(other, minute), phase)
    }
  } by {
    same_other_facts(stay, other, minute)
  }

  prove every time: Int {
    used_by(stay, setting, time) == used_by(other, other_setting, time)
  } by {
    same_clock(stay, setting, other, other_setting, time)
  }
}

proof fn same_clock(stay: Stay, setting: Setting, other: Stay, other_setting: Setting, time: Int) {
  require stay.beginning() == other.beginning() and stay.loading_ended == other.loading_ended
  require setting.start == other_setting.start and setting.allowance == other_setting.allowance
  require every minute: Minute {
    every phase: Phase {
      due_share(setting.stance, logged_facts(stay, minute), phase)
        == due_share(other_setting.stance, logged_facts(other, minute), phase)
    }
  }

  claim used_by(stay, setting, time) == used_by(other, other_setting, time)

  if stay.beginning() < time <= stay.loading_ended {
    same_clock(stay, setting, other, other_setting, time - 1)
  }
}

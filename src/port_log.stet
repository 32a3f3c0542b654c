// The port's event log: what happened, which both parties accept, and their views of each stoppage.
import ./contract { Party }
import ./port_time { Minute, Time }
import ./stoppage { Stoppage, View }

// A count of the ship's cranes, or the number of one of them.
pub type Crane = Int where 1 <= it <= max_cranes
pub const max_cranes = 10

// The events that happen once in every stay.
pub table Milestone | title: Str {
  notice            | "Notice given"
  berthed           | "Ship berthed"
  loading_began     | "Loading began"
  loading_ended     | "Loading ended"
}

// `worked` is loading that went on during a holiday or a weekend.
pub type Cause = rain | holiday | worked | breakdown(Crane) | stoppage(Stoppage)

pub fn Cause.title(self) -> Text {
  match self {
    :rain => "Rain"
    :holiday => "Holiday"
    :worked => "Day off worked"
    :breakdown(crane) => "Crane {crane} broken"
    :stoppage(stoppage) => stoppage.name
  }
}

// An event that lasts from `from` up to, but not including, `to`. Spells may overlap.
pub data Spell { cause: Cause, from: Time, to: Time, remark: Text = "" }
  where from.minute < to.minute, "must end after it begins"

// The log as far as it has been entered.
pub data PortLog {
  notice: Time? = none,
  berthed: Time? = none,
  loading_began: Time? = none,
  loading_ended: Time? = none,
  spells: List<Spell> = [],
}

pub fn PortLog.time_of(self, milestone: Milestone) -> Time? {
  match milestone {
    :notice => @notice
    :berthed => @berthed
    :loading_began => @loading_began
    :loading_ended => @loading_ended
  }
}

pub fn PortLog.set_time(edit self, milestone: Milestone, time: Time?) {
  match milestone {
    :notice => @notice = time
    :berthed => @berthed = time
    :loading_began => @loading_began = time
    :loading_ended => @loading_ended = time
  }
}

// Adds the spell in order of time, and returns its position.
pub fn PortLog.add(edit self, take spell: Spell) -> Size {
  at = @spells.find_where(other => other.from.minute > spell.from.minute) else @spells.size
  @spells.insert(at, spell)
  at
}

// Returns the new spell's position. One that keeps the old one's start keeps its place, among
// others that start then too.
pub fn PortLog.replace(edit self, position: Size, take spell: Spell) -> Size {
  if @spells[position].from == spell.from {
    @spells[position] = spell
    return position
  }

  _ = @spells.remove(position)
  @add(spell)
}

pub fn PortLog.stoppage(self, position: Size) -> read Stoppage {
  :stoppage(stoppage) = @spells[position].cause else panic("that spell is a stoppage")
  stoppage
}

// A view for each position in the log, which is none for a spell that isn't a stoppage.
pub fn PortLog.views(self, party: Party) -> List<View?> {
  claim result.size == @spells.size
  claim every position, spell in @spells {
    result[position] == match (spell.cause, party) {
      (:stoppage(stoppage), :owner) => some(stoppage.owner)
      (:stoppage(stoppage), :charterer) => some(stoppage.charterer)
      else => none
    }
  }

  @spells.map(spell => if spell.cause is :stoppage(stoppage) {
    some(stoppage.view(party))
  } else {
    none
  })
}

// Why the clocks can't run on a log yet.
pub type Problem =
  | missing(Milestone)
  | out_of_order(first: Milestone, second: Milestone)
  | no_such_crane(Crane)

pub fn Problem.message(self) -> Text {
  match self {
    :missing(milestone) => "The log needs a time for “{milestone.title}”."
    :out_of_order(first, second) => "“{second.title}” can't be before “{first.title}”."
    :no_such_crane(crane) => "The log has crane {crane}, but the terms give the ship fewer cranes."
  }
}

// A log that is complete and in order.
pub data Stay {
  cranes: Crane,
  notice: Minute,
  berthed: Minute,
  loading_began: Minute,
  loading_ended: Minute,
  spells: List<Spell>,
} where berthed <= loading_began <= loading_ended and notice <= loading_ended

// A ship may berth, and even begin loading, before it gives notice.
pub fn Stay.beginning(self) -> Minute {
  claim result <= @notice and result <= @berthed and (result == @notice or result == @berthed)

  min(@notice, @berthed)
}

// The stay that a log describes, or none if the clocks can't run on it.
pub spec fn logged_stay(log: PortLog, cranes: Crane) -> Stay? {
  notice = (try log.notice).minute
  berthed = (try log.berthed).minute
  loading_began = (try log.loading_began).minute
  loading_ended = (try log.loading_ended).minute
  is_in_order = berthed <= loading_began <= loading_ended and notice <= loading_ended
  has_every_crane = every spell in log.spells {
    if spell.cause is :breakdown(crane) { crane <= cranes }
  }

  if not (is_in_order and has_every_crane) { return none }
  Stay { cranes, notice, berthed, loading_began, loading_ended, spells: log.spells }
}

pub fn PortLog.stay(self, cranes: Crane) -> Stay {
  // A log is refused only if it's incomplete or impossible.
  claim if succeeds {
    logged_stay(self, cranes) == result
  } else {
    logged_stay(self, cranes) is none
  }

  // The stay has all that the log says, and nothing else.
  claim if succeeds {
    result.spells == @spells
      and result.cranes == cranes
      and @notice?.minute == result.notice
      and @berthed?.minute == result.berthed
      and @loading_began?.minute == result.loading_began
      and @loading_ended?.minute == result.loading_ended
  }

  notice = @required(:notice)
  berthed = @required(:berthed)
  loading_began = @required(:loading_began)
  loading_ended = @required(:loading_ended)
  if loading_began < berthed { fail Problem.out_of_order(:berthed, :loading_began) }
  if loading_ended < loading_began { fail Problem.out_of_order(:loading_began, :loading_ended) }
  if loading_ended < notice { fail Problem.out_of_order(:notice, :loading_ended) }

  for spell in @spells {
    if spell.cause is :breakdown(crane) and crane > cranes { fail Problem.no_such_crane(crane) }
  }

  Stay { cranes, notice, berthed, loading_began, loading_ended, spells: @spells }
}

fn PortLog.required(self, milestone: Milestone) -> Minute {
  time = @time_of(milestone) else fail Problem.missing(milestone)
  time.minute
}

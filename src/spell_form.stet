// The lines of a spell's form, and how a spell is written on them and read back.
import unicode
import ./contract { Party }
import ./fields { Refusal, parse_crane, parse_percent, parse_yes_or_no, read_time, yes_or_no }
import ./port_log { Cause, Crane, Spell }
import ./port_time { Time }
import ./stoppage { Name, Stoppage, View }

// A cause, without the details that its form asks for.
pub table SpellKind | title: Str {
  rain              | "Rain"
  holiday           | "Holiday"
  worked            | "Day off worked"
  breakdown         | "Broken crane"
  stoppage          | "Stoppage"
}

pub type Line = crane | name | from | to | clause | remark | counts(Party) | still_applies(Party)

// Nothing else depends on the order of the lines.
pub fn SpellKind.lines(self) -> List<Line> {
  match self {
    :rain | :holiday | :worked => [:from, :to, :remark]
    :breakdown => [:crane, :from, :to, :remark]
    :stoppage => [
      :name,
      :from,
      :to,
      :clause,
      :remark,
      :counts(:owner),
      :still_applies(:owner),
      :counts(:charterer),
      :still_applies(:charterer),
    ]
  }
}

pub fn Line.label(self) -> Text {
  match self {
    :crane => "Crane"
    :name => "Name"
    :from => "From"
    :to => "To"
    :clause => "Clause"
    :remark => "Remark"
    :counts(party) => "{party.title} counts"
    :still_applies(_) => "  Still applies on demurrage"
  }
}

pub fn Line.placeholder(self) -> Str {
  match self {
    :crane => "its number"
    :name => "such as Shifting or Strike"
    :to => "a time alone is on the same day as From"
    :clause => "optional, such as cl. 12"
    :remark => "optional"
    :still_applies(_) => "yes or no"
    :from | :counts(_) => ""
  }
}

// A spell as text. The defaults are what the form for a new one opens with.
pub data Draft {
  kind: SpellKind,
  crane: Text = "",
  name: Text = "",
  from: Text = "",
  to: Text = "",
  clause: Text = "",
  remark: Text = "",
  owner: ViewDraft = ViewDraft {},
  charterer: ViewDraft = ViewDraft {},
}

pub data ViewDraft { counts: Text = "0%", still_applies: Text = "no" }

pub fn Draft.text(self, line: Line) -> edit Text {
  match line {
    :crane => @crane
    :name => @name
    :from => @from
    :to => @to
    :clause => @clause
    :remark => @remark
    :counts(:owner) => @owner.counts
    :still_applies(:owner) => @owner.still_applies
    :counts(:charterer) => @charterer.counts
    :still_applies(:charterer) => @charterer.still_applies
  }
}

pub fn Draft.of(spell: Spell) -> Draft {
  draft = match spell.cause {
    :rain => Draft { kind: :rain }
    :holiday => Draft { kind: :holiday }
    :worked => Draft { kind: :worked }
    :breakdown(crane) => Draft { kind: :breakdown, crane: "{crane}" }
    :stoppage(stoppage) => Draft {
      kind: :stoppage,
      name: stoppage.name,
      clause: stoppage.clause,
      owner: ViewDraft.of(stoppage.owner),
      charterer: ViewDraft.of(stoppage.charterer),
    }
  }

  Draft { ..draft, from: "{spell.from}", to: "{spell.to}", remark: spell.remark }
}

fn ViewDraft.of(view: View) -> ViewDraft {
  ViewDraft { counts: "{view.counts}%", still_applies: yes_or_no(view.still_applies) }
}

// Fails with a Refusal. A From without its whole date is taken to be near `nearby`.
pub fn Draft.spell(self, nearby: Time?, cranes: Crane) -> Spell {
  cause: Cause = match @kind {
    :rain => :rain
    :holiday => :holiday
    :worked => :worked
    :breakdown => :breakdown(@broken_crane(cranes))
    :stoppage => :stoppage(@stoppage())
  }

  from = read_time(Line.from.label(), @from, nearby)
  to = read_time(Line.to.label(), @to, from)
  if to.minute <= from.minute {
    fail Refusal {
      message: "To has to be after From, but was read as {to}. If it's on a later day, type its whole date.",
    }
  }

  Spell { cause, from, to, remark: unicode.trim(@remark) }
}

fn Draft.broken_crane(self, cranes: Crane) -> Crane {
  crane = parse_crane(@crane)
  if crane > cranes {
    fail Refusal { message: "The terms give the ship only {cranes.with_noun("crane", "cranes")}." }
  }

  crane
}

fn Draft.stoppage(self) -> Stoppage {
  Stoppage {
    name: Name.of(unicode.trim(@name)) else fail Refusal { message: "Name can't be blank." },
    clause: unicode.trim(@clause),
    owner: @owner.view(:owner),
    charterer: @charterer.view(:charterer),
  }
}

fn ViewDraft.view(self, party: Party) -> View {
  View {
    counts: parse_percent(unicode.trim(@counts)) else fail Refusal {
      message: "{party.title}'s share needs a whole percentage from 0 to 100.",
    },
    still_applies: parse_yes_or_no(unicode.trim(@still_applies)) else fail Refusal {
      message: "{party.title}'s “still applies on demurrage” needs yes or no.",
    },
  }
}

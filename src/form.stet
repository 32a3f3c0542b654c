// A few lines of text that the analyst fills in to change a voyage.
import unicode
import ./change { Change }
import ./contract { Party }
import ./fields {
  Field, Point, Refusal, Term, parse_crane, parse_percent, parse_yes_or_no, yes_or_no,
}
import ./port_log { Cause, Milestone, PortLog, Spell }
import ./port_time { Time, date_of, minutes_per_day, parse_time, start_of_day }
import ./stoppage { Name, Stoppage, View }
import ./voyage { Voyage }

pub type Target =
  | term(Term)
  | point(Party, Point)
  | milestone(Milestone)
  // `replaces` is the spell's position in the log, or none for a new one.
  | spell(Cause, replaces: Size?)
  | stoppage(replaces: Size?)

pub data Input { label: Text, text: Text, placeholder: Text = "" }

pub data Form {
  title: Text,
  target: Target,
  inputs: List<Input>,
  hint: Text = "",
  // A time that is typed without its whole date is taken to be near this one.
  nearby: Time? = none,
  // Why the form was last refused.
  refusal: Text = "",
}

const share_hint = "0% stops the clock, 50% halves it, and 100% excuses nothing."

pub fn for_term(voyage: Voyage, term: Term) -> Form {
  Form {
    title: Field.agreed(term).title().trim(),
    target: :term(term),
    inputs: [Input { label: "Both", text: term.value(voyage.terms) }],
    hint: match term {
      :allowance => "A length, such as 72h or 2d 4h 30m."
      :citation(_) => "Where it is in the contract, such as cl. 6(b)."
      else => ""
    },
  }
}

pub fn for_point(voyage: Voyage, party: Party, point: Point) -> Form {
  Form {
    title: Field.read(point).title().trim(),
    target: :point(party, point),
    inputs: [Input { label: party.title, text: point.value(voyage.reading(party)) }],
    hint: match point {
      :office_hours => "Such as 08:00-17:00, on working days. Empty means any time."
      :counts(_) => share_hint
      else => "A length, such as 6h or 90m."
    },
  }
}

pub fn for_milestone(log: PortLog, milestone: Milestone, nearby: Time?) -> Form {
  text = if log.time_of(milestone) is some(time) { "{time}" } else { "" }
  Form {
    title: milestone.title,
    target: :milestone(milestone),
    inputs: [Input { label: "At", text }],
    hint: time_hint(nearby),
    nearby,
  }
}

pub fn for_new_spell(cause: Cause, nearby: Time?) -> Form {
  var inputs = spell_inputs()
  if cause is :breakdown(_) {
    inputs.insert(0, Input { label: "Crane", text: "", placeholder: "its number" })
  }

  Form {
    title: if cause is :breakdown(_) { "Broken crane" } else { cause.title() },
    target: :spell(cause, none),
    inputs,
    hint: time_hint(nearby),
    nearby,
  }
}

fn spell_inputs() -> List<Input> {
  [
    Input { label: "From", text: "" },
    Input { label: "To", text: "", placeholder: "a time alone is on the same day as From" },
    Input { label: "Remark", text: "", placeholder: "optional" },
  ]
}

pub fn for_new_stoppage(nearby: Time?) -> Form {
  var inputs = spell_inputs()
  inputs.insert(0, Input { label: "Name", text: "", placeholder: "such as Shifting or Strike" })
  inputs.insert(3, Input { label: "Clause", text: "", placeholder: "optional, such as cl. 12" })
  for party in Party.all {
    inputs.push(Input { label: "{party.title} counts", text: "0%" })
    inputs.push(Input {
      label: "  Still applies on demurrage",
      text: "no",
      placeholder: "yes or no",
    })
  }

  Form {
    title: "Stoppage",
    target: :stoppage(none),
    inputs,
    hint: "{time_hint(nearby)}\n{share_hint}",
    nearby,
  }
}

fn for_stoppage(spell: Spell, stoppage: Stoppage, position: Size) -> Form {
  var form = Form { ..for_new_stoppage(spell.from), target: :stoppage(position) }
  var texts: List<Text> = [
    stoppage.name,
    "{spell.from}",
    "{spell.to}",
    stoppage.clause,
    spell.remark,
  ]
  for view in [stoppage.owner, stoppage.charterer] {
    texts.append(["{view.counts}%", yes_or_no(view.still_applies)])
  }

  for i, text in texts { form.inputs[i].text = text }
  form
}

pub fn for_spell(log: PortLog, position: Size) -> Form {
  spell = log.spells[position]
  if spell.cause is :stoppage(stoppage) { return for_stoppage(spell, stoppage, position) }
  var form = Form {
    ..for_new_spell(spell.cause, spell.from),
    target: :spell(spell.cause, position),
  }

  var texts: List<Text> = ["{spell.from}", "{spell.to}", spell.remark]
  if spell.cause is :breakdown(crane) { texts.insert(0, "{crane}") }
  for i, text in texts { form.inputs[i].text = text }
  form
}

fn time_hint(nearby: Time?) -> Text {
  time = nearby else return "Type a date and time, such as 2027-03-04 08:30."
  date = date_of(time.minute)
  "{date} 08:30, {date.day} 08:30 and 08:30 all mean the same."
}

// Makes the change, or fails with a Refusal and changes nothing. Returns the position of the spell
// that it logged, if any.
pub fn Form.apply(self, edit voyage: Voyage) -> Size? {
  claim if fails { voyage == old voyage }

  // A milestone's whole date is always logged as typed. Without one, it never gets an earlier date
  // than the entry that it's read from.
  claim if @target is :milestone(milestone) and @inputs.first() is some(input) {
    if Time.read(input.text) is some(whole) {
      succeeds and voyage.log.time_of(milestone) == whole
    } else if succeeds and @nearby is some(entry) {
      voyage.log.time_of(milestone) is some(logged)
        and logged.minute / minutes_per_day >= entry.minute / minutes_per_day
    }
  }

  match @target {
    :term(term) => term.set(edit voyage.terms, @inputs[0].text)
    :point(party, point) => point.set(edit voyage.reading(party), @inputs[0].text)
    :milestone(milestone) => voyage.log.set_time(milestone, @inputs[0].milestone_time(@nearby))
    :spell(cause, replaces) => {
      spell = @spell(cause, voyage.terms.cranes)
      return log_spell(edit voyage.log, spell, replaces)
    }
    :stoppage(replaces) => return log_spell(edit voyage.log, @stoppage(), replaces)
  }

  none
}

// What `apply` did, given the log before and after it, and the position that it returned.
pub fn Form.change(self, before: PortLog, after: PortLog, logged: Size?) -> Change {
  match @target {
    :term(term) => Change { verb: :changed, subject: :term(term) }
    :point(party, point) => Change { verb: :changed, subject: :point(party, point) }
    :milestone(milestone) => Change {
      verb: if before.time_of(milestone) is none { :added } else { :changed },
      subject: :milestone(milestone),
    }
    :spell(_, some(position)) | :stoppage(some(position)) => Change {
      verb: :changed,
      subject: :spell(before.spells[position]),
    }
    :spell(_, none) | :stoppage(none) => Change {
      verb: :added,
      subject: :spell(after.spells[logged else panic("a spell's form logs one")]),
    }
  }
}

// Returns the spell's position.
fn log_spell(edit log: PortLog, take spell: Spell, replaces: Size?) -> Size {
  if replaces is some(position) {
    // A spell that keeps its start keeps its place, among others that start then too.
    if log.spells[position].from == spell.from {
      log.spells[position] = spell
      return position
    }

    _ = log.spells.remove(position)
  }

  log.add(spell)
}

fn Form.spell(self, kind: Cause, cranes: Int) -> Spell {
  var cause = kind
  if kind is :breakdown(_) {
    crane = parse_crane(@inputs[0].text)
    if crane > cranes {
      fail Refusal {
        message: "The terms give the ship only {cranes.with_noun("crane", "cranes")}.",
      }
    }

    cause = :breakdown(crane)
  }

  [start, finish, remark] = @inputs.last_items(3) else panic("a spell's form ends with these")
  @timed_spell(cause, start, finish, remark)
}

fn Form.stoppage(self) -> Spell {
  [
    name,
    start,
    finish,
    clause,
    remark,
    owner_counts,
    owner_applies,
    charterer_counts,
    charterer_applies,
  ] = @inputs else panic("a stoppage's form has these")
  stoppage = Stoppage {
    name: Name.of(unicode.trim(name.text)) else fail Refusal { message: "Name can't be blank." },
    clause: unicode.trim(clause.text),
    owner: read_view(:owner, owner_counts, owner_applies),
    charterer: read_view(:charterer, charterer_counts, charterer_applies),
  }

  @timed_spell(:stoppage(stoppage), start, finish, remark)
}

fn read_view(party: Party, counts: Input, still_applies: Input) -> View {
  View {
    counts: parse_percent(unicode.trim(counts.text)) else fail Refusal {
      message: "{party.title}'s share needs a whole percentage from 0 to 100.",
    },
    still_applies: parse_yes_or_no(unicode.trim(still_applies.text)) else fail Refusal {
      message: "{party.title}'s “still applies on demurrage” needs yes or no.",
    },
  }
}

fn Form.timed_spell(self, take cause: Cause, start: Input, finish: Input, remark: Input) -> Spell {
  from = start.time(@nearby)
  to = finish.time(from)
  if to.minute <= from.minute {
    fail Refusal {
      message: "To has to be after From, but was read as {to}. If it's on a later day, type its whole date.",
    }
  }

  Spell { cause, from, to, remark: unicode.trim(remark.text) }
}

fn Input.time(self, nearby: Time?) -> Time {
  parse_time(@text, nearby) else fail Refusal {
    message: "{@label} needs a time such as 2027-03-04 08:30, from 1970 to 2199.",
  }
}

// A day alone that reads as an earlier date may well mean next month's, as after a long wait at
// anchor. What was typed can't settle that, so only a whole date may go backward.
fn Input.milestone_time(self, nearby: Time?) -> Time {
  time = @time(nearby)
  has_whole_date = Time.read(@text) is not none
  if not has_whole_date and nearby is some(entry) and time.minute < start_of_day(entry.minute) {
    fail Refusal {
      message: "That was read as {time}. Type its whole date, since a day alone can't go back from {date_of(entry.minute)}.",
    }
  }

  time
}

// A few lines of text that the analyst fills in to change a voyage.
import ./change { Change, Verb }
import ./contract { Party }
import ./fields { Field, Point, Refusal, Term, read_time }
import ./port_log { Milestone, PortLog, Spell }
import ./port_time { Time, date_of, minutes_per_day, start_of_day }
import ./spell_form { Draft, SpellKind }
import ./voyage { Voyage }

pub type Target =
  | term(Term)
  | point(Party, Point)
  | milestone(Milestone)
  // `replaces` is the spell's position in the log, or none for a new one.
  | spell(SpellKind, replaces: Size?)

pub data Input { label: Text, text: Text, placeholder: Text = "" }

pub data Form {
  title: Text,
  target: Target,
  inputs: List<Input>,
  hint: Text = "",
  // A time that is typed without its whole date is taken to be near this one.
  nearby: Time? = none,
  // Why the form was last refused.
  refusal: Text = "",
}

const share_hint = "0% stops the clock, 50% halves it, and 100% excuses nothing."

pub fn for_term(voyage: Voyage, term: Term) -> Form {
  Form {
    title: Field.agreed(term).title().trim(),
    target: :term(term),
    inputs: [Input { label: "Both", text: term.value(voyage.terms) }],
    hint: match term {
      :allowance => "A length, such as 72h or 2d 4h 30m."
      :citation(_) => "Where it is in the contract, such as cl. 6(b)."
      else => ""
    },
  }
}

pub fn for_point(voyage: Voyage, party: Party, point: Point) -> Form {
  Form {
    title: Field.read(point).title().trim(),
    target: :point(party, point),
    inputs: [Input { label: party.title, text: point.value(voyage.reading(party)) }],
    hint: match point {
      :office_hours => "Such as 08:00-17:00, on working days. Empty means any time."
      :counts(_) => share_hint
      else => "A length, such as 6h or 90m."
    },
  }
}

pub fn for_milestone(log: PortLog, milestone: Milestone, nearby: Time?) -> Form {
  text = if log.time_of(milestone) is some(time) { "{time}" } else { "" }
  Form {
    title: milestone.title,
    target: :milestone(milestone),
    inputs: [Input { label: "At", text }],
    hint: time_hint(nearby),
    nearby,
  }
}

pub fn for_new_spell(kind: SpellKind, nearby: Time?) -> Form {
  for_draft(Draft { kind }, replaces: none, nearby: nearby)
}

pub fn for_spell(log: PortLog, position: Size) -> Form {
  spell = log.spells[position]
  for_draft(Draft.of(spell), replaces: position, nearby: spell.from)
}

fn for_draft(draft: Draft, replaces: Size?, nearby: Time?) -> Form {
  Form {
    title: draft.kind.title,
    target: :spell(draft.kind, replaces),
    inputs: draft.kind.lines().map(line => Input {
      label: line.label(),
      text: draft.text(line),
      placeholder: line.placeholder(),
    }),
    hint: if draft.kind == :stoppage {
      "{time_hint(nearby)}\n{share_hint}"
    } else {
      time_hint(nearby)
    },
    nearby,
  }
}

fn Form.draft(self, kind: SpellKind) -> Draft {
  var draft = Draft { kind }
  for i, line in kind.lines() { draft.text(line) = @inputs[i].text }
  draft
}

fn time_hint(nearby: Time?) -> Text {
  time = nearby else return "Type a date and time, such as 2027-03-04 08:30."
  date = date_of(time.minute)
  "{date} 08:30, {date.day} 08:30 and 08:30 all mean the same."
}

// What a form did. If it logged a spell, `position` is where that now is in the log.
pub data Applied { change: Change, position: Size? = none }

// Makes the change, or fails with a Refusal and changes nothing.
pub fn Form.apply(self, edit voyage: Voyage) -> Applied {
  claim if fails { voyage == old voyage }

  // A milestone's whole date is always logged as typed. Without one, it never gets an earlier date
  // than the entry that it's read from.
  claim if @target is :milestone(milestone) and @inputs.first() is some(input) {
    if Time.read(input.text) is some(whole) {
      succeeds and voyage.log.time_of(milestone) == whole
    } else if succeeds and @nearby is some(entry) {
      voyage.log.time_of(milestone) is some(logged)
        and logged.minute / minutes_per_day >= entry.minute / minutes_per_day
    }
  }

  match @target {
    :term(term) => {
      term.set(edit voyage.terms, @inputs[0].text)
      Applied { change: Change.of_term(term) }
    }
    :point(party, point) => {
      point.set(edit voyage.reading(party), @inputs[0].text)
      Applied { change: Change.of_point(party, point) }
    }
    :milestone(milestone) => {
      verb: Verb = if voyage.log.time_of(milestone) is none { :added } else { :changed }
      voyage.log.set_time(milestone, @inputs[0].milestone_time(@nearby))
      Applied { change: Change.of_milestone(verb, milestone) }
    }
    :spell(kind, replaces) => {
      spell = @draft(kind).spell(@nearby, voyage.terms.cranes)
      log_spell(edit voyage.log, spell, replaces)
    }
  }
}

fn log_spell(edit log: PortLog, take spell: Spell, replaces: Size?) -> Applied {
  position = replaces else {
    change = Change.of_spell(:added, spell)
    return Applied { change, position: log.add(spell) }
  }

  // A spell that was changed is named as it was before, which is how undo leaves it.
  change = Change.of_spell(:changed, log.spells[position])
  Applied { change, position: log.replace(position, spell) }
}

// A day alone that reads as an earlier date may well mean next month's, as after a long wait at
// anchor. What was typed can't settle that, so only a whole date may go backward.
fn Input.milestone_time(self, nearby: Time?) -> Time {
  time = read_time(@label, @text, nearby)
  has_whole_date = Time.read(@text) is not none
  if not has_whole_date and nearby is some(entry) and time.minute < start_of_day(entry.minute) {
    fail Refusal {
      message: "That was read as {time}. Type its whole date, since a day alone can't go back from {date_of(entry.minute)}.",
    }
  }

  time
}

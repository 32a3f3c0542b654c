// What one edit did to a voyage, for undo to name.
import ./contract { Party }
import ./fields { Field, Point, Term }
import ./port_log { Milestone, Spell }
import ./port_time { Time }

pub type Verb = added | changed | deleted

// Only a spell has a `from`, which tells it apart from others of the same name.
pub data Change { verb: Verb, name: Text, from: Time? = none }

pub fn Change.of_term(term: Term) -> Change {
  Change { verb: :changed, name: Field.agreed(term).full_title() }
}

pub fn Change.of_point(party: Party, point: Point) -> Change {
  Change { verb: :changed, name: "{party.title}'s {Field.read(point).full_title()}" }
}

pub fn Change.of_milestone(verb: Verb, milestone: Milestone) -> Change {
  Change { verb, name: milestone.title }
}

pub fn Change.of_spell(verb: Verb, spell: Spell) -> Change {
  Change { verb, name: spell.cause.title(), from: spell.from }
}

// What one edit did to a voyage, for undo to name.
import ./contract { Party }
import ./fields { Field, Point, Term }
import ./port_log { Milestone, Spell }

pub type Verb = added | changed | deleted

pub type Subject =
  | term(Term)
  | point(Party, Point)
  | milestone(Milestone)
  // A spell that was changed is held as it was before, which is how undo leaves it.
  | spell(Spell)

pub data Change { verb: Verb, subject: Subject }

pub fn Subject.name(self) -> Text {
  match self {
    :term(term) => Field.agreed(term).full_title()
    :point(party, point) => "{party.title}'s {Field.read(point).full_title()}"
    :milestone(milestone) => milestone.title
    :spell(spell) => spell.cause.title()
  }
}

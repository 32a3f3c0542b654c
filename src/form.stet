// A few lines of text that the analyst fills in to change a voyage.
import ./contract { Party }
import ./fields { Field, Point, Term }
import ./voyage { Voyage }

pub type Target = term(Term) | point(Party, Point)

pub data Input { label: Text, text: Text, placeholder: Text = "" }

pub data Form {
  title: Text,
  target: Target,
  inputs: List<Input>,
  hint: Text = "",
  // Why the form was last refused.
  refusal: Text = "",
}

pub fn for_term(voyage: Voyage, term: Term) -> Form {
  Form {
    title: Field.agreed(term).title().trim(),
    target: :term(term),
    inputs: [Input { label: "Both", text: term.value(voyage.terms) }],
    hint: match term {
      :allowance => "A length, such as 72h or 2d 4h 30m."
      :citation(_) => "Where it is in the contract, such as cl. 6(b)."
      else => ""
    },
  }
}

pub fn for_point(voyage: Voyage, party: Party, point: Point) -> Form {
  Form {
    title: Field.read(point).title().trim(),
    target: :point(party, point),
    inputs: [Input { label: party.title, text: point.value(voyage.reading(party)) }],
    hint: match point {
      :office_hours => "Such as 08:00-17:00, on working days. Empty means any time."
      :counts(_) => "0% stops the clock, 50% halves it, and 100% excuses nothing."
      else => "A length, such as 6h or 90m."
    },
  }
}

// Returns the voyage with this change made, or fails with a Refusal.
pub fn Form.apply(self, take voyage: Voyage) -> Voyage {
  match @target {
    :term(term) => term.set(edit voyage.terms, @inputs[0].text)
    :point(party, point) => point.set(edit voyage.reading(party), @inputs[0].text)
  }

  voyage
}

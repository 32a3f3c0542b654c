// A voyage that is being worked on, with its statement and its earlier versions.
import ./port_log { Problem, logged_stay }
import ./statement { Statement }
import ./voyage { Voyage }

pub type Outcome = ready(Statement) | incomplete(Problem)

// The screen's state is copied at every key, so the large parts are shared.
pub type Workbook {
  pub readonly voyage: Frozen<Voyage>,
  pub readonly outcome: Frozen<Outcome>,
  earlier: List<Frozen<Voyage>> = [],
}
  // The figures are never out of date.
  claim @outcome.value == outcome_of(@voyage.value)

fn outcome_of(voyage: Voyage) -> Outcome {
  claim match result {
    :ready(shown) => statement.for_voyage(voyage) == shown
    :incomplete(_) => logged_stay(voyage.log, voyage.terms.cranes) is none
  }

  :ready(statement.for_voyage(voyage) catch problem { return :incomplete(problem) })
}

pub fn Workbook.new(take voyage: Voyage) -> Workbook {
  Workbook { outcome: Frozen.of(outcome_of(voyage)), voyage: Frozen.of(voyage) }
}

pub fn Workbook.replace(edit self, take voyage: Voyage) {
  claim @voyage.value == old voyage

  // Every version is kept for undo, however long the session.
  claim @earlier == if @voyage == old @voyage { old @earlier } else { old @earlier + [old @voyage] }

  if voyage == @voyage.value { return }
  @earlier.push(@voyage)
  @outcome = Frozen.of(outcome_of(voyage))
  @voyage = Frozen.of(voyage)
}

pub fn Workbook.has_changes(self) -> Bool { not @earlier.is_empty() }

// Returns false if there is nothing to undo.
pub fn Workbook.undo(edit self) -> Bool {
  claim result == not (old @earlier).is_empty()
  claim if result { @earlier + [@voyage] == old @earlier } else { self == old self }

  @voyage = @earlier.pop() else return false
  @outcome = Frozen.of(outcome_of(@voyage.value))
  true
}

test "undo goes back through real changes, with their statements" {
  var book = Workbook(Voyage {})
  book.replace(Voyage.example())
  book.replace(Voyage.example())
  expect book.outcome.value is :ready(_)
  expect book.undo() and book.outcome.value == :incomplete(:missing(:notice))
  expect not book.undo()
}

// A voyage that is being worked on, with its statement and its earlier versions.
import ./change { Change }
import ./port_log { Problem, logged_stay }
import ./statement { Statement }
import ./voyage { Voyage }

pub type Outcome = ready(Statement) | incomplete(Problem)

// An earlier version, and the change that replaced it.
data Step { voyage: Frozen<Voyage>, change: Frozen<Change> }

// The screen's state is copied at every key, so the large parts are shared.
pub type Workbook {
  pub readonly voyage: Frozen<Voyage>,
  pub readonly outcome: Frozen<Outcome>,
  earlier: List<Step> = [],
}
  // The figures are never out of date.
  claim @outcome.value == outcome_of(@voyage.value)

fn outcome_of(voyage: Voyage) -> Outcome {
  claim match result {
    :ready(shown) => statement.for_voyage(voyage) == shown
    :incomplete(_) => logged_stay(voyage.log, voyage.terms.cranes) is none
  }

  :ready(statement.for_voyage(voyage) catch problem { return :incomplete(problem) })
}

pub fn Workbook.new(take voyage: Voyage) -> Workbook {
  Workbook { outcome: Frozen.of(outcome_of(voyage)), voyage: Frozen.of(voyage) }
}

pub fn Workbook.replace(edit self, take voyage: Voyage, take change: Change) {
  claim @voyage.value == old voyage

  // Every version is kept for undo, with what became of it, however long the session.
  spec step = Step { voyage: old @voyage, change: Frozen.of(old change) }
  claim @earlier == if @voyage == old @voyage { old @earlier } else { old @earlier + [step] }

  if voyage == @voyage.value { return }
  @earlier.push(Step { voyage: @voyage, change: Frozen.of(change) })
  @outcome = Frozen.of(outcome_of(voyage))
  @voyage = Frozen.of(voyage)
}

pub fn Workbook.has_changes(self) -> Bool { not @earlier.is_empty() }

// Returns the change that it took back, or none if there is nothing to undo.
pub fn Workbook.undo(edit self) -> Change? {
  claim (result is none) == (old @earlier).is_empty()
  claim if result is some(change) {
    @earlier + [Step { voyage: @voyage, change: Frozen.of(change) }] == old @earlier
  } else {
    self == old self
  }

  step = try @earlier.pop()
  @voyage = step.voyage
  @outcome = Frozen.of(outcome_of(@voyage.value))
  step.change.value
}

test "undo goes back through real changes, with their statements" {
  var book = Workbook(Voyage {})
  real = Change.of_term(:ship)
  book.replace(Voyage.example(), real)
  book.replace(Voyage.example(), Change.of_term(:port))
  expect book.outcome.value is :ready(_)
  expect book.undo() == real and book.outcome.value == :incomplete(:missing(:notice))
  expect book.undo() is none
}

// The state of the interface. This module knows nothing about keys or drawing.
import ./change { Change }
import ./clocks { Period }
import ./contract { Party }
import ./fields
import ./form { Form }
import ./port_log { Milestone }
import ./port_time { Time, short_text }
import ./spell_form { SpellKind }
import ./voyage { Voyage }
import ./workbook { Workbook }

pub table Screen | title: Str {
  log            | "Log"
  terms          | "Terms"
  clocks         | "Clocks"
  statement      | "Statement"
}

// The log screen lists the milestones, and then the spells.
pub type LogRow = milestone(Milestone) | spell(Size)

// If it doesn't fit on its line, the words are cut short and the ending is kept.
pub data Message { words: Text, ending: Text = "" }

pub data App {
  book: Workbook,
  screen: Screen,
  log_row: Size = 0,
  // The cursor on the terms screen.
  field: Size = 0,
  party: Party = :owner,
  form: Form? = none,
  // The clocks show the end of this period.
  period: Size = 0,
  is_playing: Bool = false,
  // The Statement screen hides the rows of the price that are worth nothing.
  is_hiding: Bool = false,
  is_help_open: Bool = false,
  // This is shown until the next key.
  message: Message? = none,
}

pub fn App.new(take voyage: Voyage) -> App {
  book = Workbook(voyage)
  App { screen: if book.outcome.value is :ready(_) { :clocks } else { :log }, book }
}

pub fn App.open(edit self, screen: Screen) {
  @screen = screen
  @is_playing = false
}

pub fn App.voyage(self) -> read Voyage { @book.voyage.value }

fn App.change(edit self, take voyage: Voyage, take change: Change) {
  @book.replace(voyage, change)
  @keep_cursors_in_range()
}

pub fn App.undo(edit self) {
  @message = match @book.undo() {
    some(change) => undone_message(change)
    none => Message { words: "There's nothing to undo." }
  }

  @keep_cursors_in_range()
}

fn undone_message(change: Change) -> Message {
  Message {
    words: "Undone: you {change.verb.name} {change.name}",
    ending: if change.from is some(from) { ", {short_text(from.minute)}." } else { "." },
  }
}

fn App.keep_cursors_in_range(edit self) {
  @log_row = min(@log_row, @log_row_count() - 1)
  @period = min(@period, max(@periods().size - 1, 0))
}

pub fn App.log_row_count(self) -> Size { Milestone.all.size + @voyage().log.spells.size }

pub fn log_row_at(row: Size) -> LogRow {
  if row < Milestone.all.size {
    :milestone(Milestone.all[row])
  } else {
    :spell(row - Milestone.all.size)
  }
}

// The time on the selected row of the log, or else on the nearest row above it that has one.
fn App.nearby_time(self) -> Time? {
  log = @voyage().log
  for row in reverse 0..=@log_row {
    time = match log_row_at(row) {
      :milestone(milestone) => log.time_of(milestone)
      :spell(position) => log.spells[position].from
    }

    if time is not none { return time }
  }

  none
}

pub fn App.add_spell(edit self, kind: SpellKind) {
  @form = form.for_new_spell(kind, @nearby_time())
}

pub fn App.change_log_row(edit self) {
  @form = match log_row_at(@log_row) {
    :milestone(milestone) => form.for_milestone(@voyage().log, milestone, @nearby_time())
    :spell(position) => form.for_spell(@voyage().log, position)
  }
}

pub fn App.delete_log_row(edit self) {
  var voyage = copy @voyage()
  deletion = match log_row_at(@log_row) {
    :milestone(milestone) if voyage.log.time_of(milestone) is none => return
    :milestone(milestone) => {
      voyage.log.set_time(milestone, none)
      Change.of_milestone(:deleted, milestone)
    }
    :spell(position) => Change.of_spell(:deleted, voyage.log.spells.remove(position))
  }

  @change(voyage, deletion)
  @message = Message { words: "Deleted. Press u to undo that." }
}

// Steps the selected field to its next value, or opens a form if it has to be typed.
pub fn App.change_field(edit self) {
  match fields.all[@field] {
    :agreed(term) => @form = form.for_term(@voyage(), term)
    :read(point) if point.is_typed() => @form = form.for_point(@voyage(), @party, point)
    :read(point) => {
      var voyage = copy @voyage()
      point.step(edit voyage.reading(@party))
      @change(voyage, Change.of_point(@party, point))
    }
  }
}

// A form that is refused stays open, to be corrected.
pub fn App.submit_form(edit self) {
  claim if Form.apply failed _ {
    @book == old @book and @form is some(open) and open.inputs == (old @form)?.inputs
  }

  edit filled = @form else return
  var voyage = copy @book.voyage.value
  applied = filled.apply(edit voyage) catch refusal {
    filled.refusal = refusal.message
    return
  }

  // The cursor follows a spell, or goes on to the next milestone that is still missing.
  if applied.position is some(position) { @log_row = Milestone.all.size + position }
  if filled.target is :milestone(_) {
    @log_row =
      Milestone.all.find_where(milestone => voyage.log.time_of(milestone) is none) else @log_row
  }

  @form = none
  @change(voyage, applied.change)
}

fn App.periods(self) -> [Period] {
  match @book.outcome.value {
    :ready(result) => result.periods[..]
    :incomplete(_) => []
  }
}

// Moving by hand stops the clocks from playing.
pub fn App.go_to(edit self, period: Int) {
  @is_playing = false
  if 0 <= period < @periods().size { @period = period }
}

// Whichever party counts more, the period is in dispute.
spec fn is_disputed(period: Period) -> Bool {
  period.owner.ruling.share != period.charterer.ruling.share
}

pub fn App.next_dispute(edit self) {
  // It goes to the nearest later dispute, and stays put only if there is none.
  spec periods = old @periods()
  claim if @period == old @period {
    every i in @period + 1..periods.size { not is_disputed(periods[i]) }
  } else {
    old @period < @period < periods.size
      and is_disputed(periods[@period])
      and every i in old @period + 1..@period { not is_disputed(periods[i]) }
  }

  later = @periods()[@period + 1..].find_where(period => period.difference() != 0)
  if later is some(offset) { return @go_to(@period + 1 + offset) }
  @message = Message { words: "The parties count every later period alike." }
}

pub fn App.previous_dispute(edit self) {
  spec periods = old @periods()
  claim if @period == old @period {
    every period in periods.first_items(@period) { not is_disputed(period) }
  } else {
    @period < old @period <= periods.size
      and is_disputed(periods[@period])
      and every i in @period + 1..old @period { not is_disputed(periods[i]) }
  }

  earlier = @periods()[..@period].find_last_where(period => period.difference() != 0)
  if earlier is some(period) { return @go_to(period) }
  @message = Message { words: "The parties count every earlier period alike." }
}

pub fn App.play_or_pause(edit self) {
  @is_playing = not @is_playing
  if @is_playing and @is_at_end() { @period = 0 }
}

pub fn App.play_step(edit self) {
  if not @is_at_end() { @period += 1 }
  @is_playing = not @is_at_end()
}

fn App.is_at_end(self) -> Bool { @period + 1 >= @periods().size }

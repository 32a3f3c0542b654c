// The state of the interface. This module knows nothing about keys or drawing.
import ./clocks { Period }
import ./contract { Party }
import ./fields
import ./form { Form }
import ./voyage { Voyage }
import ./workbook { Workbook }

pub table Screen | title: Str {
  terms          | "Terms"
  clocks         | "Clocks"
  statement      | "Statement"
}

pub data App {
  book: Workbook,
  screen: Screen = :clocks,
  // The cursor on the terms screen.
  field: Size = 0,
  party: Party = :owner,
  form: Form? = none,
  // The clocks show the end of this period.
  period: Size = 0,
  is_playing: Bool = false,
  // This is shown until the next key.
  message: Text = "",
}

pub fn App.new(take voyage: Voyage) -> App { App { book: Workbook(voyage) } }

pub fn App.open(edit self, screen: Screen) {
  @screen = screen
  @is_playing = false
}

pub fn App.voyage(self) -> read Voyage { @book.voyage.value }

fn App.change(edit self, take voyage: Voyage) {
  @book.replace(voyage)
  @keep_cursors_in_range()
}

pub fn App.undo(edit self) {
  @message = if @book.undo() { "Undone." } else { "There's nothing to undo." }
  @keep_cursors_in_range()
}

fn App.keep_cursors_in_range(edit self) { @period = min(@period, max(@periods().size - 1, 0)) }

// Steps the selected field to its next value, or opens a form if it has to be typed.
pub fn App.change_field(edit self) {
  match fields.all[@field] {
    :agreed(term) => @form = form.for_term(@voyage(), term)
    :read(point) if point.is_typed() => @form = form.for_point(@voyage(), @party, point)
    :read(point) => {
      var voyage = copy @voyage()
      point.step(edit voyage.reading(@party))
      @change(voyage)
    }
  }
}

// A form that is refused stays open, to be corrected.
pub fn App.submit_form(edit self) {
  edit filled = @form else return
  voyage = filled.apply(@book.voyage.value) catch refusal {
    filled.refusal = refusal.message
    return
  }

  @form = none
  @change(voyage)
}

fn App.periods(self) -> [Period] {
  match @book.outcome.value {
    :ready(result) => result.periods[..]
    :incomplete(_) => []
  }
}

// Moving by hand stops the clocks from playing.
pub fn App.go_to(edit self, period: Int) {
  @is_playing = false
  if 0 <= period < @periods().size { @period = period }
}

pub fn App.next_dispute(edit self) {
  later = @periods()[@period + 1..].find_where(period => period.disputed() != 0)
  if later is some(offset) { return @go_to(@period + 1 + offset) }
  @message = "The parties count every later period alike."
}

pub fn App.previous_dispute(edit self) {
  earlier = @periods()[..@period].find_last_where(period => period.disputed() != 0)
  if earlier is some(period) { return @go_to(period) }
  @message = "The parties count every earlier period alike."
}

pub fn App.play_or_pause(edit self) {
  @is_playing = not @is_playing
  if @is_playing and @is_at_end() { @period = 0 }
}

pub fn App.play_step(edit self) {
  if not @is_at_end() { @period += 1 }
  @is_playing = not @is_at_end()
}

fn App.is_at_end(self) -> Bool { @period + 1 >= @periods().size }

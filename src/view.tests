// A Session runs the view with no terminal.
import ./voyage { Voyage }

// Returns the text on the screen after these keys are typed.
fn screen_after(take voyage: Voyage, keys: Str) -> Text {
  var app = App(voyage), session = ui.Session.new((80, 24))
  session.send_keys(keys)
  frame = session.render((edit provider) => with ui.View = edit provider { show(edit app) })
  frame.text()
}

test "the statement has both bills and the price of the disagreement" {
  expect screen_after(Voyage.example(), "").contains(each("51,902.78", "18,564.24", "33,338.54"))
}

test "an incomplete log says what it needs" {
  expect screen_after(Voyage {}, "").contains("needs a time for “Notice of readiness given”")
}

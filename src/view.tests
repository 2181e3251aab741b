// A Session runs the view with no terminal.

// Returns the text on the screen after these keys are typed.
fn screen_after(keys: Str) -> Text {
  var app = App.new(), session = ui.Session.new((40, 10))
  session.send_keys(keys)
  frame = session.render((edit provider) => with ui.View = edit provider { show(edit app) })
  frame.text()
}

test "the screen shows the capacity and the weight of the glass" {
  expect screen_after("").contains("Capacity 53.62 ml")
  expect screen_after("").contains("Glass 131.9 g")
}

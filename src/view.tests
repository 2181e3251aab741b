// A Session runs the view with no terminal.

// Returns the text on an 80 by 24 screen after these keys, with each run of spaces made into one.
fn screen_after(keys: Str) -> Text {
  var app = App.new(), session = ui.Session.new((80, 24))
  session.send_keys(keys)
  frame = session.render((edit provider) => with ui.View = edit provider { show(edit app) })
  frame.text().words().list().join(" ")
}

test "the screen shows the measurements" {
  screen = screen_after("")
  expect screen.contains("Capacity 53.62 ml")
  expect screen.contains("Fill line 50.9 mm")
  expect screen.contains("Empty space 3.62 ml, 7.2%")
  expect screen.contains("Glass weight 131.9 g")
}

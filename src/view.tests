// A Session runs the view with no terminal.

// Returns the text on the screen after these keys are typed.
fn screen_after(keys: Str) -> Text {
  var game = Game.new(), session = ui.Session.new((80, 24))
  session.send_keys(keys)
  frame = session.render((edit provider) => with ui.View = edit provider { show(edit game) })
  frame.text()
}

test "the arrows and both sets of letters walk" {
  keys = each("dwa", "lkh", "\x1b[C\x1b[A\x1b[D")
  expect screen_after(keys).contains("swinging along y")
}

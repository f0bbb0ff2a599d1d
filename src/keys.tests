// Which key does what.
import ./game { Game }
import ./screens { first_world, says, says_all, screen_after }

const letters = ["w", "s", "a", "d"]

// The keys that finish the first world, given those for up, down, left and right.
fn winning_keys(keys: [Str]) -> Text {
  Game.new(1, 1).stage.offer.tour.map(move => keys[Int(move)]).join("")
}

test "the arrows and both sets of letters can finish a world" {
  keys = winning_keys(each(letters, ["k", "j", "h", "l"], ["\x1b[A", "\x1b[B", "\x1b[D", "\x1b[C"]))
  expect says(screen_after(keys), "The clock begins to tick. That took 8 steps")
}

test "u and Backspace retrace" {
  expect screen_after("dduu") == screen_after("dd\x7f\x7f")
    and screen_after("dduuu").contains("Steps 4")
}

test "Backspace retraces on a terminal that sends it as Ctrl-H" {
  expect screen_after("dd\x08\x08") == screen_after("dduu")
}

test "each named key does its job, whichever way the terminal sends it" {
  (before, forms, same_as) = each(
    ("", ["\x1b[A", "\x1bOA"], "w"),
    ("", ["\x1b[B", "\x1bOB"], "s"),
    ("", ["\x1b[C", "\x1bOC"], "d"),
    ("", ["\x1b[D", "\x1bOD"], "a"),
    ("d", ["\x7f", "\x08"], "u"),
  )
  expect screen_after("{before}{same_as}") != screen_after(before)
  for form in forms {
    expect screen_after("{before}{form}") == screen_after("{before}{same_as}")
  }
}

test "the spyglass sees her turned after going around a corner, until it's put away" {
  expect screen_after(" dddsa").contains("@↕") and screen_after(" dddsa").contains("[ ]")
  expect screen_after(" dddsa ") == screen_after("")
}

test "Esc puts the spyglass away, and so does u if there's a step to retrace" {
  var display = first_world((80, 24))
  expect says_all(display.press("d dd"), ["Spyglass:", "Steps 1 "])
  for (keys, steps, is_out) in [("\x1b", 1, false), (" ddu", 2, false), (" u", 2, true)] {
    screen = display.press(keys)
    expect says(screen, "Steps {steps} ") and says(screen, "Spyglass:") == is_out
  }

  expect display.sitting.game().state.pose == Game.new(1, 1).state.pose
}

test "g shows the guide and hides it again, and leaves just its mark in the title bar" {
  expect screen_after("g").contains("(8 steps to go)")
  expect screen_after("gg").replace("Guided", "      ") == screen_after("")
}

// Walks in 300 worlds in the built program, closes its terminal, and comes back to them.
import exec
import extra/tui
import ./player { quit, start, wait_for }

const worlds = 300

fn walk_and_close_the_terminal() -> Text {
  child = start()
  terminal = Exec.stream(child, :input) else panic("it has no terminal")
  var screen = tui.Pane.new(80, 24, 0)
  for number in 1..=worlds {
    wait_for(terminal, edit screen, "World {number}:")
    terminal.add("wasd{if number < worlds { "n" } else { "b" }}".bytes)
  }

  wait_for(terminal, edit screen, "> {worlds}  Uncharted")
  Net.close(terminal)
  _ = exec.wait_for_end(child)
  screen.frame(0).text()
}

fn main() {
  page = walk_and_close_the_terminal()
  began = Clock.monotonic()
  child = start()
  terminal = Exec.stream(child, :input) else panic("it has no terminal")
  var screen = tui.Pane.new(80, 24, 0)
  wait_for(terminal, edit screen, "World {worlds}:")
  terminal.add(" ".bytes)
  wait_for(terminal, edit screen, "Spyglass")

  // This takes about 20 ms, and would take a second if every world were made first.
  took = Clock.monotonic() - began
  if took > 500ms { panic("the first key was answered after {took}") }

  terminal.add("b".bytes)
  wait_for(terminal, edit screen, page)
  quit(child, terminal)
}

// Walks in 300 worlds in the built program, closes its terminal, and comes back to them.
import ./player { start }

const worlds = 300

fn walk_and_close_the_terminal() -> Text {
  var game = start()
  for number in 1..=worlds {
    game.wait_for("World {number}:")
    game.press("wasd{if number < worlds { "n" } else { "b" }}")
  }

  game.wait_for("> {worlds}  Uncharted")
  page = game.screen()
  game.close_terminal()
  page
}

fn main() {
  page = walk_and_close_the_terminal()
  began = Clock.monotonic()
  var game = start()
  game.wait_for("World {worlds}:")
  game.press(" ")
  game.wait_for("Spyglass")

  // This takes about 20 ms, and would take a second if every world were made first.
  took = Clock.monotonic() - began
  if took > 500ms { panic("the first key was answered after {took}") }

  game.press("b")
  game.wait_for(page)
  game.quit()
}

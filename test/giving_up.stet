// The other scripts rely on a wait for missing text to end, though the pendulum keeps drawing.
import ./player { start }

fn main() {
  var game = start()
  game.wait_for("World 1:")

  // That's long enough for several swings.
  if game.shows_within(2s, "World 2:") { panic("she hasn't left the first world") }
  game.quit()
}

// Takes a step in the built program and opens the page of a very long voyage. The game is then
// killed, or its terminal is closed, while it's still busy. The step has to be saved.
import io
import ./player { Player, start }

type Ending = kill | close

// Walking in that many worlds would be too slow. A walk with no steps is possible in any of them,
// and takes as long to read, since its world has to be made.
fn fill_the_logbook(worlds: Int) {
  game = come_back(steps: 0)
  game.press("wasdng")
  game.quit()
  for number in 3..=worlds {
    io.copy_file(
      "state/pendulum/seed-1/world-2",
      "state/pendulum/seed-1/world-{number}",
      durable: false,
    )
  }
}

fn come_back(steps: Int) -> Player {
  var game = start(["--seed", "1", "--world", "1"])
  game.wait_for("q quit")
  shown = game.screen()
  if not shown.contains("Steps {steps} ") { panic("she took {steps} steps, but it shows {shown}") }
  game
}

// The bursts of keys are typed a tenth of a second apart.
fn interrupt(bursts: [Str], ending: Ending, after: Duration, steps_before: Int) {
  var game = come_back(steps_before)
  for at, keys in bursts {
    if at > 0 { game.watch(100ms) }
    game.press(keys)
  }

  game.watch(after)
  if ending is :kill { game.kill() } else { game.close_terminal() }
  come_back(steps_before + 1).quit()
}

fn main() {
  fill_the_logbook(worlds: 3000)
  interrupt(["d", "b"], :kill, after: 3s, steps_before: 3)
  interrupt(["u", "b"], :close, after: 1s, steps_before: 4)

  // Nor may a step that's typed behind the page have to wait for it.
  interrupt(["b", "b", "d"], :close, after: 1s, steps_before: 5)

  // Nor may one be lost to keys behind it that take longer than the game is given to stop.
  interrupt(["u" + "n".repeat(4000)], :close, after: 100ms, steps_before: 6)
}

// pendulum [--seed N] [--world N]
//
// Plays Carry the Pendulum on the terminal until the player quits.
import cli
import io
import screen_io { ScreenIo }
import terminal
import extra/term_ui as ui
import ./game { Game }
import ./journey { Journey }
import ./voyage { WorldNumber }
import ./keyboard
import ./view

// Carry a pendulum around the corners of small blocky planets.
data Options {
  seed: u32?,              // play the same worlds as another game with this seed
  world: WorldNumber = 1,  // start at this world
}

Options is cli.Cli {}

// A seed that the game picks is short enough to note down.
const random_seeds = 100_000

// How long the program has to finish after a signal such as SIGTERM.
const time_to_stop = 5s

// Takes over the terminal, runs the view until it ends, and then puts the terminal back.
fn run_on_screen(edit journey: Journey) -> ui.Ending {
  (ending, received) = terminal.full_screen(time_to_stop, screen => with ScreenIo = screen.io() {
    with ScreenIo = keyboard.EveryKey {} {
      ui.run(
        edit journey,
        ui.Options { uses_mouse: false },
        (edit draft, edit provider) => with ui.View = edit provider { view.show(edit draft) },
      )
    }
  })

  // If a signal stopped the program, it exits by that signal once main has returned.
  if received is some(signal) { Signals.exit_with_signal(signal) }
  ending
}

fn main() -> u8 {
  options = cli.read<Options>("pendulum") catch e { return cli.report(e) }
  seed = options.seed else u32(Random.below(random_seeds))
  var journey = Journey(Game.new(seed, options.world))
  ending = run_on_screen(edit journey) catch e {
    return io.report(1, "pendulum: can't use the terminal: {e}")
  }

  match ending {
    :quit => 0
    :interrupted => 130  // as a shell reports Ctrl-C
  }
}

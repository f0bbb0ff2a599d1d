// pendulum [--seed N | --new] [--world N]
//
// Plays Carry the Pendulum on the terminal until the player quits.
import cli
import io
import screen_io { ScreenIo }
import system
import tasks
import terminal
import extra/term_ui as ui
import ./autosave { Outbox, Unsaved }
import ./logbook { Voyage }
import ./sitting { Sitting }
import ./voyage { WorldNumber }
import ./keys
import ./nameless_keys
import ./reader
import ./view

// Carry a pendulum around the corners of small blocky planets.
data Options {
  seed: u32?,           // carry on or begin the voyage with this seed, in place of the last one
  new: Bool,            // begin a voyage with an unused seed, and keep the others
  world: WorldNumber?,  // start at this world
} where not new or seed is none, "--new picks its own seed, so it can't be used with --seed"

Options is cli.Cli {}

fn Options.voyage(self) -> Voyage {
  if @seed is some(seed) { :with_seed(seed) } else if @new { :unused } else { :last }
}

// A file is only ever replaced whole, and by one game at a time.
claim never uses files except [files.read, io.make_folders, io.update]

// How long the program has to finish after a signal such as SIGTERM.
const time_to_stop = 5s

// This runs several times for each key or timer, so the sitting may change only in their handlers.
pub fn run_pass(edit sitting: Sitting, is_saved: Bool) {
  view.show(sitting, is_saved)
  keys.handle(edit sitting)
  reader.read_when_due(edit sitting)
}

fn run_view(edit sitting: Sitting) -> ui.Ending {
  options = ui.Options { uses_mouse: false, redraw_on: autosave.attempted }
  ui.run(edit sitting, options, (edit draft, edit provider) => with ui.View = edit provider {
    autosave.post(edit draft)
    run_pass(edit draft, is_saved: Outbox.why_not_saved() is none)
  })
}

// Takes over the terminal, runs the view until it ends, and then puts the terminal back.
fn run_on_screen(edit sitting: Sitting) -> ui.Ending {
  (ending, received) = terminal.full_screen(time_to_stop, screen => with ScreenIo = screen.io() {
    ended = with ScreenIo = autosave.SavesFirst {} {
      with ScreenIo = nameless_keys.EveryKey {} {
        tasks.cancel_when(() => run_view(edit sitting), autosave.keep_saving)
      }
    }

    // This is done while signals are still caught, so that one can't cut it short.
    autosave.finish(edit sitting)
    ended
  })

  // If a signal stopped the program, it exits by that signal once main has returned.
  if received is some(signal) { Signals.exit_with_signal(signal) }
  ending
}

pub fn main() -> u8 {
  options = cli.read<Options>("pendulum") catch e { return cli.report(e) }
  (resumed, damage) = logbook.resume(options.voyage(), options.world)
  var sitting = resumed
  with Outbox = Unsaved(sitting, damage) {
    ending = run_on_screen(edit sitting) catch e {
      return io.report(1, "pendulum: can't use the terminal: {e}")
    }

    reason = Outbox.why_not_saved()
    if reason is some(text) {
      Log.line("pendulum: not saved: {system.unquoted_line(text)}")
    }

    match ending {
      :quit => if reason is none { 0 } else { 1 }
      :interrupted => 130  // as a shell reports Ctrl-C
    }
  }
}

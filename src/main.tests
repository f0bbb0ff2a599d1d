// These tests run the real main on a fake terminal. Time is simulated, so waiting takes no time.
import sockets { FakeSignals }
import system { FakeDisk, FakeEnv, FakeLog, FakeStdin, FakeStdout }
import unix { FakeTerminal }
import ./samples { sitting_in }

with Env = FakeEnv { vars: Map.of_pairs([("HOME", "home")]) },
  Fs, Disk, FileInfo, FileControl = FakeDisk.new(),
  Log = FakeLog.new(),
  Signals = FakeSignals.new(),
  Stdin = FakeStdin { input: [], stays_open: true },
  Stdout, Console = FakeStdout.new(),
  Terminal = FakeTerminal.new()

test "q quits, and the terminal is put back" {
  // If the q were lost, the program would rightly keep running.
  run_as_written()
  Stdin.after(1s, "d")
  Stdin.after(2s, "q")
  expect main() == 0 and Terminal.mode is :normal
  expect Stdout.out.contains("The Die")
}

test "Ctrl-C isn't a success" {
  run_as_written()
  Stdin.after(1s, "\x03")
  expect main() == 130
}

test "the terminal is put back after SIGTERM" {
  run_as_written()  // If the signal were lost, the program would rightly keep running.
  Signals.after(1s, :term)
  _ = main()
  expect Terminal.mode is :normal and Signals.exit_signal == :term
}

test "it says so if there's no terminal" {
  Terminal.attached = false
  expect main() == 1 and Log.lines.any(line => line.contains("can't use the terminal"))
}

test "the options choose the seed and the world" {
  run_as_written()
  Env.arguments = ["--seed", "42", "--world", "5"]
  Stdin.after(1s, "q")
  expect main() == 0 and Stdout.out.contains("The Elbow") and Stdout.out.contains("42")
}

test "there's no world 0" {
  run_as_written()
  Env.arguments = ["--world", "0"]
  expect main() == 2
}

// Types each of these in the first world, a second apart, and then quits.
fn sitting_after(typed: [Str]) -> Sitting {
  var sitting = sitting_in(1, 1)
  for at, key in typed { Stdin.after(1s * (at + 1), key) }
  Stdin.after(1s * (typed.size + 1), "q")
  with Outbox = Unsaved(sitting, none) { expect run_on_screen(edit sitting) == :quit }
  sitting
}

test "the question outlasts a wait and a resize of the terminal" {
  run_as_written()
  Terminal.after(3500ms, 100, 30)
  expect sitting_after(["du", "r", "", "", "r"]).game().steps == 0
}

test "even a key that the screen's library keeps or drops withdraws the question" {
  run_as_written()

  // Ctrl-L, Ctrl-Z, and the middle of the keypad in each of the ways that terminals send it.
  key = each("\x0c", "\x1a", "\x1b[E", "\x1bOE", "\x1b[G", "\x1b[1;5E")
  expect sitting_after(["du", "r", key, "r"]) == sitting_after(["du"])
}

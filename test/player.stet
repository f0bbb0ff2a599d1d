// Runs the built program, PROGRAM, on a terminal of its own.
import exec
import net
import tasks
import extra/tui

// How long the game has to show some text, or to quit.
const patience = 10s

// Dropping a Player kills its game.
pub type Player {
  child: exec.Child,
  terminal: net.ConnId,
  // A terminal emulator, which has been given all the output that has been read so far.
  pane: tui.Pane,
}

pub fn start(arguments: [Text] = []) -> Player {
  program = Env.get("PROGRAM") else panic("PROGRAM isn't set")
  options = exec.Start {
    input: :terminal,
    output: :terminal,
    rows: 24,
    columns: 80,
    // The script starts in an empty folder, so this is nobody's logbook.
    settings: [exec.EnvVar { name: "XDG_STATE_HOME", value: "state" }],
    input_permit: exec.any_input(),
  }

  :started(child) =
    exec.start(exec.any_program(program, arguments), options) else panic("it didn't start")
  terminal = Exec.stream(child, :input) else panic("it has no terminal")
  Player { child, terminal, pane: tui.Pane.new(80, 24, 0) }
}

pub fn Player.press(self, keys: Str) { @terminal.add(keys.bytes) }

pub fn Player.screen(self) -> Text { @pane.frame(0).text() }

// The limit is on the whole wait and not on each read, since the swinging pendulum keeps sending
// output.
pub fn Player.shows_within(edit self, limit: Duration, text: Str) -> Bool {
  tasks.limit_waits(limit, () => {
    while not @screen().contains(text) {
      output = (@terminal.next() catch _ { none }) else return false
      _ = @pane.push(output)
    }

    true
  })
}

pub fn Player.wait_for(edit self, text: Str) {
  if not @shows_within(patience, text) { panic("it didn't show {text}, but {@screen()}") }
}

// Lets the game run for that long.
pub fn Player.watch(edit self, time: Duration) {
  _ = tasks.within(time, () => {
    while (@terminal.next() catch _ { none }) is some(output) { _ = @pane.push(output) }
  })
}

pub fn Player.quit(take self) {
  @press("q")

  // Read to the end, since it can't end while the terminal's buffer is full.
  tasks.limit_waits(patience, () => {
    while @terminal.next() is not none {}
  })

  if not exec.wait_for_end(@child) is :exited(0) { panic("it didn't end cleanly") }
}

pub fn Player.close_terminal(take self) {
  Net.close(@terminal)
  _ = exec.wait_for_end(@child)
}

pub fn Player.kill(take self) {
  _ = Exec.signal(@child, :kill, false)
  _ = exec.wait_for_end(@child)
}

// Runs the real main on a simulated machine, for several files' tests.
import extra/tui
import server/scenarios { HostProcess, start_command, wait }
import ./main as program

pub fn on_a_new_machine(story: fn()) {
  scenarios.run(program.main, autostart: false, settings: ["XDG_STATE_HOME=state"], story)
}

pub fn start(options: Str) -> HostProcess {
  game = start_command(options, has_terminal: true)
  wait(100ms)
  game
}

// Types the keys, and returns the text on the screen.
pub fn press(game: HostProcess, keys: Str) -> Text {
  game.type_text(keys)
  wait(100ms)
  var pane = tui.Pane.new(80, 24, 0)
  _ = pane.push(game.terminal_output().bytes)

  // The legend shows pegs both ways, so it's left out.
  pane.frame(0).text().replace("┅1┅ pegs you can", "").replace("┇1┇ pegs you'd", "")
}

pub fn quit(game: HostProcess) -> Int? {
  game.type_text("q")
  game.wait_for_exit(10s)
}

pub type Exit = quit | ctrl_c | hang_up | end_of_input | kill

pub fn end(game: HostProcess, exit: Exit) {
  match exit {
    :quit => game.type_text("q")
    :ctrl_c => game.type_text("\x03")
    :hang_up => game.signal(:hup)
    :end_of_input => game.close_input()
    :kill => {
      wait(1900ms)
      game.signal(:kill)
    }
  }

  expect game.wait_for_exit(1s) is not none
}

// A whole sitting, which has to end well.
pub fn play(options: Str, keys: Str) {
  game = start(options)
  game.type_text(keys)
  expect quit(game) == 0
}

pub fn files() -> Map<Text, List<u8>> { scenarios.main_host().edit_disk(disk => copy disk.files) }

// Starts the game for `story` to play, and then quits, which has to end well.
pub fn come_back(story: fn(HostProcess), options: Str = "") {
  game = start(options)
  story(game)
  expect quit(game) == 0
}

// What she sees if she comes back and types just these keys.
pub fn coming_back(keys: Str = "", options: Str = "") -> Text {
  var screen = ""
  come_back(game => { screen = press(game, keys) }, options)
  screen
}

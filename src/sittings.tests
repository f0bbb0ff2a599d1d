// Whole sittings: the real main is started again and again on one simulated machine.
import extra/tui
import server/scenarios { HostProcess, start_command, wait }
import ./main as program

fn on_a_new_machine(story: fn()) {
  scenarios.run(program.main, autostart: false, settings: ["XDG_STATE_HOME=state"], story)
}

fn start(options: Str) -> HostProcess {
  game = start_command(options, has_terminal: true)
  wait(100ms)
  game
}

// Types the keys, and returns the screen's text with single spaces between its words.
fn press(game: HostProcess, keys: Str) -> Text {
  game.type_text(keys)
  wait(100ms)
  var pane = tui.Pane.new(80, 24, 0)
  _ = pane.push(game.terminal_output().bytes)

  // The legend shows pegs both ways, so it's left out.
  words = pane.frame(0).text().words().list().join(" ")
  words.replace("┅1┅ pegs you can", "").replace("┇1┇ pegs you'd", "")
}

fn shows(screen: Str, parts: [Str]) -> Bool { parts.all(part => screen.contains(part)) }

fn quit(game: HostProcess) -> Int? {
  game.type_text("q")
  game.wait_for_exit(10s)
}

// A whole sitting, which has to end well.
fn play(options: Str, keys: Str) {
  game = start(options)
  game.type_text(keys)
  expect quit(game) == 0
}

type Exit = quit | ctrl_c | hang_up | end_of_input | kill

test "she comes back to every walk, however the game ended" with scenarios {
  exit = each(Exit.all)
  on_a_new_machine(() => {
    first = start("--seed 1")
    _ = press(first, "dddsaanddd")
    match exit {
      :quit => first.type_text("q")
      :ctrl_c => first.type_text("\x03")
      :hang_up => first.signal(:hup)
      :end_of_input => first.close_input()
      :kill => {
        wait(1900ms)
        first.signal(:kill)
      }
    }

    expect first.wait_for_exit(1s) is not none
    game = start("")
    expect shows(press(game, ""), ["World 2:", "Steps 3 Seed 1 "])
    expect shows(press(game, "p"), ["World 1:", "Steps 6 ", "┅1┅ ", "¦"])
    expect shows(press(game, "uuuuuu"), ["Steps 12 ", "┇1┇ "])
    expect quit(game) == 0
  })
}

test "a record outlasts starting again and quitting" with scenarios {
  on_a_new_machine(() => {
    play("--seed 1", "dddsaassdsrggwawwdddsrwawwdddsr")
    game = start("")
    expect shows(press(game, ""), ["Steps 0 "])
    expect shows(press(game, "b"), ["1 The Die not begun ★★★ in 8 "])
    expect quit(game) == 0
  })
}

test "a walk is still guided when she comes back" with scenarios {
  on_a_new_machine(() => {
    play("--seed 1", "wggnp")
    game = start("")
    expect shows(press(game, ""), ["Guided Gates 0/1 Steps 1 "])
    expect shows(press(game, "awwddds"), ["You earn ★☆☆"])
    expect not shows(press(game, "r"), ["Guided"])
    finished = press(game, " dd wawwdddsg")
    expect shows(finished, ["You earn ★★★"]) and not shows(finished, ["Guided"])
    expect quit(game) == 0
  })
}

test "each seed has a voyage of its own" with scenarios {
  on_a_new_machine(() => {
    play("--seed 1", "ddd")
    play("--seed 2", "dd")
    last = start("")
    expect shows(press(last, ""), ["Steps 2 Seed 2 "]) and quit(last) == 0

    fresh = start("--new")
    screen = press(fresh, "")
    expect shows(screen, ["World 1:", "Steps 0 "]) and quit(fresh) == 0
    expect not shows(screen, ["Seed 1 "]) and not shows(screen, ["Seed 2 "])

    far = start("--seed 1 --world 20")
    page = press(far, "b")
    expect shows(page, ["1 The Die 0 of 1 gates, 3 steps", "Wheel not begun > 20 Uncharted"])
    expect quit(far) == 0

    before = files()
    expect start("--new --seed 1").wait_for_exit(1s) == 2 and files() == before
  })
}

fn files() -> Map<Text, List<u8>> { scenarios.main_host().edit_disk(disk => copy disk.files) }

test "she comes back with no spyglass, guide, question or page" with scenarios {
  keys = each("ddd r", "dddgb")
  on_a_new_machine(() => {
    play("--seed 1", keys)
    game = start("")
    screen = press(game, "")
    expect shows(screen, ["Steps 3 ", "u retrace"])
    for absent in ["Spyglass", "Guide:", "Press r again"] { expect not screen.contains(absent) }
    expect shows(press(game, "r"), ["Steps 3 ", "Press r again"])
    expect shows(press(game, "bbr"), ["Steps 3 ", "Press r again"])
    expect quit(game) == 0
  })
}

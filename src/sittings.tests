// Whole sittings: the real main is started again and again on one simulated machine.
import sim
import server/scenarios { power_loss, set_disk_fault, wait, write_file }
import ./machine { Exit, end, files, on_a_new_machine, play, press, quit, shows, start }

test "she comes back to every walk, however the game ended" with scenarios {
  exit = each(Exit.all)
  on_a_new_machine(() => {
    first = start("--seed 1")
    _ = press(first, "dddsaanddd")
    end(first, exit)
    game = start("")
    expect shows(press(game, ""), ["World 2:", "Steps 3 Seed 1 "])
    expect shows(press(game, "p"), ["World 1:", "Steps 6 ", "┅1┅ ", "¦"])
    expect shows(press(game, "uuuuuu"), ["Steps 12 ", "┇1┇ "])
    expect quit(game) == 0
  })
}

test "a dropped loop stays dropped after a visit to another world, and after quitting"
    with scenarios {
  on_a_new_machine(() => {
    play("--seed 1", "ddwasnp")
    second = start("")
    expect shows(press(second, ""), ["World 1:", "Steps 5 "])
    expect shows(press(second, "u"), ["Steps 6 "]) and quit(second) == 0

    third = start("")
    expect shows(press(third, ""), ["Steps 6 "]) and shows(press(third, "u"), ["Steps 6 "])
    expect shows(press(third, "a"), ["Gate 1 is shut"]) and quit(third) == 0  // It's beside home.
  })
}

test "a record outlasts starting again and quitting" with scenarios {
  on_a_new_machine(() => {
    play("--seed 1", "dddsaassdsrggwawwdddsrwawwdddsr")
    game = start("")
    expect shows(press(game, ""), ["Steps 0 "])
    expect shows(press(game, "b"), ["1 The Die not begun ★★★ in 8 "])
    expect quit(game) == 0
  })
}

test "a walk is still guided when she comes back" with scenarios {
  on_a_new_machine(() => {
    play("--seed 1", "wggnp")
    game = start("")
    expect shows(press(game, ""), ["Guided Gates 0/1 Steps 1 "])
    expect shows(press(game, "awwddds"), ["You earn ★☆☆"])
    expect not shows(press(game, "r"), ["Guided"])
    finished = press(game, " dd wawwdddsg")
    expect shows(finished, ["You earn ★★★"]) and not shows(finished, ["Guided"])
    expect quit(game) == 0
  })
}

test "each seed has a voyage of its own" with scenarios {
  on_a_new_machine(() => {
    play("--seed 1", "ddd")
    play("--seed 2", "dd")
    last = start("")
    expect shows(press(last, ""), ["Steps 2 Seed 2 "]) and quit(last) == 0

    fresh = start("--new")
    screen = press(fresh, "")
    expect shows(screen, ["World 1:", "Steps 0 "]) and quit(fresh) == 0
    expect not shows(screen, ["Seed 1 "]) and not shows(screen, ["Seed 2 "])

    far = start("--seed 1 --world 20")
    page = press(far, "b")
    expect shows(page, ["1 The Die 0 of 1 gates, 3 steps", "Wheel not begun > 20 Uncharted"])
    expect quit(far) == 0

    before = files()
    expect start("--new --seed 1").wait_for_exit(1s) == 2 and files() == before
  })
}

test "she comes back with no spyglass, guide, question or page" with scenarios {
  keys = each("ddd r", "dddgb")
  on_a_new_machine(() => {
    play("--seed 1", keys)
    game = start("")
    screen = press(game, "")
    expect shows(screen, ["Steps 3 ", "u retrace"])
    for absent in ["Spyglass", "Guide:", "Press r again"] { expect not screen.contains(absent) }
    expect shows(press(game, "r"), ["Steps 3 ", "Press r again"])
    expect shows(press(game, "bbr"), ["Steps 3 ", "Press r again"])
    expect quit(game) == 0
  })
}

test "two games keep each other's records, and the walks that only the other has changed"
    with scenarios {
  on_a_new_machine(() => {
    (first, second) = (start("--seed 1"), start("--seed 1"))
    _ = press(first, "wawwddds\rddd")
    expect quit(first) == 0
    _ = press(second, "n d pdddsaassds")  // A look at world 2 doesn't change it.
    expect quit(second) == 0

    game = start("")
    expect shows(press(game, ""), ["World 1:", "That took 10 steps", "Record: ★★★ in 8."])
    expect shows(press(game, "n"), ["World 2:", "Steps 3 "])
    expect quit(game) == 0
  })
}

test "a game doesn't save a walk again after another game has changed it" with scenarios {
  on_a_new_machine(() => {
    first = start("--seed 1")
    _ = press(first, "d")
    wait(1s)
    play("--seed 1", "dd")
    _ = press(first, "ndp")
    expect quit(first) == 0

    game = start("")
    expect shows(press(game, ""), ["World 1:", "Steps 3 "]) and quit(game) == 0
  })
}

test "two games that save at the same moment lose nothing, in any order" with scenarios {
  on_a_new_machine(() => {
    (first, second) = (start("--seed 1"), start("--seed 1"))
    simulate(only: [], () => {
      sim.set_max_delay(20ms)
      first.type_text("wawwddds\rdddq")
      second.type_text("dddsaassdsnndq")
      expect first.wait_for_exit(1m) == 0 and second.wait_for_exit(1m) == 0
    })

    game = start("")
    expect shows(press(game, "b"), ["finished ★★★ in 8 ", "1 gates, 3 steps", "2 gates, 1 step"])
    expect quit(game) == 0
  })
}

test "whatever fails, the logbook opens, with the earlier walk and record or the later"
    with scenarios {
  on_a_new_machine(() => {
    play("--seed 1", "dddsaassdsnddd")
    ending = simulate(() => {
      sitting = start("")
      sitting.type_text("prwawwdddsq")
      sitting.wait_for_exit(1h)
    })

    power_loss()
    scenarios.main_host().start()
    game = start("")
    page = press(game, "b")
    is_later = shows(page, ["finished ★★★ in 8 "])
    expect is_later or (ending != 0 and shows(page, ["finished ★★☆ in 10 "]))
    expect shows(page, ["Seed 1 ", "0 of 1 gates, 3 steps"]) and quit(game) == 0
  })
}

test "it plays on without a logbook full of junk, leaves it alone, and says why" with scenarios {
  options = each("--seed 1", "", "--new")
  on_a_new_machine(() => {
    play("--seed 1", "ddd")
    for name, _ in files() { write_file(name, "junk") }
    junk = files()

    game = start(options)
    expect shows(press(game, ""), ["World 1: The Die Not saved Gates 0/1 Steps 0 "])
    _ = press(game, "ddndd")
    expect quit(game) == 1 and files() == junk
    expect game.terminal_output().contains("not saved: state/pendulum/last-seed: it's damaged")
  })
}

test "it finds a walk that's impossible in another world without her going there" with scenarios {
  on_a_new_machine(() => {
    play("--seed 1", "wawwdddsnndd")
    write_file("state/pendulum/seed-1/world-2", files()["state/pendulum/seed-1/world-1"])
    before = files()

    game = start("")
    expect shows(press(game, ""), ["World 3:", "Not saved", "Steps 2 "])
    expect shows(press(game, "pddb"), ["Not saved", "3 stars in all"])
    expect quit(game) == 1 and files() == before
    expect game.terminal_output().contains("seed-1/world-2: it has a walk or a record that's")
  })
}

test "it plays if XDG_STATE_HOME names a plain file" with scenarios {
  on_a_new_machine(() => {
    write_file("state", "plain")
    game = start("--seed 1")
    expect shows(press(game, "dd"), ["Not saved", "Steps 2 "])
    expect quit(game) == 1 and game.terminal_output().contains("state/pendulum")
  })
}

test "it says Not saved while the disk is full, and catches up if there's room again"
    with scenarios {
  recovers = each(true, false)
  on_a_new_machine(() => {
    first = start("--seed 1")
    set_disk_fault(:full)
    _ = press(first, "dddn")
    wait(500ms)
    expect shows(press(first, ""), ["Not saved"])
    if recovers { set_disk_fault(:ok) }
    wait(500ms)
    expect shows(press(first, ""), ["Not saved"]) != recovers
    expect quit(first) == if recovers { 0 } else { 1 }

    set_disk_fault(:ok)
    game = start("--world 1")
    expect shows(press(game, ""), [if recovers { "Steps 3 " } else { "Steps 0 " }])
    expect quit(game) == 0
  })
}

test "steps that she takes during a slow save are saved too" with scenarios {
  on_a_new_machine(() => {
    first = start("--seed 1")
    set_disk_fault(:slow(50ms))
    for _ in 0..10 { _ = press(first, "du") }
    wait(1900ms)
    first.signal(:kill)
    set_disk_fault(:ok)

    game = start("")
    expect shows(press(game, ""), ["Steps 20 "]) and quit(game) == 0
  })
}

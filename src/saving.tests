// What she comes back to, however the last game ended and whatever the disk did. The real main is
// started again and again on one simulated machine.
import server/scenarios { power_loss, set_disk_fault, wait, write_file }
import ./machine {
  Exit, come_back, coming_back, end, files, on_a_new_machine, play, press, quit, start,
}
import ./samples { shortest_keys }
import ./screens { says, says_all }

test "she comes back to every walk, however the game ended" with scenarios {
  exit = each(Exit.all)
  on_a_new_machine(() => {
    first = start("--seed 1")
    _ = press(first, "dddsaanddd")
    end(first, exit)
    come_back(game => {
      expect says_all(press(game, ""), ["World 2:", "Steps 3 Seed 1 "])
      expect says_all(press(game, "p"), ["World 1:", "Steps 6 ", "┅1┅ ", "¦"])
      expect says_all(press(game, "uuuuuu"), ["Steps 12 ", "┇1┇ "])
    })
  })
}

test "a dropped loop stays dropped after a visit to another world, and after quitting"
    with scenarios {
  on_a_new_machine(() => {
    play("--seed 1", "ddwasnp")
    come_back(game => {
      expect says_all(press(game, ""), ["World 1:", "Steps 5 "])
      expect says(press(game, "u"), "Steps 6 ")
    })

    come_back(game => {
      expect says(press(game, ""), "Steps 6 ") and says(press(game, "u"), "Steps 6 ")
      expect says(press(game, "a"), "Gate 1 is shut")  // It's beside home.
    })
  })
}

test "a record outlasts starting again and quitting" with scenarios {
  on_a_new_machine(() => {
    play("--seed 1", "dddsaassdsrgg{shortest_keys}r{shortest_keys}r")
    come_back(game => {
      expect says(press(game, ""), "Steps 0 ")
      expect says(press(game, "b"), "1 The Die not begun ★★★ in 8 ")
    })
  })
}

test "a walk is still guided when she comes back" with scenarios {
  on_a_new_machine(() => {
    play("--seed 1", "wggnp")
    come_back(game => {
      expect says(press(game, ""), "Guided Gates 0/1 Steps 1 ")
      expect says(press(game, shortest_keys.trim_prefix("w")), "You earn ★☆☆")
      expect not says(press(game, "r"), "Guided")
      finished = press(game, " dd {shortest_keys}g")
      expect says(finished, "You earn ★★★") and not says(finished, "Guided")
    })
  })
}

test "each seed has a voyage of its own" with scenarios {
  on_a_new_machine(() => {
    play("--seed 1", "ddd")
    play("--seed 2", "dd")
    expect says(coming_back(), "Steps 2 Seed 2 ")

    screen = coming_back(options: "--new")
    expect says_all(screen, ["World 1:", "Steps 0 "])
    expect not says(screen, "Seed 1 ") and not says(screen, "Seed 2 ")

    page = coming_back("b", "--seed 1 --world 20")
    expect says_all(page, ["1 The Die 0 of 1 gates, 3 steps", "Wheel not begun > 20 Uncharted"])

    before = files()
    expect start("--new --seed 1").wait_for_exit(1s) == 2 and files() == before
  })
}

test "she comes back with no spyglass, guide, question or page" with scenarios {
  keys = each("ddd r", "dddgb")
  on_a_new_machine(() => {
    play("--seed 1", keys)
    come_back(game => {
      screen = press(game, "")
      expect says_all(screen, ["Steps 3 ", "u retrace"])
      for absent in ["Spyglass", "Guide:", "Press r again"] { expect not says(screen, absent) }
      expect says_all(press(game, "r"), ["Steps 3 ", "Press r again"])
      expect says_all(press(game, "bbr"), ["Steps 3 ", "Press r again"])
    })
  })
}

test "whatever fails, the logbook opens, with the earlier walk and record or the later"
    with scenarios {
  on_a_new_machine(() => {
    play("--seed 1", "dddsaassdsnddd")
    ending = simulate(() => {
      sitting = start("")
      sitting.type_text("pr{shortest_keys}q")
      sitting.wait_for_exit(1h)
    })

    power_loss()
    scenarios.main_host().start()
    page = coming_back("b")
    is_later = says(page, "finished ★★★ in 8 ")
    expect is_later or (ending != 0 and says(page, "finished ★★☆ in 10 "))
    expect says_all(page, ["Seed 1 ", "0 of 1 gates, 3 steps"])
  })
}

test "it plays if XDG_STATE_HOME names a plain file" with scenarios {
  on_a_new_machine(() => {
    write_file("state", "plain")
    game = start("--seed 1")
    expect says_all(press(game, "dd"), ["Not saved", "Steps 2 "])
    expect quit(game) == 1 and game.terminal_output().contains("state/pendulum")
  })
}

test "it says Not saved while the disk is full, and catches up if there's room again"
    with scenarios {
  recovers = each(true, false)
  on_a_new_machine(() => {
    first = start("--seed 1")
    set_disk_fault(:full)
    _ = press(first, "dddn")
    wait(500ms)
    expect says(press(first, ""), "Not saved")
    if recovers { set_disk_fault(:ok) }
    wait(500ms)
    expect says(press(first, ""), "Not saved") != recovers
    expect quit(first) == if recovers { 0 } else { 1 }

    set_disk_fault(:ok)
    screen = coming_back(options: "--world 1")
    expect says(screen, if recovers { "Steps 3 " } else { "Steps 0 " })
  })
}

test "steps that she takes during a slow save are saved too" with scenarios {
  on_a_new_machine(() => {
    first = start("--seed 1")
    set_disk_fault(:slow(50ms))
    for _ in 0..10 { _ = press(first, "du") }
    wait(1900ms)
    first.signal(:kill)
    set_disk_fault(:ok)

    expect says(coming_back(), "Steps 20 ")
  })
}

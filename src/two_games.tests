// What's saved when one game is left open while she plays another.
import server/scenarios { wait }
import ./machine { coming_back, on_a_new_machine, play, press, quit, shows, start }

test "a key that takes no step doesn't replace the walk that another game has saved"
    with scenarios {
  keys = each("g", "a", "gr")  // A gate refuses the a.
  on_a_new_machine(() => {
    first = start("--seed 1")
    play("--seed 1", "ssaaww")
    _ = press(first, keys)
    wait(3s)
    screen = press(first, "")
    expect shows(screen, ["Steps 0 "]) and shows(screen, ["Guided"]) == (keys == "g")
    expect not shows(screen, ["Not saved"]) and quit(first) == 0
    expect shows(coming_back(), ["The Die Gates 1/1 Steps 6 "])
  })
}

test "her next step saves all of her own walk" with scenarios {
  on_a_new_machine(() => {
    first = start("--seed 1")
    play("--seed 1", "ssaaww")
    _ = press(first, "g")
    wait(3s)
    _ = press(first, "d")
    expect quit(first) == 0 and shows(coming_back(), ["Guided Gates 0/1 Steps 1 "])
  })
}

test "a game that's alone saves a change that's no step" with scenarios {
  (earlier, later, title) = each(("", "g", "The Die Guided"), ("dd", "rr", "The Die"))
  on_a_new_machine(() => {
    game = start("--seed 1")
    _ = press(game, earlier)
    wait(3s)
    _ = press(game, later)
    expect quit(game) == 0 and shows(coming_back(), ["{title} Gates 0/1 Steps 0 "])
  })
}

test "starting again doesn't replace another game's walk, and retracing does" with scenarios {
  (keys, steps) = each(("rr", 3), ("u", 2))
  on_a_new_machine(() => {
    first = start("--seed 1")
    _ = press(first, "d")
    wait(3s)
    second = start("--seed 1")
    expect shows(press(second, ""), ["Steps 1 "])
    _ = press(second, "dd")
    expect quit(second) == 0
    _ = press(first, keys)
    expect quit(first) == 0

    // The gate that refuses an a is beside home.
    expect shows(coming_back(), ["Steps {steps} "])
    expect shows(coming_back("a"), ["Gate 1 is shut"]) == (keys == "u")
  })
}

// What happens when one of the logbook's files is damaged or lost.
import server/scenarios { remove_file, write_file }
import ./machine { coming_back, files, on_a_new_machine, play, press, quit, shows, start }

const last_seed = "state/pendulum/last-seed"

fn cut_short(file: Str) { write_file(file, files()[file][..3]) }

test "if the last seed can't be read, she comes back to the voyage with the most walks"
    with scenarios {
  on_a_new_machine(() => {
    for (seed, keys) in [(1, "dd"), (5, "dnw"), (2, "")] { play("--seed {seed}", keys) }
    cut_short(last_seed)
    before = files()

    game = start("")
    expect shows(press(game, ""), ["World 2:", "Not saved", "Steps 1 Seed 5 "])
    expect quit(game) == 1 and files() == before
    expect game.terminal_output().contains("{last_seed}: it's damaged")

    remove_file(last_seed)
    screen = coming_back()
    expect shows(screen, ["World 2:", "Steps 1 Seed 5 "]) and not shows(screen, ["Not saved"])
  })
}

test "if the last seed is missing, the lowest seed settles a tie, and --new still picks another"
    with scenarios {
  is_new = each(false, true)
  on_a_new_machine(() => {
    play("--seed 1", "dd")
    play("--seed 5", "d")
    remove_file(last_seed)

    game = start(if is_new { "--new" } else { "" })
    screen = press(game, "")
    expect shows(screen, [if is_new { "Steps 0 " } else { "Steps 2 " }]) and quit(game) == 0
    expect shows(screen, ["Seed 1 "]) != is_new and not shows(screen, ["Seed 5 "])
  })
}

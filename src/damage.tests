// What happens when one of the logbook's files is damaged or lost.
import bytes
import crc
import server/scenarios {
  HostProcess, remove_file, set_disk_fault, start_command, wait, write_file,
}
import ./entry { Saved }
import ./game { Diary }
import ./machine { Exit, coming_back, end, files, on_a_new_machine, play, press, quit, start }
import ./samples { shortest_keys }
import ./screens { says, says_all }

const last_seed = "state/pendulum/last-seed"

fn cut_short(file: Str) { write_file(file, files()[file][..3]) }

test "if the last seed can't be read, she comes back to the voyage with the most walks"
    with scenarios {
  on_a_new_machine(() => {
    for (seed, keys) in [(1, "dd"), (5, "dnw"), (2, "")] { play("--seed {seed}", keys) }
    cut_short(last_seed)
    before = files()

    game = start("")
    expect says_all(press(game, ""), ["World 2:", "Not saved", "Steps 1 Seed 5 "])
    expect quit(game) == 1 and files() == before
    expect game.terminal_output().contains("{last_seed}: it's damaged")

    remove_file(last_seed)
    screen = coming_back()
    expect says_all(screen, ["World 2:", "Steps 1 Seed 5 "]) and not says(screen, "Not saved")
  })
}

test "if the last seed is missing, the lowest seed settles a tie, and --new still picks another"
    with scenarios {
  is_new = each(false, true)
  on_a_new_machine(() => {
    play("--seed 1", "dd")
    play("--seed 5", "d")
    remove_file(last_seed)

    screen = coming_back(options: if is_new { "--new" } else { "" })
    expect says(screen, if is_new { "Steps 0 " } else { "Steps 2 " })
    expect says(screen, "Seed 1 ") != is_new and not says(screen, "Seed 5 ")
  })
}

test "if the last seed is missing, --world alone finds the largest voyage too" with scenarios {
  on_a_new_machine(() => {
    for (seed, keys) in [(1, "dd"), (5, "dnw"), (2, "")] { play("--seed {seed}", keys) }
    remove_file(last_seed)
    expect says_all(coming_back(options: "--world 1"), ["World 1:", "Steps 1 Seed 5 "])
  })
}

test "if the last seed's voyage has been erased, that seed begins again" with scenarios {
  on_a_new_machine(() => {
    play("--seed 1", "dd")
    play("--seed 5", "dnw")
    scenarios.main_host().edit_disk(disk => {
      disk.files.retain((name, _) => not name.contains("/seed-5/"))
      disk.folders.retain((name, _) => not name.ends_with("/seed-5"))
    })

    screen = coming_back()
    expect says_all(screen, ["World 1:", "Steps 0 Seed 5 "]) and not says(screen, "Not saved")
    expect says(coming_back(options: "--seed 1"), "Steps 2 ")
  })
}

test "damage in one voyage doesn't stop another's saving, and Ctrl-C names it" with scenarios {
  file = "state/pendulum/seed-1/world-1"
  on_a_new_machine(() => {
    play("--seed 1", "dd")
    cut_short(file)

    other = start("--seed 2")
    _ = press(other, "wasd")
    expect quit(other) == 0 and not other.terminal_output().contains("Not saved")

    damaged = start("--seed 1")
    expect says_all(press(damaged, ""), ["Not saved", "Steps 0 "])
    damaged.type_text("\x03")
    expect damaged.wait_for_exit(1s) == 130
    expect damaged.terminal_output().contains("{file}: it's damaged")
    expect says(coming_back(), "Steps 4 Seed 2 ")
  })
}

test "it plays on without a logbook full of junk, leaves it alone, and says why" with scenarios {
  options = each("--seed 1", "", "--new")
  on_a_new_machine(() => {
    play("--seed 1", "ddd")
    for name, _ in files() { write_file(name, "junk") }
    junk = files()

    game = start(options)
    expect says(press(game, ""), "World 1: The Die Not saved Gates 0/1 Steps 0 ")
    _ = press(game, "ddndd")
    expect quit(game) == 1 and files() == junk
    expect game.terminal_output().contains("not saved: state/pendulum/last-seed: it's damaged")
  })
}

// Waits for "Not saved", and returns the files as they were at that moment.
fn files_at_warning(game: HostProcess) -> Map<Text, List<u8>>? {
  for _ in 0..2000 {
    if game.terminal_output().contains("Not saved") { return files() }
    wait(1ms)
  }

  none
}

test "damage that's found during a game stops its saving" with scenarios {
  file = "state/pendulum/{each("seed-1/world-1", "seed-1/present-world", "last-seed")}"
  on_a_new_machine(() => {
    game = start("--seed 1")
    _ = press(game, "dd")
    wait(3s)
    cut_short(file)
    game.type_text("w")
    before = files_at_warning(game)
    _ = press(game, "nwasd")
    expect quit(game) == 1 and files() == before
    expect game.terminal_output().contains("{file}: it's damaged")

    remove_file(file)
    steps = if file.ends_with("world-1") { 0 } else { 3 }
    expect says_all(coming_back(), ["World 1:", "Steps {steps} "])
    expect says_all(coming_back("n"), ["World 2:", "Steps 0 "])
  })
}

test "an impossible walk in the world where she starts stops even the first save" with scenarios {
  on_a_new_machine(() => {
    play("--seed 1", shortest_keys)
    write_file("state/pendulum/seed-1/world-2", files()["state/pendulum/seed-1/world-1"])
    before = files()

    game = start("--world 2")
    expect says(press(game, ""), "Not saved") and quit(game) == 1 and files() == before
  })
}

test "it finds a walk that's impossible in another world without her going there" with scenarios {
  on_a_new_machine(() => {
    play("--seed 1", "{shortest_keys}nndd")
    write_file("state/pendulum/seed-1/world-2", files()["state/pendulum/seed-1/world-1"])
    before = files()

    game = start("")
    expect says_all(press(game, ""), ["World 3:", "Not saved", "Steps 2 "])
    expect says_all(press(game, "pddb"), ["Not saved", "3 stars in all"])
    expect quit(game) == 1 and files() == before
    expect game.terminal_output().contains("seed-1/world-2: it has a walk or a record that's")
  })
}

table Victim    | file: Str              | world: Int? {
  last_seed     | "last-seed"            | none
  present_world | "seed-1/present-world" | none
  first_world   | "seed-1/world-1"       | 1
  second_world  | "seed-1/world-2"       | 2
}

data Mishap {
  victim: Victim,
  // In a world's file, it's an impossible walk with a sound checksum.
  is_impossible: Bool,
  is_before_the_start: Bool,
  is_disk_slow: Bool,
}

type Key = step | retrace | guide | next | previous | page
type Keys = List<Key> where it.size <= 8

table typed(key: Key) -> Str {
  :step     => "d"
  :retrace  => "u"
  :guide    => "g"
  :next     => "n"
  :previous => "p"
  :page     => "bb"
}

fn spoil(file: Str, mishap: Mishap) {
  if not mishap.is_impossible or mishap.victim.world is none { return cut_short(file) }

  body = bytes.encode(Saved { walk: Diary { steps: [:retrace] }, record: none })
  write_file(file, concat([crc.crc32(0, body).be_bytes(), body]))
}

test "whatever is damaged and whenever it's found, nothing is written once the game has said so" (
  mishap: Mishap,
  earlier: Keys,
  later: Keys,
  exit: Exit,
) with scenarios {
  set_time_limit(120s)
  file = "state/pendulum/{mishap.victim.file}"
  on_a_new_machine(() => {
    play("--seed 1", "ddndd")
    if mishap.is_before_the_start { spoil(file, mishap) }
    if mishap.is_disk_slow { set_disk_fault(:slow(20ms), optional: true) }
    game = start_command("--seed 1 --world 1", has_terminal: true)
    if not mishap.is_before_the_start {
      wait(1s)
      spoil(file, mishap)
    }

    // She changes both walks in the end, so the damage has to be found.
    spoiled = files()[file]
    game.type_text(earlier.map(typed).join("") + "p".repeat(earlier.size) + "drrndrr")
    before = files_at_warning(game)
    expect before?.get(file) == spoiled

    // It has stopped for good, even if she does as it will say.
    remove_file(file)
    rest = files()
    for key in later { _ = press(game, typed(key)) }
    expect says(press(game, ""), "Not saved")
    end(game, exit)
    expect files() == rest
    expect exit is :kill or game.terminal_output().contains("not saved: {file}: it")
  })
}

import system { FakeDisk, FakeEnv }
import ./game { Game }
import ./samples { diary_of, moves }

with Env = FakeEnv { vars: Map.of_pairs([("XDG_STATE_HOME", "state"), ("HOME", "home")]) },
  Fs, Disk, FileInfo, FileControl = FakeDisk.new()

const first_world = "state/pendulum/seed-1/world-1"

// Takes these steps in the first world, and saves them.
fn save_walk(seed: u32, letters: Str) -> Journey {
  var journey = Journey(Game.new(seed, 1))
  for move in moves(letters) { journey.obey(:steer(move)) }
  for entry in journey.take_changes() { save_entry(entry) }
  save_place(Place { seed, world: 1 })
  journey
}

test "a voyage is read back as it was saved, by its seed or as the last one" {
  (first, second) = (save_walk(1, "ULUURRRD"), save_walk(2, "RR"))
  expect resume(:with_seed(1), none) == (first, none)
  expect resume(:last, none) == (second, none)
}

test "the logbook is under the home folder if XDG_STATE_HOME is unset or empty" {
  if each(true, false) {
    Env.vars["XDG_STATE_HOME"] = ""
  } else {
    _ = Env.vars.swap_remove("XDG_STATE_HOME")
  }

  _ = save_walk(1, "R")
  expect Fs.files.has("home/.local/state/pendulum/seed-1/world-1")
}

test "with no home folder either, it says so" {
  Env.vars = Map()
  expect resume(:last, none).1 is some(trouble) and trouble.message.contains("HOME")
}

test "an unused seed is found even if the one that's drawn is taken, and is the last short one" {
  for seed in [random_seeds - 1, random_seeds] { save_place(Place { seed: u32(seed), world: 2 }) }
  Random.below.answer_next(random_seeds - 1)
  expect resume(:unused, none) == (Journey(Game.new(random_seeds + 1, 1)), none)
}

test "a file with any byte changed or its end cut off is refused, and isn't saved over" {
  _ = save_walk(1, "RRR")
  file = each(first_world, "state/pendulum/seed-1/present-world", "state/pendulum/last-seed")
  sound = copy Fs.files[file]
  for at, byte in sound {
    for damaged in [copy sound[..at], sound[..at] + [byte ^ 1] + sound[at + 1..]] {
      Fs.files[file] = damaged
      expect resume(:with_seed(1), none).1 == Trouble { message: "{file}: it's damaged" }
      expect save_walk(1, "R") fails Trouble { .. }
      expect Fs.files[file] == damaged
    }
  }
}

test "an impossible walk or record isn't played or saved over" {
  contents = sealed(
    each(
      Saved { walk: diary_of("L"), record: none },
      Saved { walk: diary_of("R"), record: diary_of("R") },
    )
  )
  Fs.files[first_world] = contents
  (journey, _) = resume(:with_seed(1), none)
  expect journey.impossible == 1 and journey.game == Game.new(1, 1) and journey.total_stars() == 0
  expect save_walk(1, "R") fails Trouble { .. }
  expect Fs.files[first_world] == contents
}

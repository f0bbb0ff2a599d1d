import codec
import system { FakeDisk, FakeEnv }
import ./game { Game }
import ./planet { Move }
import ./samples { diary_of, moves, shortest_moves, sitting_in }
import ./search

with Env = FakeEnv { vars: Map.of_pairs([("XDG_STATE_HOME", "state"), ("HOME", "home")]) },
  Fs, Disk, FileInfo, FileControl = FakeDisk.new()

const first_world = "state/pendulum/seed-1/world-1"

// This is the only game, so it has seen whatever is saved.
fn save_changes(edit sitting: Sitting) {
  for change in sitting.take_changes() {
    game = change.entry.game
    earlier = read<Saved>(world_file(game.seed, game.number))
    expect save_change(change, [earlier?.walk else Diary {}]) is :hers
  }
}

// Takes these steps in the first world, and saves them.
fn save_walk(seed: u32, letters: Str) -> Sitting {
  var sitting = sitting_in(seed, 1)
  for move in moves(letters) { sitting.obey(:play(:steer(move))) }
  for change in sitting.take_changes() { _ = save_change(change, []) }
  save_place(Place { seed, world: 1 })
  sitting
}

test "a voyage is read back as it was saved, by its seed or as the last one" {
  (first, second) = (save_walk(1, shortest_moves), save_walk(2, "RR"))
  expect resume(:with_seed(1), none) == (first, none)
  expect resume(:last, none) == (second, none)
}

test "the logbook is under the home folder if XDG_STATE_HOME is unset or empty" {
  if each(true, false) {
    Env.vars["XDG_STATE_HOME"] = ""
  } else {
    _ = Env.vars.swap_remove("XDG_STATE_HOME")
  }

  _ = save_walk(1, "R")
  expect Fs.files.has("home/.local/state/pendulum/seed-1/world-1")
}

test "with no home folder either, it says so" {
  Env.vars = Map()
  expect resume(:last, none).1 is some(damage) and damage.message.contains("HOME")
}

test "an unused seed is found even if the one that's drawn is taken, and is the last short one" {
  for seed in [random_seeds - 1, random_seeds] { save_place(Place { seed: u32(seed), world: 2 }) }
  Random.below.answer_next(random_seeds - 1)
  expect resume(:unused, none) == (sitting_in(random_seeds + 1, 1), none)
}

// As text, 10 comes before 9.
type SomeSeed = u32 where 8 <= it <= 11
type WorldCount = Int where 0 <= it <= 3
type LastSeedFile = sound | missing | cut_short | folder

test "she comes back to the last seed, or else the largest voyage, and only with none to a new one" (
  voyages: Map<SomeSeed, WorldCount>,
  last_seed: LastSeedFile,
) {
  run_as_written()
  var last: u32? = none, largest: (u32, Int)? = none
  for seed, worlds in voyages {
    save_place(Place { seed, world: 1 })
    for number in 1..=worlds {
      Fs.files["state/pendulum/seed-{seed}/world-{number + 1}"] =
        sealed(Saved { walk: Diary {}, record: none })
    }

    last = seed
    if largest is some((best, most)) and (most > worlds or (most == worlds and best < seed)) {
      continue
    }

    largest = (seed, worlds)
  }

  // None of these is a voyage or a walk.
  for stray in ["seed-3", "seed-04/world-1", "seed-x/world-1", "seed-4294967296/world-1"] {
    Fs.files["state/pendulum/{stray}"] = []
  }

  if last is some(seed) {
    for stray in ["world-02", "world-+2", "world-0", "world-2.bak"] {
      Fs.files["state/pendulum/seed-{seed}/{stray}"] = []
    }
  }

  file = "state/pendulum/last-seed"
  if last_seed is not :sound { _ = Fs.files.swap_remove(file) }
  if last_seed is :cut_short { Fs.files[file] = [1, 2, 3] }
  if last_seed is :folder { Fs.folders[file] = true }

  if voyages.is_empty() { Random.below.answer_next(77) }
  (sitting, damage) = resume(:last, none)
  expect sitting.game().seed == ((if last_seed is :sound { last } else { largest?.0 }) else 77)
  expect (damage is none) == (last_seed is :sound | :missing)
}

test "a file with any byte changed or its end cut off is refused, and isn't saved over" {
  _ = save_walk(1, "RRR")
  file = each(first_world, "state/pendulum/seed-1/present-world", "state/pendulum/last-seed")
  sound = copy Fs.files[file]
  for at, byte in sound {
    for damaged in [copy sound[..at], sound[..at] + [byte ^ 1] + sound[at + 1..]] {
      Fs.files[file] = damaged
      expect resume(:with_seed(1), none).1 == Damage { message: "{file}: it's damaged" }
      expect save_walk(1, "R") fails Damage { .. }
      expect Fs.files[file] == damaged
    }
  }
}

test "an impossible walk or record isn't played or saved over" {
  contents = sealed(
    each(
      Saved { walk: diary_of("L"), record: none },
      Saved { walk: diary_of("R"), record: diary_of("R") },
    )
  )
  Fs.files[first_world] = contents
  (sitting, _) = resume(:with_seed(1), none)
  expect sitting.backlog.impossible == 1
    and sitting.game() == Game.new(1, 1)
    and sitting.journey.total_stars() == 0
  expect save_walk(1, "R") fails Damage { .. }
  expect Fs.files[first_world] == contents
}

test "a logbook that the first version wrote still opens" {
  for (file, hex) in [
    ("state/pendulum/last-seed", "575e691b81e9ec01"),
    ("state/pendulum/seed-1/present-world", "d5d3985a81766b01"),
    (
      first_world,
      "dbba983e82fc013682e083ba00019d4fb10064c13682c00655c13682c00655c13682c00655c13682c00655e0",
    ),
  ] {
    Fs.files[file] = codec.from_hex(hex) else panic("it's hex")
  }

  (sitting, damage) = resume(:last, none)
  expect damage is none and sitting.game().seed == 1 and sitting.game().diary == diary_of("RRRR")
}

test "a walk and a record that retraced their loops in the first version come back as they were" {
  // That version saved this after ddauuu, the shortest finish, r and ddwasu.
  Fs.files[first_world] = codec.from_hex(
    "ef419d9a82fc01368283ba00019d4fb1006ec13682c00655c13682c00655c13682c03afec0dfa5c0dfa5c0dfa5"
      + "c13682c06348c13682c03afec13682c06348c13682c06348c13682c00655c13682c00655c13682c00655c13682"
      + "c0ac84e083ba00019d4fb10066c13682c00655c13682c00655c13682c06348c13682c03afec13682c0ac84c0df"
      + "a5e0"
  ) else panic("it's hex")

  (resumed, damage) = resume(:with_seed(1), none)
  expect damage is none and resumed.game().diary == diary_of("RRULDU")
  expect resumed.journey.records[1].game.diary == diary_of("RRLRLL{shortest_moves}")

  // It can be saved over, and her retracing from now on isn't taken for that version's.
  var sitting = resumed
  sitting.obey(:play(:steer(:down)))
  sitting.obey(:play(:retrace))
  save_changes(edit sitting)
  expect resume(:with_seed(1), none) == (sitting, none)
}

type Action = walk(Move) | finish | guide | restart | switch_worlds | come_back

// The plain version has, for each of two worlds, whether the walk is guided and every finish so
// far.
test "whatever she does, she comes back to the same walks and to the best finish in each" (
  actions: List<Action>,
) {
  run_as_written()
  set_time_limit(120s)
  var sitting = sitting_in(1, 1), guided = [false, false], at = 0
  var finishes: [List<(Int, Int)>; 2] = [[], []]
  for action in actions + [:come_back] {
    was_finished = sitting.game().is_finished()
    match action {
      :walk(move) => sitting.obey(:play(:steer(move)))
      :finish => {
        way = search.route(sitting.game().world(), sitting.game().state) else panic("there's a way")
        for move in way { sitting.obey(:play(:steer(move))) }
      }
      :guide => {
        sitting.obey(:play(:toggle_guide))
        if not was_finished { guided[at] = true }
      }
      :restart => {
        sitting.obey(:play(:restart))
        if sitting.is_asking { sitting.obey(:play(:restart)) }
        guided[at] = false
      }
      :switch_worlds => {
        sitting.obey(:travel(1 - 2 * at))
        at = 1 - at
        continue
      }
      :come_back => {
        save_changes(edit sitting)
        save_place(Place { seed: 1, world: at + 1 })
        before = replace(edit sitting, resume(:last, none).0)
        while not sitting.backlog.is_empty() { sitting.read_next() }
        for number in 1..=2 { expect walk_in(sitting, number) == walk_in(before, number) }
      }
    }

    game = sitting.game()
    if game.is_finished() and not was_finished {
      stars = if guided[at] { 1 } else if game.steps == game.stage.offer.tour.size { 3 } else { 2 }
      finishes[at].push((stars, game.steps))
    }

    for world, earned in finishes {
      record = sitting.journey.records.get(world + 1)
        .map(best => (Int(best.stars()), Int(best.game.steps)))
      expect record == earned.max_by(((stars, steps)) => (stars, -steps))
    }
  }
}

fn walk_in(sitting: Sitting, number: WorldNumber) -> Game {
  sitting.journey.game_in(number)?.without_aids() else Game.new(1, number)
}

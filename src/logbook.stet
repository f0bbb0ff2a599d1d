// The logbook's files, in its folder:
//
//     last-seed               the seed last played
//     seed-42/present-world   the world that she's in, on that seed's voyage
//     seed-42/world-5         that world's walk and record
//
// Each world has a file of its own, so a game writes only the walks that it has changed.
import bytes { Anywhere, Bytes }
import crc
import io
import settings
import system
import ./entry { Change, Merged, Saved, WhoseWalk }
import ./game { Diary }
import ./sitting { Sitting }
import ./voyage { WorldNumber }

// A seed that the game picks is short enough to note down.
const random_seeds = 100_000

// How long to wait for another game that's saving the same file.
const wait_for_turn = 1s

// A file that's damaged, has an impossible walk or record, or can't be read at the start. A game
// that finds one saves nothing more.
pub data Damage { message: Text }

pub data Place { seed: u32, world: WorldNumber }

pub type Voyage = last | unused | with_seed(u32)

data LastSeed { seed: u32 }
data PresentWorld { number: WorldNumber }

LastSeed is Bytes { is_saved = true }
PresentWorld is Bytes { is_saved = true }

fn folder() -> Path {
  settings.path("XDG_STATE_HOME/pendulum")
    else settings.path("HOME/.local/state/pendulum")
    else fail settings.invalid("HOME", "it isn't set, and nor is XDG_STATE_HOME")
}

fn last_seed_file() -> Path { "{folder()}/last-seed" }

fn voyage_folder(seed: u32) -> Path { "{folder()}/seed-{seed}" }

fn present_world_file(seed: u32) -> Path { "{voyage_folder(seed)}/present-world" }

fn world_file(seed: u32, number: WorldNumber) -> Path { "{voyage_folder(seed)}/world-{number}" }

// Carries on a voyage with all of it that can be read, and says why any of it can't be.
pub fn resume(voyage: Voyage, world: WorldNumber?) -> (Sitting, Damage?) {
  var damage = List<Damage>()
  last = noting(edit damage, () => read<LastSeed>(last_seed_file()))
  seed = match voyage {
    :with_seed(given) => given
    :last => last?.seed else largest_voyage(edit damage) else unused_seed()
    :unused => unused_seed()
  }

  present = noting(edit damage, () => read<PresentWorld>(present_world_file(seed)))
  numbers = noting(edit damage, () => saved_worlds(seed)) else []
  var entries = Map<WorldNumber, Frozen<Saved>>()
  for number in numbers {
    saved = noting(edit damage, () => read<Saved>(world_file(seed, number))) else continue
    entries[number] = Frozen.of(saved)
  }

  (Sitting.resume(seed, world else present?.number else 1, entries), damage.first())
}

// Whatever keeps a file from being read counts as damage, since the game goes on without it.
fn noting<T: Owned>(
  edit damage: List<Damage>,
  work: fn() -> T? fails Damage | io.Error | settings.Invalid,
) -> T? {
  work() catch e {
    damage.push(Damage { message: "{e}" })
    none
  }
}

// The seed of the voyage that has walks saved in the most worlds, and among those the lowest.
fn largest_voyage(edit damage: List<Damage>) -> u32? {
  var voyages = List<(u32, Int)>()
  for number in try noting(edit damage, () => numbered_names(folder(), "seed-")) {
    seed = u32.of(number) else continue
    worlds = noting(edit damage, () => {
      saved_worlds(seed) catch io.Error { reason: :not_folder, .. } { none }
    }) else continue

    voyages.push((seed, worlds.size))
  }

  voyages.min_by(((seed, worlds)) => (-worlds, seed))?.0
}

fn unused_seed() -> u32 {
  var seed = u32(Random.below(random_seeds))

  // If the folder can't be looked at, reading the voyage will say why.
  while (io.exists(voyage_folder(seed)) catch _ { false }) { seed += 1 }
  seed
}

// Returns none if the voyage hasn't been begun.
fn saved_worlds(seed: u32) -> List<WorldNumber>? {
  (try numbered_names(voyage_folder(seed), "world-")).filter_map(number => WorldNumber.of(number))
}

// The numbers in names such as "world-5", but not "world-05". Returns none if the folder is
// missing.
fn numbered_names(parent: Path, prefix: Str) -> List<Int>? {
  names = io.list_names(parent) catch io.Error { reason: :missing, .. } { return none }
  names.filter_map(name => {
    number = try (try name.strip_prefix(prefix)).to_int()
    if name == "{prefix}{number}" { number } else { none }
  })
}

// Returns none if the file is missing.
fn read<T: Bytes<Anywhere> + Owned>(file: Path) -> T? {
  contents = io.read(file) catch io.Error { reason: :missing, .. } { return none }
  unsealed<T>(file, contents)
}

// Saves it as `Change.saved_over` says.
pub fn save_change(change: Change, seen: [Diary]) -> WhoseWalk {
  game = change.entry.game
  io.make_folders(voyage_folder(game.seed))
  file = world_file(game.seed, game.number)
  var whose = WhoseWalk.hers
  io.update(file, wait: wait_for_turn, contents => {
    merged = if contents is some(earlier) {
      change.saved_over(unsealed<Saved>(file, earlier), seen)
        else fail impossible(game.seed, game.number)
    } else {
      Merged { saved: change.entry.saved(), whose: :hers }
    }

    whose = merged.whose
    sealed(merged.saved)
  })

  whose
}

pub fn save_place(place: Place) {
  io.make_folders(voyage_folder(place.seed))
  replace_if_sound(present_world_file(place.seed), PresentWorld { number: place.world })
  replace_if_sound(last_seed_file(), LastSeed { seed: place.seed })
}

fn replace_if_sound<T: Bytes<Anywhere>>(file: Path, value: T) {
  io.update(file, wait: wait_for_turn, contents => {
    if contents is some(earlier) { _ = unsealed<T>(file, earlier) }
    sealed(value)
  })
}

// A file begins with a checksum, since damage could turn a walk into another that's possible.
fn sealed<T: Bytes<Anywhere>>(value: T) -> List<u8> {
  body = bytes.encode(value)
  concat([crc.crc32(0, body).be_bytes(), body])
}

fn unsealed<T: Bytes<Anywhere>>(file: Path, contents: [u8]) -> T {
  if contents.be32(0) is some(sum)
      and sum == crc.crc32(0, contents[4..])
      and bytes.try_decode<T>(contents[4..]) is some(value) {
    return value
  }

  fail Damage { message: "{file.display()}: it's damaged" }
}

pub fn impossible(seed: u32, number: WorldNumber) -> Damage {
  file = world_file(seed, number) catch e { return Damage { message: "{e}" } }
  Damage { message: "{file.display()}: it has a walk or a record that's impossible in its world" }
}

pub Damage is Shown {
  fn text(self) -> LogLine { system.unquoted_line(@message) }
}

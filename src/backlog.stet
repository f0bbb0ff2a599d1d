// The logbook's entries that haven't been played back yet. That means making each one's world,
// which is too slow to do for all of them at the start.
import ./entry { Entry, Saved }
import ./game { Game }
import ./voyage { WorldNumber }

pub type Backlog {
  // They're frozen because the screen copies a Backlog at every key.
  pub readonly unread: Map<WorldNumber, Frozen<Saved>>,
  // A world whose entry turned out to be impossible, and was left out.
  pub readonly impossible: WorldNumber? = none,
}

pub fn Backlog.new(take unread: Map<WorldNumber, Frozen<Saved>>) -> Backlog { Backlog { unread } }

pub fn Backlog.is_empty(self) -> Bool { @unread.is_empty() }

// Takes that world's entry out and plays it back. Returns none if it has none, or it's impossible.
pub fn Backlog.play_back(edit self, seed: u32, number: WorldNumber) -> Entry? {
  saved = try @unread.swap_remove(number)
  entry = saved.played(Game.new(seed, number))
  if entry is none { @impossible = number }
  entry
}

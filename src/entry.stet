// What the logbook has for one world. This module knows nothing about files.
part entry_laws

import bytes { Bytes }
import ./game {
  Diary, Game, finishes, is_same_but_for_aids_and_sand_order, is_possible, share_a_world,
  the_diary_tells_all,
}
import ./world { World }
import ./records { Record, is_as_good }

pub data Entry { game: Game, record: Record? }

// Whether she has taken a step in a world since it was last saved. Showing the guide, say, changes
// a walk without one.
pub type ChangeKind = with_step | without_step

// An entry that has to be saved.
pub data Change { entry: Entry, kind: ChangeKind }

// Only the steps are saved, so whatever is read has to be played again by the rules.
pub data Saved { walk: Diary, record: Diary? }

pub Saved is Bytes { is_saved = true }

// Whose walk is in the logbook after a save: this game's, or a different one that another saved.
pub type WhoseWalk = hers | theirs

pub data Merged { saved: Saved, whose: WhoseWalk }

// A step counts until it's saved, even if she has then started the world again.
pub fn ChangeKind.followed_by(self, later: ChangeKind) -> ChangeKind {
  if self is :with_step { :with_step } else { later }
}

// Two changes to one world, as one.
pub fn Change.followed_by(self, take later: Change) -> Change {
  Change { kind: @kind.followed_by(later.kind), entry: later.entry }
}

pub fn Entry.saved(self) -> Saved {
  Saved { walk: @game.diary, record: @record.map(record => record.game.diary) }
}

// Returns none if the walk or the record is impossible in that game's world.
pub fn Saved.played(self, in_world_of: Game) -> Entry? {
  claim (result is not none) == @is_possible_in(in_world_of.stage.offer.world)
  claim if result is some(entry) {
    entry.game.diary == @walk
      and entry.is_in_world_of(in_world_of)
      and entry.game.spyglass is none
      and entry.game.guide is none
      and is_as_good(entry.record, Record.of(entry.game))
      and (entry.record is none
        or entry.record?.game.diary == @record
        or entry.record?.game.diary == @walk)
  }

  claim every held: Record {
    if result is some(entry)
        and share_a_world(held.game.value, in_world_of)
        and held.game.diary == @record {
      is_as_good(entry.record, held)
    }
  }

  game = try in_world_of.replayed(@walk)
  var record = Record.of(game)
  if @record is some(diary) {
    record = records.better(try Record.of(try in_world_of.replayed(diary)), record)
  }

  Entry { game, record }
}

// What to save in place of `earlier`, which another game may have written. `seen` has the walks
// that this game could have left there. The better record stays, whichever walk does. Returns none
// if `earlier` is impossible, since it mustn't be replaced then.
pub fn Change.saved_over(self, earlier: Saved, seen: [Diary]) -> Merged? {
  spec world = @entry.game.stage.offer.world
  claim (result is not none) == earlier.is_possible_in(world)
  claim if result is some(merged) and @entry.is_in_world_of(@entry.game) {
    merged.saved.is_possible_in(world)
  }

  claim if result is some(merged) {
    merged.saved.walk
      == if @kind is :with_step or seen.has(earlier.walk) {
        @entry.game.diary
      } else {
        earlier.walk
      }
  }

  claim if result is some(merged) {
    (merged.whose is :hers) == (merged.saved.walk == @entry.game.diary)
  }

  other = try earlier.played(@entry.game)
  whose = @whose_walk_stays(earlier.walk, seen)
  kept = Entry {
    game: if whose is :hers { @entry.game } else { other.game },
    record: records.better(other.record, @entry.record),
  }

  Merged { saved: kept.saved(), whose }
}

// If another game has saved the very walk that she has, that counts as hers.
fn Change.whose_walk_stays(self, earlier: Diary, seen: [Diary]) -> WhoseWalk {
  if @kind is :with_step or seen.has(earlier) or earlier == @entry.game.diary {
    :hers
  } else {
    :theirs
  }
}

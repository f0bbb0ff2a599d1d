// What the logbook has for one world. This module knows nothing about files.
import bytes { Bytes }
import ./game { Diary, Game }
import ./records { Record }

pub data Entry { game: Game, record: Record? }

// Only the steps are saved, so whatever is read has to be played again by the rules.
pub data Saved { walk: Diary, record: Diary? }

pub Saved is Bytes { is_saved = true }

pub fn Entry.saved(self) -> Saved {
  Saved { walk: @game.diary, record: @record.map(record => record.game.diary) }
}

// Returns none if the walk or the record is impossible in that game's world.
pub fn Saved.played(self, in_world_of: Game) -> Entry? {
  game = try in_world_of.replayed(@walk)
  var record = Record.of(game)
  if @record is some(diary) {
    record = records.better(try Record.of(try in_world_of.replayed(diary)), record)
  }

  Entry { game, record }
}

// What to save in place of `earlier`, which another game may have written: this walk, and the
// better record. Returns none if `earlier` is impossible, since it mustn't be replaced then.
pub fn Entry.saved_over(self, earlier: Saved) -> Saved? {
  held = (try earlier.played(@game)).record
  Entry { game: @game, record: records.better(held, @record) }.saved()
}

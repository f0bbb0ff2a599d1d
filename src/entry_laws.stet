// What holds of any entry that's saved and played back.
part of entry

pub spec fn Entry.is_in_world_of(self, game: Game) -> Bool {
  share_a_world(@game, game)
    and if @record is some(record) { share_a_world(record.game.value, game) }
}

pub spec fn Saved.is_possible_in(self, world: World) -> Bool {
  is_possible(world, @walk)
    and if @record is some(diary) { is_possible(world, diary) and finishes(world, diary) }
}

claim every saved: Saved { bytes.try_decode<Saved>(bytes.encode(saved)) == saved }

// She comes back to the walk exactly as it was, and to a record that's no worse.
pub fn an_entry_comes_back(entry: Entry, start: Game) -> Entry? {
  proved require entry.is_in_world_of(start)
  claim result is some(back)
    and is_same_but_for_aids_and_sand_order(back.game, entry.game)
    and is_as_good(back.record, entry.record)

  again = try entry.saved().played(start)
  proof the_diary_tells_all(again.game, entry.game)
  again
}

// If she saves over another game's entry, she comes back to a record as good as either game's. The
// other's walk is intact, unless she has taken a step or this game has seen it, and then hers is.
pub fn a_second_game_loses_no_record(
  mine: Change,
  seen: [Diary],
  theirs: Entry,
  start: Game,
) -> Entry? {
  proved require mine.entry.is_in_world_of(start), theirs.is_in_world_of(start)
  spec kept = if mine.kind is :with_step or seen.has(theirs.game.diary) {
    mine.entry
  } else {
    theirs
  }

  claim result is some(back)
    and is_same_but_for_aids_and_sand_order(back.game, kept.game)
    and is_as_good(back.record, mine.entry.record)
    and is_as_good(back.record, theirs.record)

  again = try (try mine.saved_over(theirs.saved(), seen)).saved.played(start)
  proof the_diary_tells_all(again.game, kept.game)
  again
}

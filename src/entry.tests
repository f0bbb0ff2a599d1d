import ./samples { diary_of, shortest_moves }

const longer_moves = "RRRDLLDDRD"

test "a record has to be a walk that finished this world" {
  record = each("", shortest_moves[..7], "L", "{shortest_moves}U")
  expect Saved { walk: Diary {}, record: diary_of(record) }.played(Game.new(1, 1)) is none
}

test "the later walk stays if it has a new step, and the better record does, whoever made it" {
  (mine, theirs) = each((shortest_moves, longer_moves), (longer_moves, shortest_moves))
  entry = Saved { walk: diary_of("RR"), record: diary_of(mine) }.played(Game.new(1, 1))
    else panic("it's possible")
  change = Change { entry, kind: each(ChangeKind.all) }
  merged = change.saved_over(Saved { walk: diary_of(theirs), record: diary_of(theirs) }, [Diary {}])
  expect (merged?.whose == :hers) == (change.kind is :with_step)
  expect merged?.saved == Saved {
    walk: diary_of(if change.kind is :with_step { "RR" } else { theirs }),
    record: diary_of(shortest_moves),
  }
}

test "a walk that this game hasn't seen is hers if it's the one that she has" {
  saved = Saved { walk: Diary { is_guided: true }, record: none }
  entry = saved.played(Game.new(1, 1)) else panic("it's possible")
  expect Change { entry, kind: :without_step }.saved_over(saved, [Diary {}])
    == Merged { saved, whose: :hers }
}

test "nothing is saved over an impossible walk" {
  entry = Entry { game: Game.new(1, 1), record: none }
  change = Change { entry, kind: each(ChangeKind.all) }
  expect change.saved_over(Saved { walk: diary_of("L"), record: none }, [diary_of("L")]) is none
}

test "two changes to a world come to the later walk, with a step if either has one" {
  (first, second) = (each(ChangeKind.all), each(ChangeKind.all))
  home = Entry { game: Game.new(1, 1), record: none }
  walked =
    Saved { walk: diary_of("RR"), record: none }.played(home.game) else panic("it's possible")
  both = Change { entry: walked, kind: first }.followed_by(Change { entry: home, kind: second })
  expect both.entry == home and (both.kind is :with_step) == [first, second].has(:with_step)
}

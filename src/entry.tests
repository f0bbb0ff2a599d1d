import ./samples { diary_of }

const shortest = "ULUURRRD"
const longer = "RRRDLLDDRD"

test "a record has to be a walk that finished this world" {
  record = each("", "ULUURRR", "L", "ULUURRRDU")
  expect Saved { walk: Diary {}, record: diary_of(record) }.played(Game.new(1, 1)) is none
}

test "the later walk stays if it has a new step, and the better record does, whoever made it" {
  (mine, theirs) = each((shortest, longer), (longer, shortest))
  entry = Saved { walk: diary_of("RR"), record: diary_of(mine) }.played(Game.new(1, 1))
    else panic("it's possible")
  change = Change { entry, has_stepped: each(true, false) }
  expect change.saved_over(Saved { walk: diary_of(theirs), record: diary_of(theirs) }, [Diary {}])
    == Saved {
      walk: diary_of(if change.has_stepped { "RR" } else { theirs }),
      record: diary_of(shortest),
    }
}

test "nothing is saved over an impossible walk" {
  entry = Entry { game: Game.new(1, 1), record: none }
  change = Change { entry, has_stepped: each(true, false) }
  expect change.saved_over(Saved { walk: diary_of("L"), record: none }, [diary_of("L")]) is none
}

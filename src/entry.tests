import ./samples { diary_of }

const shortest = "ULUURRRD"
const longer = "RRRDLLDDRD"

test "a record has to be a walk that finished this world" {
  record = each("", "ULUURRR", "L", "ULUURRRDU")
  expect Saved { walk: Diary {}, record: diary_of(record) }.played(Game.new(1, 1)) is none
}

test "the later walk stays, and so does the better record, whoever made it" {
  (mine, theirs) = each((shortest, longer), (longer, shortest))
  entry = Saved { walk: diary_of("RR"), record: diary_of(mine) }.played(Game.new(1, 1))
    else panic("it's possible")
  expect entry.saved_over(Saved { walk: diary_of(theirs), record: diary_of(theirs) })
    == Saved { walk: diary_of("RR"), record: diary_of(shortest) }
}

test "nothing is saved over an impossible walk" {
  entry = Entry { game: Game.new(1, 1), record: none }
  expect entry.saved_over(Saved { walk: diary_of("L"), record: none }) is none
}

import ./samples { diary_of, shortest_moves, sitting_in }

test "the voyage stops at both ends, and she keeps her spyglass and guide there" {
  (number, change) = each((1, -1), (Int.max_value(), 1))
  var sitting = sitting_in(1, number)
  sitting.obey(:play(:toggle_spyglass))
  sitting.obey(:play(:toggle_guide))
  before = copy sitting
  sitting.obey(:travel(change))
  expect sitting == before and sitting.game().number == number
}

test "a world that she hasn't visited starts at home, even if it's an earlier one" {
  var sitting = sitting_in(7, 5)
  sitting.obey(:travel(-1))
  expect sitting.game() == Game.new(7, 4)
}

fn entries(walks: [(WorldNumber, Str)]) -> Map<WorldNumber, Frozen<Saved>> {
  Map.of(
    walks,
    ((number, walk)) => (number, Frozen.of(Saved { walk: diary_of(walk), record: none })),
  )
}

test "a saved walk is played back when she needs it, and no sooner" {
  var sitting = Sitting.resume(1, 2, entries([(1, shortest_moves), (2, "RRR")]))
  expect sitting.game().steps == 3 and not sitting.backlog.is_empty()
  if each(true, false) { sitting.obey(:travel(-1)) } else { sitting.read_next() }
  expect sitting.journey.game_in(1)?.steps == 8
    and sitting.journey.total_stars() == 3
    and sitting.backlog.is_empty()
  expect sitting.take_changes().is_empty() and sitting.backlog.impossible is none
}

test "an impossible walk is left out, and she keeps the others" {
  var sitting = Sitting.resume(1, each(1, 2, 3), entries([(1, "L"), (2, "RRR")]))
  while not sitting.backlog.is_empty() { sitting.read_next() }
  sitting.obey(:travel(1 - sitting.game().number))
  expect sitting.backlog.impossible == 1 and sitting.game() == Game.new(1, 1)
  expect sitting.journey.game_in(2)?.steps == 3
}

test "only a walk that she has changed has to be saved" {
  (step, restart) = (Command.play(:steer(:right)), Command.play(:restart))
  (commands, is_changed): (List<Command>, Bool) = each(
    ([:play(:toggle_spyglass), step, :toggle_page, restart, :play(:retrace)], false),
    ([step], true),
    ([:play(:steer(:left))], true),  // The gate is shut, and the message says so.
    ([:play(:toggle_guide)], true),
    ([step, restart, restart], true),
  )
  var sitting = sitting_in(1, 1)
  for command in commands + [:travel(1)] { sitting.obey(command) }
  expect sitting.take_changes().map(change => change.entry.game.number)
    == if is_changed { [1] } else { [] }
  expect sitting.take_changes().is_empty()
}

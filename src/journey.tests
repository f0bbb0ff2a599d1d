import ./samples { diary_of, shortest_moves }

test "the voyage stops at both ends, and she keeps her spyglass and guide there" {
  (number, change) = each((1, -1), (Int.max_value(), 1))
  var journey = Journey(Game.new(1, number))
  journey.obey(:toggle_spyglass)
  journey.obey(:toggle_guide)
  before = copy journey
  journey.obey(:travel(change))
  expect journey == before and journey.game.number == number
}

test "a world that she hasn't visited starts at home, even if it's an earlier one" {
  var journey = Journey(Game.new(7, 5))
  journey.obey(:travel(-1))
  expect journey.game == Game.new(7, 4)
}

fn entries(walks: [(WorldNumber, Str)]) -> Map<WorldNumber, Frozen<Saved>> {
  Map.of(
    walks,
    ((number, walk)) => (number, Frozen.of(Saved { walk: diary_of(walk), record: none })),
  )
}

test "a saved walk is played back when she needs it, and no sooner" {
  var journey = Journey.resume(1, 2, entries([(1, shortest_moves), (2, "RRR")]))
  expect journey.game.steps == 3 and not journey.backlog.is_empty()
  if each(true, false) { journey.obey(:travel(-1)) } else { journey.read_next() }
  expect journey.game_in(1)?.steps == 8
    and journey.total_stars() == 3
    and journey.backlog.is_empty()
  expect journey.take_changes().is_empty() and journey.backlog.impossible is none
}

test "an impossible walk is left out, and she keeps the others" {
  var journey = Journey.resume(1, each(1, 2, 3), entries([(1, "L"), (2, "RRR")]))
  while not journey.backlog.is_empty() { journey.read_next() }
  journey.obey(:travel(1 - journey.game.number))
  expect journey.backlog.impossible == 1 and journey.game == Game.new(1, 1)
  expect journey.game_in(2)?.steps == 3
}

test "only a walk that she has changed has to be saved" {
  (commands, is_changed): (List<Command>, Bool) = each(
    ([:toggle_spyglass, :steer(:right), :toggle_page, :restart, :retrace], false),
    ([:steer(:right)], true),
    ([:steer(:left)], true),  // The gate is shut, and the message says so.
    ([:toggle_guide], true),
    ([:steer(:right), :restart, :restart], true),
  )
  var journey = Journey(Game.new(1, 1))
  for command in commands + [:travel(1)] { journey.obey(command) }
  expect journey.take_changes().map(change => change.entry.game.number)
    == if is_changed { [1] } else { [] }
  expect journey.take_changes().is_empty()
}

test "the voyage stops at both ends, and she keeps her spyglass and guide there" {
  (number, change) = each((1, -1), (Int.max_value(), 1))
  var journey = Journey(Game.new(1, number))
  journey.obey(:toggle_spyglass)
  journey.obey(:toggle_guide)
  before = copy journey
  journey.obey(:travel(change))
  expect journey == before and journey.game.number == number
}

test "a world that she hasn't visited starts at home, even if it's an earlier one" {
  var journey = Journey(Game.new(7, 5))
  journey.obey(:travel(-1))
  expect journey.game == Game.new(7, 4)
}

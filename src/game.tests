test "following the tour finishes a world, and then she stays at the clock" {
  var game = Game.new(1, 4)
  tour = copy game.stage.offer.tour
  var gates = List<Size>()
  for move in tour {
    expect not game.is_finished()
    game.walk(move)
    if game.event is :opened_gate(number) { gates.push(number) }
  }

  for move in Move.all { game.walk(move) }
  expect game.is_finished() and game.steps == tour.size and gates == [0, 1]
}

test "walking into a gate isn't a step" {
  var game = Game.new(1, 1)
  game.walk(
    Move.all.first_where(move => game.world().barrier(game.state.pose, move) == :gate(0))
      else panic("she starts at the gate")
  )
  expect game.event == :blocked(:shut_gate(0)) and game.steps == 0
}

test "the voyage stops at both ends" {
  var first = Game.new(1, 1), last = Game.new(1, Int.max_value())
  first.travel(-1)
  last.travel(1)
  expect first.number == 1 and last.number == Int.max_value()
}

test "retracing any walk leads home with the same swing" (seed: u32, world: u8, moves: List<Move>) {
  var game = Game.new(seed, 1 + world % 9)
  for move in moves { game.walk(move) }
  if game.is_finished() { return }
  (steps, opened) = (game.steps, game.state.opened)
  for _ in moves { game.retrace() }
  expect game.state == State { pose: game.world().home, opened } and game.steps == 2 * steps
}

test "wherever she wanders, the guide leads to the clock" (
  seed: u32,
  world: u8,
  moves: List<Move>,
) {
  var game = Game.new(seed, 1 + world % 5)
  for move in moves { game.walk(move) }
  game.toggle_guide()
  for move in copy (game.guide else panic("the guide is on")) { game.walk(move) }
  expect game.is_finished() and game.guide?.size == 0
}

test "the spyglass changes nothing in the world" (moves: List<Move>) {
  var game = Game.new(1, 4)
  game.toggle_spyglass()
  for move in game.stage.offer.tour + moves { game.steer(move) }
  game.toggle_spyglass()
  expect game == Game.new(1, 4)
}

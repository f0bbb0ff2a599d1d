import ./samples { moves, shortest_moves }

// Finishes the first world, after that many steps to the right and back.
fn finish(detours: Size, is_guided: Bool) -> Record {
  var game = Game.new(1, 1)
  if is_guided { game.toggle_guide() }
  for move in moves("RL".repeat(detours) + shortest_moves) { game.steer(move) }
  Record.of(game) else panic("that finishes it")
}

test "a guided finish earns one star, a shortest one three, and any other two" {
  (detours, is_guided, stars) = each((0, true, 1), (1, true, 1), (1, false, 2), (0, false, 3))
  expect finish(detours, is_guided).stars() == stars
}

test "an unfinished walk is no record" { expect Record.of(Game.new(1, 1)) is none }

test "the record has the most stars, and among those the fewest steps" {
  worst_first: List<Record?> = [
    none,
    finish(1, true),
    finish(0, true),
    finish(2, false),
    finish(1, false),
    finish(0, false),
  ]
  for i, held in worst_first {
    for j, other in worst_first { expect better(held, other) == worst_first[max(i, j)] }
  }
}

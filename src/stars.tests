// What the screen says that a finish has earned.
import ./samples { diary_of, shortest_keys, shortest_moves }
import ./screens { game_after, says, screen_after }

test "the samples' shortest finish is one, and is the same walk by its moves and by its keys" {
  game = game_after(shortest_keys)
  expect game.is_finished() and game.steps == game.stage.offer.tour.size
  expect game.diary == diary_of(shortest_moves)
}

test "the finish says what it earned and what the record is, which a restart keeps" {
  expect says(screen_after("dddsaassds"), "You earn ★★☆. Record: ★★☆ in 10.")
  expect says(screen_after("dddsaassdsrgg{shortest_keys}"), "That took 8 steps")
  expect says(screen_after("dddsaassdsrgg{shortest_keys}"), "You earn ★☆☆. Record: ★★☆ in 10.")
  expect says(
    screen_after("dddsaassdsrgg{shortest_keys}r{shortest_keys}"),
    "You earn ★★★. Record: ★★★ in 8.",
  )
  expect says(screen_after(" dd {shortest_keys}g"), "You earn ★★★. Record: ★★★ in 8.")
}

test "it says that there's no shorter way only if she took a shortest one" {
  (detour, verdict) =
    each(("", "and there's no shorter way"), ("du", "and the shortest way takes 8"))
  expect says(screen_after("{detour}{shortest_keys}"), verdict)
}

test "a walk is guided from when the guide is shown until the world is started again" {
  rest = shortest_keys.trim_prefix("w")
  expect says(screen_after("wggnp"), "World 1: The Die Guided Gates 0/1 Steps 1")
  expect says(screen_after("wgg{rest}"), "Guided Gates 1/1 Steps 8")
  for keys in ["wggn", "wggrr", "ggr", "wgg{rest}r"] {
    expect not says(screen_after(keys), "Guided")
  }
}

test "the spyglass is free, and so is the guide after the finish" {
  expect not says(screen_after(" dd {shortest_keys}g"), "Guided")
}

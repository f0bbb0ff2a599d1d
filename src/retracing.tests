// Retracing with u, and the loops that it skips.
import ./game { Game }
import ./samples { sitting_with }
import ./screens { Display, game_after, question, says, screen_after }
import ./model

// The steps, and where she is, as the keys that lead straight there from home.
fn expect_at(keys: Str, steps: Size, straight: Str) {
  expect says(screen_after(keys), "Steps {steps} ")
  expect game_after(keys).state.pose == game_after(straight).state.pose
}

test "u walks back through the gates and passages of a largest world, all the way home" {
  var game = Game.new(1, 18)
  (tour, home) = (copy game.stage.offer.tour, game.state.pose)
  var way_home = List<model.Walker>()
  for move in tour[..tour.size - 1] {
    way_home.push(model.walker(game.state))
    game.steer(move)
    way_home = model.without_loop(way_home, model.walker(game.state))
  }

  barriers = game.path.filter_map(stride => game.world().barrier(stride.from, stride.move))
  expect barriers.has(:narrow) and barriers.has(:gate(2))

  var display = Display(sitting_with(game))
  steps = tour.size - 1 + way_home.size
  expect display.press("u".repeat(tour.size)).contains("Gates 4/4  Steps {steps} ")
  expect display.sitting.game().state.pose == home
}

test "u skips a loop, whose steps and sand stay, and which has no message" {
  expect_at("ddwas", 5, "d")
  expect game_after("ddwas").event is :walked
  expect_at("ddwasu", 6, "")
  for keys in ["d", "dd", "ddw", "ddwa"] {
    expect game_after("ddwasu").sand.has(game_after(keys).state.pose.tile)
  }

  expect screen_after("ddwasuu") == screen_after("ddwasu")
}

test "a step back by hand is a loop" { expect_at("dda\x7f", 4, "") }

test "a loop that ends at home leaves nothing to retrace, but r still asks" {
  expect_at("dwas", 4, "")
  expect screen_after("dwasu") == screen_after("dwas")
  expect says(screen_after("dwasur"), question)
  expect_at("dwasurdu", 6, "")
}

test "u skips a loop over an edge" {
  expect_at("dddwas", 6, "dd")
  expect_at("dddwasu", 7, "d")
  expect_at("dddwasuu", 8, "")
}

test "a tile of a dropped loop closes no loop" {
  expect_at("ddwasw", 6, "dw")
  expect_at("ddwaswu", 7, "d")
  expect_at("ddwaswuu", 8, "")
}

test "a gate stays open when the step that opened it is dropped" {
  expect says(screen_after("ssaaww"), "Clack, clack, clack!")
  expect_at("ssaawwsuuuuu", 12, "")
  expect says(screen_after("ssaawwsuuuuu"), "Gates 1/1")
  expect screen_after("ssaawwsuuuuuu") == screen_after("ssaawwsuuuuu")
}

test "the spyglass and a refused step drop nothing" {
  expect_at("dd aa uu", 4, "")
  expect says(screen_after("wasu"), "Steps 3 ")
  expect_at("wasuu", 4, "")
}

test "u goes back around a loop that turned the swing, and so restores it" {
  expect game_after("dddsa").state.pose.tile == game_after("dd").state.pose.tile
  expect_at("dddsauuu", 8, "dd")
  expect_at("dddsauuuuu", 10, "")
}

test "a second loop around a corner restores the swing, so u skips both" {
  expect_at("dddsadwauu", 10, "")

  // Going the same way around twice turns the map upside down, and u still heads for home.
  (she, home) = (game_after("dddsawdsuu"), game_after("").state.pose)
  expect she.steps == 10 and she.state.pose.tile == home.tile
  expect she.state.pose.right == home.right.opposite()
}

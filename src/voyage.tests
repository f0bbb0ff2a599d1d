import ./samples { moves }

test "no charted planet is pinched" {
  for chart in charts {
    expect not shapes.is_pinched(shapes.from_layers(chart.layers.map(layer => layer[..])))
  }
}

test "every world can be made, and its tour opens every gate and ends at the clock" {
  set_time_limit(120s)
  number = each(1, 2, 3, 4, 5, 6, 7, 8, 9, 12, 18, Int.max_value())
  offer = stage(each(0, 1, u32.max_value()), number).offer
  var state = offer.world.start()
  for move in offer.tour { state = offer.world.advance(state, move) }
  expect state.pose.tile == offer.world.clock and state.opened == offer.world.pegs.size
  expect state.opened >= 1
}

// A player comes back to a world by its seed and its number, so a change to the code mustn't move
// it.
test "a seed gives the worlds that it always has" {
  (number, tour) = each(
    (1, "DDRUURDR"),
    (5, "DLUUULULURRRDDRRRUULDRRRRRRDDDDRURRRRRRURRUULRDDLD"),
    (9, "UUULUUUUUUURDRRRRRRURURRDLLLDLLLLLLULDDDDDDDRULLLLLUUUUUUULDLDDLLLLRDRDDDDLL"),
  )
  expect stage(42, number).offer.tour == moves(tour)
}

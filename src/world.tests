import ./samples { around_the_corner, one_gate, play, walk }

test "pegs that lie across the swing stay standing, and their gate stays shut" {
  world = one_gate()
  state = play(world, "RL")
  expect state == world.start()
  expect world.obstacle(state, :left) == :shut_gate(0) and world.advance(state, :left) == state
}

test "after a walk around a corner the pegs fall, and the gate leads to the clock" {
  world = one_gate()
  state = play(world, around_the_corner)
  expect state.pose.tile == world.pegs[0].tile and state.opened == 1
  expect not world.is_finished(state)
  expect world.is_finished(play(world, "{around_the_corner}UU"))
}

test "a wall can't be crossed" {
  world = one_gate()
  expect world.obstacle(play(world, "UL"), :down) == :wall
  expect play(world, "ULD") == play(world, "UL")
}

test "a narrow passage admits the pendulum only lengthwise" {
  var world = one_gate()
  world.barriers[world.home.edge(:down)] = :narrow
  expect world.obstacle(world.start(), :down) == :crosswise

  // Back home with a turned swing, the same passage is on her left.
  turned = play(world, "{around_the_corner}U")
  expect turned.pose.edge(:left) == world.home.edge(:down)
  expect world.advance(turned, :left).pose.tile == walk(world.planet, world.home, "D").tile
}

test "gates open in order" {
  var world = one_gate()
  world.pegs.push(Pegs { tile: walk(world.planet, world.home, "U").tile, along: :x })
  expect play(world, "U").opened == 0
}

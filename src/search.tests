import ./samples { around_the_corner, moves, one_gate, play, walk }
import ./world { Pegs }

// Tries every path of at most `steps` moves.
fn can_finish(world: World, state: State, steps: Size) -> Bool {
  world.is_finished(state)
    or (steps > 0
      and Move.all.any(move => can_finish(world, world.advance(state, move), steps - 1)))
}

test "the route is as short as any path" {
  world = one_gate()
  tour = (offer(world) else panic("it can be finished")).tour
  expect can_finish(world, world.start(), tour.size)
  expect not can_finish(world, world.start(), tour.size - 1)
}

test "a route can start partway" {
  world = one_gate()
  expect route(world, play(world, around_the_corner)) == moves("UU")
}

test "a world with no way around a corner isn't offered" {
  var world = one_gate()
  for tile in world.planet.tiles() {
    for move in Move.all {
      leaves_top = tile.out == :plus_z and world.planet.step(tile.pose(), move).tile.out != :plus_z
      if leaves_top { world.barriers[tile.pose().edge(move)] = :wall }
    }
  }

  expect offer(world) is none
}

test "a world whose clock can be reached without its gate isn't offered" {
  var world = one_gate()
  world.clock = world.home.tile
  expect route(world, world.start()) is not none and offer(world) is none
}

test "a world whose home is off the surface isn't offered" {
  var world = one_gate()
  world.home = Tile { cube: world.home.tile.cube.moved(:plus_z), out: :plus_z }.pose()
  expect offer(world) is none
}

test "a tour is never blocked, and ends at the clock" {
  expect is_tour(one_gate(), moves("{around_the_corner}UU"))
  expect not is_tour(one_gate(), moves("L{around_the_corner}UU"))
  expect not is_tour(one_gate(), moves("{around_the_corner}UUD"))
  expect not is_tour(one_gate(), [])
}

test "a tour takes the gates in order" {
  var world = one_gate()
  world.pegs.push(Pegs { tile: world.home.tile, along: :y })
  world.barriers[world.home.edge(:down)] = :gate(1)
  expect is_tour(world, moves("{around_the_corner}UUDLRU"))
  expect not is_tour(world, moves("{around_the_corner}ULRUDLRU"))
  expect not is_tour(world, moves("{around_the_corner}UU"))
}

import ./samples { kinds_of_world, one_gate, planet_of }
import ./voyage

const ring = [
  (0, 0, 0),
  (1, 0, 0),
  (2, 0, 0),
  (2, 1, 0),
  (2, 2, 0),
  (1, 2, 0),
  (0, 2, 0),
  (0, 1, 0),
]

const tripod = [(0, 0, 0), (1, 0, 0), (0, 1, 0), (0, 0, 1)]

test "a cube unfolds into a cross" {
  world = one_gate()
  spots = unfold_faces(world.planet, world.home).keys().map(spot => (spot.column, spot.row))
  expect spots == [(0, 0), (-3, 0), (3, 0), (0, -3), (0, 3), (-6, 0)]
}

// The point of the planet at a corner of her tile, in half cubes.
fn corner(pose: Pose, across: Move, along: Move) -> Point {
  pose.edge(across).middle.moved(pose.heading(along))
}

fn expect_true_map(planet: Planet, start: Pose) {
  net = spread_tiles(planet, unfold_faces(planet, start))
  here = Spot { column: 0, row: 0 }
  expect net.get(here) == start
  expect Move.all.all(move => net.has(here.moved(move)))
  expect Set.of(net.values().map(pose => pose.tile)).size == net.size
  for spot, pose in net {
    for move in Move.all {
      if net.get(spot.moved(move)) is some(neighbor) { expect neighbor == planet.step(pose, move) }
    }

    // Tiles that touch only at a corner share the mark that's drawn there.
    for across in [Move.left, Move.right] {
      if net.get(spot.moved(across).moved(:up)) is some(neighbor) {
        expect corner(neighbor, across.opposite(), :down) == corner(pose, across, :up)
      }
    }
  }
}

test "from any tile, the map shows her neighbors, repeats nothing, and joins only what's joined" {
  planet = planet_of(each(ring[..], tripod[..], tripod[..1])).enlarged()
  for tile in planet.tiles() { expect_true_map(planet, tile.pose()) }
}

test "the map is true all along the tour of the voyage's own worlds" (seed: u32) {
  set_time_limit(120s)
  for number in kinds_of_world {
    offer = voyage.stage(seed, number).offer
    var pose = offer.world.home
    for move in offer.tour {
      next = offer.world.planet.step(pose, move)
      if next.tile.out != pose.tile.out { expect_true_map(offer.world.planet, next) }
      pose = next
    }
  }
}

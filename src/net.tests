import ./samples { one_gate, planet_of }

const ring = [
  (0, 0, 0),
  (1, 0, 0),
  (2, 0, 0),
  (2, 1, 0),
  (2, 2, 0),
  (1, 2, 0),
  (0, 2, 0),
  (0, 1, 0),
]

const tripod = [(0, 0, 0), (1, 0, 0), (0, 1, 0), (0, 0, 1)]

test "a cube unfolds into a cross" {
  world = one_gate()
  spots = unfold_faces(world.planet, world.home).keys().map(spot => (spot.column, spot.row))
  expect spots == [(0, 0), (-3, 0), (3, 0), (0, -3), (0, 3), (-6, 0)]
}

test "from any tile, the map shows her neighbors, repeats nothing, and joins only what's joined" {
  planet = planet_of(each(ring[..], tripod[..], tripod[..1])).enlarged()
  for tile in planet.tiles() {
    net = spread_tiles(planet, unfold_faces(planet, tile.pose()))
    here = Spot { column: 0, row: 0 }
    expect net.get(here) == tile.pose()
    expect Move.all.all(move => net.has(here.moved(move)))
    expect Set.of(net.values().map(pose => pose.tile)).size == net.size
    for spot, pose in net {
      for move in Move.all {
        if net.get(spot.moved(move)) is some(neighbor) {
          expect neighbor == planet.step(pose, move)
        }
      }
    }
  }
}

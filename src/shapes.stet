// The shapes of planets, with one cube for each block.
import random { Rng }
import ./planet { Move, Planet }
import ./space { Point, origin }

// Each layer is a drawing from above, with a slash between its rows and # for a block.
pub fn from_layers(layers: [Str]) -> Planet {
  var cubes = Set<Point>()
  for z, layer in layers {
    for y, row in layer.split('/').list() {
      for x, mark in row.bytes {
        if mark == '#' { cubes.add(Point { x, y, z }) }
      }
    }
  }

  Planet { cubes }
}

// A block always fits on the outermost face in each direction, so most tries succeed.
const tries_per_block = 1000

// Sticks blocks together at random.
pub fn random_shape(blocks: Size, edit rng: Rng) -> Planet {
  claim terminates

  var planet = Planet { cubes: Set.of([origin]) }
  for _ in 0..=blocks * tries_per_block {
    if planet.cubes.size >= blocks { return planet }
    tile = rng.choice(planet.tiles()) else panic("a planet has a surface")
    grown = Planet { cubes: planet.cubes.union(Set.of([tile.cube.moved(tile.out)])) }
    if not is_pinched(grown) { planet = grown }
  }

  panic("there's always room for another block")
}

// Whether two cubes touch only along an edge. Four tiles would share that edge, so a wall on one
// side of the pinch would also stand on the other.
pub fn is_pinched(planet: Planet) -> Bool {
  planet.tiles().any(tile => Move.all.any(move => {
    ahead = tile.cube.moved(tile.pose().heading(move))
    planet.cubes.has(ahead.moved(tile.out)) and not planet.cubes.has(ahead)
  }))
}

test "blocks that share only an edge are pinched" {
  expect is_pinched(from_layers(["#./.#"])) and not is_pinched(from_layers(["##/.#"]))
}

test "on a random planet, each edge is between exactly two tiles" (seed: u32) {
  var rng = random.new(seed)
  planet = random_shape(9, edit rng)
  edges = planet.tiles().flat_map(tile => Move.all.map(move => tile.pose().edge(move)))
  expect planet.cubes.size == 9 and 2 * Set.of(edges).size == edges.size
}

import ./samples { planet_of, walk }
import ./space { origin }
import ./shapes

const top = Tile { cube: origin, out: :plus_z }

test "a step goes over a brink, straight ahead or up a cliff" {
  brink = planet_of([(0, 0, 0)]).step(top.pose(), :right)
  expect brink.tile == Tile { cube: origin, out: :plus_x } and brink.swing() == :z

  flat = planet_of([(0, 0, 0), (1, 0, 0)]).step(top.pose(), :right)
  expect flat.tile == Tile { cube: Point { x: 1, y: 0, z: 0 }, out: :plus_z } and flat.swing() == :x

  cliff = planet_of([(0, 0, 0), (1, 0, 0), (1, 0, 1)]).step(top.pose(), :right)
  expect cliff.tile == Tile { cube: Point { x: 1, y: 0, z: 1 }, out: :minus_x }
  expect cliff.right == :plus_z
}

test "a walk around one corner of a cube turns the swing" {
  home = walk(planet_of([(0, 0, 0)]), top.pose(), "RUL")
  expect home.tile == top and top.pose().swing() == :x and home.swing() == :y
}

test "a walk around the equator doesn't" {
  letter = each("U", "D", "L", "R")
  expect walk(planet_of([(0, 0, 0)]), top.pose(), letter.repeat(4)) == top.pose()
}

test "no tile is seen mirrored" {
  pose = Tile { cube: origin, out: each(Direction.all) }.pose()
  (right, up) = (pose.right, pose.up)
  expect origin.moved(pose.tile.out) == Point {
    x: right.dy * up.dz - right.dz * up.dy,
    y: right.dz * up.dx - right.dx * up.dz,
    z: right.dx * up.dy - right.dy * up.dx,
  }
}

test "sides that are covered aren't tiles" {
  expect planet_of([(0, 0, 0), (1, 0, 0)]).tiles().size == 10
  expect planet_of([(0, 0, 0), (1, 0, 0)]).enlarged().tiles().size == 90
}

// Whatever a ball's shape, its corners add up to two whole turns, and a ring's to none.
test "the corners of a planet add up as Gauss and Bonnet say" {
  (layers, quarter_turns) =
    each((["#", "."], 8), (["##/#.", "#./.."], 8), (["###/#.#/###", "#"], 0))
  planet = shapes.from_layers(layers)
  var sixtieths = 0
  for tile in planet.tiles() {
    for first in [Move.left, Move.right] {
      for second in [Move.up, Move.down] {
        meeting = planet.tiles_around(tile.pose(), first, second)
        sixtieths += (4 - meeting) * 60 / meeting
      }
    }
  }

  expect sixtieths == 60 * quarter_turns
}

// The laws say what happens if such a walk gets home. This shows that one does.
test "a walk around an inner corner takes five steps, and turns the swing" {
  elbow = planet_of([(0, 0, 0), (1, 0, 0), (1, 0, 1)])
  home = walk(elbow, top.pose(), "RULDR")
  expect elbow.tiles_around(top.pose(), :right, :up) == 5
  expect home.tile == top and home.swing() == :y
}

test "a walk around a point where six tiles meet leaves the swing as it was" {
  tripod = planet_of([(0, 0, 0), (1, 0, 0), (0, -1, 0), (0, 0, 1)])
  start = Tile { cube: Point { x: 1, y: 0, z: 0 }, out: :plus_z }.pose()
  home = walk(tripod, start, "LDRULD")
  expect tripod.tiles_around(start, :left, :down) == 6
  expect home.tile == start.tile and home.swing() == start.swing()
}

// The law of loops holds if a loop fences some points off from the rest. These tests show that
// loops do, and that the corners are where they should be.
import ./planet { Tile, corners }
import ./samples { moves, planet_of }
import ./space { Axis }
import ./shapes

// Colors the points where tiles meet, changing color along each edge that's in `fence`, and counts
// the corners of one color. It expects the fence to have no gap.
fn corners_inside(planet: Planet, fence: Set<Edge>) -> Size {
  poses = planet.tiles().map(tile => tile.pose())
  edges = poses.flat_map(pose => Move.all.map(move => pose.edge(move)))
  var is_inside = Map.of_pairs([(edges[0].ends()[0], false)])
  while edges.any(edge => edge.ends().any(end => not is_inside.has(end))) {
    for edge in edges {
      for end in edge.ends() {
        here = is_inside.get(end) else continue
        for other in edge.ends() { _ = is_inside.get_or_insert(other, here != fence.has(edge)) }
      }
    }
  }

  for edge in edges {
    expect (is_inside[edge.ends()[0]] != is_inside[edge.ends()[1]]) == fence.has(edge)
  }

  var found = Set<Point>()
  for pose in poses {
    for (first, second) in corners {
      point = pose.edge(first).middle.moved(pose.heading(second))
      if is_inside[point] and planet.tiles_around(pose, first, second) is 3 | 5 { found.add(point) }
    }
  }

  found.size
}

// Walks the path, and each time that it gets home, checks the law. Returns where it ends.
fn expect_law_of_loops(planet: Planet, start: Pose, path: [Move]) -> Pose {
  var pose = start, fence = Set<Edge>()
  for move in path {
    edge = pose.edge(move)
    if fence.has(edge) { _ = fence.swap_remove(edge) } else { fence.add(edge) }
    pose = planet.step(pose, move)
    if pose.tile != start.tile { continue }
    expect (pose.swing() != start.swing()) == (corners_inside(planet, fence) % 2 == 1)
  }

  pose
}

test "a wide loop around one corner turns the swing, and one around two doesn't" {
  planet = planet_of([(0, 0, 0)]).enlarged()
  start = Tile { cube: Point { x: 0, y: 0, z: 1 }, out: :plus_z }.pose()
  (letters, swing) = each(("RRRUUULLL", Axis.y), ("RRRUUUUUULLL", Axis.x))
  end = expect_law_of_loops(planet, start, moves(letters))
  expect end.tile == start.tile and end.swing() == swing
}

test "on a planet with no hole, every loop fences off some corners" (path: List<Move>, at: u8) {
  planet = shapes.from_layers(each(["##", "#."], ["##/#.", "#./.."]))
  tiles = planet.tiles()
  _ = expect_law_of_loops(planet, tiles[at % tiles.size].pose(), path)
}

// A walk around a point only looks at the eight cubes that touch it, so this tries every case.
test "the walk around any point gets home, in 3 to 6 steps unless the planet is pinched" {
  middle = Point { x: 1, y: 1, z: 1 }
  for bits in 0..256 {
    cubes = List.filled_by(8, at => (at % 2, at / 2 % 2, at / 4))
    planet = planet_of(cubes.filter(((x, y, z)) => (bits >> (x + 2 * y + 4 * z)) % 2 == 1))
    for tile in planet.tiles() {
      for (a, b) in corners {
        if tile.pose().edge(a).middle.moved(tile.pose().heading(b)) != middle { continue }
        for (first, second) in [(a, b), (b, a)] {
          meeting = planet.tiles_around(tile.pose(), first, second)
          expect 3 <= meeting <= if shapes.is_pinched(planet) { 7 } else { 6 }
        }
      }
    }
  }
}

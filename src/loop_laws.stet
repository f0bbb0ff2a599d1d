// What any loop does to the swing, however far it wanders.
//
// Each fold that she crosses flips the swing between two kinds, so a loop turns it if it crosses an
// odd number. Two loops that cross the same edges an odd number of times therefore do the same, and
// a wide loop does what the tightest loops around the points inside it would do together.
part of laws

// A point where tiles meet, as the map finds it: two moves lead toward it from `start`, and `tiles`
// is what `tiles_around` counts there. It's a corner if that's odd.
pub data Junction { start: Pose, first: Move, second: Move, tiles: Size }

// The move at this step of a walk that goes round and round a point.
pub spec fn circling(first: Move, second: Move, step: Int) -> Move {
  match step.floor_mod(4) {
    0 => first
    1 => second
    2 => first.opposite()
    else => second.opposite()
  }
}

pub spec fn circuit(first: Move, second: Move, steps: Int) -> [Move] {
  if steps <= 0 {
    []
  } else {
    circuit(first, second, steps - 1) + [circling(first, second, steps - 1)]
  }
}

// Going round the point for `tiles` steps brings her back to the tile that she started on.
pub spec fn is_circled(planet: Planet, junction: Junction) -> Bool {
  Junction { start, first, second, tiles } = junction
  planet.has_tile(start.tile)
    and second != first
    and second != first.opposite()
    and walked(planet, start, circuit(first, second, tiles)).tile == start.tile
}

// The edges that a walk crosses, in order.
pub spec fn crossings(planet: Planet, start: Pose, path: [Move]) -> [Edge] {
  last = path.last() else return []
  earlier = path[..path.size - 1]
  crossings(planet, start, earlier) + [walked(planet, start, earlier).edge(last)]
}

// The edges that end at each of these junctions. One that joins two of them is listed twice.
pub spec fn spokes(planet: Planet, junctions: [Junction]) -> [Edge] {
  last = junctions.last() else return []
  spokes(planet, junctions[..junctions.size - 1])
    + crossings(planet, last.start, circuit(last.first, last.second, last.tiles))
}

// The loop fences these junctions off from all the others: it crosses an edge an odd number of
// times just if that edge has one end among them.
pub spec fn goes_around(planet: Planet, start: Pose, path: [Move], inside: [Junction]) -> Bool {
  (crossed, ends) = (crossings(planet, start, path), spokes(planet, inside))
  walked(planet, start, path).tile == start.tile
    and every edge in crossed + ends { crossed.count_of(edge) % 2 == ends.count_of(edge) % 2 }
}

// So one corner turns the swing, with any amount of flat ground, and two cancel out.
pub proof fn an_odd_number_of_corners_turns_the_swing(
  planet: Planet,
  start: Pose,
  path: [Move],
  inside: [Junction],
) {
  require planet.has_tile(start.tile)
  require every each in inside { is_circled(planet, each) }
  require goes_around(planet, start, path, inside)
  claim (walked(planet, start, path).swing() != start.swing())
    == (inside.count(each => each.tiles % 2 == 1) % 2 == 1)

  a_fold_flips_the_swing(planet, start, path)
  corners_have_odd_folds(planet, inside)
  folds_pair_up(planet, crossings(planet, start, path) + spokes(planet, inside))
}

// On flat ground, of the four cubes around an edge, each is solid just if the opposite one isn't.
spec fn is_fold(planet: Planet, edge: Edge) -> Bool {
  Point { x, y, z } = edge.middle
  (x0, y0, z0) = (x.floor_div(2), y.floor_div(2), z.floor_div(2))
  (x1, y1, z1) = (x - x0, y - y0, z - z0)
  planet.cubes.has(Point { x: x0, y: y0, z: z0 }) == planet.cubes.has(Point { x: x1, y: y1, z: z1 })
    or planet.cubes.has(Point { x: x1, y: y0, z: z0 })
      == planet.cubes.has(Point { x: x0, y: y1, z: z1 })
    or planet.cubes.has(Point { x: x0, y: y1, z: z0 })
      == planet.cubes.has(Point { x: x1, y: y0, z: z1 })
}

spec fn folds(planet: Planet, edges: [Edge]) -> Int { edges.count(edge => is_fold(planet, edge)) }

// Whether the swing is along the axis that follows her tile's, in the cycle x, y, z.
spec fn swings_onward(pose: Pose) -> Bool {
  (pose.tile.out.axis, pose.swing()) is (:x, :y) | (:y, :z) | (:z, :x)
}

proof fn a_step_over_a_fold_flips_the_swing(planet: Planet, pose: Pose, move: Move) {
  require planet.has_tile(pose.tile)

  spec next = planet.step(pose, move)
  claim (swings_onward(next) != swings_onward(pose)) == is_fold(planet, pose.edge(move))

  // A fold is just where the ground bends.
  prove (next.tile.out != pose.tile.out) == is_fold(planet, pose.edge(move))
}

proof fn a_fold_flips_the_swing(planet: Planet, start: Pose, path: [Move]) {
  require planet.has_tile(start.tile)
  claim planet.has_tile(walked(planet, start, path).tile)
  claim (swings_onward(walked(planet, start, path)) != swings_onward(start))
    == (folds(planet, crossings(planet, start, path)) % 2 == 1)

  if path.last() is some(last) {
    earlier = path[..path.size - 1]
    a_fold_flips_the_swing(planet, start, earlier)
    a_step_can_be_taken_back(planet, walked(planet, start, earlier), last)
    a_step_over_a_fold_flips_the_swing(planet, walked(planet, start, earlier), last)
  }
}

proof fn folds_pair_up(planet: Planet, edges: [Edge]) {
  require every edge in edges { edges.count_of(edge) % 2 == 0 }
  claim folds(planet, edges) % 2 == 0
  decreases edges.size

  if edges.first() is some(first) {
    others = edges.filter(edge => edge != first)
    without_one_edge(planet, edges, first)
    folds_pair_up(planet, others)
  }
}

proof fn without_one_edge(planet: Planet, edges: [Edge], gone: Edge) {
  spec others = edges.filter(edge => edge != gone)
  claim others.size == edges.size - edges.count_of(gone)
  claim every edge in others { others.count_of(edge) == edges.count_of(edge) }
  claim folds(planet, edges)
    == folds(planet, others) + if is_fold(planet, gone) { edges.count_of(gone) } else { 0 }
}

proof fn corners_have_odd_folds(planet: Planet, junctions: [Junction]) {
  require every each in junctions { is_circled(planet, each) }
  claim folds(planet, spokes(planet, junctions)) % 2
    == junctions.count(each => each.tiles % 2 == 1) % 2

  if junctions.last() is some(last) {
    Junction { start, first, second, tiles } = last
    corners_have_odd_folds(planet, junctions[..junctions.size - 1])
    a_fold_flips_the_swing(planet, start, circuit(first, second, tiles))
    a_circuit_keeps_its_corner(planet, start, first, second, tiles)
    odd_circuits_turn(
      start,
      walked(planet, start, circuit(first, second, tiles)),
      first,
      second,
      tiles,
    )
  }
}

// The corner of her tile that two moves lead toward, measured in half cubes.
spec fn corner(pose: Pose, first: Move, second: Move) -> (Int, Int, Int) {
  (cube, out, a, b) = (pose.tile.cube, pose.tile.out, pose.heading(first), pose.heading(second))
  (
    2 * cube.x + out.dx + a.dx + b.dx,
    2 * cube.y + out.dy + a.dy + b.dy,
    2 * cube.z + out.dz + a.dz + b.dz,
  )
}

spec fn is_mirrored(pose: Pose) -> Bool {
  (right, up, out) = (pose.right, pose.up, pose.tile.out)
  out.dx != right.dy * up.dz - right.dz * up.dy
    or out.dy != right.dz * up.dx - right.dx * up.dz
    or out.dz != right.dx * up.dy - right.dy * up.dx
}

proof fn a_step_keeps_its_corner(planet: Planet, pose: Pose, move: Move, side: Move) {
  require planet.has_tile(pose.tile), side != move, side != move.opposite()

  spec next = planet.step(pose, move)
  claim planet.has_tile(next.tile)
  claim corner(next, side, move.opposite()) == corner(pose, move, side)
  claim is_mirrored(next) == is_mirrored(pose)
}

proof fn a_circuit_keeps_its_corner(
  planet: Planet,
  start: Pose,
  first: Move,
  second: Move,
  steps: Size,
) {
  require planet.has_tile(start.tile), second != first, second != first.opposite()

  spec end = walked(planet, start, circuit(first, second, steps))
  claim planet.has_tile(end.tile) and is_mirrored(end) == is_mirrored(start)
  claim corner(end, circling(first, second, steps), circling(first, second, steps + 1))
    == corner(start, first, second)

  if steps > 0 {
    a_circuit_keeps_its_corner(planet, start, first, second, steps - 1)
    before = walked(planet, start, circuit(first, second, steps - 1))
    a_step_keeps_its_corner(
      planet,
      before,
      circling(first, second, steps - 1),
      circling(first, second, steps),
    )
  }
}

proof fn odd_circuits_turn(start: Pose, end: Pose, first: Move, second: Move, steps: Size) {
  require second != first, second != first.opposite()
  require end.tile == start.tile, is_mirrored(end) == is_mirrored(start)
  require corner(end, circling(first, second, steps), circling(first, second, steps + 1))
    == corner(start, first, second)
  claim (end.swing() != start.swing()) == (steps % 2 == 1)
}

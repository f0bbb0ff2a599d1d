// What carrying a pendulum does to it, on any planet and along any path.
part loop_laws

import ./planet { Edge, Move, Planet, Pose }
import ./space { Point }

pub spec fn walked(planet: Planet, start: Pose, path: [Move]) -> Pose {
  last = path.last() else return start
  planet.step(walked(planet, start, path[..path.size - 1]), last)
}

// Takes the opposite of each move of `path`, from the last to the first.
pub spec fn retraced(planet: Planet, end: Pose, path: [Move]) -> Pose {
  last = path.last() else return end
  retraced(planet, planet.step(end, last.opposite()), path[..path.size - 1])
}

pub proof fn a_step_can_be_taken_back(planet: Planet, pose: Pose, move: Move) {
  require planet.has_tile(pose.tile)
  claim planet.has_tile(planet.step(pose, move).tile)
  claim planet.step(planet.step(pose, move), move.opposite()) == pose
}

pub proof fn retracing_restores_the_swing(planet: Planet, start: Pose, path: [Move]) {
  require planet.has_tile(start.tile)
  claim planet.has_tile(walked(planet, start, path).tile)
  claim retraced(planet, walked(planet, start, path), path) == start

  if path.last() is some(last) {
    earlier = path[..path.size - 1]
    retracing_restores_the_swing(planet, start, earlier)
    a_step_can_be_taken_back(planet, walked(planet, start, earlier), last)
  }
}

// This holds for any path that stays on one face, whether or not it's a loop.
pub proof fn a_flat_walk_keeps_the_swing(planet: Planet, start: Pose, path: [Move]) {
  require planet.has_tile(start.tile)
  require every n in 0..=path.size { walked(planet, start, path[..n]).tile.out == start.tile.out }
  claim walked(planet, start, path).swing() == start.swing()

  if not path.is_empty() {
    earlier = path[..path.size - 1]
    a_flat_walk_keeps_the_swing(planet, start, earlier)
    retracing_restores_the_swing(planet, start, earlier)
  }
}

// The corner of her tile that two moves lead toward, measured in half cubes.
spec fn corner(pose: Pose, first: Move, second: Move) -> (Int, Int, Int) {
  (cube, out, a, b) = (pose.tile.cube, pose.tile.out, pose.heading(first), pose.heading(second))
  (
    2 * cube.x + out.dx + a.dx + b.dx,
    2 * cube.y + out.dy + a.dy + b.dy,
    2 * cube.z + out.dz + a.dz + b.dz,
  )
}

spec fn is_mirrored(pose: Pose) -> Bool {
  (right, up, out) = (pose.right, pose.up, pose.tile.out)
  out.dx != right.dy * up.dz - right.dz * up.dy
    or out.dy != right.dz * up.dx - right.dx * up.dz
    or out.dz != right.dx * up.dy - right.dy * up.dx
}

proof fn a_step_keeps_its_corner(planet: Planet, pose: Pose, move: Move, side: Move) {
  require planet.has_tile(pose.tile), side != move, side != move.opposite()

  spec next = planet.step(pose, move)
  claim planet.has_tile(next.tile)
  claim corner(next, side, move.opposite()) == corner(pose, move, side)
  claim is_mirrored(next) == is_mirrored(pose)
}

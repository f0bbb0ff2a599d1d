// What carrying a pendulum does to it, on any planet and along any path.
part loop_laws

import ./planet { Edge, Move, Planet, Pose }
import ./space { Point }

pub spec fn walked(planet: Planet, start: Pose, path: [Move]) -> Pose {
  last = path.last() else return start
  planet.step(walked(planet, start, path[..path.size - 1]), last)
}

// Takes the opposite of each move of `path`, from the last to the first.
pub spec fn retraced(planet: Planet, end: Pose, path: [Move]) -> Pose {
  last = path.last() else return end
  retraced(planet, planet.step(end, last.opposite()), path[..path.size - 1])
}

pub proof fn a_step_can_be_taken_back(planet: Planet, pose: Pose, move: Move) {
  require planet.has_tile(pose.tile)
  claim planet.has_tile(planet.step(pose, move).tile)
  claim planet.step(planet.step(pose, move), move.opposite()) == pose
}

pub proof fn retracing_restores_the_swing(planet: Planet, start: Pose, path: [Move]) {
  require planet.has_tile(start.tile)
  claim planet.has_tile(walked(planet, start, path).tile)
  claim retraced(planet, walked(planet, start, path), path) == start

  if path.last() is some(last) {
    earlier = path[..path.size - 1]
    retracing_restores_the_swing(planet, start, earlier)
    a_step_can_be_taken_back(planet, walked(planet, start, earlier), last)
  }
}

// This holds for any path that stays on one face, whether or not it's a loop.
pub proof fn a_flat_walk_keeps_the_swing(planet: Planet, start: Pose, path: [Move]) {
  require planet.has_tile(start.tile)
  require every n in 0..=path.size { walked(planet, start, path[..n]).tile.out == start.tile.out }
  claim walked(planet, start, path).swing() == start.swing()

  if not path.is_empty() {
    earlier = path[..path.size - 1]
    a_flat_walk_keeps_the_swing(planet, start, earlier)
    retracing_restores_the_swing(planet, start, earlier)
  }
}

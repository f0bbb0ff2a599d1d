// A game in progress. This module knows nothing about the screen.
import ./planet { Move, Planet, Pose, Tile }
import ./space { origin }

pub type Game { planet: Planet, pub readonly pose: Pose }

pub fn Game.new() -> Game {
  Game {
    planet: Planet { cubes: Set.of([origin]) },
    pose: Tile { cube: origin, out: :plus_z }.pose(),
  }
}

pub fn Game.walk(edit self, move: Move) { @pose = @planet.step(@pose, move) }

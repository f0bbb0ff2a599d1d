// Small worlds and short walks that several modules' tests share.
import ./entry { Saved }
import ./game { Diary, Game, Step }
import ./planet { Move, Planet, Pose, Tile }
import ./sitting { Sitting }
import ./space { Point, origin }
import ./voyage { WorldNumber }
import ./world { Barrier, Pegs, State, World }

pub fn planet_of(cubes: [(Int, Int, Int)]) -> Planet {
  Planet { cubes: Set.of(cubes.map(((x, y, z)) => Point { x, y, z })) }
}

// Reads moves such as "RUL", for right, up and left.
pub fn moves(letters: Str) -> List<Move> {
  letters.bytes.map(letter => match letter {
    'U' => Move.up
    'D' => Move.down
    'L' => Move.left
    'R' => Move.right
    else => panic("that isn't a move")
  })
}

// A shortest finish of seed 1's first world, which takes 8 steps, as moves and as keys.
pub const shortest_moves = "ULUURRRD"
pub const shortest_keys = "wawwddds"

pub fn diary_of(letters: Str) -> Diary {
  Diary { steps: moves(letters).map(move => Step.walk(move)) }
}

// A sitting with no logbook.
pub fn sitting_in(seed: u32, number: WorldNumber) -> Sitting { Sitting.resume(seed, number, Map()) }

// A sitting whose logbook has just this game's walk.
pub fn sitting_with(game: Game) -> Sitting {
  saved = Frozen.of(Saved { walk: game.diary, record: none })
  Sitting.resume(game.seed, game.number, Map.of_pairs([(game.number, saved)]))
}

pub fn walk(planet: Planet, start: Pose, letters: Str) -> Pose {
  var pose = start
  for move in moves(letters) { pose = planet.step(pose, move) }
  pose
}

pub fn play(world: World, letters: Str) -> State {
  var state = world.start()
  for move in moves(letters) { state = world.advance(state, move) }
  state
}

// One block of 3 by 3 tiles a side. She starts in the middle of the top, with crosswise pegs on her
// right. The clock is on her left, in a room whose gate faces her.
pub fn one_gate() -> World {
  planet = planet_of([(0, 0, 0)]).enlarged()
  home = Tile { cube: origin.moved(:plus_z), out: :plus_z }.pose()
  clock = walk(planet, home, "L")
  barriers = Map.of(Move.all, move => {
    (clock.edge(move), if move == :right { Barrier.gate(0) } else { Barrier.wall })
  })

  pegs = Pegs { tile: walk(planet, home, "R").tile, along: :y }
  World { planet, home, clock: clock.tile, barriers, pegs: [pegs] }
}

// In `one_gate`, this goes around the top right corner and ends on the pegs.
pub const around_the_corner = "URRULL"

// Every charted world, and a random one of each size from 5 blocks to 10.
pub const kinds_of_world: List<WorldNumber> = [1, 2, 3, 4, 5, 6, 7, 8, 9, 10, 12, 14, 16, 18]

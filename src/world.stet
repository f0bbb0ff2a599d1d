// A planet with its walls, narrow passages, gates and pegs, and the rules for walking among them.
import ./planet { Edge, Move, Planet, Pose, Tile }
import ./space { Axis }

// What stands between two tiles. Gates are numbered from 0, in the order that they open.
pub type Barrier = wall | narrow | gate(Size)

// A row of pegs on a tile.
pub data Pegs { tile: Tile, along: Axis }

pub data World {
  planet: Planet,
  home: Pose,
  clock: Tile,  // where the pendulum has to be delivered
  barriers: Map<Edge, Barrier>,
  pegs: List<Pegs>,  // a row for each gate
}

// All that the rules remember: how she stands, and how many gates are open.
pub data State { pose: Pose, opened: Size }

pub type Obstacle = wall | crosswise | shut_gate(Size)

pub fn World.start(self) -> State { State { pose: @home, opened: 0 } }

pub fn World.is_finished(self, state: State) -> Bool {
  state.pose.tile == @clock and state.opened == @pegs.size
}

pub fn World.barrier(self, pose: Pose, move: Move) -> Barrier? { @barriers.get(pose.edge(move)) }

// Nothing is in the way, or just a passage that's lengthwise to the swing, or an open gate.
pub spec fn World.is_clear(self, state: State, move: Move) -> Bool {
  barrier = @barrier(state.pose, move)
  barrier is none
    or (barrier == :narrow and state.pose.swing() == state.pose.heading(move).axis)
    or (barrier is some(:gate(number)) and number < state.opened)
}

pub fn World.obstacle(self, state: State, move: Move) -> Obstacle? {
  claim (result is none) == @is_clear(state, move)

  match try @barrier(state.pose, move) {
    :wall => :wall
    :narrow if state.pose.swing() != state.pose.heading(move).axis => :crosswise
    :gate(number) if number >= state.opened => :shut_gate(number)
    :narrow | :gate(_) => none
  }
}

// Takes a step, or stays put if something is in the way.
pub fn World.advance(self, state: State, move: Move) -> State {
  spec is_clear = @is_clear(state, move)
  spec strikes_pegs = @pegs.get(state.opened) is some(row)
    and row.tile == result.pose.tile
    and row.along == result.pose.swing()
  claim if is_clear { result.pose == @planet.step(state.pose, move) } else { result == state }
  claim result.opened == state.opened + if is_clear and strikes_pegs { 1 } else { 0 }

  if @obstacle(state, move) is not none { return state }
  pose = @planet.step(state.pose, move)
  knocks_down = @pegs.get(state.opened) == Pegs { tile: pose.tile, along: pose.swing() }
  State { pose, opened: if knocks_down { state.opened + 1 } else { state.opened } }
}

// How things stand after trying each of `moves` in turn.
pub spec fn World.played(self, start: State, moves: [Move]) -> State {
  last = moves.last() else return start
  @advance(@played(start, moves[..moves.size - 1]), last)
}

// The way back stays open, however many more gates have opened since.
pub proof fn nobody_gets_stuck(world: World, before: State, move: Move, opened: Size) {
  require world.planet.has_tile(before.pose.tile), world.obstacle(before, move) is none
  require opened >= before.opened

  spec after = State { pose: world.advance(before, move).pose, opened }
  claim world.advance(after, move.opposite()).pose == before.pose
}

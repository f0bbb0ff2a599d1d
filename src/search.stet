// A breadth-first search over positions and swing directions.
import ./planet { Move, Tile }
import ./space { Axis }
import ./world { State, World }

// A state that the search reached, in as few steps as it can be. `previous` is the position of the
// visit that led to it, and the move from there.
pub data Visit { state: State, steps: Size, previous: (Size, Move)? }

// States that differ only in which way up the map is have the same future.
fn essentials(state: State) -> (Tile, Axis, Size) {
  (state.pose.tile, state.pose.swing(), state.opened)
}

// Every state that can be reached from `start`, the nearest first.
pub fn explore(world: World, start: State) -> List<Visit> {
  var visits: List<Visit> = [Visit { state: start, steps: 0, previous: none }]
  var seen = Set.of([essentials(start)]), at = 0
  while at < visits.size {
    Visit { state, steps, .. } = visits[at]
    for move in Move.all {
      next = world.advance(state, move)
      if seen.has(essentials(next)) { continue }
      seen.add(essentials(next))
      visits.push(Visit { state: next, steps: steps + 1, previous: (at, move) })
    }

    at += 1
  }

  visits
}

// A shortest way to finish the world from `start`.
pub fn route(world: World, start: State) -> List<Move>? {
  visits = explore(world, start)
  var at = try visits.find_where(visit => world.is_finished(visit.state))
  var moves = List<Move>()
  while visits[at].previous is some((earlier, move)) {
    moves.push(move)
    at = earlier
  }

  moves.reversed()
}

// Plays `moves` from the start, and returns whether they go through every gate in order, are never
// blocked, and end at the clock.
pub fn is_tour(world: World, moves: [Move]) -> Bool {
  var state = world.start(), passed = 0
  for move in moves {
    if world.obstacle(state, move) is not none { return false }
    if world.barrier(state.pose, move) is some(:gate(number)) {
      if number > passed { return false }
      if number == passed { passed += 1 }
    }

    state = world.advance(state, move)
  }

  passed == world.pegs.size and world.is_finished(state)
}

// A world that may be given to the player. `offer` is the only way to make one.
pub type Offer { pub readonly world: World, pub readonly tour: List<Move> }
  claim is_tour(@world, @tour)

pub fn offer(take world: World) -> Offer? {
  tour = try route(world, world.start())
  if is_tour(world, tour) { Offer { world, tour } } else { none }
}

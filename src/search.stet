// A breadth-first search over positions and swing directions.
part search_laws

import ./planet { Move, Tile }
import ./space { Axis, Direction }
import ./world { State, World }
import ./laws

// A state that the search reached, in as few steps as it can be. `previous` is the position of the
// visit that led to it, and the move from there.
pub data Visit { state: State, steps: Size, previous: (Size, Move)? }

// States that differ only in which way up the map is have the same future.
fn essentials(state: State) -> (Tile, Axis, Size) {
  (state.pose.tile, state.pose.swing(), state.opened)
}

// Every state that can be reached from `start`, the nearest first.
pub fn explore(world: World, start: State) -> List<Visit> {
  require world.planet.has_tile(start.pose.tile)
  claim is_tree(world, start, result) and is_expanded(world, result, result.size)

  var visits: List<Visit> = [Visit { state: start, steps: 0, previous: none }]
  var seen = Set.of([essentials(start)]), at = 0
  while at < visits.size {
    invariant is_tree(world, start, visits)
    invariant is_expanded(world, visits, at)
    invariant at <= visits.size
    invariant at == visits.size or visits[visits.size - 1].steps <= visits[at].steps + 1
    invariant every key in seen {
      any visit in visits { essentials(visit.state) == key }
    }

    Visit { state, steps, .. } = visits[at]
    for tried, move in Move.all {
      invariant is_tree(world, start, visits)
      invariant is_expanded(world, visits, at)
      invariant at < visits.size and visits[at].state == state and visits[at].steps == steps
      invariant visits[visits.size - 1].steps <= steps + 1
      invariant every key in seen {
        any visit in visits { essentials(visit.state) == key }
      }

      invariant every earlier in Move.all[..tried] {
        is_reached(visits, world.advance(state, earlier), steps + 1)
      }

      next = world.advance(state, move)
      if seen.has(essentials(next)) { continue }
      seen.add(essentials(next))
      visits.push(Visit { state: next, steps: steps + 1, previous: (at, move) })
    }

    at += 1
  }

  visits
}

// These moves finish the world from `start`, and no fewer would.
pub spec fn is_shortest_way(world: World, start: State, moves: [Move]) -> Bool {
  world.is_finished(world.played(start, moves)) and every other: List<Move> {
    if world.is_finished(world.played(start, other)) { moves.size <= other.size }
  }
}

// A shortest way to finish the world from `start`, or none if there's no way at all.
pub fn route(world: World, start: State) -> List<Move>? {
  require world.planet.has_tile(start.pose.tile)
  claim if result is some(moves) {
    is_shortest_way(world, start, moves)
  } else {
    every moves: List<Move> { not world.is_finished(world.played(start, moves)) }
  }

  visits = explore(world, start)
  prove every other: List<Move> { is_reached(visits, world.played(start, other), other.size) } by {
    every_walk_is_reached(world, start, visits, other)
  }

  var at = try visits.find_where(visit => world.is_finished(visit.state))
  spec goal = visits[at]
  var moves = List<Move>()
  while visits[at].previous is some((earlier, move)) {
    invariant 0 <= at < visits.size and visits[at].steps + moves.size == goal.steps
    invariant world.played(visits[at].state, moves.reversed()) == goal.state

    proof a_move_can_go_first(world, visits[earlier].state, move, moves.reversed())
    prove (moves + [move]).reversed() == [move] + moves.reversed()
    moves.push(move)
    at = earlier
  }

  moves.reversed()
}

// Played from the start, these moves are never blocked, go through every gate in order, and end at
// the clock with every gate open.
pub spec fn tours(world: World, moves: [Move]) -> Bool {
  end = state_before(world, moves, moves.size)
  is_never_blocked(world, moves, moves.size)
    and has_passed_gates(world, moves, moves.size, world.pegs.size)
    and keeps_gates_in_order(world, moves, moves.size)
    and end.pose.tile == world.clock
    and end.opened == world.pegs.size
}

// The rest of these terms are about the first `steps` moves.
spec fn is_never_blocked(world: World, moves: [Move], steps: Int) -> Bool {
  every at, move in moves {
    if at < steps { world.is_clear(state_before(world, moves, at), move) }
  }
}

// She has gone through each of the first `gates` gates.
spec fn has_passed_gates(world: World, moves: [Move], steps: Int, gates: Int) -> Bool {
  every gate in 0..gates {
    any at in 0..steps { goes_through(world, moves, at, gate) }
  }
}

// She never goes through a gate until she has been through all the earlier ones.
spec fn keeps_gates_in_order(world: World, moves: [Move], steps: Int) -> Bool {
  every at in 0..steps {
    every gate in 0..world.pegs.size {
      if goes_through(world, moves, at, gate) { has_passed_gates(world, moves, at, gate) }
    }
  }
}

spec fn goes_through(world: World, moves: [Move], at: Int, gate: Int) -> Bool {
  moves.get(at) is some(move)
    and world.barrier(state_before(world, moves, at).pose, move) is some(:gate(number))
    and number == gate
}

pub spec fn state_before(world: World, moves: [Move], at: Int) -> State {
  world.played(world.start(), moves[..max(0, min(at, moves.size))])
}

pub fn is_tour(world: World, moves: [Move]) -> Bool {
  require world.planet.has_tile(world.home.tile)
  claim result == tours(world, moves)

  var state = world.start(), passed = 0
  for at, move in moves {
    invariant state == state_before(world, moves, at) and world.planet.has_tile(state.pose.tile)
    invariant 0 <= passed <= state.opened <= world.pegs.size
    invariant is_never_blocked(world, moves, at) and keeps_gates_in_order(world, moves, at)
    invariant has_passed_gates(world, moves, at, passed)
    invariant every step in 0..at {
      every gate in passed..world.pegs.size { not goes_through(world, moves, step, gate) }
    }

    if world.obstacle(state, move) is not none { return false }
    if world.barrier(state.pose, move) is some(:gate(number)) {
      prove goes_through(world, moves, at, number) and number < world.pegs.size
      prove if number > passed { not has_passed_gates(world, moves, at, number) }
      if number > passed { return false }
      if number == passed { passed += 1 }
    }

    state = world.advance(state, move)
  }

  passed == world.pegs.size and world.is_finished(state)
}

// A world that may be given to the player. `offer` is the only way to make one.
pub type Offer { pub readonly world: World, pub readonly tour: List<Move> }
  claim @world.planet.has_tile(@world.home.tile)
  claim tours(@world, @tour)
  claim is_shortest_way(@world, @world.start(), @tour)

pub fn offer(take world: World) -> Offer? {
  if not world.planet.has_tile(world.home.tile) { return none }
  tour = try route(world, world.start())
  if is_tour(world, tour) { Offer { world, tour } } else { none }
}

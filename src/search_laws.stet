// Why the search misses nothing, and finds the shortest way.
part of search

// The first visit is the start, each of the others is one move on from an earlier one, and the
// nearest come first.
spec fn is_tree(world: World, start: State, visits: [Visit]) -> Bool {
  visits.first() == Visit { state: start, steps: 0, previous: none }
    and (every visit in visits { world.planet.has_tile(visit.state.pose.tile) })
    and (every at in 1..visits.size { follows_an_earlier_visit(world, visits, at) })
    and every later in 0..visits.size {
      every at in 0..later { visits[at].steps <= visits[later].steps }
    }
}

spec fn follows_an_earlier_visit(world: World, visits: [Visit], at: Int) -> Bool {
  visits.get(at) is some(visit)
    and visit.previous is some((earlier, move))
    and earlier < at
    and visit.state == world.advance(visits[earlier].state, move)
    and visit.steps == visits[earlier].steps + 1
}

// A state with the same future has been visited, within that many steps.
spec fn is_reached(visits: [Visit], state: State, steps: Int) -> Bool {
  any visit in visits {
    essentials(visit.state) == essentials(state) and visit.steps <= steps
  }
}

// Every move from the first `count` visits has been tried.
spec fn is_expanded(world: World, visits: [Visit], count: Int) -> Bool {
  every at, visit in visits {
    every move: Move {
      if at < count {
        is_reached(visits, world.advance(visit.state, move), visit.steps + 1)
      }
    }
  }
}

proof fn every_walk_is_reached(world: World, start: State, visits: [Visit], moves: [Move]) {
  require world.planet.has_tile(start.pose.tile)
  require is_tree(world, start, visits), is_expanded(world, visits, visits.size)
  claim world.planet.has_tile(world.played(start, moves).pose.tile)
  claim is_reached(visits, world.played(start, moves), moves.size)

  if moves.last() is some(last) {
    earlier = moves[..moves.size - 1]
    every_walk_is_reached(world, start, visits, earlier)
    state = world.played(start, earlier)
    laws.a_step_can_be_taken_back(world.planet, state.pose, last)
    if visits.first_where(
      visit => essentials(visit.state) == essentials(state) and visit.steps <= earlier.size
    ) is some(visit) {
      move = move_toward(visit.state, state.pose.heading(last))
      which_way_up_is_ignored(world, state, visit.state, last)
      prove is_reached(visits, world.advance(visit.state, move), visit.steps + 1)
    }
  }
}

// The move that heads that way in space.
spec fn move_toward(state: State, heading: Direction) -> Move {
  if state.pose.right == heading { return :right }
  if state.pose.up == heading { return :up }
  if state.pose.right.axis == heading.axis { :left } else { :down }
}

proof fn which_way_up_is_ignored(world: World, state: State, other: State, move: Move) {
  require world.planet.has_tile(state.pose.tile), essentials(state) == essentials(other)

  spec matching = move_toward(other, state.pose.heading(move))
  claim essentials(world.advance(other, matching)) == essentials(world.advance(state, move))

  prove other.pose.heading(matching) == state.pose.heading(move)
  prove world.is_clear(other, matching) == world.is_clear(state, move)
  prove world.planet.step(other.pose, matching).tile == world.planet.step(state.pose, move).tile
  prove world.planet.step(other.pose, matching).swing()
    == world.planet.step(state.pose, move).swing()
}

proof fn a_move_can_go_first(world: World, start: State, first: Move, rest: [Move]) {
  require world.planet.has_tile(start.pose.tile)
  claim world.played(start, [first] + rest) == world.played(world.advance(start, first), rest)
  claim world.planet.has_tile(world.played(start, [first] + rest).pose.tile)

  if rest.last() is some(last) {
    earlier = rest[..rest.size - 1]
    a_move_can_go_first(world, start, first, earlier)
    prove ([first] + rest)[..rest.size] == [first] + earlier
    laws.a_step_can_be_taken_back(world.planet, world.played(start, [first] + earlier).pose, last)
  } else {
    laws.a_step_can_be_taken_back(world.planet, start.pose, first)
  }
}

// What holds of any game, whatever keys have been pressed so far.
part of game

// These differ at most in the spyglass and the guide.
pub spec fn is_same_walk(one: Game, other: Game) -> Bool {
  one.seed == other.seed
    and one.number == other.number
    and identical(one.stage, other.stage)
    and one.state == other.state
    and one.steps == other.steps
    and one.event == other.event
    and identical(one.sand, other.sand)
    and one.path == other.path
    and one.diary == other.diary
}

// It's the same walk, or that walk and one more step, which may be a step back.
pub spec fn goes_on_from(later: Game, walk: Game) -> Bool {
  if not identical(later.stage, walk.stage) { return false }
  if later.steps == walk.steps {
    return later.state == walk.state
      and later.path == walk.path
      and identical(later.sand, walk.sand)
  }

  later.steps == walk.steps + 1
    and later.state.opened >= walk.state.opened
    and (walk.path.is_prefix_of(later.path)
      or later.path == walk.path[..max(walk.path.size - 1, 0)])
    and later.path.size <= walk.path.size + 1
    and every tile, _ in walk.sand { later.sand.has(tile) }
}

// Whatever she tries, retracing as many steps as she took brings her back to the same tile with the
// same swing, unless she has reached the clock and finished.
pub fn retracing_leads_back(take game: Game, moves: [Move]) -> Bool {
  claim result

  (start, steps) = (game.state.pose, game.steps)
  spec stage = game.stage
  spec path = game.path
  for move in moves {
    invariant identical(game.stage, stage)
    invariant path.is_prefix_of(game.path) and game.path.size - path.size == game.steps - steps

    game.walk(move)
  }

  taken = game.steps - steps
  for done in 0..taken {
    invariant identical(game.stage, stage)
    invariant game.is_finished()
      or (path.is_prefix_of(game.path) and game.path.size == path.size + taken - done)

    game.retrace()
  }

  game.is_finished() or game.state.pose == start
}

// Wherever she has wandered, she can finish by retracing her path and then following the tour.
pub fn nobody_is_stranded(take game: Game) -> Bool {
  claim result

  stage = copy game.stage
  (world, tour, steps_home) = (stage.offer.world, stage.offer.tour, game.path.size)
  for done in 0..steps_home {
    invariant game.is_finished() or game.path.size == steps_home - done

    game.retrace()
  }

  for at, move in tour {
    // She keeps to the tour, though she may have more gates open than it had.
    invariant identical(game.stage, stage)
    invariant game.is_finished() or is_as_far_on(game.state, search.state_before(world, tour, at))

    proof open_gates_do_no_harm(stage.offer, at, game.state)
    game.walk(move)
  }

  game.is_finished()
}

spec fn is_as_far_on(state: State, other: State) -> Bool {
  state.pose == other.pose and state.opened >= other.opened
}

proof fn open_gates_do_no_harm(offer: search.Offer, at: Size, state: State) {
  require at < offer.tour.size

  spec before = search.state_before(offer.world, offer.tour, at)
  spec after = search.state_before(offer.world, offer.tour, at + 1)
  claim if offer.world.planet.has_tile(state.pose.tile) and is_as_far_on(state, before) {
    is_as_far_on(offer.world.advance(state, offer.tour[at]), after)
  }

  if offer.world.planet.has_tile(state.pose.tile) and is_as_far_on(state, before) {
    prove offer.world.is_clear(before, offer.tour[at])
    prove after == offer.world.advance(before, offer.tour[at])
  }
}

// With that many gates open, nothing blocks any step of this path from home.
spec fn is_open(world: World, path: [Move], opened: Size) -> Bool {
  last = path.last() else return true
  earlier = path[..path.size - 1]
  is_open(world, earlier, opened)
    and world.is_clear(State { pose: laws.walked(world.planet, world.home, earlier), opened }, last)
}

proof fn the_way_back_is_open(world: World, path: [Move], state: State) {
  require world.planet.has_tile(world.home.tile), not path.is_empty()
  require is_open(world, path, state.opened),
    state.pose == laws.walked(world.planet, world.home, path)

  spec earlier = path[..path.size - 1]
  spec last = path[path.size - 1]
  spec before = laws.walked(world.planet, world.home, earlier)
  claim world.is_clear(state, last.opposite())
  claim world.planet.step(state.pose, last.opposite()) == before

  laws.retracing_restores_the_swing(world.planet, world.home, earlier)
  laws.a_step_can_be_taken_back(world.planet, before, last)
  a_way_in_is_a_way_out(world, State { pose: before, opened: state.opened }, last)
}

proof fn a_way_in_is_a_way_out(world: World, state: State, move: Move) {
  require world.planet.has_tile(state.pose.tile), world.is_clear(state, move)
  claim world.is_clear(
    State { ..state, pose: world.planet.step(state.pose, move) },
    move.opposite(),
  )
}

proof fn a_path_stays_open(world: World, path: [Move], opened: Size, later: Size) {
  require world.planet.has_tile(world.home.tile), is_open(world, path, opened), later >= opened
  claim is_open(world, path, later)

  if not path.is_empty() {
    a_path_stays_open(world, path[..path.size - 1], opened, later)
  }
}

proof fn a_longer_path_stays_open(
  world: World,
  path: [Move],
  state: State,
  move: Move,
  later: Size,
) {
  require world.planet.has_tile(world.home.tile),
    is_open(world, path, state.opened),
    later >= state.opened
  require state.pose == laws.walked(world.planet, world.home, path), world.is_clear(state, move)
  claim is_open(world, path + [move], later)

  laws.retracing_restores_the_swing(world.planet, world.home, path)
  a_path_stays_open(world, path, state.opened, later)
}

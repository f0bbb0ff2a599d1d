// What holds of any game, whatever keys have been pressed so far.
part of game

// The aids are the spyglass and the guide.
pub spec fn is_same_but_for_aids(one: Game, other: Game) -> Bool {
  one.seed == other.seed
    and one.number == other.number
    and identical(one.stage, other.stage)
    and one.state == other.state
    and one.steps == other.steps
    and one.event == other.event
    and identical(one.sand, other.sand)
    and one.path == other.path
    and one.diary == other.diary
}

// It's the same walk, or that walk and one more step, which may be a step back.
pub spec fn goes_on_from(later: Game, walk: Game) -> Bool {
  if not identical(later.stage, walk.stage) { return false }
  if later.steps == walk.steps {
    return later.state == walk.state
      and later.path == walk.path
      and identical(later.sand, walk.sand)
  }

  later.steps == walk.steps + 1
    and later.state.opened >= walk.state.opened
    and (is_back_on(walk.path, later)
      or (walk.path.is_prefix_of(later.path) and later.path.size == walk.path.size + 1))
    and every tile, _ in walk.sand { later.sand.has(tile) }
}

// She's on a tile of that earlier way home, with the swing that she had there, and just the part
// before it is left.
pub spec fn is_back_on(path: [Stride], game: Game) -> Bool {
  game.path.is_prefix_of(path)
    and path.get(game.path.size) is some(stride)
    and stride.from.is_like(game.state.pose)
}

// How she stood, that many strides from home, on a path that ends at `end`.
pub spec fn pose_at(path: [Stride], end: Pose, at: Int) -> Pose { path.get(at)?.from else end }

// From any game, as many presses as she has taken steps bring her home with the swing that she
// started with, unless she has finished.
pub fn retracing_leads_home(edit game: Game) {
  claim identical(game.stage, old game.stage)
  claim game.is_finished() or game.state.pose.is_like(game.stage.offer.world.home)

  presses = game.steps
  for done in 0..presses {
    invariant game.is_finished() or game.path.size <= presses - done

    game.retrace()
  }
}

// Wherever she has wandered, she can finish by retracing her path and then following the tour.
pub fn nobody_is_stranded(take game: Game) -> Bool {
  claim result

  stage = copy game.stage
  (world, tour) = (stage.offer.world, stage.offer.tour)
  retracing_leads_home(edit game)
  var on_tour = world.start()
  for at, move in tour {
    invariant identical(game.stage, stage) and on_tour == search.state_before(world, tour, at)

    // She keeps to the tour, though she may have more gates open than it had.
    invariant game.is_finished() or is_as_far_on(game.state, on_tour)

    keep_to_the_tour(edit game, on_tour, move)
    on_tour = world.advance(on_tour, move)
  }

  game.is_finished()
}

spec fn is_as_far_on(state: State, other: State) -> Bool {
  state.pose.is_like(other.pose) and state.opened >= other.opened
}

// She goes the way that `move` leads from `on_tour`, though her map may be the other way up.
fn keep_to_the_tour(edit game: Game, on_tour: State, move: Move) {
  proved require game.stage.offer.world.is_clear(on_tour, move)
  proved require game.is_finished() or is_as_far_on(game.state, on_tour)
  claim identical(game.stage, old game.stage)
  claim game.is_finished()
    or is_as_far_on(game.state, game.stage.offer.world.advance(on_tour, move))

  if game.is_finished() { return }
  matching = game.state.pose.matching_move(on_tour.pose, move)
  spec next = game.stage.offer.world.advance(game.state, matching)
  proof open_gates_do_no_harm(game.stage.offer.world, game.state, on_tour, move)
  prove is_as_far_on(next, game.stage.offer.world.advance(on_tour, move))
  game.walk(matching)
  prove game.state == next
}

proof fn open_gates_do_no_harm(world: World, state: State, other: State, move: Move) {
  require world.planet.has_tile(state.pose.tile),
    is_as_far_on(state, other),
    world.is_clear(other, move)

  spec matching = state.pose.matching_move(other.pose, move)
  claim is_as_far_on(world.advance(state, matching), world.advance(other, move))

  prove state.pose.heading(matching) == other.pose.heading(move)
  prove world.is_clear(state, matching)
  prove world.planet.step(state.pose, matching).is_like(world.planet.step(other.pose, move))
}

// The path begins at home. Nothing blocks any of its strides, and each leads to the tile and the
// swing where the next begins, or where she stands.
spec fn is_way_home(world: World, path: [Stride], state: State) -> Bool {
  pose_at(path, state.pose, 0).is_like(world.home) and every at, stride in path {
    world.planet.has_tile(stride.from.tile)
      and world.is_clear(State { ..state, pose: stride.from }, stride.move)
      and world.planet.step(stride.from, stride.move).is_like(pose_at(path, state.pose, at + 1))
  }
}

spec fn has_no_loop(path: [Stride], end: Pose) -> Bool {
  every at, stride in path {
    every later in at + 1..=path.size { not stride.from.is_like(pose_at(path, end, later)) }
  }
}

proof fn the_way_back_is_open(world: World, path: [Stride], state: State) {
  require not path.is_empty(), is_way_home(world, path, state)

  spec last = path[path.size - 1]
  spec move = way_back(world, last, state.pose)
  claim world.is_clear(state, move)
  claim world.planet.step(state.pose, move).is_like(last.from)

  laws.a_step_can_be_taken_back(world.planet, last.from, last.move)
  a_way_in_is_a_way_out(world, State { ..state, pose: last.from }, last.move)
}

proof fn a_way_in_is_a_way_out(world: World, state: State, move: Move) {
  require world.planet.has_tile(state.pose.tile), world.is_clear(state, move)
  claim world.is_clear(
    State { ..state, pose: world.planet.step(state.pose, move) },
    move.opposite(),
  )
}

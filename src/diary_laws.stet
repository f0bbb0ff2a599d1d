// A game's diary says all that there is to know about its walk.
part of game

// What a walk has left behind, just after a step.
spec data Trail { state: State, path: List<Stride>, sand: SpecMap<Tile, Axis>, event: Event }

// Where these steps lead from home, or none if the rules refuse one of them.
spec fn trail(world: World, steps: [Step]) -> Trail? {
  last = steps.last() else return Trail {
    state: world.start(),
    path: [],
    sand: SpecMap<Tile, Axis>(),
    event: :arrived,
  }

  before = try trail(world, steps[..steps.size - 1])
  move = if last is :walk(way) {
    way
  } else {
    way_back(world, try before.path.last(), before.state.pose)
  }

  if world.is_finished(before.state) or not world.is_clear(before.state, move) { return none }

  state = world.advance(before.state, move)
  Trail {
    state,
    path: match before.path.find_last_where(stride => stride.from.is_like(state.pose)) {
      some(loop_start) => before.path[..loop_start]
      none => before.path + [Stride { from: before.state.pose, move }]
    },
    sand: before.sand.with_entry(before.state.pose.tile, before.state.pose.swing()),
    event: event_on_reaching(world, before.state, state, before.sand.get(state.pose.tile)),
  }
}

// The rules allow each of its steps, and refuse the move that it says was refused.
pub spec fn is_possible(world: World, diary: Diary) -> Bool {
  trail(world, diary.steps) is some(end)
    and if diary.refused is some(move) {
      not world.is_finished(end.state) and not world.is_clear(end.state, move)
    }
}

pub spec fn finishes(world: World, diary: Diary) -> Bool {
  trail(world, diary.steps) is some(end) and world.is_finished(end.state)
}

// The sand is a Map, and nothing shows the order that it's stored in.
pub spec fn is_same_but_for_aids_and_sand_order(one: Game, other: Game) -> Bool {
  share_a_world(one, other)
    and one.state == other.state
    and one.steps == other.steps
    and one.event == other.event
    and one.sand == other.sand
    and one.path == other.path
    and one.diary == other.diary
}

pub spec fn share_a_world(one: Game, other: Game) -> Bool {
  one.seed == other.seed and one.number == other.number and identical(one.stage, other.stage)
}

// Two games in one world that have the same diary are the same walk.
pub proof fn the_diary_tells_all(one: Game, other: Game) {
  require share_a_world(one, other), one.diary == other.diary
  claim is_same_but_for_aids_and_sand_order(one, other)
}

spec fn leads_to(
  world: World,
  diary: Diary,
  state: State,
  path: [Stride],
  sand: Map<Tile, Axis>,
  event: Event,
) -> Bool {
  end = trail(world, diary.steps) else return false
  end.state == state
    and end.path == path
    and (every tile: Tile { end.sand.get(tile) == sand.get(tile) })
    and match diary.refused {
      some(move) => event is :blocked(obstacle) and world.obstacle(state, move) == obstacle
      none => event == end.event
    }
}

proof fn earlier_steps_were_allowed(world: World, steps: [Step], count: Size) {
  require count <= steps.size, trail(world, steps) is not none
  claim trail(world, steps[..count]) is not none

  if count < steps.size {
    earlier_steps_were_allowed(world, steps[..steps.size - 1], count)
  }
}

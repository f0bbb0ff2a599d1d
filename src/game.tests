import random
import ./model
import ./samples { kinds_of_world }
import ./world { Pegs }

test "following the tour finishes a world, and then she stays at the clock" {
  var game = Game.new(1, 4)
  tour = copy game.stage.offer.tour
  var gates = List<Size>()
  for move in tour {
    expect not game.is_finished()
    game.walk(move)
    if game.event is :opened_gate(number) { gates.push(number) }
  }

  for move in Move.all { game.walk(move) }
  expect game.is_finished() and game.steps == tour.size and gates == [0, 1]
}

test "walking into a gate isn't a step" {
  var game = Game.new(1, 1)
  game.walk(
    Move.all.first_where(move => game.world().barrier(game.state.pose, move) == :gate(0))
      else panic("she starts at the gate")
  )
  expect game.event == :blocked(:shut_gate(0)) and game.steps == 0
}

test "retracing any walk leads home with the same swing" (seed: u32, world: u8, moves: List<Move>) {
  var game = Game.new(seed, 1 + world % 9)
  for move in moves { game.walk(move) }
  if game.is_finished() { return }
  (steps, opened, from_home) = (game.steps, game.state.opened, game.path.size)
  for _ in moves { game.retrace() }
  expect model.walker(game.state) == model.Walker { ..model.at_home(game.world()), opened }
  expect game.steps == steps + from_home and from_home <= steps
}

test "wherever she wanders, the guide leads to the clock" (
  seed: u32,
  world: u8,
  moves: List<Move>,
) {
  var game = Game.new(seed, 1 + world % 5)
  for move in moves { game.walk(move) }
  game.toggle_guide()
  for move in copy (game.guide else panic("the guide is on")) { game.walk(move) }
  expect game.is_finished() and game.guide?.size == 0
}

test "the spyglass changes nothing in the world" (moves: List<Move>) {
  var game = Game.new(1, 4)
  game.toggle_spyglass()
  for move in game.stage.offer.tour + moves { game.steer(move) }
  game.toggle_spyglass()
  expect game == Game.new(1, 4)
}

type Action = walk(Move) | retrace

// Random steps seldom open a gate, so she follows the tour for a while first.
test "a game agrees with the plain version of the rules" (
  seed: u32,
  kind: u8,
  head_start: u8,
  actions: List<Action>,
) {
  game = Game.new(seed, kinds_of_world[kind % kinds_of_world.size])
  lead_in = game.stage.offer.tour.first_items(head_start % game.stage.offer.tour.size)
  compare_with_model(game, lead_in.map(move => Action.walk(move)) + actions)
}

// It takes a long walk to go around several corners, or through a passage after a loop.
test "a long ramble and the way home from it agree with the plain version" {
  number = each(kinds_of_world)
  var rng = random.new(u64(number))
  ramble = List.filled_by(3000, _ => Action.walk(Move.all[rng.below(Move.all.size)]))
  compare_with_model(Game.new(1, number), ramble + List.filled(ramble.size, Action.retrace))
}

fn compare_with_model(take game: Game, actions: [Action]) {
  world = copy game.world()
  var she = model.at_home(world), trail = List<model.Walker>(), sand = Map<Tile, Axis>(), steps = 0
  for action in actions {
    if model.has_won(world, she) { break }
    var next: model.Walker? = none
    match action {
      :walk(move) => {
        next = model.step(world, she, game.state.pose.heading(move))
        if next is some(reached) { trail = model.without_loop(trail + [she], reached) }
        game.steer(move)
      }
      :retrace => {
        game.retrace()
        if trail.pop() is some(earlier) {
          strikes = world.pegs.get(she.opened) == Pegs { tile: earlier.tile, along: earlier.swing }
          next = model.Walker { ..earlier, opened: she.opened + Int(strikes) }
        }
      }
    }

    if next is some(moved) {
      sand[she.tile] = she.swing
      she = moved
      steps += 1
    }

    expect model.walker(game.state) == she and game.steps == steps and game.sand == sand
    expect game.is_finished() == model.has_won(world, she)
  }
}

test "a diary plays back to the same game" (
  seed: u32,
  head_start: u8,
  is_guided: Bool,
  actions: List<Action>,
) {
  start = Game.new(seed, 1 + seed % 5)
  var game = copy start
  for move in start.stage.offer.tour.first_items(head_start) { game.steer(move) }
  for action in actions {
    if action is :walk(move) { game.steer(move) } else { game.retrace() }
  }

  if is_guided { game.toggle_guide() }
  expect start.replayed(game.diary) == game.without_aids()
}

test "a diary that the rules don't allow isn't played" {
  start = Game.new(1, 1)
  tour = start.stage.offer.tour.map(move => Step.walk(move))
  diary = each(
    Diary { steps: [:walk(:left)] },  // through the shut gate
    Diary { steps: [:walk(:left)], refused: :right },
    Diary { steps: [:retrace] },
    Diary { steps: tour + [:retrace] },
    Diary { steps: tour, refused: :left },
    Diary { refused: :right },
  )
  expect start.replayed(diary) is none
}

test "a diary of the first version plays back to where that version's rules led" (
  seed: u32,
  head_start: u8,
  actions: List<Action>,
) {
  start = Game.new(seed, 1 + seed % 5)
  world = start.world()
  lead_in = start.stage.offer.tour.first_items(head_start).map(move => Action.walk(move))
  var state = world.start(), moves = List<Move>(), steps = List<Step>(), sand = Map<Tile, Axis>()
  for action in lead_in + actions {
    move = if action is :walk(way) { way } else { (moves.pop() else continue).opposite() }
    if world.is_finished(state) or world.obstacle(state, move) is not none { continue }
    if action is :walk(_) { moves.push(move) }
    steps.push(if action is :walk(_) { :walk(move) } else { :retrace })
    sand[state.pose.tile] = state.pose.swing()
    state = world.advance(state, move)
  }

  game = start.replayed(upgraded(DiaryV1 { steps })) else panic("it's possible")
  expect game.state == state and game.steps == steps.size and game.sand == sand
}

// A diary has a version only inside a type that's saved.
data OldFile { diary: DiaryV1 }
data NewFile { diary: Diary }

OldFile is Bytes { is_saved = true }
NewFile is Bytes { is_saved = true }

fn upgraded(diary: DiaryV1) -> Diary {
  bytes.try_decode<NewFile>(bytes.encode(OldFile { diary }))?.diary else panic("it can be read")
}

test "a diary of the first version keeps its message and its guide, and may still be impossible" {
  expect upgraded(DiaryV1 { refused: :left, is_guided: true })
    == Diary { refused: :left, is_guided: true }
  expect Game.new(1, 1).replayed(upgraded(DiaryV1 { steps: [:walk(:right), :retrace, :retrace] }))
    is none
}

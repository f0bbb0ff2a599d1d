// A game in progress, in one world. This module knows nothing about the screen.
part diary_laws, game_laws

import bytes { Bytes }
import ./planet { Move, Pose, Tile }
import ./space { Axis }
import ./voyage { Stage, WorldNumber }
import ./world { Obstacle, State, World }
import ./laws
import ./search

// What the last key did, if it's worth a word.
pub type Event =
  | arrived
  | walked
  | blocked(Obstacle)
  | came_back_turned
  | missed_pegs
  | opened_gate(Size)

pub type Step = walk(Move) | retrace

// All that it takes to play a walk again.
pub data Diary {
  steps: List<Step> = [],
  // A move that was refused since the last step, which the message is about.
  refused: Move? = none,
  // The guide has been shown before the finish.
  is_guided: Bool = false,
}

pub Diary is Bytes {
  version = 2

  fn upgrade(take old: DiaryV1) -> Diary {
    Diary { steps: spelled_out(old.steps), refused: old.refused, is_guided: old.is_guided }
  }
}

// The diary as it was first saved, when :retrace took back any move, even one that closed a loop.
data DiaryV1 { steps: List<Step> = [], refused: Move? = none, is_guided: Bool = false }

pub DiaryV1 is Bytes

// The same walk, with each of a DiaryV1's retraced steps taken by hand. One that had no move to
// take back is left as it is, so that an impossible walk stays impossible.
fn spelled_out(steps: [Step]) -> List<Step> {
  var by_hand = List<Step>(), moves = List<Move>()
  for step in steps {
    if step is :walk(move) { moves.push(move) }
    by_hand.push(
      if step is :retrace and moves.pop() is some(last) { :walk(last.opposite()) } else { step }
    )
  }

  by_hand
}

// One step of the way from home: how she stood, and the move that she made.
pub data Stride { from: Pose, move: Move }

pub type Game {
  pub readonly seed: u32,
  pub readonly number: WorldNumber,
  pub readonly stage: Frozen<Stage>,
  pub readonly state: State,
  pub readonly steps: Size = 0,
  pub readonly event: Event = :arrived,
  // The bob leaks sand, which shows how it was swinging when she last left each tile.
  pub readonly sand: Map<Tile, Axis> = Map(),
  // Where the map is unfolded from while she's looking around. It passes over everything.
  pub readonly spyglass: Pose? = none,
  // A shortest way to finish from here, while the guide is on.
  pub readonly guide: List<Move>? = none,
  // Her way home: the steps that led here, without the loops that left the swing as it was.
  pub readonly path: List<Stride> = [],
  pub readonly diary: Diary = Diary {},
}
  // Whatever key is pressed, she stays put, takes one step by the rules that the tour was checked
  // against, or starts again from home.
  claim every method except [restart] {
    identical(@stage, old @stage)
      and (@state == old @state or any move: Move { @state == @world().advance(old @state, move) })
  }
  claim @stage.offer.world.planet.has_tile(@state.pose.tile)
  claim @state.opened <= @stage.offer.world.pegs.size
  // The path leads from home to where she stands, and nothing blocks it.
  claim is_way_home(@stage.offer.world, @path, @state)
  // It never comes to a tile twice with the same swing, and is no longer than her walk.
  claim has_no_loop(@path, @state.pose) and @path.size <= @steps
  // The diary is the whole story of this walk.
  claim is_possible(@stage.offer.world, @diary) and @steps == @diary.steps.size
  claim leads_to(@stage.offer.world, @diary, @state, @path, @sand, @event)
  // She never sees the guide before the finish without the walk being guided, and it stays so.
  claim @guide is none or @diary.is_guided or @stage.offer.world.is_finished(@state)
  claim every method except [restart, toggle_guide] { @diary.is_guided == old @diary.is_guided }
  // The guide is never out of date.
  claim if @guide is some(moves) { search.is_shortest_way(@stage.offer.world, @state, moves) }

pub fn Game.new(seed: u32, number: WorldNumber) -> Game {
  claim result.state == result.world().start() and result.state.opened == 0
  claim result.seed == seed and result.number == number and result.steps == 0
  claim not result.diary.is_guided

  stage = voyage.stage(seed, number)
  Game { seed, number, state: stage.offer.world.start(), stage: Frozen.of(stage) }
}

// Plays a diary from home, in this game's world. Returns none if the rules don't allow it.
pub fn Game.replayed(self, diary: Diary) -> Game? {
  claim (result is not none) == is_possible(@stage.offer.world, diary)
  claim if result is some(game) {
    game.diary == diary
      and share_a_world(game, self)
      and game.spyglass is none
      and game.guide is none
  }

  var game = Game { seed: @seed, number: @number, stage: @stage, state: @world().start() }
  spec is_allowed = is_possible(@stage.offer.world, diary)
  for at, step in diary.steps {
    invariant share_a_world(game, self)
    invariant game.spyglass is none and game.guide is none
    invariant if is_allowed {
      game.diary.steps == diary.steps[..at] and game.diary.refused is none
    }

    proof if is_allowed {
      earlier_steps_were_allowed(@stage.offer.world, diary.steps, at + 1)
    }

    match step {
      :walk(move) => game.walk(move)
      :retrace => game.retrace()
    }
  }

  if diary.refused is some(move) { game.walk(move) }
  game.diary.is_guided = diary.is_guided
  if game.diary == diary { game } else { none }
}

pub fn Game.world(self) -> read World { @stage.offer.world }

pub fn Game.is_finished(self) -> Bool {
  spec world = @stage.offer.world
  claim result == (@state.pose.tile == world.clock and @state.opened == world.pegs.size)

  @world().is_finished(@state)
}

pub fn Game.restart(edit self) {
  claim @state == @world().start() and @seed == old @seed and @number == old @number
  claim @steps == 0 and not @diary.is_guided

  self = Game.new(@seed, @number)
}

// The same walk, with the spyglass put away and the guide hidden.
pub fn Game.without_aids(self) -> Game {
  claim is_same_but_for_aids(result, self) and result.spyglass is none and result.guide is none

  Game { ..self, spyglass: none, guide: none }
}

pub fn Game.viewpoint(self) -> Pose { @spyglass else @state.pose }

pub fn Game.toggle_spyglass(edit self) {
  @spyglass = if @spyglass is none { @state.pose } else { none }
}

pub fn Game.toggle_guide(edit self) {
  claim @diary.is_guided == (old @diary.is_guided or not @is_finished())

  if not @is_finished() { @diary.is_guided = true }
  @guide = if @guide is none { way_to_finish(@world(), @state) } else { none }
}

fn way_to_finish(world: World, state: State) -> List<Move> {
  search.route(world, state) else panic("she can always go back and follow the tour")
}

// Moves the spyglass if it's out, and otherwise the apprentice.
pub fn Game.steer(edit self, move: Move) {
  spec is_walking = old @spyglass is none and not (old self).is_finished()
  claim @state == if is_walking { @world().advance(old @state, move) } else { old @state }
  claim @steps == old @steps + Int(is_walking and @world().is_clear(old @state, move))
  claim (@spyglass is none) == (old @spyglass is none)

  // A step leaves its sand, and either closes a loop or makes the way home longer.
  claim if @steps > old @steps {
    spec before = old @state.pose
    (every tile: Tile {
      @sand.get(tile) == if tile == before.tile { before.swing() } else { (old @sand).get(tile) }
    })
      and if (old @path).any(stride => stride.from.is_like(@state.pose)) {
        is_back_on(old @path, self)
      } else {
        @path == old @path + [Stride { from: before, move }]
      }
  }

  claim goes_on_from(self, old self)

  if @spyglass is some(pose) { @spyglass = @world().planet.step(pose, move) } else { @walk(move) }
}

fn Game.walk(edit self, move: Move) {
  claim (old self).is_finished() or @state == @stage.offer.world.advance(old @state, move)
  claim if old @spyglass is none { @spyglass is none }

  @try_step(move, is_retracing: false)
}

// Takes a step along the way home. This isn't an undo: it counts as a step, and gates stay open.
pub fn Game.retrace(edit self) {
  // No wall, passage or gate ever refuses this.
  spec can_retrace = not (old @path).is_empty() and not (old self).is_finished()
  claim if can_retrace {
    @diary.steps == old @diary.steps + [:retrace] and @diary.refused is none
  }

  claim if can_retrace {
    @path.size == old @path.size - 1 and is_back_on(old @path, self) and @steps == old @steps + 1
  } else {
    identical(self, old self)
  }

  claim if old @spyglass is none or can_retrace { @spyglass is none }
  claim goes_on_from(self, old self)

  last = @path.last() else return
  proof the_way_back_is_open(@world(), @path, @state)
  @try_step(way_back(@world(), last, @state.pose), is_retracing: true)
}

// The move that takes back a stride. A loop that was dropped since may have turned her map over.
fn way_back(world: World, stride: Stride, pose: Pose) -> Move {
  pose.matching_move(world.planet.step(stride.from, stride.move), stride.move.opposite())
}

fn Game.try_step(edit self, move: Move, is_retracing: Bool) {
  proved require if is_retracing {
    @path.last() is some(last) and move == way_back(@world(), last, @state.pose)
  }

  if @is_finished() { return }
  if @world().obstacle(@state, move) is some(obstacle) {
    @event = :blocked(obstacle)
    @diary.refused = move
    return
  }

  next = @world().advance(@state, move)

  // A loop that turned the swing has to stay. Without it she'd retrace with the wrong swing, and a
  // narrow passage could keep her from home.
  if @path.find_last_where(stride => stride.from.is_like(next.pose)) is some(loop_start) {
    @path.truncate(loop_start)
  } else {
    @path.push(Stride { from: @state.pose, move })
  }

  @event = event_on_reaching(@stage.offer.world, @state, next, @sand.get(next.pose.tile))
  @sand[@state.pose.tile] = @state.pose.swing()
  @state = next
  @steps += 1
  @diary.steps.push(if is_retracing { :retrace } else { :walk(move) })
  @diary.refused = none
  @spyglass = none
  if @guide is not none { @guide = way_to_finish(@stage.offer.world, next) }
}

fn event_on_reaching(world: World, state: State, next: State, sand_there: Axis?) -> Event {
  if next.opened > state.opened { return :opened_gate(state.opened) }
  if world.pegs.get(next.opened)?.tile == next.pose.tile { return :missed_pegs }
  if sand_there is some(swing) and swing != next.pose.swing() { return :came_back_turned }

  :walked
}

// Divides a planet into walled gardens, with one gate out of each to somewhere new.
//
// Each garden grows from one tile as a tree of paths, which gives each of its tiles a swing. Where
// two branches meet with the same swing, a loop through that edge changes nothing. The edges where
// they disagree form lines that run from corner to corner, and every loop that turns the swing has
// to cross one. So walling off those lines, apart from a door or two, is what makes the puzzle.
import random { Rng }
import ./planet { Edge, Move, Planet, Pose, Tile }
import ./world { Barrier, World }

pub data Plan {
  gardens: Int where it >= 1,  // and so the number of gates, counting the one to the clock
  doors: Size? = 1,            // ways to turn in each garden, or none to leave them all open
  wall_chance: F64,            // for an edge that makes no difference to the swing
  passages: Size = 0,          // narrow ones, in each garden
}

// A world that has no pegs yet. `garden_of` has every tile but the clock's.
pub data Layout { world: World, garden_of: Map<Tile, Size> }

data Plot { garden: Size, pose: Pose }
data Growth { plots: Map<Tile, Plot>, paths: Set<Edge> }

// An edge that no tree grew across. `gardens` has the gardens on its two sides, the lower first.
data Meeting { edge: Edge, gardens: (Size, Size), turns_swing: Bool }

// Returns none if this attempt came out badly, as when one garden has crowded out another.
pub fn lay_out(planet: Planet, plan: Plan, edit rng: Rng) -> Layout? {
  tiles = planet.tiles()
  clock = (try rng.choice(tiles)).pose()
  clock_door = try rng.choice(Move.all)
  lawn = tiles.filter(tile => tile != clock.tile)

  // The last garden grows from the clock's doorstep.
  doorstep = planet.step(clock, clock_door).tile
  seeds = rng.sample(lawn.filter(tile => tile != doorstep), plan.gardens - 1) + [doorstep]
  growth = grow(planet, seeds, clock.tile, edit rng)
  garden_of = Map.of(growth.plots.values(), plot => (plot.pose.tile, plot.garden))
  for garden in 0..plan.gardens {
    if 3 * garden_of.count((_, each) => each == garden) < 2 * lawn.size / plan.gardens {
      return none
    }
  }

  var barriers = try build_walls(meetings(planet, growth), plan, edit rng)
  for move in Move.all {
    barriers[clock.edge(move)] = if move == clock_door { :gate(plan.gardens - 1) } else { :wall }
  }

  for garden in 0..plan.gardens {
    gaps = doorways(garden_of.keys().filter(tile => garden_of[tile] == garden), barriers)
    for edge in rng.sample(gaps, plan.passages) { barriers[edge] = :narrow }
  }

  Layout {
    world: World { planet, home: seeds[0].pose(), clock: clock.tile, barriers, pegs: [] },
    garden_of,
  }
}

// The gardens take turns to add a tile, until they cover everything but the clock.
fn grow(planet: Planet, seeds: [Tile], clock: Tile, edit rng: Rng) -> Growth {
  var plots = Map<Tile, Plot>(), paths = Set<Edge>()
  for garden, seed in seeds { plots[seed] = Plot { garden, pose: seed.pose() } }
  var frontiers = seeds.map(seed => Move.all.map(move => (seed.pose(), move)))
  while frontiers.any(frontier => not frontier.is_empty()) {
    for garden in 0..seeds.size {
      edit frontier = frontiers[garden]
      if frontier.is_empty() { continue }
      (from, move) = frontier.swap_remove(rng.below(frontier.size))
      pose = planet.step(from, move)
      if pose.tile == clock or plots.has(pose.tile) { continue }
      plots[pose.tile] = Plot { garden, pose }
      paths.add(from.edge(move))
      for onward in Move.all { frontier.push((pose, onward)) }
    }
  }

  Growth { plots, paths }
}

fn meetings(planet: Planet, growth: Growth) -> List<Meeting> {
  var found = Map<Edge, Meeting>()
  for _, here in growth.plots {
    for move in Move.all {
      (edge, arrival) = (here.pose.edge(move), planet.step(here.pose, move))
      there = growth.plots.get(arrival.tile) else continue
      if growth.paths.has(edge) or here.garden > there.garden { continue }
      turns_swing = arrival.swing() != there.pose.swing()
      found[edge] = Meeting { edge, gardens: (here.garden, there.garden), turns_swing }
    }
  }

  found.values()
}

fn build_walls(edges: [Meeting], plan: Plan, edit rng: Rng) -> Map<Edge, Barrier>? {
  var barriers = Map<Edge, Barrier>()
  for meeting in edges {
    is_border = meeting.gardens.0 != meeting.gardens.1
    if is_border or meeting.turns_swing or rng.chance(plan.wall_chance) {
      barriers[meeting.edge] = :wall
    }
  }

  for garden in 0..plan.gardens {
    turns = edges.filter(meeting => meeting.turns_swing and meeting.gardens == (garden, garden))
    for door in rng.sample(turns, plan.doors else turns.size) {
      _ = barriers.swap_remove(door.edge)
    }

    if garden == 0 { continue }

    // Its gate may lead from any earlier garden, so she sometimes has to go back.
    borders = edges.filter(meeting => meeting.gardens.0 < garden and meeting.gardens.1 == garden)
    barriers[(try rng.choice(borders)).edge] = :gate(garden - 1)
  }

  barriers
}

// The open edges of these tiles that have a wall at each end. A narrow passage anywhere else could
// just be stepped around.
fn doorways(tiles: [Tile], barriers: Map<Edge, Barrier>) -> List<Edge> {
  posts = Set.of(barriers.keys().flat_map(edge => edge.ends()))
  edges = Set.of(tiles.flat_map(tile => Move.all.map(move => tile.pose().edge(move)))).keys()
  edges.filter(edge => not barriers.has(edge) and edge.ends().all(end => posts.has(end)))
}

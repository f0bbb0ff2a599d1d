import random
import ./samples { planet_of }
import ./search { explore }
import ./world { State }

fn some_layout(plan: Plan, seed: u32) -> Layout {
  planet = planet_of([(0, 0, 0), (1, 0, 0), (0, 1, 0)]).enlarged()
  var rng = random.new(seed)
  loop {
    if lay_out(planet, plan, edit rng) is some(layout) { return layout }
  }
}

test "each gate opens up exactly one more garden, and the last one the clock" (seed: u32) {
  Layout { world, garden_of } = some_layout(Plan { gardens: 3, wall_chance: 0.5 }, seed)
  for opened in 0..=3 {
    visits = explore(world, State { pose: world.home, opened })
    var expected = Set.of(garden_of.keys().filter(tile => garden_of[tile] <= opened))
    if opened == 3 { expected.add(world.clock) }
    expect Set.of(visits.map(visit => visit.state.pose.tile)) == expected
  }
}

test "without a door, no loop in a garden turns the swing" (seed: u32) {
  Layout { world, garden_of } = some_layout(Plan { gardens: 1, doors: 0, wall_chance: 0.0 }, seed)
  expect explore(world, world.start()).size == garden_of.size
}

test "with one, every tile can be reached with either swing" (seed: u32) {
  Layout { world, garden_of } = some_layout(Plan { gardens: 1, wall_chance: 1.0 }, seed)
  expect explore(world, world.start()).size == 2 * garden_of.size
}

test "a narrow passage is a gap in a wall" (seed: u32) {
  barriers = some_layout(Plan { gardens: 2, wall_chance: 0.3, passages: 2 }, seed).world.barriers
  passages = barriers.keys().filter(edge => barriers[edge] == :narrow)
  expect passages.size == 4
  for end in passages.flat_map(edge => edge.ends()) {
    expect barriers.any((edge, barrier) => barrier != :narrow and edge.ends().has(end))
  }
}

import ./samples { planet_of }

fn two_gates(seed: u32) -> Offer {
  var rng = random.new(seed)
  plan = Plan { gardens: 2, wall_chance: 0.4, passages: 3 }
  make(planet_of([(0, 0, 0), (1, 0, 0)]).enlarged(), plan, edit rng)
    else panic("two gardens fit on two blocks")
}

test "walking straight to the pegs never knocks them down" {
  offer = two_gates(u32(each(0..20)))
  world = offer.world
  var state = world.start()
  for pegs in world.pegs {
    visits = search.explore(world, state).filter(visit => visit.state.pose.tile == pegs.tile)
    strike = visits.first_where(visit => visit.state.opened > state.opened) else panic("no strike")
    expect visits[0].state.pose.swing() != pegs.along and strike.steps >= visits[0].steps + 4
    state = strike.state
  }

  expect state.opened == 2
}

test "a seed always makes the same world" {
  expect two_gates(7) == two_gates(7) and two_gates(7) != two_gates(8)
}

test "a plan that doesn't suit its planet is given up" {
  var rng = random.new(1)
  plan = each(
    Plan { gardens: 1, doors: 0, wall_chance: 0.0 },  // There's no way to turn.
    Plan { gardens: 6, wall_chance: 0.0 },            // There are more gardens than tiles.
  )
  expect make(planet_of([(0, 0, 0)]), plan, edit rng) is none
}

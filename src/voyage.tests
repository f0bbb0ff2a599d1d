import ./model { Walker }
import ./samples { kinds_of_world, moves }
import ./world { Barrier }

test "no charted planet is pinched" {
  for chart in charts {
    expect not shapes.is_pinched(shapes.from_layers(chart.layers.map(layer => layer[..])))
  }
}

test "every world can be made, and its tour opens every gate and ends at the clock" {
  set_time_limit(120s)
  number = each(1, 2, 3, 4, 5, 6, 7, 8, 9, 12, 18, Int.max_value())
  offer = stage(each(0, 1, u32.max_value()), number).offer
  var state = offer.world.start()
  for move in offer.tour { state = offer.world.advance(state, move) }
  expect state.pose.tile == offer.world.clock and state.opened == offer.world.pegs.size
  expect state.opened >= 1
}

// A player comes back to a world by its seed and its number, so a change to the code mustn't move
// it.
test "a seed gives the worlds that it always has" {
  (number, tour) = each(
    (1, "DDRUURDR"),
    (5, "DLUUULULURRRDDRRRUULDRRRRRRDDDDRURRRRRRURRUULRDDLD"),
    (9, "UUULUUUUUUURDRRRRRRURURRDLLLDLLLLLLULDDDDDDDRULLLLLUUUUUUULDLDDLLLLRDRDDDDLL"),
  )
  expect stage(42, number).offer.tour == moves(tour)
}

// The rest of these judge the voyage's own worlds by the plain version of the rules.

// Follows the tour, and returns the barriers that it goes through.
fn barriers_on_tour(offer: Offer) -> List<Barrier> {
  world = offer.world
  var pose = world.home, she = model.at_home(world), passed = List<Barrier>()
  for move in offer.tour {
    heading = pose.heading(move)
    if world.barriers.get(model.edge_of(she.tile, heading)) is some(barrier) {
      passed.push(barrier)
    }

    she = model.step(world, she, heading) else panic("the tour is blocked")
    pose = world.planet.step(pose, move)
  }

  expect model.has_won(world, she)
  passed
}

test "the tour is a shortest way to the clock, and takes the gates in order" (seed: u32) {
  set_time_limit(120s)
  for number in kinds_of_world {
    offer = stage(seed, number).offer
    gates = barriers_on_tour(offer).filter(barrier => barrier is :gate(_))
    expect offer.world.pegs.size >= 1
    expect Set.of(gates).keys() == List.filled_by(offer.world.pegs.size, at => Barrier.gate(at))
    expect model.steps_to_win(offer.world, model.at_home(offer.world)) == offer.tour.size
  }
}

test "every gate needs a turn, which costs at least four steps" (seed: u32) {
  set_time_limit(120s)
  for number in kinds_of_world {
    world = stage(seed, number).offer.world
    var start = model.at_home(world)
    for gate, row in world.pegs {
      direct = model.distance(world, start, she => she.tile == row.tile) else panic("no way there")
      turned = model.distance(world, start, she => she.opened > gate) else panic("no way to turn")
      expect turned >= direct + 4
      start = Walker { tile: row.tile, swing: row.along, opened: gate + 1 }
    }
  }
}

test "no gate can be walked around" (seed: u32) {
  set_time_limit(120s)
  for number in kinds_of_world {
    world = stage(seed, number).offer.world
    for gate in 0..world.pegs.size {
      [edge] = world.barriers.keys().filter(each => world.barriers[each] == :gate(gate))
        else panic("a row of pegs has one gate")
      var bricked_up = copy world
      bricked_up.barriers[edge] = :wall
      expect model.distance(bricked_up, model.at_home(world), she => she.tile == world.clock)
        is none
    }
  }
}

test "from world 4 on, the tour uses a narrow passage, and wide ones would shorten it" (seed: u32) {
  set_time_limit(120s)
  for number in kinds_of_world {
    offer = stage(seed, number).offer
    var widened = copy offer.world
    widened.barriers.retain((_, barrier) => barrier != :narrow)
    shortest = model.steps_to_win(widened, model.at_home(widened)) else panic("it can be won")
    expect barriers_on_tour(offer).has(:narrow) == (number >= 4)
    expect (shortest < offer.tour.size) == (number >= 4)
  }
}

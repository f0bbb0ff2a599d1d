// Sets pegs in a layout so that every gate needs a turn, and throws away the dull results.
import random { Rng }
import ./gardens { Layout, Plan }
import ./planet { Planet, Tile }
import ./search { Offer, Visit }
import ./world { Pegs, State, World }

// Turning the swing for a row of pegs costs at least this many steps more than just walking there.
const min_detour = 4

// The first pegs are beside home, to show what the task is. Later ones take a little finding.
const later_pegs_distance = 10

// The voyage's worlds take about 4 attempts each, and the unluckiest of 42,000 took 52.
const max_attempts = 1000

// Tries layouts until one passes the search. Returns none if the plan doesn't suit the planet.
pub fn make(planet: Planet, plan: Plan, edit rng: Rng) -> Offer? {
  claim attempt.calls.size <= max_attempts
  claim if result is none { attempt.calls.size == max_attempts }

  for _ in 0..max_attempts {
    if attempt(planet, plan, edit rng) is some(offer) { return offer }
  }

  none
}

fn attempt(planet: Planet, plan: Plan, edit rng: Rng) -> Offer? {
  Layout { world: bare, garden_of } = try gardens.lay_out(planet, plan, edit rng)
  var world = bare, state = world.start()
  for garden in 0..plan.gardens {
    visits = search.explore(world, state).filter(visit => {
      garden_of.get(visit.state.pose.tile) == garden and visit.state.pose.tile != world.home.tile
    })

    pose = (try best_detour(visits, if garden == 0 { 1 } else { later_pegs_distance })).state.pose
    world.pegs.push(Pegs { tile: pose.tile, along: pose.swing() })
    state = State { pose, opened: garden + 1 }
  }

  offer = try search.offer(world)
  if plan.passages == 0 or passages_matter(offer) { offer } else { none }
}

// Picks a tile that's about `ideal_steps` away with one swing and much further with the other, and
// returns the further visit. `visits` has the nearest first.
fn best_detour(visits: [Visit], ideal_steps: Size) -> Visit? {
  var first_steps = Map<Tile, Size>(), scored = List<(Int, Visit)>()
  for visit in visits {
    direct = first_steps.get_or_insert(visit.state.pose.tile, visit.steps)
    detour = visit.steps - direct
    if detour >= min_detour { scored.push((detour - (direct - ideal_steps).abs(), visit)) }
  }

  (try scored.max_by(((score, _)) => score)).1
}

// The tour should go through a narrow passage, and should be kept from a shortcut by one.
fn passages_matter(offer: Offer) -> Bool {
  var state = offer.world.start(), uses_one = false
  for move in offer.tour {
    if offer.world.barrier(state.pose, move) == :narrow { uses_one = true }
    state = offer.world.advance(state, move)
  }

  var widened = copy offer.world
  widened.barriers.retain((_, barrier) => barrier != :narrow)
  uses_one
    and search.route(widened, widened.start()) is some(route)
    and route.size < offer.tour.size
}

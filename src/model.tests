// A slow, plain version of the rules, written from SPEC.md and NOTES.md. It reads a World's fields,
// and calls none of the game's code. It has no map and no keys: she just heads one way in space.
import ./planet { Edge, Tile }
import ./space { Axis, Direction, Point }
import ./world { State, World }

pub data Walker { tile: Tile, swing: Axis, opened: Size }

pub fn walker(state: State) -> Walker {
  Walker { tile: state.pose.tile, swing: state.pose.right.axis, opened: state.opened }
}

pub fn at_home(world: World) -> Walker { walker(State { pose: world.home, opened: 0 }) }

fn sum(point: Point, ways: [Direction]) -> Point {
  Point {
    x: point.x + ways.sum(way => way.dx),
    y: point.y + ways.sum(way => way.dy),
    z: point.z + ways.sum(way => way.dz),
  }
}

pub fn edge_of(tile: Tile, heading: Direction) -> Edge {
  Point { x, y, z } = tile.cube
  Edge { middle: sum(Point { x: 2 * x, y: 2 * y, z: 2 * z }, [tile.out, heading]) }
}

// The one other tile that has this edge.
fn across(world: World, tile: Tile, heading: Direction) -> Tile {
  backward = Direction.all.first_where(way => way.axis == heading.axis and way != heading)
    else panic("an axis has two directions")
  [next] = [
    Tile { cube: tile.cube, out: heading },
    Tile { cube: sum(tile.cube, [heading]), out: tile.out },
    Tile { cube: sum(tile.cube, [heading, tile.out]), out: backward },
  ].filter(each => {
    world.planet.cubes.has(each.cube) and not world.planet.cubes.has(sum(each.cube, [each.out]))
  }) else panic("the planet is pinched")

  next
}

// Returns none if something is in the way.
pub fn step(world: World, from: Walker, heading: Direction) -> Walker? {
  is_lengthwise = from.swing == heading.axis
  is_open = match world.barriers.get(edge_of(from.tile, heading)) {
    none => true
    some(:wall) => false
    some(:narrow) => is_lengthwise
    some(:gate(number)) => number < from.opened
  }

  if not is_open { return none }
  tile = across(world, from.tile, heading)

  // Over a fold, a swing across the edge tips with the ground, and one along it is left alone.
  swing = if is_lengthwise and tile.out != from.tile.out { from.tile.out.axis } else { from.swing }
  strikes = world.pegs.get(from.opened) is some(row) and row.tile == tile and row.along == swing
  Walker { tile, swing, opened: from.opened + if strikes { 1 } else { 0 } }
}

// What's left of her way home when she reaches a tile. If she was on it with that swing, it ends
// just before that.
pub fn without_loop(way_home: [Walker], she: Walker) -> List<Walker> {
  var left = List<Walker>()
  for earlier in way_home {
    if earlier.tile == she.tile and earlier.swing == she.swing { break }
    left.push(earlier)
  }

  left
}

// The fewest steps from `start` to a goal, or none if there's no way.
pub fn distance(world: World, start: Walker, is_goal: fn(Walker) -> Bool) -> Size? {
  var seen = Set.of([start]), ring: List<Walker> = [start], steps = 0
  while not ring.is_empty() {
    if ring.any(each => is_goal(each)) { return steps }
    var beyond = List<Walker>()
    for from in ring {
      for heading in Direction.all.filter(way => way.axis != from.tile.out.axis) {
        next = step(world, from, heading) else continue
        if not seen.has(next) { beyond.push(next) }
        seen.add(next)
      }
    }

    ring = beyond
    steps += 1
  }

  none
}

pub fn has_won(world: World, she: Walker) -> Bool {
  she.tile == world.clock and she.opened == world.pegs.size
}

pub fn steps_to_win(world: World, start: Walker) -> Size? {
  distance(world, start, she => has_won(world, she))
}

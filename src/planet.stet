// The surface of a planet made of cubes, and how a pendulum is carried over it.
import ./space { Axis, Direction, Point }
import ./laws

// How many tiles there are along the side of a block.
pub const block_size = 3

// Any real planet is far smaller than this. The bound lets proofs know that a step can't overflow.
pub data Planet { cubes: Set<Point> } where every cube in cubes { cube.is_within(1_000_000) }

// One square side of a cube. `out` points from the cube toward the sky.
pub data Tile { cube: Point, out: Direction }

// The side that two tiles share. Its middle is measured in half cubes, so both tiles agree on it.
pub data Edge { middle: Point }

// A step, named for the way that it goes on the screen.
pub type Move = up | down | left | right

// The four corners of a tile, each as the two moves that lead toward it.
pub const corners: [(Move, Move); 4] = [
  (:left, :up),
  (:right, :up),
  (:left, :down),
  (:right, :down),
]

// Where the apprentice stands, and which ways in space are right and up on her map. The pendulum
// swings from left to right on that map, so carrying one carries the other.
pub data Pose { tile: Tile, right: Direction, up: Direction }
  where right.axis != up.axis and right.axis != tile.out.axis and up.axis != tile.out.axis

pub fn Move.opposite(self) -> Move {
  match self {
    :up => :down
    :down => :up
    :left => :right
    :right => :left
  }
}

// The usual way to stand on a tile, which shows it as it looks from the sky and not mirrored.
pub fn Tile.pose(self) -> Pose {
  match @out {
    :plus_x => Pose { tile: self, right: :plus_y, up: :plus_z }
    :minus_x => Pose { tile: self, right: :minus_y, up: :plus_z }
    :plus_y => Pose { tile: self, right: :minus_x, up: :plus_z }
    :minus_y => Pose { tile: self, right: :plus_x, up: :plus_z }
    :plus_z => Pose { tile: self, right: :plus_x, up: :plus_y }
    :minus_z => Pose { tile: self, right: :minus_x, up: :plus_y }
  }
}

// The two ends of an edge, also in half cubes. Its middle is even only on the axis that it runs
// along.
pub fn Edge.ends(self) -> List<Point> {
  Direction.all.filter(way => @middle.along(way) % 2 == 0).map(way => @middle.moved(way))
}

pub fn Pose.swing(self) -> Axis { @right.axis }

// She's on the same tile with the same swing, though her map may be the other way up.
pub fn Pose.is_like(self, other: Pose) -> Bool {
  // The laws of retracing use this word too, so a slip here mustn't change what they say.
  claim result == (@tile == other.tile and @right.axis == other.right.axis)

  @tile == other.tile and @swing() == other.swing()
}

// The move that goes where `move` would from a pose that's like this one.
pub fn Pose.matching_move(self, other: Pose, move: Move) -> Move {
  if @heading(move) == other.heading(move) { move } else { move.opposite() }
}

pub fn Pose.heading(self, move: Move) -> Direction {
  match move {
    :up => @up
    :down => @up.opposite()
    :left => @right.opposite()
    :right => @right
  }
}

pub fn Pose.edge(self, move: Move) -> Edge {
  Edge { middle: @tile.cube.scaled(2).moved(@tile.out).moved(@heading(move)) }
}

// The pose on `tile` after a move that has been bent toward `heading`. The direction along the edge
// that was crossed stays as it is, which is what it means not to twist the pendulum.
fn Pose.carried(self, move: Move, tile: Tile, heading: Direction) -> Pose {
  match move {
    :up => Pose { tile, right: @right, up: heading }
    :down => Pose { tile, right: @right, up: heading.opposite() }
    :left => Pose { tile, right: heading.opposite(), up: @up }
    :right => Pose { tile, right: heading, up: @up }
  }
}

pub fn Planet.has_tile(self, tile: Tile) -> Bool {
  @cubes.has(tile.cube) and not @cubes.has(tile.cube.moved(tile.out))
}

pub fn Planet.tiles(self) -> List<Tile> {
  var tiles = List<Tile>()
  for cube in @cubes {
    for out in Direction.all {
      if @has_tile(Tile { cube, out }) { tiles.push(Tile { cube, out }) }
    }
  }

  tiles
}

// Turns each cube into a block of 3 by 3 by 3, whose middle is at three times the cube's position.
pub fn Planet.enlarged(self) -> Planet {
  var cubes = Set<Point>()
  for block in @cubes {
    middle = block.scaled(block_size)
    for x in -1..=1 {
      for y in -1..=1 {
        for z in -1..=1 {
          cubes.add(Point { x: middle.x + x, y: middle.y + y, z: middle.z + z })
        }
      }
    }
  }

  Planet { cubes }
}

// Goes to the next tile, which is up a cliff, straight ahead or over a brink.
pub fn Planet.step(self, pose: Pose, move: Move) -> Pose {
  Tile { cube, out } = pose.tile
  heading = pose.heading(move)
  ahead = cube.moved(heading)
  cliff = ahead.moved(out)
  if @cubes.has(cliff) {
    pose.carried(move, Tile { cube: cliff, out: heading.opposite() }, out)
  } else if @cubes.has(ahead) {
    pose.carried(move, Tile { cube: ahead, out }, heading)
  } else {
    pose.carried(move, Tile { cube, out: heading }, out.opposite())
  }
}

// Counts the tiles that meet at the point that two moves lead toward, by walking around it. It's 4
// on flat ground or a straight edge, 3 at an outer corner and 5 at an inner one.
pub fn Planet.tiles_around(self, start: Pose, first: Move, second: Move) -> Size {
  require @has_tile(start.tile), second != first, second != first.opposite()
  claim result >= 1 and laws.is_circled(self, laws.Junction { start, first, second, tiles: result })

  var pose = @step(start, first), move = second, previous = first, count = 1
  while pose.tile != start.tile {
    invariant count >= 1 and @has_tile(pose.tile)
    invariant pose == laws.walked(self, start, laws.circuit(first, second, count))
    invariant move == laws.circling(first, second, count)
    invariant previous == laws.circling(first, second, count - 1)

    pose = @step(pose, move)
    (move, previous) = (previous.opposite(), move)
    count += 1
  }

  count
}

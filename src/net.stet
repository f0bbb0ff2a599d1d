// Unfolds the faces around the apprentice onto a flat sheet, like the net of a paper model.
import ./planet { Move, Planet, Pose, Tile, block_size, corners }
import ./space { Direction, Point }

// A place on the sheet, in tiles to the right of and below the apprentice.
pub data Spot { column: Int, row: Int }

pub fn Spot.moved(self, move: Move, tiles: Int = 1) -> Spot {
  match move {
    :up => Spot { ..self, row: @row - tiles }
    :down => Spot { ..self, row: @row + tiles }
    :left => Spot { ..self, column: @column - tiles }
    :right => Spot { ..self, column: @column + tiles }
  }
}

// Maps places on the sheet to how she would stand there, if she walked there across the sheet.
pub type Net = Map<Spot, Pose>

// A screen is wider than it's tall, so a face that fits in several places goes to the side.
const unfolding_order: [Move; 4] = [:left, :right, :up, :down]

// Returns the middle tile of each face that fits, the nearest first. No face appears twice, and one
// is left out if it would touch a face that it doesn't join, along a side or just at a point. So
// every corner leaves a gap.
pub fn unfold_faces(planet: Planet, pose: Pose) -> Net {
  (first_spot, first_pose) = middle_of_face(planet, pose)
  var faces = Map.of_pairs([(first_spot, first_pose)]), shown = Set.of([first_pose.tile])
  var waiting = Deque<Spot>()
  waiting.push_back(first_spot)
  while waiting.pop_front() is some(from) {
    for move in unfolding_order {
      spot = from.moved(move, block_size)
      face = next_face(planet, faces[from], move)
      if faces.has(spot) or shown.has(face.tile) or not fits(planet, faces, spot, face) { continue }
      faces[spot] = face
      shown.add(face.tile)
      waiting.push_back(spot)
    }
  }

  faces
}

// Returns every tile of those faces.
pub fn spread_tiles(planet: Planet, faces: Net) -> Net {
  var tiles = Net()
  for middle, pose in faces {
    for rows in -1..=1 {
      in_row = go_straight(planet, pose, :down, rows)
      for columns in -1..=1 {
        tiles[middle.moved(:down, rows).moved(:right, columns)] =
          go_straight(planet, in_row, :right, columns)
      }
    }
  }

  tiles
}

fn middle_of_face(planet: Planet, pose: Pose) -> (Spot, Pose) {
  column = -offset_in_block(pose.tile.cube, pose.heading(:right))
  row = -offset_in_block(pose.tile.cube, pose.heading(:down))
  (Spot { column, row }, go_straight(planet, go_straight(planet, pose, :right, column), :down, row))
}

// How far a cube is past the middle of its block: -1, 0 or 1.
fn offset_in_block(cube: Point, direction: Direction) -> Int {
  (cube.along(direction) + 1).floor_mod(block_size) - 1
}

fn fits(planet: Planet, faces: Net, spot: Spot, face: Pose) -> Bool {
  sides_fit = Move.all.all(move => {
    neighbor = faces.get(spot.moved(move, block_size)) else return true
    neighbor == next_face(planet, face, move)
  })

  sides_fit and corners.all(((first, second)) => {
    neighbor = faces.get(spot.moved(first, block_size).moved(second, block_size)) else return true
    face_corner(neighbor, first.opposite(), second.opposite()) == face_corner(face, first, second)
  })
}

// The corner of a face that two moves lead toward from its middle tile, measured in half cubes.
fn face_corner(middle: Pose, first: Move, second: Move) -> Point {
  var point = middle.tile.cube.scaled(2).moved(middle.tile.out)
  for _ in 0..block_size {
    point = point.moved(middle.heading(first)).moved(middle.heading(second))
  }

  point
}

fn next_face(planet: Planet, middle: Pose, move: Move) -> Pose {
  go_straight(planet, middle, move, block_size)
}

// Takes several steps, which go backward if `steps` is negative.
fn go_straight(planet: Planet, start: Pose, move: Move, steps: Int) -> Pose {
  var pose = start
  for _ in 0..steps.abs() {
    pose = planet.step(pose, if steps < 0 { move.opposite() } else { move })
  }

  pose
}

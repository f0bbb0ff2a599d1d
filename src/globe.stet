// Draws the whole planet from afar. It stays upright here, so it's the swing that is seen to turn.
import extra/tui { Color, Frame, Style }
import ./planet { Planet, Pose, Tile, block_size }
import ./space { Direction, Point }
import ./palette

data Vector { x: F64, y: F64, z: F64 }

// An isometric view along one of the eight diagonals. `toward` points at the viewer.
data Camera { toward: Vector, right: Vector, up: Vector }

// A cell holds two of these, one above the other.
data Pixel { color: Color, nearness: F64 }

// `left` and `top` are in the camera's units, and `scale` is in pixels to one of those.
data Picture {
  camera: Camera,
  left: F64,
  top: F64,
  scale: F64,
  pixels: Map<(Int, Int), Pixel> = Map(),
}

// How far the line for the swing reaches on each side of her, in pixels.
const swing_reach = 3.0

pub fn draw(edit frame: Frame, planet: Planet, pose: Pose) {
  camera = camera_for(planet, pose.tile)
  tiles = planet.tiles()
  var picture = fit(camera, tiles, frame.columns, 2 * frame.rows)
  for tile in tiles {
    if vector(tile.out).dot(camera.toward) > 0.0 { picture.paint_tile(tile) }
  }

  picture.paint_swing(pose)
  for row in 0..frame.rows {
    for column in 0..frame.columns {
      upper = picture.pixels.get((column, 2 * row))?.color
      lower = picture.pixels.get((column, 2 * row + 1))?.color
      style = Style { color: upper else palette.sky, background: lower else palette.sky }
      frame.put(column, row, if upper is none and lower is none { " " } else { "▀" }, style)
    }
  }
}

fn vector(direction: Direction) -> Vector {
  Vector { x: F64(direction.dx), y: F64(direction.dy), z: F64(direction.dz) }
}

fn Vector.dot(self, other: Vector) -> F64 { @x * other.x + @y * other.y + @z * other.z }

fn Vector.moved(self, direction: Direction, distance: F64) -> Vector {
  way = vector(direction)
  Vector { x: @x + distance * way.x, y: @y + distance * way.y, z: @z + distance * way.z }
}

fn middle_of(tile: Tile) -> Vector {
  Vector { x: F64(tile.cube.x), y: F64(tile.cube.y), z: F64(tile.cube.z) }.moved(tile.out, 0.5)
}

// Picks a diagonal that her tile faces, and that has no cube in the way if there's such a one. The
// order is fixed, so that the view changes only when she goes out of sight.
fn camera_for(planet: Planet, tile: Tile) -> Camera {
  var diagonals = List<Point>()
  for z in [1, -1] {
    for y in [-1, 1] {
      for x in [1, -1] {
        if Point { x, y, z }.along(tile.out) > 0 { diagonals.push(Point { x, y, z }) }
      }
    }
  }

  best = diagonals.min_by(
    diagonal => planet.cubes.count(cube => is_on_diagonal(cube, tile.cube, diagonal))
  ) else panic("every tile faces four diagonals")
  (x, y, z) = (F64(best.x), F64(best.y), F64(best.z))
  (root_2, root_6) = (F64(2).sqrt(), F64(6).sqrt())
  Camera {
    toward: Vector { x, y, z },
    right: Vector { x: -y / root_2, y: x / root_2, z: 0.0 },
    up: Vector { x: -x * z / root_6, y: -y * z / root_6, z: 2.0 / root_6 },
  }
}

fn is_on_diagonal(cube: Point, from: Point, diagonal: Point) -> Bool {
  steps = (cube.x - from.x) * diagonal.x
  steps > 0 and (cube.y - from.y) * diagonal.y == steps and (cube.z - from.z) * diagonal.z == steps
}

// A blank picture in which the planet is centered and as large as will fit.
fn fit(camera: Camera, tiles: [Tile], width: Int, height: Int) -> Picture {
  (middle_x, span_x) = extent(tiles, camera.right)
  (middle_y, span_y) = extent(tiles, camera.up)
  scale = min(F64(width) / span_x, F64(height) / span_y)
  Picture {
    camera,
    left: middle_x - F64(width) / scale / 2.0,
    top: middle_y + F64(height) / scale / 2.0,
    scale,
  }
}

// The middle and the size of the planet along `axis`, with room for the tiles' own width.
fn extent(tiles: [Tile], axis: Vector) -> (F64, F64) {
  var low = F64.max_value(), high = -F64.max_value()
  for tile in tiles {
    at = middle_of(tile).dot(axis)
    (low, high) = (min(low, at), max(high, at))
  }

  ((low + high) / 2.0, high - low + 1.5)
}

// Offsets from -reach to reach that are close enough together to miss no pixel.
fn Picture.samples(self, reach: F64) -> List<F64> {
  count = (4.0 * reach * @scale).ceil().to_int_clamped(1, 1000)
  List.filled_by(count, i => reach * (F64(2 * i + 1) / F64(count) - 1.0))
}

fn Picture.pixel_at(self, point: Vector) -> (Int, Int) {
  x = (point.dot(@camera.right) - @left) * @scale
  y = (@top - point.dot(@camera.up)) * @scale
  (x.floor().to_int_clamped(-1, 10_000), y.floor().to_int_clamped(-1, 10_000))
}

// Blocks are light and dark in turn, or a step would be lost against the face behind it.
fn Picture.paint_tile(edit self, tile: Tile) {
  block_sum = [tile.cube.x, tile.cube.y, tile.cube.z].sum(n => (n + 1).floor_div(block_size))
  color = if block_sum % 2 == 0 { palette.sunlit(tile.out) } else { palette.ground(tile.out) }
  (pose, offsets) = (tile.pose(), @samples(0.5))
  for across in offsets {
    for along in offsets {
      point = middle_of(tile).moved(pose.right, across).moved(pose.up, along)
      (at, nearness) = (@pixel_at(point), point.dot(@camera.toward))
      is_hidden = @pixels.get(at) is some(pixel) and pixel.nearness >= nearness
      if not is_hidden { @pixels[at] = Pixel { color, nearness } }
    }
  }
}

// This goes over everything, so that she can be seen even in a hollow.
fn Picture.paint_swing(edit self, pose: Pose) {
  middle = middle_of(pose.tile)
  for offset in @samples(swing_reach / @scale) {
    @pixels[@pixel_at(middle.moved(pose.right, offset))] = Pixel {
      color: palette.brass,
      nearness: 0.0,
    }
  }

  @pixels[@pixel_at(middle)] = Pixel { color: palette.apprentice, nearness: 0.0 }
}

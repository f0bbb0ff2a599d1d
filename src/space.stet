// Points and directions on the grid that planets are built on.

pub type Axis = x | y | z

pub table Direction | axis: Axis | dx: Int | dy: Int | dz: Int {
  plus_x            | :x         | 1       | 0       | 0
  minus_x           | :x         | -1      | 0       | 0
  plus_y            | :y         | 0       | 1       | 0
  minus_y           | :y         | 0       | -1      | 0
  plus_z            | :z         | 0       | 0       | 1
  minus_z           | :z         | 0       | 0       | -1
}

pub fn Direction.opposite(self) -> Direction {
  match self {
    :plus_x => :minus_x
    :minus_x => :plus_x
    :plus_y => :minus_y
    :minus_y => :plus_y
    :plus_z => :minus_z
    :minus_z => :plus_z
  }
}

pub data Point { x: Int, y: Int, z: Int }

pub const origin = Point { x: 0, y: 0, z: 0 }

pub fn Point.moved(self, direction: Direction) -> Point {
  Point { x: @x + direction.dx, y: @y + direction.dy, z: @z + direction.dz }
}

pub fn Point.scaled(self, factor: Int) -> Point {
  Point { x: @x * factor, y: @y * factor, z: @z * factor }
}

// How far this point is from the origin in that direction.
pub fn Point.along(self, direction: Direction) -> Int {
  @x * direction.dx + @y * direction.dy + @z * direction.dz
}

pub fn Point.is_within(self, reach: Size) -> Bool {
  -reach <= @x <= reach and -reach <= @y <= reach and -reach <= @z <= reach
}

test "opposite directions cancel out" {
  direction = each(Direction.all)
  expect origin.moved(direction) != origin
  expect origin.moved(direction).moved(direction.opposite()) == origin
}

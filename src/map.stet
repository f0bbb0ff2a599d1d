// Draws the unfolded planet. A tile is three cells wide and one high, with a cell all around it for
// its edges and corners, which it shares with its neighbors.
import extra/tui { Color, Frame, Style }
import ./net { Net, Spot }
import ./planet { Move, Pose, Tile, corners }
import ./space { Axis }
import ./world { Barrier, State, World }
import ./palette

pub data Scene {
  world: read World,
  state: State,
  viewpoint: Pose,  // the tile in the middle of the map
  sand: read Map<Tile, Axis>,
  bob_is_left: Bool = true,
}

const tile_columns = 4
const tile_rows = 2

// A cell on the screen, counted from the middle of the map.
data Cell { column: Int, row: Int }

// Ground and marks are kept apart, so that a mark takes the color of whatever it stands on.
data Sheet { ground: Map<Cell, Color> = Map(), marks: Map<Cell, (Char, Style)> = Map() }

pub fn draw(edit frame: Frame, scene: Scene) {
  planet = scene.world.planet
  faces = net.unfold_faces(planet, scene.viewpoint)
  tiles = net.spread_tiles(planet, faces)
  var sheet = Sheet {}
  sheet.paint_ground(scene.world, tiles)
  sheet.mark_junctions(scene.world, tiles)
  for spot, pose in tiles { sheet.mark_edges(scene, spot, pose) }
  for spot, pose in tiles { sheet.mark_tile(scene, spot, pose) }
  if scene.viewpoint.tile != scene.state.pose.tile { sheet.mark_spyglass() }
  sheet.copy_to(edit frame)
}

fn middle_of(spot: Spot) -> Cell {
  Cell { column: spot.column * tile_columns, row: spot.row * tile_rows }
}

// Goes half a tile, as from a tile's middle to its edge, or from there to a corner.
fn Cell.toward(self, move: Move) -> Cell {
  half = middle_of(Spot { column: 0, row: 0 }.moved(move))
  Cell { column: @column + half.column / 2, row: @row + half.row / 2 }
}

fn Cell.across(self, columns: Int) -> Cell { Cell { ..self, column: @column + columns } }

fn is_sideways(move: Move) -> Bool { move is :left | :right }

// Centers `text` on a cell.
fn Sheet.mark(edit self, middle: Cell, text: Str, style: Style) {
  chars = text.char_list()
  for at, char in chars { @marks[middle.across(at - chars.size / 2)] = (char, style) }
}

fn Sheet.paint_ground(edit self, world: World, tiles: Net) {
  // The nearest faces go last, so that a fold has the color of its nearer side.
  for entry in reverse tiles.entry_list() {
    middle = middle_of(entry.key)
    for row in middle.row - 1..=middle.row + 1 {
      for column in middle.column - 2..=middle.column + 2 {
        @ground[Cell { column, row }] = palette.ground(entry.value.tile.out)
      }
    }
  }

  // Where the sheet is cut, an edge with no wall shows the color of the face that it leads to.
  for spot, pose in tiles {
    for move in Move.all {
      if tiles.has(spot.moved(move)) or world.barrier(pose, move) == :wall { continue }
      beyond = palette.ground(world.planet.step(pose, move).tile.out)
      reach = if is_sideways(move) { 0 } else { 1 }
      for columns in -reach..=reach {
        @ground[middle_of(spot).toward(move).across(columns)] = beyond
      }
    }
  }
}

table junction(up: Bool, down: Bool, left: Bool, right: Bool) -> Str {
  false | false | false | false => "·"
  true  | false | false | false => "╹"
  false | true  | false | false => "╻"
  true  | true  | false | false => "┃"
  false | false | true  | false => "╸"
  true  | false | true  | false => "┛"
  false | true  | true  | false => "┓"
  true  | true  | true  | false => "┫"
  false | false | false | true  => "╺"
  true  | false | false | true  => "┗"
  false | true  | false | true  => "┏"
  true  | true  | false | true  => "┣"
  false | false | true  | true  => "━"
  true  | false | true  | true  => "┻"
  false | true  | true  | true  => "┳"
  true  | true  | true  | true  => "╋"
}

// Marks each point where tiles meet, as a corner of the planet or as a joint between walls.
fn Sheet.mark_junctions(edit self, world: World, tiles: Net) {
  var walled = Set<Cell>()
  for spot, pose in tiles {
    for move in Move.all {
      if world.barrier(pose, move) is not none { walled.add(middle_of(spot).toward(move)) }
    }
  }

  for spot, pose in tiles {
    for (first, second) in corners {
      cell = middle_of(spot).toward(first).toward(second)
      meeting = world.planet.tiles_around(pose, first, second)
      if meeting is 3 | 5 {
        @mark(cell, if meeting == 3 { "◆" } else { "◇" }, Style {
          color: palette.brass,
          bold: true,
        })

        continue
      }

      arms = Move.all.map(move => walled.has(cell.toward(move)))
      style = Style { color: palette.stone, dim: not arms.has(true) }
      @mark(cell, junction(arms[0], arms[1], arms[2], arms[3]), style)
    }
  }
}

fn Sheet.mark_edges(edit self, scene: Scene, spot: Spot, pose: Pose) {
  for move in Move.all {
    barrier = scene.world.barrier(pose, move) else continue
    (text, style) = barrier_mark(barrier, is_sideways(move), scene.state.opened)
    @mark(middle_of(spot).toward(move), text, style)
  }
}

// The swing is always sideways on the map, so that's the way that a passage has to run.
fn barrier_mark(barrier: Barrier, is_crossed_sideways: Bool, opened: Size) -> (Text, Style) {
  match barrier {
    :wall => (if is_crossed_sideways { "┃" } else { "━━━" }, Style { color: palette.stone })
    :narrow if is_crossed_sideways => ("═══", Style { color: palette.passable })
    :narrow => ("━║━", Style { color: palette.impassable })
    :gate(number) if number < opened => {
      (if is_crossed_sideways { " " } else { "╸ ╺" }, Style { color: palette.gate(number) })
    }
    :gate(number) => {
      text = if is_crossed_sideways { "{number + 1}" } else { " {number + 1} " }
      (text, Style { color: palette.gate(number), bold: true, reverse: true })
    }
  }
}

fn Sheet.mark_tile(edit self, scene: Scene, spot: Spot, pose: Pose) {
  middle = middle_of(spot)
  if pose.tile == scene.state.pose.tile {
    // The spyglass can come at her from around a corner, and then sees her swinging up and down.
    swings_sideways = pose.swing() == scene.state.pose.swing()
    pendulum = if not swings_sideways { "  ↕" } else if scene.bob_is_left { "● ─" } else { "─ ●" }
    @mark(middle, pendulum, Style { color: palette.brass, bold: true })

    @mark(middle, "@", Style { color: palette.apprentice, bold: true })
  } else if pose.tile == scene.world.clock {
    @mark(middle, "(◷)", Style { color: palette.brass, bold: true })
  } else if scene.world.pegs.find_where(pegs => pegs.tile == pose.tile) is some(number) {
    is_standing = number >= scene.state.opened
    is_lengthwise = scene.world.pegs[number].along == pose.swing()
    text = if not is_standing {
      ".,."
    } else if is_lengthwise {
      "┅{number + 1}┅"
    } else {
      "┇{number + 1}┇"
    }

    @mark(middle, text, Style { color: palette.gate(number), bold: is_standing })
  } else if scene.sand.get(pose.tile) is some(swing) {
    @mark(middle, if swing == pose.swing() { "-" } else { "¦" }, Style { color: palette.sand })
  }
}

fn Sheet.mark_spyglass(edit self) {
  for column in -1..=1 { @ground[Cell { column, row: 0 }] = palette.spyglass }
  if not @marks.has(Cell { column: 0, row: 0 }) {
    @mark(Cell { column: 0, row: 0 }, "[ ]", Style { color: palette.stone })
  }
}

fn Sheet.copy_to(self, edit frame: Frame) {
  for row in 0..frame.rows {
    for column in 0..frame.columns {
      cell = Cell { column: column - frame.columns / 2, row: row - frame.rows / 2 }
      background = @ground.get(cell) else palette.sky
      is_star =
        not @ground.has(cell) and (column * column * 7 + row * row * 31 + column * row) % 61 == 17
      (char, style) =
        @marks.get(cell) else (if is_star { '.' } else { ' ' }, Style { color: palette.star })
      frame.put(column, row, "{char}", Style { ..style, background })
    }
  }
}

import ./model
import ./samples { around_the_corner, kinds_of_world, one_gate, play }
import ./voyage

fn picture(world: World, letters: Str) -> Text {
  var frame = Frame.new((21, 11))
  sand = Map<Tile, Axis>()
  state = play(world, letters)
  draw(edit frame, Scene { world, state, viewpoint: state.pose, sand })
  frame.text()
}

test "the top of a cube is drawn with its corners, clock, gate and pegs" {
  expect picture(one_gate(), "").lines()[2..9] == [
    "·   ◆   ·   ·   ◆   ·",
    "",
    "·   ┏━━━┓   ·   ·   ·",
    "    ┃(◷)1●@─ ┇1┇",
    "·   ┗━━━┛   ·   ·   ·",
    "",
    "·   ◆   ·   ·   ◆   ·",
  ]
}

test "after a walk around a corner, the pegs are drawn along the swing" {
  expect picture(one_gate(), "URRUL").contains("┅1┅ ●@─")
}

test "fallen pegs and an open gate lose their number" {
  after = picture(one_gate(), "{around_the_corner}U")
  expect after.contains(".,.") and after.contains("╸ ╺") and not after.contains("1")
}

test "a passage is drawn along the way that it runs" {
  var world = one_gate()
  world.barriers[world.home.edge(:down)] = :narrow
  expect picture(world, "").contains("━║━")
  expect picture(world, around_the_corner).contains("═══")
}

// The character that's drawn in a cell, counted from the middle.
fn char_at(lines: [List<Char>], cell: Cell) -> Char {
  lines[lines.size / 2 + cell.row].get(lines.size + cell.column) else ' '
}

// The color of the ground in each cell of the frame.
fn backgrounds(frame: Frame) -> List<List<Color>> {
  frame.runs()
    .map(runs => runs.flat_map(run => { List.filled(run.text.char_count(), run.style.background) }))
}

fn color_at(colors: [List<Color>], cell: Cell) -> Color {
  row = colors[colors.size / 2 + cell.row]
  row[row.size / 2 + cell.column]
}

// Whatever is drawn at each tile is what she'd find there, by the plain version of the rules.
fn expect_true_marks(world: World, state: State) {
  tiles = net.spread_tiles(world.planet, net.unfold_faces(world.planet, state.pose))
  rows = 5 + 4 * (tiles.map((spot, _) => max(spot.row.abs(), spot.column.abs())).max() else 0)
  var frame = Frame.new((2 * rows, rows))
  sand = Map<Tile, Axis>()
  draw(edit frame, Scene { world, state, viewpoint: state.pose, sand })
  var lines = frame.text().lines().map(line => line.char_list())
  lines.grow_to(rows, [])
  colors = backgrounds(frame)
  for spot, pose in tiles {
    middle = Cell { column: 4 * spot.column, row: 2 * spot.row }
    she = model.walker(State { pose, opened: state.opened })
    expect color_at(colors, middle) == palette.ground(she.tile.out)
    for move in Move.all {
      (edge, next) = (middle.toward(move), model.step(world, she, pose.heading(move)))
      looks_open = char_at(lines, edge) is ' ' | '═'
      expect looks_open == (next is not none)
      if next is some(beyond) and not tiles.has(spot.moved(move)) {
        expect color_at(colors, edge) == palette.ground(beyond.tile.out)
      }
    }

    for (first, second) in corners {
      mark = char_at(lines, middle.toward(first).toward(second))
      meeting = world.planet.tiles_around(pose, first, second)
      expect (mark == '◆') == (meeting == 3) and (mark == '◇') == (meeting == 5)
    }

    if pose.tile == state.pose.tile { continue }
    standing = world.pegs[state.opened..].first_where(row => row.tile == she.tile)
    expect (char_at(lines, middle.across(-1)) == '┅') == (standing?.along == she.swing)
    expect (char_at(lines, middle) == '◷') == (she.tile == world.clock)
  }
}

test "on the voyage's own worlds, what's drawn is what she'd find" (seed: u32, steps: u8) {
  set_time_limit(120s)
  for number in kinds_of_world {
    offer = voyage.stage(seed, number).offer
    var state = offer.world.start()
    for move in offer.tour.first_items(steps) { state = offer.world.advance(state, move) }
    expect_true_marks(offer.world, state)
  }
}

test "a passage or an open gate on a cut has the color of the face beyond" {
  var world = one_gate()
  world.barriers[play(world, "UUUR").pose.edge(:right)] = each(Barrier.narrow, Barrier.gate(0))
  var frame = Frame.new((21, 15))
  sand = Map<Tile, Axis>()
  draw(edit frame, Scene {
    world,
    state: State { pose: world.home, opened: 1 },
    viewpoint: world.home,
    sand,
  })

  expect color_at(backgrounds(frame), Cell { column: 6, row: -6 }) == palette.ground(:plus_x)
}

import ./samples { around_the_corner, one_gate, play }

fn picture(world: World, letters: Str) -> Text {
  var frame = Frame.new((21, 11))
  sand = Map<Tile, Axis>()
  state = play(world, letters)
  draw(edit frame, Scene { world, state, viewpoint: state.pose, sand })
  frame.text()
}

test "the top of a cube is drawn with its corners, clock, gate and pegs" {
  expect picture(one_gate(), "").lines()[2..9] == [
    "·   ◆   ·   ·   ◆   ·",
    "",
    "·   ┏━━━┓   ·   ·   ·",
    "    ┃(◷)1●@─ ┇1┇",
    "·   ┗━━━┛   ·   ·   ·",
    "",
    "·   ◆   ·   ·   ◆   ·",
  ]
}

test "after a walk around a corner, the pegs are drawn along the swing" {
  expect picture(one_gate(), "URRUL").contains("┅1┅ ●@─")
}

test "fallen pegs and an open gate lose their number" {
  after = picture(one_gate(), "{around_the_corner}U")
  expect after.contains(".,.") and after.contains("╸ ╺") and not after.contains("1")
}

test "a passage is drawn along the way that it runs" {
  var world = one_gate()
  world.barriers[world.home.edge(:down)] = :narrow
  expect picture(world, "").contains("━║━")
  expect picture(world, around_the_corner).contains("═══")
}

import ./samples { around_the_corner, one_gate, play }

fn drawn(letters: Str) -> List<List<tui.Run>> {
  world = one_gate()
  var frame = Frame.new((24, 11))
  draw(edit frame, world.planet, play(world, letters).pose)
  frame.runs()
}

test "a cube shows three of its faces, and the swing" {
  colors = Set.of(drawn("").flat_map(runs => runs.map(run => run.style.color)))
  expect Direction.all.filter(out => colors.has(palette.sunlit(out)))
    == [:plus_x, :minus_y, :plus_z]
  expect colors.has(palette.brass)
}

test "the swing is drawn differently after a corner, and the same after a flat loop" {
  expect drawn("{around_the_corner}U") != drawn("") and drawn("URDL") == drawn("")
}

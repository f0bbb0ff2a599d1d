// What the screen says that a finish has earned.
import ./screens { says, screen_after }

test "the finish says what it earned and what the record is, which a restart keeps" {
  expect says(screen_after("dddsaassds"), "You earn ★★☆. Record: ★★☆ in 10.")
  expect says(screen_after("dddsaassdsrggwawwddds"), "That took 8 steps")
  expect says(screen_after("dddsaassdsrggwawwddds"), "You earn ★☆☆. Record: ★★☆ in 10.")
  expect says(screen_after("dddsaassdsrggwawwdddsrwawwddds"), "You earn ★★★. Record: ★★★ in 8.")
  expect says(screen_after(" dd wawwdddsg"), "You earn ★★★. Record: ★★★ in 8.")
}

test "it says that there's no shorter way only if she took a shortest one" {
  (detour, verdict) =
    each(("", "and there's no shorter way"), ("du", "and the shortest way takes 8"))
  expect says(screen_after("{detour}wawwddds"), verdict)
}

test "a walk is guided from when the guide is shown until the world is started again" {
  expect says(screen_after("wggnp"), "World 1: The Die Guided Gates 0/1 Steps 1")
  expect says(screen_after("wggawwddds"), "Guided Gates 1/1 Steps 8")
  for keys in ["wggn", "wggrr", "ggr", "wggawwdddsr"] {
    expect not says(screen_after(keys), "Guided")
  }
}

test "the spyglass is free, and so is the guide after the finish" {
  expect not says(screen_after(" dd wawwdddsg"), "Guided")
}

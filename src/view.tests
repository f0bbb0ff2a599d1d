// What the screen shows.
import ./samples { kinds_of_world, sitting_in, sitting_with }
import ./screens { Display, first_world, map_shows, says, screen_after }

test "the pendulum swings by itself" {
  var display = first_world()
  expect display.text().contains("●@─")
  display.session.advance(beat)
  expect display.text().contains("─@●")
}

test "a loop around a corner brings her back across her own sand" {
  expect screen_after("d").contains(" -  ●@─")
  turned = screen_after("dddsa")
  expect turned.contains("your sand lay the other way")
  expect turned.contains("¦")
}

test "the screen can be drawn at any size, and has a side panel when there's room" {
  size = (each(0, 1, 20, 72, 300), each(0, 1, 5, 12, 13, 100))
  var display = Display(sitting_in(1, 8), size)
  screen = display.text()
  expect screen.contains("narrow passages") == (size.0 >= 72 and size.1 >= 12)
}

test "the guide's line takes a row that the legend may need" {
  rows = each(12, 13)
  var display = first_world((72, rows))
  expect says(display.text(), "narrow passages")
  expect says(display.press("g"), "narrow passages") == (rows == 13)
}

test "the world's name is cut short if the title bar is too narrow" {
  var display = Display(sitting_in(1, 8), (60, 24))
  expect says(display.text(), "World 8: The Great Wheel")
  expect display.press("g").lines()[0].trim()
    == "World 8: The Great Wh…  Guided  Gates 0/4  Steps 0  Seed 1"
}

test "the guide's arrows are for her, wherever the spyglass looks" {
  screen = screen_after(each("g", "g ddd"), (80, 24))
  expect screen.contains("Guide: ↑ ↑ ↑ ← ↓ ←  (8 steps to go)") and says(screen, "Steps 0 ")
}

test "once she has turned, the first world's advice doesn't just send her around again" {
  screen = screen_after("dddsaa")
  expect map_shows(screen, "┅1┅")
  expect screen.lines()[21..23].any(line => line.contains("┅1┅"))
}

// Random steps seldom turn the swing, so she follows the tour for a while first.
test "a message that shows some pegs shows them as the map does" (
  seed: u32,
  head_start: u8,
  moves: List<Move>,
) {
  set_time_limit(120s)
  for number in kinds_of_world {
    var game = Game.new(seed, number)
    tour = copy game.stage.offer.tour
    for move in tour.first_items(head_start % tour.size) + moves { game.steer(move) }
    var display = Display(sitting_with(game))
    (screen, said) = (display.text(), message(display.sitting))
    for row in 1..=game.world().pegs.size {
      looks = ["┅{row}┅", "┇{row}┇"]
      if not looks.any(look => said.contains(look)) { continue }
      for look in looks {
        if map_shows(screen, look) { expect said.contains(look) }
      }
    }
  }
}

test "the message fits 80 by 24 even after a very long walk" {
  var game = Game.new(1, 18)
  tour = copy game.stage.offer.tour
  for _ in 0..50_000 {
    game.steer(tour[0])
    game.retrace()
  }

  for move in tour { game.steer(move) }
  var display = Display(sitting_with(game), (80, 24))
  expect says(display.text(), "in {100_000 + tour.size}. Press Enter to go on.")
}

test "the line of keys has b, and fits 80 columns" {
  expect says(screen_after("", (80, 24)), "n/p world b logbook q quit")
}

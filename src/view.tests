// A Session runs the view with no terminal.
import ./samples { kinds_of_world }

fn render(edit session: ui.Session, edit game: Game) -> Text {
  session.render((edit provider) => with ui.View = edit provider { show(edit game) }).text()
}

// Returns the text on the screen after these keys are typed in the first world.
fn screen_after(keys: Str) -> Text {
  // At this width there's no legend, whose marks could be taken for the map's.
  var game = Game.new(1, 1), session = ui.Session.new((70, 24))
  session.send_keys(keys)
  render(edit session, edit game)
}

// The keys that finish the first world, given those for up, down, left and right.
fn winning_keys(keys: [Str]) -> Text {
  Game.new(1, 1).stage.offer.tour.map(move => keys[Int(move)]).join("")
}

const letters = ["w", "s", "a", "d"]

test "the arrows and both sets of letters can finish a world" {
  keys = winning_keys(each(letters, ["k", "j", "h", "l"], ["\x1b[A", "\x1b[B", "\x1b[D", "\x1b[C"]))
  words = screen_after(keys).words().list().join(" ")
  expect words.contains("the clock begins to tick. That took 8 steps")
}

test "Enter goes on only from a finished world, and n and p at any time" {
  expect screen_after("\r").contains("World 1: The Die")
  expect screen_after("{winning_keys(letters)}\r").contains("World 2")
  expect screen_after("nnnp").contains("World 3")
}

test "r starts the same world again" {
  expect screen_after("{winning_keys(letters)}r") == screen_after("")
}

test "the pendulum swings by itself" {
  var game = Game.new(1, 1), session = ui.Session.new((70, 24))
  expect render(edit session, edit game).contains("●@─")
  session.advance(beat)
  expect render(edit session, edit game).contains("─@●")
}

test "a loop around a corner brings her back across her own sand" {
  expect screen_after("d").contains(" -  ●@─")
  turned = screen_after("dddsa")
  expect turned.contains("your sand lay the other way")
  expect turned.contains("¦")
}

test "u and Backspace retrace" {
  expect screen_after("dduu") == screen_after("dd\x7f\x7f")
    and screen_after("dduuu").contains("Steps 4")
}

test "Backspace retraces on a terminal that sends it as Ctrl-H" {
  expect screen_after("dd\x08\x08") == screen_after("dduu")
}

test "each named key does its job, whichever way the terminal sends it" {
  (before, forms, same_as) = each(
    ("", ["\x1b[A", "\x1bOA"], "w"),
    ("", ["\x1b[B", "\x1bOB"], "s"),
    ("", ["\x1b[C", "\x1bOC"], "d"),
    ("", ["\x1b[D", "\x1bOD"], "a"),
    ("d", ["\x7f", "\x08"], "u"),
  )
  expect screen_after("{before}{same_as}") != screen_after(before)
  for form in forms {
    expect screen_after("{before}{form}") == screen_after("{before}{same_as}")
  }
}

test "the spyglass sees her turned after going around a corner, until it's put away" {
  expect screen_after(" dddsa").contains("@↕") and screen_after(" dddsa").contains("[ ]")
  expect screen_after(" dddsa ") == screen_after("")
}

test "g shows the guide and hides it again" {
  expect screen_after("g").contains("(8 steps to go)") and screen_after("gg") == screen_after("")
}

test "the screen can be drawn at any size, and has a side panel when there's room" {
  size = (each(0, 1, 20, 72, 300), each(0, 1, 5, 12, 13, 100))
  var game = Game.new(1, 8), session = ui.Session.new(size)
  screen = render(edit session, edit game)
  expect screen.contains("narrow passages") == (size.0 >= 72 and size.1 >= 12)
}

test "u walks back through the gates and passages of a largest world, all the way home" {
  var game = Game.new(1, 18), session = ui.Session.new((70, 24))
  (tour, home) = (copy game.stage.offer.tour, game.state.pose)
  for move in tour[..tour.size - 1] { game.steer(move) }
  session.send_keys("u".repeat(tour.size))
  expect render(edit session, edit game).contains("Gates 4/4  Steps {2 * (tour.size - 1)}")
  expect game.state.pose == home
}

test "it says that there's no shorter way only if she took a shortest one" {
  (detour, verdict) =
    each(("", "and there's no shorter way"), ("du", "and the shortest way takes 8"))
  expect screen_after("{detour}{winning_keys(letters)}").words().list().join(" ").contains(verdict)
}

test "once she has turned, the first world's advice doesn't just send her around again" {
  screen = screen_after("dddsaa")
  expect screen.lines()[1..21].any(line => line.contains("┅1┅"))
  expect screen.lines()[21..23].any(line => line.contains("┅1┅"))
}

// Random steps seldom turn the swing, so she follows the tour for a while first.
test "a message that shows some pegs shows them as the map does" (
  seed: u32,
  head_start: u8,
  moves: List<Move>,
) {
  set_time_limit(120s)
  for number in kinds_of_world {
    var game = Game.new(seed, number)
    tour = copy game.stage.offer.tour
    for move in tour.first_items(head_start % tour.size) + moves { game.steer(move) }
    var session = ui.Session.new((70, 24))
    (screen, said) = (render(edit session, edit game), message(game))
    for row in 1..=game.world().pegs.size {
      looks = ["┅{row}┅", "┇{row}┇"]
      if not looks.any(look => said.contains(look)) { continue }
      for look in looks {
        if screen.lines()[1..21].any(line => line.contains(look)) { expect said.contains(look) }
      }
    }
  }
}

// Types into the built program, PROGRAM, on a terminal of its own, and plays one of the largest
// worlds to its end by following the guide. Halfway, it strays onto r and visits the next world.
// The program picks the seed, and a failure prints the screen, which shows it.
import ./player { start }

fn guide_line(screen: Str) -> Str {
  screen.cut_text("Guide: ").1 else panic("there's no guide in {screen}")
}

fn steps_to_go(screen: Str) -> Int? { (try guide_line(screen).cut('(').1).cut(' ').0.to_int() }

fn guided_key(screen: Str) -> Text {
  match guide_line(screen).cut(' ').0 {
    "↑" => "\x1b[A"
    "↓" => "\x1b[B"
    "→" => "\x1b[C"
    "←" => "\x1b[D"
    else => panic("there's no arrow in {screen}")
  }
}

fn main() {
  var game = start()
  game.wait_for("World 1:")
  game.press("n".repeat(19))
  game.wait_for("World 20:")
  game.press("g")
  game.wait_for("to go)")
  steps = steps_to_go(game.screen()) else panic("the guide has no count")
  for left in reverse 0..steps {
    if left == steps / 2 {
      game.press("r")
      game.wait_for("Press r again")
      game.press("n")
      game.wait_for("World 21:")
      game.press("pg")
      game.wait_for("({left + 1} steps")
    }

    game.press(guided_key(game.screen()))
    game.wait_for(if left == 0 { "Press Enter" } else { "({left} step" })
  }

  game.wait_for("Gates 4/4")
  game.press("\r")
  game.wait_for("World 21:")
  game.press("p")
  game.wait_for("That took {steps} steps")
  game.quit()
}

// Types into the built program, PROGRAM, on a terminal of its own, and plays one of the largest
// worlds to its end by following the guide. Halfway, it strays onto r and visits the next world.
// The program picks the seed, and a failure prints the screen, which shows it.
import exec
import extra/tui
import ./player { quit, start, wait_for }

fn guide_line(screen: Str) -> Str {
  screen.cut_text("Guide: ").1 else panic("there's no guide in {screen}")
}

fn steps_to_go(screen: Str) -> Int? { (try guide_line(screen).cut('(').1).cut(' ').0.to_int() }

fn guided_key(screen: Str) -> Text {
  match guide_line(screen).cut(' ').0 {
    "↑" => "\x1b[A"
    "↓" => "\x1b[B"
    "→" => "\x1b[C"
    "←" => "\x1b[D"
    else => panic("there's no arrow in {screen}")
  }
}

fn main() {
  child = start()
  terminal = Exec.stream(child, :input) else panic("it has no terminal")
  var screen = tui.Pane.new(80, 24, 0)
  wait_for(terminal, edit screen, "World 1:")
  terminal.add("n".repeat(19).bytes)
  wait_for(terminal, edit screen, "World 20:")
  terminal.add("g".bytes)
  wait_for(terminal, edit screen, "to go)")
  steps = steps_to_go(screen.frame(0).text()) else panic("the guide has no count")
  for left in reverse 0..steps {
    if left == steps / 2 {
      terminal.add("r".bytes)
      wait_for(terminal, edit screen, "Press r again")
      terminal.add("n".bytes)
      wait_for(terminal, edit screen, "World 21:")
      terminal.add("pg".bytes)
      wait_for(terminal, edit screen, "({left + 1} steps")
    }

    terminal.add(guided_key(screen.frame(0).text()).bytes)
    wait_for(terminal, edit screen, if left == 0 { "Press Enter" } else { "({left} step" })
  }

  wait_for(terminal, edit screen, "Gates 4/4")
  terminal.add("\r".bytes)
  wait_for(terminal, edit screen, "World 21:")
  terminal.add("p".bytes)
  wait_for(terminal, edit screen, "That took {steps} steps")
  quit(child, terminal)
}

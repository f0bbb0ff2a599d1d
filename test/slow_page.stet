// Takes a step in the built program and opens the page of a very long voyage. The game is then
// killed, or its terminal is closed, while it's still busy. The step has to be saved.
import exec
import io
import net
import tasks
import extra/tui
import ./player { quit, start, wait_for }

type Ending = kill | close

// Walking in that many worlds would be too slow. A walk with no steps is possible in any of them,
// and takes as long to read, since its world has to be made.
fn fill_the_logbook(worlds: Int) {
  child = come_back(steps: 0)
  terminal = Exec.stream(child, :input) else panic("it has no terminal")
  terminal.add("wasdng".bytes)
  quit(child, terminal)
  for number in 3..=worlds {
    io.copy_file(
      "state/pendulum/seed-1/world-2",
      "state/pendulum/seed-1/world-{number}",
      durable: false,
    )
  }
}

fn come_back(steps: Int) -> exec.Child {
  child = start(["--seed", "1", "--world", "1"])
  terminal = Exec.stream(child, :input) else panic("it has no terminal")
  var screen = tui.Pane.new(80, 24, 0)
  wait_for(terminal, edit screen, "q quit")
  shown = screen.frame(0).text()
  if not shown.contains("Steps {steps} ") { panic("she took {steps} steps, but it shows {shown}") }
  child
}

fn watch(terminal: net.Conn, time: Duration) {
  _ = tasks.within(time, () => {
    while (terminal.next() catch _ { none }) is not none {}
  })
}

// The bursts of keys are typed a tenth of a second apart.
fn interrupt(bursts: [Str], ending: Ending, after: Duration, steps_before: Int) {
  child = come_back(steps_before)
  terminal = Exec.stream(child, :input) else panic("it has no terminal")
  for at, keys in bursts {
    if at > 0 { watch(terminal, 100ms) }
    terminal.add(keys.bytes)
  }

  watch(terminal, after)
  if ending is :kill { _ = Exec.signal(child, :kill, false) } else { Net.close(terminal) }
  _ = exec.wait_for_end(child)

  next = come_back(steps_before + 1)
  quit(next, Exec.stream(next, :input) else panic("it has no terminal"))
}

fn main() {
  fill_the_logbook(worlds: 3000)
  interrupt(["d", "b"], :kill, after: 3s, steps_before: 3)
  interrupt(["u", "b"], :close, after: 1s, steps_before: 4)

  // Nor may a step that's typed behind the page have to wait for it.
  interrupt(["b", "b", "d"], :close, after: 1s, steps_before: 5)

  // Nor may one be lost to keys behind it that take longer than the game is given to stop.
  interrupt(["u" + "n".repeat(4000)], :close, after: 100ms, steps_before: 6)
}

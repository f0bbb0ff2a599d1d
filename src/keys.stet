// What each key does.
import extra/term_ui as ui
import extra/tui { Key, Mods }
import ./planet { Move }
import ./sitting { Command, Sitting }
import ./voyage { WorldNumber }

table keys_for(move: Move) -> [Key; 3] {
  :up    => [:up, :char('w'), :char('k')]
  :down  => [:down, :char('s'), :char('j')]
  :left  => [:left, :char('a'), :char('h')]
  :right => [:right, :char('d'), :char('l')]
}

// What the screen's last line says of the keys, on the map and on the page.
pub const map_help: [(Str, Str); 8] = [
  ("←↑↓→", "walk"),
  ("u", "retrace"),
  ("space", "look"),
  ("g", "guide"),
  ("r", "restart"),
  ("n/p", "world"),
  ("b", "logbook"),
  ("q", "quit"),
]

pub const page_help: [(Str, Str); 4] = [
  ("↑↓", "choose"),
  ("Enter", "go there"),
  ("b/Esc", "close"),
  ("q", "quit"),
]

pub fn handle(edit sitting: Sitting) {
  // Every key counts, since even one with no job withdraws the question. Each is then passed on, so
  // that Ctrl-C and Ctrl-Z still work.
  ui.intercept_keys(event => {
    sitting.obey(if event is :key(key, mods) { command_for(sitting, key, mods) } else { :carry_on })
    false
  })

  if ui.is_pressed(:char('q')) { ui.quit() }
}

fn command_for(sitting: Sitting, key: Key, mods: Mods) -> Command {
  game = sitting.game()
  if sitting.chosen is some(chosen) {
    return if mods is :plain { command_on_page(game.number, chosen, key) } else { :carry_on }
  }

  // Some terminals send Backspace as Ctrl-H.
  if key == :char('h') and mods is :ctrl { return :play(:retrace) }
  if mods is not :plain { return :carry_on }
  if Move.all.first_where(move => keys_for(move).has(key)) is some(move) {
    return :play(:steer(move))
  }

  match key {
    :enter if game.is_finished() => :travel(1)
    :char('u') | :backspace => :play(:retrace)
    :char(' ') => :play(:toggle_spyglass)
    :escape if game.spyglass is not none => :play(:toggle_spyglass)
    :char('g') => :play(:toggle_guide)
    :char('n') => :travel(1)
    :char('p') => :travel(-1)
    :char('r') => :play(:restart)
    :char('b') => :toggle_page
    else => :carry_on
  }
}

fn command_on_page(present: WorldNumber, chosen: WorldNumber, key: Key) -> Command {
  if keys_for(:up).has(key) { return :choose(-1) }
  if keys_for(:down).has(key) { return :choose(1) }

  match key {
    :enter => :travel(chosen - present)
    :char('b') | :escape => :toggle_page
    else => :carry_on
  }
}

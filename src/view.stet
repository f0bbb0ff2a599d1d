// What the screen shows, and what each key does.
import extra/term_ui as ui
import extra/tui { Key }
import ./game { Game }
import ./planet { Move }

table keys_for(move: Move) -> [Key; 3] {
  :up    => [:up, :char('w'), :char('k')]
  :down  => [:down, :char('s'), :char('j')]
  :left  => [:left, :char('a'), :char('h')]
  :right => [:right, :char('d'), :char('l')]
}

pub fn show(edit game: Game) {
  ui.label("Face {game.pose.tile.out}, swinging along {game.pose.swing()}")
  for move in Move.all {
    for key in keys_for(move) {
      if ui.is_pressed(key) { game.walk(move) }
    }
  }

  if ui.is_pressed(:char('q'), help: "quit") { ui.quit() }
  ui.key_help()
}

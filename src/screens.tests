// Runs the game with no terminal, and reads what a screen says, for several files' tests.
import extra/term_ui as ui
import ./game { Game }
import ./samples { sitting_in }
import ./sitting { Sitting }
import ./main as program

pub const question = "Press r again to start this world afresh. Any other key carries on."

pub fn single_spaced(text: Str) -> Text { text.words().list().join(" ") }

// Whether these words are on the screen, however they're spaced or wrapped.
pub fn says(screen: Str, words: Str) -> Bool { single_spaced(screen).contains(words) }

pub fn says_all(screen: Str, parts: [Str]) -> Bool { parts.all(words => says(screen, words)) }

// This leaves out the title bar and the message, on a screen of 24 rows.
pub fn map_shows(screen: Str, mark: Str) -> Bool {
  screen.lines()[1..21].any(line => line.contains(mark))
}

// At 70 columns there's no legend, whose marks could be taken for the map's.
const without_legend: (Int, Int) = (70, 24)

pub data Display { sitting: Sitting, session: ui.Session }

pub fn Display.new(take sitting: Sitting, size: (Int, Int) = without_legend) -> Display {
  Display { sitting, session: ui.Session.new(size) }
}

pub fn Display.text(edit self) -> Text {
  edit sitting = @sitting
  @session
    .render((edit provider) => with ui.View = edit provider {
      program.run_pass(edit sitting, is_saved: true)
    })
    .text()
}

// Types the keys, and returns the text on the screen.
pub fn Display.press(edit self, keys: Str) -> Text {
  @session.send_keys(keys)
  @text()
}

// A new game in seed 1's first world.
pub fn first_world(size: (Int, Int) = without_legend) -> Display { Display(sitting_in(1, 1), size) }

pub fn display_after(keys: Str) -> Display {
  var display = first_world()
  _ = display.press(keys)
  display
}

pub fn screen_after(keys: Str, size: (Int, Int) = without_legend) -> Text {
  var display = first_world(size)
  display.press(keys)
}

pub fn game_after(keys: Str) -> Game { display_after(keys).sitting.game() }

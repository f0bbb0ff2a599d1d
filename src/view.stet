// What the screen shows. This module changes nothing in the game.
import extra/term_ui as ui
import extra/tui { Run, Style }
import ./game { Game }
import ./sitting { Sitting }
import ./map { Scene }
import ./planet { Move }
import ./records { Record }
import ./globe
import ./keys
import ./page
import ./palette

// How long the pendulum takes to swing from one side to the other.
const beat = 600ms

// The guide shows only the next few steps, so as not to give the whole world away.
const guide_steps = 6

const panel_columns = 23
const min_columns_for_panel = 72

const legend: [(Str, Style, Str); 8] = [
  ("●@─", Style { color: palette.brass }, "you, swinging ↔"),
  ("◆ ◇", Style { color: palette.brass }, "corners"),
  ("┅1┅", Style { color: palette.gate(0) }, "pegs you can hit"),
  ("┇1┇", Style { color: palette.gate(0) }, "pegs you'd miss"),
  (" 1 ", Style { color: palette.gate(0), reverse: true }, "their gate"),
  ("═ ║", Style { color: palette.passable }, "narrow passages"),
  ("- ¦", Style { color: palette.sand }, "your earlier swing"),
  ("(◷)", Style { color: palette.brass }, "the clock"),
]

table arrow(move: Move) -> Str {
  :up    => "↑"
  :down  => "↓"
  :left  => "←"
  :right => "→"
}

pub fn show(sitting: Sitting, is_saved: Bool) {
  ui.column(height: :fill, style: Style { color: palette.stone, background: palette.sky }, () => {
    title_bar(sitting.game(), is_saved)
    match sitting.page_state() {
      :closed => show_world(sitting.game(), message(sitting))
      :loading => show_world(sitting.game(), "Reading the logbook…")
      :open(chosen) => {
        page.show(sitting, chosen)
        key_line(keys.page_help, gap: 3)
      }
    }
  })
}

fn show_world(game: Game, words: Str) {
  _ = ui.every("beat", beat)
  bob_is_left = ui.elapsed().ms() / beat.ms() % 2 == 0
  scene = Scene {
    world: game.world(),
    state: game.state,
    viewpoint: game.viewpoint(),
    sand: game.sand,
    bob_is_left,
  }

  ui.with_size((columns, rows) => ui.row(height: :fill, gap: 1, () => {
    ui.canvas((edit frame) => map.draw(edit frame, scene))
    if columns >= min_columns_for_panel and rows >= legend.size { side_panel(game) }
  }))

  if game.guide is some(moves) and not moves.is_empty() { guide_line(moves) }
  ui.column(height: :fixed(2), padding: (1, 0), () => ui.text(words, style: Style { bold: true }))
  key_line(keys.map_help, gap: 1)
}

// The map's keys have room for just one space between them, so they're told from their jobs by
// style.
fn key_line(help: [(Str, Str)], gap: Size) {
  var runs: List<Run> = [Run { text: " " }]
  for (key, job) in help {
    runs.push(Run { text: key, style: Style { bold: true } })
    runs.push(Run { text: " {job}{" ".repeat(gap)}", style: Style { dim: true } })
  }

  ui.styled_text(runs, wraps: false)
}

fn title_bar(game: Game, is_saved: Bool) {
  ui.row(gap: 2, padding: (1, 0), () => {
    ui.label(
      "World {game.number}: {game.stage.name}",
      style: Style { color: palette.brass, bold: true },
      width: :fill,
    )

    if not is_saved {
      ui.label("Not saved", style: Style { color: palette.impassable, bold: true })
    }

    if game.diary.is_guided { ui.label("Guided", style: Style { color: palette.passable }) }
    ui.label("Gates {game.state.opened}/{game.world().pegs.size}")
    ui.label("Steps {game.steps}")
    ui.label("Seed {game.seed}", style: Style { dim: true })
  })
}

fn side_panel(game: Game) {
  ui.column(width: :fixed(panel_columns), height: :fill, () => {
    ui.canvas((edit frame) => globe.draw(edit frame, game.world().planet, game.state.pose))
    for (mark, style, meaning) in legend {
      ui.styled_text([Run { text: mark, style }, Run { text: " {meaning}" }], wraps: false)
    }
  })
}

fn guide_line(moves: [Move]) {
  arrows = moves.first_items(guide_steps).map(move => arrow(move)).join(" ")
  ui.label(" Guide: {arrows}  ({moves.size.with_noun("step", "steps")} to go)", style: Style {
    color: palette.passable,
  })
}

fn message(sitting: Sitting) -> Text {
  if sitting.is_asking {
    return "Press r again to start this world afresh. Any other key carries on."
  }

  game = sitting.game()
  if game.spyglass is not none {
    return "Spyglass: the arrows look around, and the map shows things as you'd find them if you walked the same way. Space puts it away."
  }

  if Record.of(game) is some(finish) { return praise(finish, sitting.journey.records[game.number]) }

  match game.event {
    :blocked(:wall) => "There's a wall in the way."
    :blocked(:crosswise) =>
      "The pendulum would hit the sides. Come back swinging along the passage."
    :blocked(:shut_gate(number)) =>
      "Gate {number + 1} is shut. Knock down the pegs marked {number + 1}."
    :came_back_turned => "You've been here before, and your sand lay the other way. That loop turned the swing by a quarter."
    :missed_pegs => "The pendulum slips between the pegs. It has to swing along their row."
    :opened_gate(number) => "Clack, clack, clack! The pegs fall, and gate {number + 1} swings open."
    :walked if game.state.opened == game.world().pegs.size =>
      "Every gate is open. Carry the pendulum to the clock (◷)."
    :arrived | :walked => game.stage.advice
  }
}

fn praise(finish: Record, record: Record) -> Text {
  (steps, shortest) = (finish.game.steps, finish.game.stage.offer.tour.size)
  verdict = if steps == shortest {
    "and there's no shorter way"
  } else {
    "and the shortest way takes {shortest}"
  }

  "The clock begins to tick. That took {steps} steps, {verdict}. You earn {finish.drawn_stars()}. Record: {record.score()}. Press Enter to go on."
}

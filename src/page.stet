// The logbook's page, which lists the voyage's worlds.
import extra/term_ui as ui
import extra/tui { Style }
import ./game { Game }
import ./sitting { Sitting }
import ./voyage { WorldNumber }
import ./palette

// The columns where a row's walk and its record begin, unless something before them is too long.
const walk_column = 25
const record_column = 51

pub fn show(sitting: Sitting, chosen: WorldNumber) {
  numbers = sitting.listed_worlds()
  at = numbers.find(chosen) else panic("she can only choose a listed world")
  ui.column(height: :fill, padding: (1, 0), () => {
    ui.label("")
    ui.label(
      "Logbook: {sitting.journey.total_stars().with_noun("star", "stars")} in all",
      style: Style { bold: true },
    )

    ui.label("")
    ui.label(columns("  World", "Walk", "Record"), style: Style { dim: true })
    ui.with_size((_, rows) => {
      // The choice stays in the middle, except near the ends.
      first = max(0, min(at - rows / 2, numbers.size - rows))
      for number in numbers[first..].first_items(rows) { row(sitting, number, number == chosen) }
    })
  })
}

fn row(sitting: Sitting, number: WorldNumber, is_chosen: Bool) {
  world = "{if is_chosen { ">" } else { " " }} {"{number}".pad_start(3)}  {voyage.name(number)}"
  record = sitting.journey.records.get(number).map(best => {
    "{best.score()} (shortest {best.game.stage.offer.tour.size})"
  })

  style = if is_chosen { Style { color: palette.brass, reverse: true } } else { Style {} }
  ui.label(columns(world, progress(sitting.journey.game_in(number)), record else ""), style: style)
}

fn columns(world: Str, walk: Str, record: Str) -> Text {
  ("{world}  ".pad_end(walk_column) + "{walk}  ").pad_end(record_column) + record
}

fn progress(walk: Game?) -> Text {
  game = walk else return "not begun"
  if game.steps == 0 { return "not begun" }
  if game.is_finished() { return "finished" }

  "{game.state.opened} of {game.world().pegs.size} gates, {game.steps.with_noun("step", "steps")}"
}

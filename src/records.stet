// The stars that a finish earns, and which of two finishes is the record.
import ./game { Game }

const max_stars = 3

pub type Stars = Int where 1 <= it <= max_stars

// A record is the finished game itself, so there's no way to have one without earning it.
pub type Record { pub readonly game: Frozen<Game> }
  claim @game.is_finished()

pub fn Record.of(game: Game) -> Record? {
  if game.is_finished() { Record { game: Frozen.of(game) } } else { none }
}

pub fn Record.stars(self) -> Stars {
  if @game.diary.is_guided { 1 } else if @game.steps == @game.stage.offer.tour.size { 3 } else { 2 }
}

// Such as ★★☆.
pub fn Record.drawn_stars(self) -> Text { "★".repeat(@stars()) + "☆".repeat(max_stars - @stars()) }

// Such as ★★☆ in 10.
pub fn Record.score(self) -> Text { "{@drawn_stars()} in {@game.steps}" }

pub fn Record.beats(self, other: Record) -> Bool {
  (@stars(), -@game.steps) > (other.stars(), -other.game.steps)
}

// The one that's held stays if they tie.
pub fn better(held: Record?, other: Record?) -> Record? {
  challenger = other else return held
  if held is some(record) and not challenger.beats(record) { held } else { other }
}

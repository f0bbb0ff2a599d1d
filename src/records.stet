// The stars that a finish earns, and which of two finishes is the record.
import ./game { Game }
import ./planet { Move }

const max_stars = 3

pub type Stars = Int where 1 <= it <= max_stars

// A record is the finished game itself, so there's no way to have one without earning it.
pub type Record { pub readonly game: Frozen<Game> }
  claim @game.is_finished()

pub fn Record.of(game: Game) -> Record? {
  claim if result is some(record) {
    identical(record.game.value, game)
  } else {
    not game.is_finished()
  }

  if game.is_finished() { Record { game: Frozen.of(game) } } else { none }
}

pub fn Record.stars(self) -> Stars {
  spec world = @game.stage.offer.world
  claim (result == 1) == @game.diary.is_guided
  claim (result == 3) == (not @game.diary.is_guided and @game.steps == @game.stage.offer.tour.size)

  // Nobody gets three stars while there's a shorter way.
  claim every moves: List<Move> {
    if result == 3 and world.is_finished(world.played(world.start(), moves)) {
      @game.steps <= moves.size
    }
  }

  if @game.diary.is_guided { 1 } else if @game.steps == @game.stage.offer.tour.size { 3 } else { 2 }
}

// Such as ★★☆.
pub fn Record.drawn_stars(self) -> Text { "★".repeat(@stars()) + "☆".repeat(max_stars - @stars()) }

// Such as ★★☆ in 10.
pub fn Record.score(self) -> Text { "{@drawn_stars()} in {@game.steps}" }

pub fn Record.beats(self, other: Record) -> Bool {
  (@stars(), -@game.steps) > (other.stars(), -other.game.steps)
}

// It has more stars, or as many and no more steps. Any record is as good as none.
pub spec fn is_as_good(one: Record?, other: Record?) -> Bool {
  rival = other else return true
  record = one else return false
  record.stars() > rival.stars()
    or (record.stars() == rival.stars() and record.game.steps <= rival.game.steps)
}

// The one that's held stays if they tie.
pub fn better(held: Record?, other: Record?) -> Record? {
  claim identical(result, held) or identical(result, other)
  claim is_as_good(result, held) and is_as_good(result, other)

  challenger = other else return held
  if held is some(record) and not challenger.beats(record) { held } else { other }
}

// The game in each world that she has visited. This module knows nothing about the screen.
import ./game { Game }
import ./planet { Move }
import ./voyage { WorldNumber }

// What one key asks for.
pub type Command =
  | steer(Move)
  | retrace
  | toggle_spyglass
  | toggle_guide
  | travel(Int)  // to the world that's so much later in the voyage, if there is one
  | restart

pub type Journey {
  // The game in the world where she is.
  pub readonly game: Game,
  // The games in the other worlds. They're frozen because the screen copies a Journey at every key.
  waiting: Map<WorldNumber, Frozen<Game>> = Map(),
}
  claim every number, other in @waiting { other.number == number and other.seed == @game.seed }

pub fn Journey.new(take game: Game) -> Journey { Journey { game } }

pub fn Journey.obey(edit self, command: Command) {
  match command {
    :steer(move) => @game.steer(move)
    :retrace => @game.retrace()
    :toggle_spyglass => @game.toggle_spyglass()
    :toggle_guide => @game.toggle_guide()
    :travel(change) => @travel(change)
    :restart => @game.restart()
  }
}

fn Journey.travel(edit self, change: Int) {
  claim if 1 <= old @game.number + change <= Int.max_value() {
    @game.seed == old @game.seed and @game.number == old @game.number + change
  } else {
    identical(self, old self)
  }

  sum = @game.number.checked_add(change) else return
  number = WorldNumber.of(sum) else return
  @waiting[@game.number] = Frozen.of(@game.without_aids())
  @game = @waiting.swap_remove(number)?.into_owned() else Game.new(@game.seed, number)
}

// The game in each world that she has visited. This module knows nothing about the screen.
import ./game { Game }
import ./planet { Move }
import ./voyage { WorldNumber }

// What one key asks for.
pub type Command =
  | steer(Move)
  | retrace
  | toggle_spyglass
  | toggle_guide
  | travel(Int)  // to the world that's so much later in the voyage, if there is one
  | restart
  | carry_on  // any key that has no job

pub type Journey {
  // The game in the world where she is.
  pub readonly game: Game,
  // Her last key asked for a restart that would drop a walk, so the next one has to confirm it.
  pub readonly is_asking: Bool = false,
  // The games in the other worlds. They're frozen because the screen copies a Journey at every key.
  waiting: Map<WorldNumber, Frozen<Game>> = Map(),
}
  claim every number, other in @waiting { other.number == number and other.seed == @game.seed }

pub fn Journey.new(take game: Game) -> Journey { Journey { game } }

pub fn Journey.obey(edit self, command: Command) {
  was_asking = replace(edit @is_asking, false)
  match command {
    :steer(move) => @game.steer(move)
    :retrace => @game.retrace()
    :toggle_spyglass => @game.toggle_spyglass()
    :toggle_guide => @game.toggle_guide()
    :travel(change) => @travel(change)
    :restart if has_walk_to_lose(@game) and not was_asking => @is_asking = true
    :restart => @game.restart()
    :carry_on => {}
  }
}

fn has_walk_to_lose(game: Game) -> Bool { game.steps > 0 and not game.is_finished() }

fn Journey.travel(edit self, change: Int) {
  claim if 1 <= old @game.number + change <= Int.max_value() {
    @game.seed == old @game.seed and @game.number == old @game.number + change
  } else {
    identical(self, old self)
  }

  sum = @game.number.checked_add(change) else return
  number = WorldNumber.of(sum) else return
  @waiting[@game.number] = Frozen.of(@game.without_aids())
  @game = @waiting.swap_remove(number)?.into_owned() else Game.new(@game.seed, number)
}

// What holds of any journey, whatever keys have been pressed so far.
part of journey

spec fn Journey.keeps(self, walk: Game) -> Bool {
  @game_in(walk.number) is some(kept) and is_same_walk(kept, walk)
}

spec fn Journey.keeps_every_walk_of(self, earlier: Journey) -> Bool {
  every number: WorldNumber {
    if earlier.game_in(number) is some(walk) { @keeps(walk) }
  }
}

// She has the saved walk. If there's none, or it's reported as impossible, she's at home.
spec fn Journey.begins_from(self, saved: Saved?) -> Bool {
  is_at_home = @game.state == @game.world().start() and @game.steps == 0
  entry = saved else return is_at_home
  @game.diary == entry.walk or (@backlog.impossible == @game.number and is_at_home)
}

spec fn is_changed(before: Game, after: Game) -> Bool {
  after.number == before.number and after.diary != before.diary
}

// She goes `change` worlds along, and does these things in any worlds but the one that she left.
pub data Outing { change: Int, commands: List<Command> }

// Whatever she does in other worlds, she comes back to this one's walk as she left it.
pub fn go_and_come_back(edit journey: Journey, outing: Outing) {
  claim is_same_walk(journey.game, old journey.game)

  number = journey.game.number
  journey.obey(:travel(outing.change))
  for command in outing.commands {
    invariant journey.keeps(old journey.game)

    if journey.game.number == number { return }
    journey.obey(command)
  }

  journey.obey(:travel(number - journey.game.number))
}

// Retracing brings her back to the same tile with the same swing, in no more presses than she took
// steps, even with an outing before any step. That's unless she finishes, or a dropped loop takes
// that tile away, which can't happen if it's where her way home ends.
pub fn retracing_leads_back(take journey: Journey, moves: [Move], outings: [Outing]) -> Bool {
  claim result

  (start, steps, from_home) = (journey.game.state.pose, journey.game.steps, journey.game.path.size)
  for at, move in moves {
    invariant from_home <= journey.game.path.size <= from_home + journey.game.steps - steps
    invariant pose_at(journey.game.path, journey.game.state.pose, from_home).is_like(start)

    if outings.get(at) is some(outing) { go_and_come_back(edit journey, outing) }
    journey.obey(:steer(move))
    if journey.game.path.size < from_home { return true }
  }

  taken = journey.game.steps - steps
  for done in 0..taken {
    invariant journey.game.is_finished()
      or from_home <= journey.game.path.size <= from_home + taken - done
    invariant pose_at(journey.game.path, journey.game.state.pose, from_home).is_like(start)

    if outings.get(moves.size + done) is some(outing) { go_and_come_back(edit journey, outing) }
    if journey.game.path.size > from_home { journey.obey(:retrace) }
  }

  journey.game.is_finished() or journey.game.state.pose.is_like(start)
}

// No command loses an unfinished walk in any world, unless it's a restart that answers the
// question.
pub fn no_single_key_loses_a_walk(edit journey: Journey, command: Command) {
  spec says_yes = old journey.is_asking and command is :restart
  claim every number: WorldNumber {
    if (old journey).game_in(number) is some(walk)
        and walk.steps >= 1
        and not walk.is_finished()
        and not says_yes {
      journey.game_in(number) is some(later) and goes_on_from(later, walk)
    }
  }

  journey.obey(command)
}

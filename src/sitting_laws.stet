// What holds of any sitting, whatever keys have been pressed so far.
part of sitting

// She goes `change` worlds along, and does these things in any worlds but the one that she left.
pub data Outing { change: Int, commands: List<Command> }

// Whatever she does in other worlds, she comes back to this one's walk as she left it.
pub fn go_and_come_back(edit sitting: Sitting, outing: Outing) {
  claim is_same_but_for_aids(sitting.game(), (old sitting).game())

  number = sitting.game().number
  sitting.obey(:travel(outing.change))
  for command in outing.commands {
    invariant sitting.journey.keeps((old sitting).game())

    if sitting.game().number == number { return }
    sitting.obey(command)
  }

  sitting.obey(:travel(number - sitting.game().number))
}

// Retracing brings her back to the same tile with the same swing, in no more presses than she took
// steps, even with an outing before any step. That's unless she finishes, or a dropped loop takes
// that tile away, which can't happen if it's where her way home ends.
pub fn retracing_leads_back(take sitting: Sitting, moves: [Move], outings: [Outing]) -> Bool {
  claim result

  (start, steps, from_home) =
    (sitting.game().state.pose, sitting.game().steps, sitting.game().path.size)
  for at, move in moves {
    invariant from_home <= sitting.game().path.size <= from_home + sitting.game().steps - steps
    invariant pose_at(sitting.game().path, sitting.game().state.pose, from_home).is_like(start)

    if outings.get(at) is some(outing) { go_and_come_back(edit sitting, outing) }
    sitting.obey(:play(:steer(move)))
    if sitting.game().path.size < from_home { return true }
  }

  taken = sitting.game().steps - steps
  for done in 0..taken {
    invariant sitting.game().is_finished()
      or from_home <= sitting.game().path.size <= from_home + taken - done
    invariant pose_at(sitting.game().path, sitting.game().state.pose, from_home).is_like(start)

    if outings.get(moves.size + done) is some(outing) { go_and_come_back(edit sitting, outing) }
    if sitting.game().path.size > from_home { sitting.obey(:play(:retrace)) }
  }

  sitting.game().is_finished() or sitting.game().state.pose.is_like(start)
}

// No command loses an unfinished walk in any world, unless it's a restart that answers the
// question.
pub fn no_single_key_loses_a_walk(edit sitting: Sitting, command: Command) {
  spec says_yes = old sitting.is_asking and command is :play(:restart)
  claim every number: WorldNumber {
    if (old sitting.journey).game_in(number) is some(walk)
        and walk.steps >= 1
        and not walk.is_finished()
        and not says_yes {
      sitting.journey.game_in(number) is some(later) and goes_on_from(later, walk)
    }
  }

  sitting.obey(command)
}

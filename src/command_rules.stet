// The rules that `Sitting.obey` keeps. Each compares the sitting before a command and after it.
part of sitting

spec fn a_step_goes_by_the_worlds_rules(before: Sitting, command: Command, after: Sitting) -> Bool {
  game = before.game()
  if command is :play(:steer(move)) and game.spyglass is none and not game.is_finished() {
    after.game().state == game.world().advance(game.state, move)
  }
}

spec fn retracing_goes_one_tile_home(before: Sitting, command: Command, after: Sitting) -> Bool {
  (game, later) = (before.game(), after.game())
  if command is :play(:retrace) {
    if game.path.is_empty() or game.is_finished() {
      identical(later, game)
    } else {
      later.path.size == game.path.size - 1
        and is_back_on(game.path, later)
        and identical(later.stage, game.stage)
    }
  }
}

// Only a restart asks, and only the very next command can say yes.
spec fn a_restart_asks_first(before: Sitting, command: Command, after: Sitting) -> Bool {
  (game, later) = (before.game(), after.game())
  is_restart = command is :play(:restart)
  after.is_asking
      == (is_restart and not before.is_asking and game.steps >= 1 and not game.is_finished())
    and if is_restart {
      if after.is_asking { identical(later, game) } else { is_at_the_start(later) }
    }
}

spec fn idle_commands_leave_the_game(before: Sitting, command: Command, after: Sitting) -> Bool {
  if command is :carry_on | :toggle_page { identical(after.game(), before.game()) }
}

// She arrives with the spyglass put away and the guide hidden.
spec fn only_travel_changes_worlds(before: Sitting, command: Command, after: Sitting) -> Bool {
  (game, later) = (before.game(), after.game())
  later.seed == game.seed and match command {
    :travel(change) if 1 <= game.number + change <= Int.max_value() =>
      later.number == game.number + change and later.spyglass is none and later.guide is none
    :travel(_) => identical(later, game)
    else => later.number == game.number
  }
}

// Travel keeps the walk that she leaves, too.
spec fn other_walks_are_kept(before: Sitting, command: Command, after: Sitting) -> Bool {
  every number: WorldNumber {
    if before.journey.game_in(number) is some(walk)
        and (number != before.game().number or command is :travel(_)) {
      after.journey.keeps(walk)
    }
  }
}

spec fn a_new_world_begins_as_it_was_saved(before: Sitting, after: Sitting) -> Bool {
  number = after.game().number
  if before.journey.game_in(number) is none {
    after.begins_from(before.backlog.unread.get(number)?.value)
  }
}

spec fn a_finish_counts_toward_the_record(before: Sitting, after: Sitting) -> Bool {
  later = after.game()
  if is_changed(before.game(), later) {
    is_as_good(after.journey.records.get(later.number), Record.of(later))
  }
}

spec fn only_changed_walks_are_to_be_saved(before: Sitting, after: Sitting) -> Bool {
  game = before.game()
  every number: WorldNumber {
    after.changed.has(number)
      == (before.changed.has(number) or (number == game.number and is_changed(game, after.game())))
  }
}

// Only a step, by hand or by retracing, lets a walk replace one that this game hasn't seen.
spec fn only_steps_count_as_steps(before: Sitting, command: Command, after: Sitting) -> Bool {
  game = before.game()
  is_step = (command is :play(:steer(_) | :retrace)) and after.game().steps > game.steps
  every number: WorldNumber {
    (after.changed.get(number) == :with_step)
      == (before.changed.get(number) == :with_step or (number == game.number and is_step))
  }
}

// Nothing is saved while a command runs, so none may take long.
spec fn at_most_one_entry_is_played_back(before: Sitting, after: Sitting) -> Bool {
  after.backlog.unread.size >= before.backlog.unread.size - 1
}

// She has the saved walk. If there's none, or it's reported as impossible, she's at home.
spec fn Sitting.begins_from(self, saved: Saved?) -> Bool {
  game = @game()
  entry = saved else return is_at_the_start(game)
  game.diary == entry.walk or (@backlog.impossible == game.number and is_at_the_start(game))
}

spec fn is_at_the_start(game: Game) -> Bool {
  game.state == game.world().start() and game.steps == 0
}

spec fn is_changed(before: Game, after: Game) -> Bool {
  after.number == before.number and after.diary != before.diary
}

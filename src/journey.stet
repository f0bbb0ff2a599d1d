// The game in each world that she has visited. This module knows nothing about the screen.
part journey_laws

import ./backlog { Backlog }
import ./entry { Change, ChangeKind, Entry, Saved }
import ./game { Diary, Game, goes_on_from, is_back_on, is_same_walk, pose_at }
import ./planet { Move }
import ./records { Record, is_as_good }
import ./voyage { WorldNumber }

// What one key asks for.
pub type Command =
  | steer(Move)
  | retrace
  | toggle_spyglass
  | toggle_guide
  | travel(Int)  // to the world that's so much later in the voyage, if there is one
  | restart
  | toggle_page
  | choose(Int)  // the world that's so much further down the page, if there is one
  | carry_on     // any key that has no job

pub type Journey {
  // The game in the world where she is.
  pub readonly game: Game,
  // Her last key asked for a restart that would drop a walk, so the next one has to confirm it.
  pub readonly is_asking: Bool = false,
  // The world that's chosen on the logbook's page, while that's open.
  pub readonly chosen: WorldNumber? = none,
  // The games in the other worlds. They're frozen because the screen copies a Journey at every key.
  waiting: Map<WorldNumber, Frozen<Game>> = Map(),
  pub readonly records: Map<WorldNumber, Record> = Map(),
  pub readonly backlog: Backlog = Backlog(Map()),
  // The worlds whose walks have changed since `take_changes`.
  changed: Map<WorldNumber, ChangeKind> = Map(),
}
  claim every number, other in @waiting { other.number == number and other.seed == @game.seed }
  claim every _, other in @waiting { other.spyglass is none and other.guide is none }
  claim every number, _ in @backlog.unread {
    number != @game.number and not @waiting.has(number) and not @records.has(number)
  }
  // A record is a finish of that very world, and never gets worse.
  claim every number, record in @records {
    record.game.number == number and record.game.seed == @game.seed
  }
  claim every method {
    every number: WorldNumber { is_as_good(@records.get(number), (old @records).get(number)) }
  }

pub fn Journey.new(take game: Game) -> Journey {
  claim identical(result.game, old game) and not result.is_asking

  var journey = Journey { game }
  journey.keep_record()
  journey
}

// Carries on a voyage from the logbook's entries, in this world.
pub fn Journey.resume(
  seed: u32,
  number: WorldNumber,
  take entries: Map<WorldNumber, Frozen<Saved>>,
) -> Journey {
  claim result.game.seed == seed and result.game.number == number
  claim result.begins_from((old entries).get(number)?.value)
  claim result.game.spyglass is none and result.game.guide is none
  claim not result.is_asking and result.chosen is none

  var backlog = Backlog(entries)
  entry = backlog.play_back(seed, number) else Entry { game: Game.new(seed, number), record: none }
  var journey = Journey { game: entry.game, backlog }
  if entry.record is some(best) { journey.records[number] = best }
  journey
}

// Plays back one more of the logbook's entries.
pub fn Journey.read_next(edit self) {
  claim identical(@game, old @game) and @keeps_every_walk_of(old self)
  claim @backlog.unread.size == max(old @backlog.unread.size - 1, 0)

  if @backlog.unread.keys().first() is some(number) { @read(number) }
}

fn Journey.read(edit self, number: WorldNumber) {
  claim identical(@game, old @game) and @keeps_every_walk_of(old self)
  claim if (old @backlog.unread).get(number) is some(saved) {
    if @waiting.get(number) is some(game) {
      game.diary == saved.walk
    } else {
      @backlog.impossible == number
    }
  } else {
    identical(@waiting, old @waiting)
  }

  Entry { game, record } = @backlog.play_back(@game.seed, number) else return
  @waiting[number] = Frozen.of(game)
  if record is some(best) { @records[number] = best }
}

// The entries that have to be saved. The others are left out, as another game may have changed
// them.
pub fn Journey.take_changes(edit self) -> List<Change> {
  replace(edit @changed, Map()).map((number, kind) => {
    game = @game_in(number) else panic("she has been in any world that has changed")
    Change { entry: Entry { game, record: @records.get(number) }, kind }
  })
}

// Her walk in each world that has one, whether or not it has been played back.
pub fn Journey.walks(self) -> Map<WorldNumber, Diary> {
  var walks = Map.of_pairs([(@game.number, @game.diary)])
  for number, other in @waiting { walks[number] = other.diary }
  for number, saved in @backlog.unread { walks[number] = saved.walk }
  walks
}

// The game in that world, if she has been there.
pub fn Journey.game_in(self, number: WorldNumber) -> Game? {
  if number == @game.number { @game } else { @waiting.get(number)?.value }
}

// The worlds on the logbook's page, in order. She can choose among them before they've been played
// back, so the chosen one stays even if it turns out to be impossible.
pub fn Journey.listed_worlds(self) -> List<WorldNumber> {
  var numbers: List<WorldNumber> = [@game.number]
  if @chosen is some(number) { numbers.push(number) }
  for number in 1..=voyage.charted_worlds { numbers.push(number) }
  for number, other in @waiting {
    if is_worth_listing(other.diary, has_record: @records.has(number)) { numbers.push(number) }
  }

  for number, saved in @backlog.unread {
    if is_worth_listing(saved.walk, has_record: saved.record is not none) { numbers.push(number) }
  }

  numbers.sort()
  numbers.dedup()
  numbers
}

fn is_worth_listing(walk: Diary, has_record: Bool) -> Bool {
  not walk.steps.is_empty() or has_record
}

pub fn Journey.total_stars(self) -> Int { @records.values().sum(record => Int(record.stars())) }

pub fn Journey.obey(edit self, command: Command) {
  spec before = old @game
  claim if command is :steer(move) and before.spyglass is none and not before.is_finished() {
    @game.state == before.world().advance(before.state, move)
  }

  claim if command is :retrace {
    if before.path.is_empty() or before.is_finished() {
      identical(@game, before)
    } else {
      @game.path.size == before.path.size - 1
        and is_back_on(before.path, @game)
        and identical(@game.stage, before.stage)
    }
  }

  claim if command is :travel(change) {
    if 1 <= before.number + change <= Int.max_value() {
      @game.number == before.number + change and @game.spyglass is none and @game.guide is none
    } else {
      identical(@game, before)
    }
  }

  claim if (old self).game_in(@game.number) is none {
    @begins_from((old @backlog.unread).get(@game.number)?.value)
  }

  // A walk is saved again just if she has changed it, and each finish counts toward the record.
  claim every number: WorldNumber {
    @changed.has(number)
      == ((old @changed).has(number) or (number == before.number and is_changed(before, @game)))
  }

  // Only a step, by hand or by retracing, lets it replace a walk that this game hasn't seen.
  claim every number: WorldNumber {
    (@changed.get(number) == :with_step)
      == ((old @changed).get(number) == :with_step
        or (number == before.number
          and (command is :steer(_) | :retrace)
          and @game.steps > before.steps))
  }

  claim if is_changed(before, @game) { is_as_good(@records.get(@game.number), Record.of(@game)) }

  // Nothing is saved while a command runs, so none may play back more than one of the entries.
  claim @backlog.unread.size >= old @backlog.unread.size - 1

  // Only a restart asks, and only the very next command can say yes.
  claim @is_asking
    == (command is :restart
      and not old @is_asking
      and before.steps >= 1
      and not before.is_finished())
  claim if @is_asking or command is :carry_on | :toggle_page { identical(@game, before) }
  claim if command is :restart and not @is_asking {
    @game.state == @game.world().start() and @game.steps == 0
  }

  claim every number: WorldNumber {
    if (old self).game_in(number) is some(walk)
        and (number != before.number or command is :travel(_)) {
      @keeps(walk)
    }
  }

  claim @game.seed == before.seed and (command is :travel(_) or @game.number == before.number)

  was_asking = replace(edit @is_asking, false)
  (number, diary) = (@game.number, copy @game.diary)
  match command {
    :steer(move) => @game.steer(move)
    :retrace => @game.retrace()
    :toggle_spyglass => @game.toggle_spyglass()
    :toggle_guide => @game.toggle_guide()
    :travel(change) => @travel(change)
    :restart if has_walk_to_lose(@game) and not was_asking => @is_asking = true
    :restart => @game.restart()
    :toggle_page => @chosen = if @chosen is none { @game.number } else { none }
    :choose(change) => @choose(change)
    :carry_on => {}
  }

  if @game.number == number and @game.diary != diary {
    kind: ChangeKind = if @game.steps > diary.steps.size { :with_step } else { :without_step }
    @changed[number] = if @changed.get(number) is some(earlier) {
      earlier.followed_by(kind)
    } else {
      kind
    }

    @keep_record()
  }
}

fn Journey.keep_record(edit self) {
  claim is_as_good(@records.get(@game.number), Record.of(@game))

  if records.better(@records.get(@game.number), Record.of(@game)) is some(record) {
    @records[@game.number] = record
  }
}

fn Journey.choose(edit self, change: Int) {
  numbers = @listed_worlds()
  at = numbers.find_where(number => number == @chosen) else return
  @chosen = numbers.get(at.checked_add(change) else return) else return
}

fn has_walk_to_lose(game: Game) -> Bool { game.steps > 0 and not game.is_finished() }

fn Journey.travel(edit self, change: Int) {
  claim @keeps_every_walk_of(old self) and @game.seed == old @game.seed
  claim if (old self).game_in(@game.number) is none {
    @begins_from((old @backlog.unread).get(@game.number)?.value)
  }

  sum = @game.number.checked_add(change) else return
  number = WorldNumber.of(sum) else return
  @chosen = none
  @read(number)
  @waiting[@game.number] = Frozen.of(@game.without_aids())
  @game = @waiting.swap_remove(number)?.into_owned() else Game.new(@game.seed, number)
}

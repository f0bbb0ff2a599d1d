// One run of the game: what each command does to her journey, to the question and the page, and to
// what has to be saved. This module knows nothing about the screen.
part command_rules, sitting_laws

import ./backlog { Backlog }
import ./entry { Change, ChangeKind, Entry, Saved }
import ./game { Diary, Game, goes_on_from, is_back_on, is_same_but_for_aids, pose_at }
import ./journey { Action, Journey }
import ./planet { Move }
import ./records { Record, is_as_good }
import ./voyage { WorldNumber }

// What one key asks for.
pub type Command =
  | play(Action)
  | travel(Int)  // to the world that's so much later in the voyage, if there is one
  | toggle_page
  | choose(Int)  // the world that's so much further down the page, if there is one
  | carry_on     // any key that has no job

// The page can't be drawn until every entry has been played back, but its keys work meanwhile.
pub type PageState = closed | loading | open(chosen: WorldNumber)

pub type Sitting {
  pub readonly journey: Journey,
  // The rest of the voyage, which joins the journey a world at a time.
  pub readonly backlog: Backlog,
  // Her last key asked for a restart that would drop a walk, so the next one has to confirm it.
  pub readonly is_asking: Bool = false,
  // The world that's chosen on the logbook's page, while that's open or loading.
  pub readonly chosen: WorldNumber? = none,
  // The worlds whose walks have changed since `take_changes`.
  changed: Map<WorldNumber, ChangeKind> = Map(),
}
  claim every number, _ in @backlog.unread { @journey.is_new_to(number) }
  claim every method { @journey.keeps_every_record_of(old @journey) }

// Carries on a voyage from the logbook's entries, in this world.
pub fn Sitting.resume(
  seed: u32,
  number: WorldNumber,
  take entries: Map<WorldNumber, Frozen<Saved>>,
) -> Sitting {
  claim result.game().seed == seed and result.game().number == number
  claim result.begins_from((old entries).get(number)?.value)
  claim result.game().spyglass is none and result.game().guide is none
  claim not result.is_asking and result.chosen is none

  var backlog = Backlog(entries)
  entry = backlog.play_back(seed, number) else Entry { game: Game.new(seed, number), record: none }
  Sitting { journey: Journey(entry), backlog }
}

// The game in the world where she is.
pub fn Sitting.game(self) -> read Game { @journey.game }

// Plays back one more of the logbook's entries.
pub fn Sitting.read_next(edit self) {
  claim identical(@game(), (old self).game()) and @journey.keeps_every_walk_of(old @journey)
  claim @backlog.unread.size == max(old @backlog.unread.size - 1, 0)

  if @backlog.unread.keys().first() is some(number) { @read(number) }
}

fn Sitting.read(edit self, number: WorldNumber) {
  claim identical(@game(), (old self).game()) and @journey.keeps_every_walk_of(old @journey)
  claim if (old @backlog.unread).get(number) is some(saved) {
    if @journey.waiting.get(number) is some(game) {
      game.diary == saved.walk
    } else {
      @backlog.impossible == number
    }
  } else {
    identical(@journey.waiting, old @journey.waiting)
  }

  if @backlog.play_back(@game().seed, number) is some(entry) { @journey.add(entry) }
}

// The entries that have to be saved. The others are left out, as another game may have changed
// them.
pub fn Sitting.take_changes(edit self) -> List<Change> {
  replace(edit @changed, Map()).map((number, kind) => {
    game = @journey.game_in(number) else panic("she has been in any world that has changed")
    Change { entry: Entry { game, record: @journey.records.get(number) }, kind }
  })
}

// Her walk in each world that has one, whether or not it has been played back.
pub fn Sitting.walks(self) -> Map<WorldNumber, Diary> {
  var walks = Map.of_pairs([(@game().number, @game().diary)])
  for number, other in @journey.waiting { walks[number] = other.diary }
  for number, saved in @backlog.unread { walks[number] = saved.walk }
  walks
}

pub fn Sitting.page_state(self) -> PageState {
  chosen = @chosen else return :closed
  if @backlog.is_empty() { :open(chosen) } else { :loading }
}

// The worlds on the logbook's page, in order. She can choose among them before they've been played
// back, so the chosen one stays even if it turns out to be impossible.
pub fn Sitting.listed_worlds(self) -> List<WorldNumber> {
  var numbers: List<WorldNumber> = [@game().number]
  if @chosen is some(number) { numbers.push(number) }
  for number in 1..=voyage.charted_worlds { numbers.push(number) }
  for number, other in @journey.waiting {
    if is_worth_listing(other.diary, has_record: @journey.records.has(number)) {
      numbers.push(number)
    }
  }

  for number, saved in @backlog.unread {
    if is_worth_listing(saved.walk, has_record: saved.record is not none) { numbers.push(number) }
  }

  numbers.sort()
  numbers.dedup()
  numbers
}

fn is_worth_listing(walk: Diary, has_record: Bool) -> Bool {
  not walk.steps.is_empty() or has_record
}

// Its rules are spelled out in command_rules.stet.
pub fn Sitting.obey(edit self, command: Command) {
  claim a_step_goes_by_the_worlds_rules(old self, command, self)
  claim retracing_goes_one_tile_home(old self, command, self)
  claim a_restart_asks_first(old self, command, self)
  claim idle_commands_leave_the_game(old self, command, self)
  claim only_travel_changes_worlds(old self, command, self)
  claim other_walks_are_kept(old self, command, self)
  claim a_new_world_begins_as_it_was_saved(old self, self)
  claim a_finish_counts_toward_the_record(old self, self)
  claim only_changed_walks_are_to_be_saved(old self, self)
  claim only_steps_count_as_steps(old self, command, self)
  claim at_most_one_entry_is_played_back(old self, self)

  was_asking = replace(edit @is_asking, false)
  match command {
    :play(:restart) if has_walk_to_lose(@game()) and not was_asking => @is_asking = true
    :play(action) => @play(action)
    :travel(change) => @travel(change)
    :toggle_page => @chosen = if @chosen is none { @game().number } else { none }
    :choose(change) => @choose(change)
    :carry_on => {}
  }
}

fn has_walk_to_lose(game: Game) -> Bool { game.steps > 0 and not game.is_finished() }

fn Sitting.play(edit self, action: Action) {
  kind = @journey.play(action) else return
  number = @game().number
  @changed[number] = if @changed.get(number) is some(earlier) {
    earlier.followed_by(kind)
  } else {
    kind
  }
}

fn Sitting.travel(edit self, change: Int) {
  claim @journey.keeps_every_walk_of(old @journey) and @game().seed == (old self).game().seed
  claim if (old @journey).game_in(@game().number) is none {
    @begins_from((old @backlog.unread).get(@game().number)?.value)
  }

  sum = @game().number.checked_add(change) else return
  number = WorldNumber.of(sum) else return
  @chosen = none
  @read(number)
  @journey.go_to(number)
}

fn Sitting.choose(edit self, change: Int) {
  numbers = @listed_worlds()
  at = numbers.find_where(number => number == @chosen) else return
  @chosen = numbers.get(at.checked_add(change) else return) else return
}

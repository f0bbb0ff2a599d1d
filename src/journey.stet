// The game and the record in each world that she has visited.
import ./entry { ChangeKind, Entry }
import ./game { Game, goes_on_from, is_same_but_for_aids }
import ./planet { Move }
import ./records { Record, is_as_good }
import ./voyage { WorldNumber }

// What she can do in the world where she is.
pub type Action = steer(Move) | retrace | toggle_spyglass | toggle_guide | restart

pub type Journey {
  // The game in the world where she is.
  pub readonly game: Game,
  // The games in the other worlds. They're frozen because the screen copies a Journey at every key.
  pub readonly waiting: Map<WorldNumber, Frozen<Game>> = Map(),
  pub readonly records: Map<WorldNumber, Record> = Map(),
}
  claim every number, other in @waiting { other.number == number and other.seed == @game.seed }
  claim every _, other in @waiting { other.spyglass is none and other.guide is none }
  // A record is a finish of that very world, and never gets worse.
  claim every number, record in @records {
    record.game.number == number and record.game.seed == @game.seed
  }
  claim every method { @keeps_every_record_of(old self) }

pub spec fn Journey.keeps(self, walk: Game) -> Bool {
  @game_in(walk.number) is some(kept) and is_same_but_for_aids(kept, walk)
}

pub spec fn Journey.keeps_every_walk_of(self, earlier: Journey) -> Bool {
  every number: WorldNumber {
    if earlier.game_in(number) is some(walk) { @keeps(walk) }
  }
}

pub spec fn Journey.keeps_every_record_of(self, earlier: Journey) -> Bool {
  every number: WorldNumber {
    is_as_good(@records.get(number), earlier.records.get(number))
  }
}

pub spec fn Journey.is_new_to(self, number: WorldNumber) -> Bool {
  @game_in(number) is none and not @records.has(number)
}

// She begins in the entry's world.
pub fn Journey.new(take entry: Entry) -> Journey {
  proved require entry.is_in_world_of(entry.game)
  claim identical(result.game, old entry.game)

  Entry { game, record } = take entry
  var journey = Journey { game }
  if record is some(best) { journey.records[journey.game.number] = best }
  journey
}

// Takes in her walk and her record in another world, as the logbook had them.
pub fn Journey.add(edit self, take entry: Entry) {
  proved require entry.game.seed == @game.seed and @is_new_to(entry.game.number)
  proved require entry.is_in_world_of(entry.game)
  proved require entry.game.spyglass is none and entry.game.guide is none

  Entry { game, record } = take entry
  number = game.number
  @waiting[number] = Frozen.of(game)
  if record is some(best) { @records[number] = best }
}

// The game in that world, if she has been there.
pub fn Journey.game_in(self, number: WorldNumber) -> Game? {
  if number == @game.number { @game } else { @waiting.get(number)?.value }
}

pub fn Journey.total_stars(self) -> Int { @records.values().sum(record => Int(record.stars())) }

// Returns how her walk has changed, if it has.
pub fn Journey.play(edit self, action: Action) -> ChangeKind? {
  claim action is :restart or goes_on_from(@game, old @game)

  diary = copy @game.diary
  match action {
    :steer(move) => @game.steer(move)
    :retrace => @game.retrace()
    :toggle_spyglass => @game.toggle_spyglass()
    :toggle_guide => @game.toggle_guide()
    :restart => @game.restart()
  }

  if @game.diary == diary { return none }
  @keep_record()
  if @game.steps > diary.steps.size { :with_step } else { :without_step }
}

fn Journey.keep_record(edit self) {
  claim is_as_good(@records.get(@game.number), Record.of(@game))

  if records.better(@records.get(@game.number), Record.of(@game)) is some(record) {
    @records[@game.number] = record
  }
}

pub fn Journey.go_to(edit self, number: WorldNumber) {
  claim @keeps_every_walk_of(old self) and @game.seed == old @game.seed

  @waiting[@game.number] = Frozen.of(@game.without_aids())
  @game = @waiting.swap_remove(number)?.into_owned() else Game.new(@game.seed, number)
}

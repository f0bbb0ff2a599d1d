// Saves the journey in a task beside the screen's, so that no key waits for the disk.
import io
import screen_io { ScreenIo }
import settings
import tasks
import ./entry { Change }
import ./game { Diary }
import ./logbook { Damage, Place }
import ./sitting { Sitting }
import ./voyage { WorldNumber }

// A kill may lose two seconds, which have to cover this and the save itself.
const save_interval = 250ms

// Ctrl-Z waits no longer than this for a disk that's stuck.
const time_to_suspend = 2s

// Most of a save is waiting for the disk, which can do several together.
const files_at_once = 16

// Wakes after each attempt to save.
pub const attempted = tasks.Notify.new()

// A write that didn't work, as on a full disk. Unlike damage, it's worth trying again.
data Failure { message: Text }

pub shared port Outbox = Unsaved {
  add,
  stop,
  is_stopped,
  can_suspend,
  begin_attempt,
  seen_in,
  mark_saved,
  put_back,
  put_place_back,
  end_attempt,
  why_not_saved,
}

pub type Unsaved {
  place: Place,
  // Her place is saved only after she has started, changed a walk or moved to another world, since
  // at any other time she may be playing another game.
  is_place_due: Bool = true,
  changes: Map<WorldNumber, Change> = Map(),
  // For each world, the walk that this game last read or saved, and any that a failed save may have
  // written since.
  seen: Map<WorldNumber, List<Diary>>,
  is_saving: Bool = false,
  // Once there's any, nothing more is written.
  damage: Damage?,
  // Why the last attempt failed. There will be another.
  failure: Failure? = none,
}
  // Once damage can be reported, no attempt to save is ever begun again.
  claim every method {
    if old @damage is not none and not old @is_saving { @damage == old @damage and not @is_saving }
  }

// The sitting is as it was read from the logbook.
pub fn Unsaved.new(sitting: Sitting, damage: Damage?) -> Unsaved {
  var seen = Map<WorldNumber, List<Diary>>()
  for number, walk in sitting.walks() { seen[number] = [walk] }
  Unsaved { place: place_of(sitting), seen, damage: damage else damage_in(sitting) }
}

fn place_of(sitting: Sitting) -> Place {
  Place { seed: sitting.game().seed, world: sitting.game().number }
}

fn damage_in(sitting: Sitting) -> Damage? {
  logbook.impossible(sitting.game().seed, try sitting.backlog.impossible)
}

fn Unsaved.add(edit self, place: Place, changes: [Change]) {
  claim @is_place_due == (old @is_place_due or place != old @place or not changes.is_empty())

  if place != @place or not changes.is_empty() { (@place, @is_place_due) = (place, true) }
  for change in changes {
    number = change.entry.game.number
    @changes[number] = if @changes.get(number) is some(earlier) {
      earlier.followed_by(change)
    } else {
      change
    }
  }
}

fn Unsaved.stop(edit self, damage: Damage) { @damage = @damage else damage }

fn Unsaved.is_stopped(self) -> Bool { @damage is not none }

fn Unsaved.is_due(self) -> Bool {
  not @is_stopped() and (@is_place_due or not @changes.is_empty())
}

// All is saved, or else it's known that it can't be, so Ctrl-Z has nothing to wait for.
fn Unsaved.can_suspend(self) -> Bool {
  (not @is_saving and not @is_due()) or @why_not_saved() is not none
}

// The changes are taken out, so that what she does while they're written is a change of its own.
fn Unsaved.begin_attempt(edit self) -> (Place?, List<Change>)? {
  // Two attempts could write one world's walks in the wrong order. They never overlap, because
  // `keep_saving` makes one at a time, and `finish` is only called once that has returned.
  require not @is_saving

  if not @is_due() { return none }

  @is_saving = true
  place = if replace(edit @is_place_due, false) { @place } else { none }
  (place, replace(edit @changes, Map()).values())
}

// A world with no file had the walk that hasn't been begun.
fn Unsaved.seen_in(self, number: WorldNumber) -> List<Diary> { @seen.get(number) else [Diary {}] }

fn Unsaved.mark_saved(edit self, change: Change) {
  @seen[change.entry.game.number] = [change.entry.game.diary]
}

// Keeps a change that failed for the next attempt.
fn Unsaved.put_back(edit self, change: Change) {
  game = change.entry.game
  @changes[game.number] = if @changes.get(game.number) is some(later) {
    change.followed_by(copy later)
  } else {
    change
  }

  // It may have been written all the same, and mustn't then be taken for another game's walk. After
  // a step that doesn't matter, since the next attempt replaces any walk.
  if change.kind is :without_step {
    @seen[game.number] = @seen_in(game.number)
    @seen[game.number].push_unique(game.diary)
  }
}

fn Unsaved.put_place_back(edit self) { @is_place_due = true }

fn Unsaved.end_attempt(edit self, failure: Failure?) {
  (@failure, @is_saving) = (failure, false)
  attempted.wake_all()
}

// Damage isn't reported until the writes that were under way have ended, so that none comes after.
fn Unsaved.why_not_saved(self) -> Text? {
  if not @is_saving and @damage is some(damage) { damage.message } else { @failure?.message }
}

// Hands over what has changed, to be saved soon.
pub fn post(edit sitting: Sitting) {
  Outbox.add(place_of(sitting), sitting.take_changes())
  if damage_in(sitting) is some(damage) { Outbox.stop(damage) }
}

// Runs until it's canceled.
pub fn keep_saving() {
  loop {
    save()
    if tasks.sleep(save_interval) is not :woke { break }
  }

  // After a signal, keys that were typed ahead may keep the screen's task from ever getting to
  // `finish`.
  as_cleanup(save)
}

// Saves whatever hasn't been saved yet. `keep_saving` has to have returned.
pub fn finish(edit sitting: Sitting) {
  post(edit sitting)
  as_cleanup(save)
}

fn save() {
  (place, changes) = Outbox.begin_attempt() else return
  failures = tasks.map(changes, max_tasks: files_at_once, save_change)
  var failure = failures.filter_map(each => each).first()
  if place is some(due) { failure = save_place(due) else failure }
  Outbox.end_attempt(failure)
}

fn save_place(place: Place) -> Failure? {
  failure = write(() => logbook.save_place(place))
  if failure is not none { Outbox.put_place_back() }
  failure
}

fn save_change(change: Change) -> Failure? {
  seen = Outbox.seen_in(change.entry.game.number)
  failure = write(() => if logbook.save_change(change, seen) is :hers { Outbox.mark_saved(change) })
  if failure is not none { Outbox.put_back(change) }
  failure
}

// Damage stops this write and every later one.
fn write(work: fn() fails Damage | io.Error | settings.Invalid) -> Failure? {
  if Outbox.is_stopped() { return none }

  work() catch e {
    match e {
      Damage(damage) => Outbox.stop(damage)
      else => return Failure { message: "{e}" }
    }
  }

  none
}

// After Ctrl-Z the game may be killed without ever running again, and if it stopped in the middle
// of a save, it would keep other games from that file. So this has it wait for the save.
pub data SavesFirst {}

pub SavesFirst is ScreenIo {
  forward size, palette, is_full_screen, hold, release, draw, write, read, wait_for_resize

  fn suspend(self) -> ScreenIo.suspend {
    _ = attempted.wait_until(time_to_suspend, () => Outbox.can_suspend())
    ScreenIo.suspend()
  }
}

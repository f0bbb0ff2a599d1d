// Saves the journey in a task beside the screen's, so that no key waits for the disk.
import screen_io { ScreenIo }
import tasks
import ./entry { Entry }
import ./journey { Journey }
import ./logbook { Place, Trouble }
import ./voyage { WorldNumber }

// A kill may lose two seconds, which have to cover this and the save itself.
const save_interval = 250ms

// Ctrl-Z waits no longer than this for a disk that's stuck.
const time_to_suspend = 2s

// Most of a save is waiting for the disk, which can do several together.
const files_at_once = 16

// Wakes after each attempt to save.
pub const attempted = tasks.Notify.new()

pub shared port Outbox = Unsaved { add, stop, is_due, contents, mark_saved, end_attempt, trouble }

pub type Unsaved {
  place: Place,
  saved_place: Place? = none,
  entries: Map<WorldNumber, Entry> = Map(),
  // Something in the logbook can't be read or is impossible, so nothing more is written.
  damage: Trouble?,
  // Why the last attempt failed. There will be another.
  failure: Trouble? = none,
}

pub fn Unsaved.new(journey: Journey, damage: Trouble?) -> Unsaved {
  Unsaved { place: place_of(journey), damage }
}

fn place_of(journey: Journey) -> Place {
  Place { seed: journey.game.seed, world: journey.game.number }
}

fn Unsaved.add(edit self, place: Place, entries: [Entry]) {
  @place = place
  for entry in entries { @entries[entry.game.number] = entry }
}

fn Unsaved.stop(edit self, damage: Trouble) { @damage = @damage else damage }

fn Unsaved.is_due(self) -> Bool {
  @damage is none and (not @entries.is_empty() or @saved_place != @place or @failure is not none)
}

fn Unsaved.contents(self) -> (Place, List<Entry>)? {
  if @damage is none { (@place, @entries.values()) } else { none }
}

// She may have walked on while this was being written.
fn Unsaved.mark_saved(edit self, entry: Entry) {
  number = entry.game.number
  if @entries.get(number)?.saved() == entry.saved() { _ = @entries.swap_remove(number) }
}

fn Unsaved.end_attempt(edit self, place: Place, failure: Trouble?) {
  (@saved_place, @failure) = (place, failure)
  attempted.wake_all()
}

fn Unsaved.trouble(self) -> Trouble? { @damage else @failure }

// Hands over what has changed, to be saved soon.
pub fn post(edit journey: Journey) {
  Outbox.add(place_of(journey), journey.take_changes())
  if journey.impossible is some(number) {
    Outbox.stop(logbook.impossible(journey.game.seed, number))
  }
}

// Runs until it's canceled.
pub fn keep_saving() {
  loop {
    if Outbox.is_due() { save() }
    if tasks.sleep(save_interval) is not :woke { return }
  }
}

// This saves her place even if she hasn't moved, as another game may have saved its own since.
pub fn finish(edit journey: Journey) {
  post(edit journey)
  as_cleanup(save)
}

fn save() {
  (place, entries) = Outbox.contents() else return
  failures = tasks.map(entries, max_tasks: files_at_once, save_entry)
  var failure = failures.filter_map(each => each).first()
  logbook.save_place(place) catch e { failure = Trouble { message: "{e}" } }
  Outbox.end_attempt(place, failure)
}

fn save_entry(entry: Entry) -> Trouble? {
  logbook.save_entry(entry) catch e { return Trouble { message: "{e}" } }
  Outbox.mark_saved(entry)
  none
}

// After Ctrl-Z the game may be killed without ever running again, and if it stopped in the middle
// of a save, it would keep other games from that file. So this has it wait for the save.
pub data SavesFirst {}

pub SavesFirst is ScreenIo {
  forward size, palette, is_full_screen, hold, release, draw, write, read, wait_for_resize

  fn suspend(self) -> ScreenIo.suspend {
    _ = attempted.wait_until(time_to_suspend, () => {
      not Outbox.is_due() or Outbox.trouble() is not none
    })

    ScreenIo.suspend()
  }
}

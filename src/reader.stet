// Plays back the logbook's unread entries between keys, on a timer of the screen's.
import tasks
import extra/term_ui as ui
import ./sitting { Sitting }

// The logbook's entries are played back one at a time, so that a step never waits for more than
// one.
pub const read_interval = 1ms

// While the page waits for them, they're played back for this long between frames, as a frame after
// each would make it twice as slow.
const read_time_for_page = 100ms

pub fn read_when_due(edit sitting: Sitting) {
  if not sitting.backlog.is_empty() and ui.every("read", read_interval) { read_on(edit sitting) }
}

fn read_on(edit sitting: Sitting) {
  began = Clock.monotonic()
  sitting.read_next()
  while sitting.page_state() is :loading and Clock.monotonic() - began < read_time_for_page {
    // This lets her walk be saved meanwhile, and is false once a signal is ending the game.
    if not tasks.yield_now() { return }
    sitting.read_next()
  }
}

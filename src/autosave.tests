import system { FakeDisk, FakeEnv }
import ./game { Game }

with Env = FakeEnv { vars: Map.of_pairs([("HOME", "home")]) },
  Fs, Disk, FileInfo, FileControl = FakeDisk.new()

test "Ctrl-Z doesn't stop the game until her last step is saved" (steps_back: Bool) {
  run_as_written()
  var journey = Journey(Game.new(1, 1))
  with Outbox = Unsaved(journey, none) {
    tasks.cancel_when(() => {
      _ = tasks.sleep(10ms)
      journey.obey(:steer(:right))
      if steps_back { journey.obey(:retrace) }
      post(edit journey)
      with ScreenIo = SavesFirst {} { _ = ScreenIo.suspend() }
      expect logbook.resume(:last, none) == (journey, none)
    }, keep_saving)
  }
}

import system { FakeDisk, FakeEnv }
import ./samples { sitting_in }

with Env = FakeEnv { vars: Map.of_pairs([("HOME", "home")]) },
  Fs, Disk, FileInfo, FileControl = FakeDisk.new()

test "Ctrl-Z doesn't stop the game until her last step is saved" (steps_back: Bool) {
  run_as_written()
  var sitting = sitting_in(1, 1)
  with Outbox = Unsaved(sitting, none) {
    tasks.cancel_when(() => {
      _ = tasks.sleep(10ms)
      sitting.obey(:play(:steer(:right)))
      if steps_back { sitting.obey(:play(:retrace)) }
      post(edit sitting)
      with ScreenIo = SavesFirst {} { _ = ScreenIo.suspend() }
      expect logbook.resume(:last, none) == (sitting, none)
    }, keep_saving)
  }
}

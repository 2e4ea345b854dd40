import sim
import system { FakeDisk, FakeLog }
import ./groves { drawn }

with Fs, Disk, FileInfo, FileControl = FakeDisk.new(), Log = FakeLog.new()

const path: Path = "grove.json"

fn reloaded() -> Plot? {
  var file = PlotFile.new(path)
  file.load()
}

test "a failing disk or a power cut leaves a whole map, and no older than the last that was saved" {
  versions = [drawn("o.\n.."), drawn("oy\n.."), drawn("Xy\n==")]
  var file = PlotFile.new(path), last_saved = 0
  file.save(versions[0])
  simulate(() => {
    for number in 1..versions.size {
      file.save(versions[number]) catch io.Error(_) { continue }
      last_saved = number
    }
  })

  Disk.restart(Sim.below(9))
  expect reloaded() is some(found) and versions[last_saved..].has(found)

  // A failed save that still reached the file isn't taken for someone else's change.
  file.save(versions[0])
  expect reloaded() == versions[0]
}

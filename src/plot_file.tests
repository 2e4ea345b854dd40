import sim
import system { FakeDisk, FakeLog }
import tasks
import ./groves { drawn }

with Fs, Disk, FileInfo, FileControl = FakeDisk.new(), Log = FakeLog.new()

const path: Path = "grove.json"

fn reloaded() -> Plot? {
  var file = PlotFile.new(path)
  file.load()
}

test "a failing disk or a power cut leaves a whole map, and no older than the last that was saved" {
  versions = [drawn("o.\n.."), drawn("oy\n.."), drawn("Xy\n==")]
  var file = PlotFile.new(path), last_saved = 0
  file.save(versions[0])
  simulate(() => {
    for number in 1..versions.size {
      file.save(versions[number]) catch io.Error(_) { continue }
      last_saved = number
    }
  })

  Disk.restart(Sim.below(9))
  expect reloaded() is some(found) and versions[last_saved..].has(found)

  // A failed save that still reached the file isn't taken for someone else's change.
  file.save(versions[0])
  expect reloaded() == versions[0]
}

test "a save doesn't overwrite a file that has appeared, or been put back to an earlier version" {
  (first, second) = (drawn("o.\n.."), drawn("oy\n.."))
  var file = PlotFile.new(path), other = PlotFile.new(path)
  expect file.load() is none and other.load() is none
  file.save(first)
  expect other.save(second) fails ChangedElsewhere {}

  file.save(second)
  _ = other.load()
  other.save(first)
  expect file.save(drawn("Xy\n==")) fails ChangedElsewhere {}
  expect reloaded() == first
}

test "of three copies that save at once, one does and the others are told" {
  versions = [drawn("o.\n.."), drawn("oy\n.."), drawn("Xy\n==")]
  var original = PlotFile.new(path)
  original.save(drawn("..\n.."))
  were_saved = simulate(only: [], () => tasks.map_index(3, number => {
    var file = copy original
    file.save(versions[number]) catch _ { return false }
    true
  }))

  expect were_saved.count(is_saved => is_saved) == 1
  expect reloaded() == were_saved.find(true).map(number => versions[number])
}

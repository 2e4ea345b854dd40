// Keeps a plot in a JSON file, and never overwrites what someone else has put there.
import io
import json
import sha256
import ./plot { Plot }

pub type PlotFile {
  path: Path,
  // Digests of what this run has read or written. There are several after a save has failed, since
  // it may still have reached the file.
  known: List<[u8; 32]> = [],
}

pub data ChangedElsewhere {}

ChangedElsewhere is Shown {
  fn text(self) -> LogLine { "something else has changed the file" }
}

pub fn PlotFile.new(path: Path) -> PlotFile { PlotFile { path } }

// Returns none if there's no file yet. One that breaks any of Plot's claims is refused.
pub fn PlotFile.load(edit self) -> Plot? {
  contents = io.read(@path) catch io.Error { reason: :missing, .. } { return none }
  @known = [sha256.sha256(contents)]
  json.decode_saved<Plot>(contents).upgrade()
}

// Whether the file can still be read, and holds what this run last read or wrote.
pub fn PlotFile.is_as_left(self) -> Bool {
  contents = io.read(@path) catch _ { return false }
  @known.has(sha256.sha256(contents))
}

pub fn PlotFile.save(edit self, map: Plot) {
  contents = concat([json.encode(map), "\n"])
  digest = sha256.sha256(contents)
  @known.push_unique(digest)
  io.update(@path, wait: 1s, found => {
    if found is some(present) and not @known.has(sha256.sha256(present)) {
      fail ChangedElsewhere {}
    }

    copy contents
  })

  @known = [digest]
}

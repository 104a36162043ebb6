// Takes turns at the file that has the log's name. It's only created at the start of a run, since
// an empty one after that would hide every contact so far.

import io
import system

pub data MissingLog {}

pub MissingLog is Shown {
  fn text(self) -> LogLine {
    "the log is missing: put it back, or make a new file with its name"
  }
}

pub type LogFile {
  pub readonly path: Path,
  // An empty file that a turn created by accident. It isn't the log unless someone changes it.
  stray: system.Stat? = none,
}
  claim every method { @path == old @path }

pub fn LogFile.create_if_missing(path: Path) -> LogFile {
  claim if succeeds { result.path == path }

  _ = io.open_appender(path)
  LogFile { path }
}

// Fails with :busy if another run's turn outlasts the wait.
pub fn LogFile.take_turn(edit self, take since: io.Bookmark?, wait: Duration) -> io.Appender {
  claim if succeeds {
    result.file.name == @path.display() and result.added.is_empty()
  }

  // open_appender creates a missing file, even after a wait. So it never waits, and each try has a
  // look of its own just before it.
  claim before io.open_appender(_, _, its_wait, _) {
    its_wait == 0s
      and last LogFile.open_existing returned _
      and after io.File.lock(_, _, _) returned _ { LogFile.open_existing returned _ }
  }

  var bookmark = since
  loop {
    seen = @open_existing()
    turn = io.open_appender(@path, bookmark.take(), 0s) catch io.Error { reason: :busy, .. } {
      seen.lock(wait)
      continue
    }

    // The log may still have gone in the instant between the look and the try.
    if turn.size == 0 and not turn.file.stat().is_same_file(seen.stat()) {
      @stray = turn.file.stat()
      fail MissingLog {}
    }

    return turn
  }
}

// Reads the file without creating it or opening it to write. It waits for another run's turn, whose
// line may yet be taken back, and then goes by the name, which may have a new file by then.
pub fn read_between_turns(path: Path) -> List<u8> {
  file = io.open(path)
  file.lock(shared: true)
  io.read(path)
}

pub fn LogFile.fail_if_missing(self) { _ = @open_existing() }

// Nothing is written through the result, but a file has to be open to write to be locked.
fn LogFile.open_existing(self) -> io.File {
  claim if succeeds {
    any io.open_to_write(_, _, _) returned file { file.name == @path.display() }
  }

  file = io.open_to_write(@path, create: false) catch e {
    if e.reason is :missing | :not_folder { fail MissingLog {} }
    fail e
  }

  if @stray == file.stat() { fail MissingLog {} }
  file
}

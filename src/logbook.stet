// The log file, and the dupe sheet that it adds up to. Another copy of the program or an editor may
// change the file, so each use takes a turn at it, and reads it again if it has changed.

import io
import ./contact { Contact }
import ./log_format
import ./sheet { Outcome, Sheet }

pub type Logbook {
  path: Path,
  pub readonly sheet: Sheet = Sheet(),
  ending: log_format.Ending = :line_break,
  // This is none after a turn that failed, so that the next one trusts only the file.
  bookmark: io.Bookmark? = none,
}

// Creates the file if it's missing.
pub fn Logbook.open(path: Path) -> Logbook {
  var logbook = Logbook { path }
  logbook.refresh()
  logbook
}

pub fn Logbook.refresh(edit self) {
  turn = @take_turn()
  @bookmark = (take turn).into_bookmark()
}

pub fn Logbook.add(edit self, contact: Contact) -> Outcome {
  // A contact isn't reported as logged until it's on the disk.
  claim if succeeds { io.Appender.add returned _ and io.Appender.sync returned _ }
  claim before io.Appender.sync(_) { io.Appender.add returned _ }

  var turn = @take_turn()
  turn.add(log_format.addition(@ending, contact, Clock.now()))
  turn.sync()
  @ending = :line_break
  @bookmark = turn.into_bookmark()
  @sheet.add(contact)
}

fn Logbook.take_turn(edit self) -> io.Appender {
  turn = io.open_appender(@path, @bookmark.take())
  if turn.change is not :same {
    log_format.Contents { sheet, ending } = log_format.read(turn.file.read_all())
    (@sheet, @ending) = (sheet, ending)
    if @ending is :unfinished_line {
      Log.line("the log's last line is unfinished, and doesn't count")
    }
  }

  turn
}

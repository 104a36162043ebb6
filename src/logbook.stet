// The log file, and the dupe sheet that it adds up to. Another copy of the program or an editor may
// change the file, so each use takes a turn at it, and reads it again if it has changed.

import io
import system
import ./log_file { LogFile }
import ./log_format
import ./record { Fact, Record }
import ./run_contacts { RunContacts }
import ./sheet { Applied, Sheet, repeats }

pub type Logbook {
  file: LogFile,
  pub readonly sheet: Sheet = Sheet(),
  ending: log_format.Ending = :line_break,
  run_contacts: RunContacts = RunContacts(),
  // This is none after a turn that failed, so that the next one trusts only the file.
  bookmark: io.Bookmark? = none,
  // The file's text as it was last read, and what has been added to it since.
  pub readonly text: ProofOnly<List<u8>> = proof_only([]),
  pub readonly records: ProofOnly<List<Record>> = proof_only([]),
}
  claim log_format.holds(@text, @records, @ending) and @sheet.sums_up(@records)
  claim @run_contacts.agrees_with(@records)
  claim every method { @file.path == old @file.path }

// Whether there was one turn at the file, which found this text. That's what was known before if
// the file hadn't changed, and otherwise what was read.
spec fn was_found(path: Path, known: [u8], text: [u8]) -> Bool {
  LogFile.take_turn.calls.size == 1
    and any LogFile.take_turn(_, _, _) returned turn {
      turn.file.name == path.display()
        and if turn.change is :same {
          text == known
        } else {
          any io.File.read_all(file, _) returned found {
            file.name == path.display() and text == log_format.text_of(found)
          }
        }
    }
}

// Creates the file if it's missing. If it's missing after that, each use fails with MissingLog.
pub fn Logbook.open(path: Path) -> Logbook {
  claim if succeeds {
    result.file.path == path and was_found(path, [], result.text)
  }

  claim if succeeds and (result.sheet.contest is not none or result.sheet.mode is not none) {
    io.Appender.sync returned _
  }

  var logbook = Logbook { file: LogFile.create_if_missing(path) }
  var turn = logbook.take_turn()

  // The operator is about to be told that these are set, and a run that was killed or an editor may
  // have left them unsynced.
  if logbook.sheet.contest is not none or logbook.sheet.mode is not none { turn.sync() }

  logbook.bookmark = turn.into_bookmark()
  logbook
}

// Fails with :busy if another run's turn outlasts the wait.
pub fn Logbook.refresh(edit self, wait: Duration = forever) {
  claim if succeeds { was_found(@file.path, old @text, @text) } else { @bookmark is none }

  turn = @take_turn(wait)
  @bookmark = (take turn).into_bookmark()
}

pub fn Logbook.add(edit self, fact: Fact) -> Applied {
  // Nothing is reported as logged or set until it's on the disk.
  claim if succeeds { io.Appender.add returned _ and io.Appender.sync returned _ }
  claim before io.Appender.sync(_) { io.Appender.add returned _ }
  claim io.Appender.add.calls.size <= 1

  // Only what a failed sync didn't save is ever cut off.
  claim before io.Appender.cut_to(log, size) {
    io.Appender.sync failed _ and size == log.synced_size
  }

  // The text is the file as it was found, and then what was written, which is just this fact.
  claim if succeeds {
    any io.Appender.add(_, added) returned _ {
      @text.ends_with(added)
        and was_found(@file.path, old @text, @text[..@text.size - added.size])
        and @records.last() is some(last)
        and last.fact == fact
        and any ending: log_format.Ending { log_format.is_addition(added, ending, last) }
    }
  }

  // A contact is the log's last, and is judged against all the others.
  claim if succeeds {
    match fact {
      :contact(contact) => result is :contact(same, outcome)
        and same == contact
        and @sheet.contacts.last() == contact
        and (outcome is :duplicate) == repeats(@sheet.contacts[..@sheet.contacts.size - 1], contact)
      :contest(contest) => result == :contest(contest) and @sheet.contest == contest
      :mode(mode) => result == :mode(mode) and @sheet.mode == mode
    }
  }

  claim if fails { @bookmark is none }

  var turn = @take_turn()
  record = Record(Clock.now(), fact)
  addition = log_format.addition(@ending, record)
  proof log_format.reads_back(@text, @records, @ending, addition, record)
  save(edit turn, addition) catch e {
    if e.reason is :changed { @file.fail_if_missing() }  // It may have gone during the turn.
    fail e
  }

  spec earlier = @records
  prove @run_contacts.agrees_with(earlier)
  (@text, @ending) = (proof_only(@text + turn.added), :line_break)
  @records = proof_only(@records + [record])
  prove log_format.holds(@text, @records, @ending)
  @bookmark = turn.into_bookmark()
  @run_contacts.add(record)
  prove @run_contacts.agrees_with(@records)
  @sheet.apply(fact)
}

// Whether this run has logged any contact.
pub fn Logbook.has_logged_contact(self) -> Bool { not @run_contacts.is_empty() }

// Tells the operator which of this run's contacts have gone, as of the last turn. A claim in
// main.stet holds each caller to a turn of its own.
pub fn Logbook.report_gone(edit self) {
  for line in @run_contacts.take_gone() {
    Log.line("rover: gone from the log: {system.unquoted_line(line)}")
  }
}

fn save(edit turn: io.Appender, addition: Str) {
  turn.add(addition)
  turn.sync() catch e {
    // The line would read back as if it were saved. The sync has tried to take it back, but the
    // disk may have failed that too.
    turn.cut_to(turn.synced_size)
    fail e
  }
}

fn Logbook.take_turn(edit self, wait: Duration = forever) -> io.Appender {
  turn = @file.take_turn(@bookmark.take(), wait)
  if turn.change is not :same {
    file = turn.file.read_all()
    found = log_format.text_of(file)
    log_format.Contents { records, sheet, ending, .. } = log_format.read(found)
    @run_contacts.look_for(records)
    (@text, @records) = (proof_only(found), proof_only(records))
    (@sheet, @ending) = (sheet, ending)
    if ending is :unfinished_line { Log.line(log_format.unfinished_notice) }
  }

  turn
}

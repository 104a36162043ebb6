import cli
import io
import terminal
import ./entry
import ./hand_in
import ./keyboard
import ./log_file { LogFile }
import ./logbook { Logbook }
import ./pipe
import ./session { Session }

// The log is only ever read, locked or added to, apart from taking back an addition that failed,
// and only an entry adds to it.
claim never uses files except [
  files.read,
  io.open_to_write,
  io.File.lock,
  io.open_appender,
  io.Appender.add,
  io.Appender.sync,
  io.Appender.cut_to,
  io.Appender.into_bookmark,
]

claim never uses io.Appender.add except [Logbook.add]
claim never uses io.Appender.cut_to except [Logbook.add]
claim never uses Logbook.add except [Session.run]

// Contacts are only reported as gone after an entry's own look at the log, or the run's last one,
// has succeeded. An earlier look may have caught an editor in the middle of a save.
claim before Logbook.report_gone(_) inside Session.run, Session.finish {
  Logbook.add returned _ or Logbook.refresh returned _
}

// No contact is logged on a band that no line of this run has named.
claim before Logbook.add(_, fact) {
  if fact is :contact(contact) { entry.was_typed(contact.band) }
}

// A missing log is only created once, at the start, and any other turn looks for it first.
claim before LogFile.create_if_missing(_) { not LogFile.create_if_missing called }
claim before io.open_to_write(_, create, _) { not create }
claim never uses io.open_appender except [LogFile.create_if_missing, LogFile.take_turn]

// Logs contest contacts, warns of duplicates and keeps the score. Once it's running, type :help.
data Options {
  log: cli.File,   // the log to add to, which is created if it's missing at the start
  cabrillo: Bool,  // only read the log, and print it as a Cabrillo file to hand in
}

Options is cli.Cli { log as "LOG" }

fn run_entries(edit session: Session) -> u8 {
  if not Terminal.is_terminal(:input) { return pipe.run(edit session) }

  keyboard.run(edit session) catch terminal.NoTerminal(_) { return pipe.run(edit session) }
  0
}

fn run(log: Path) -> u8 {
  var session = Session.start(log)
  exit_code = run_entries(edit session) catch e {
    session.finish()
    fail e
  }

  session.finish()
  exit_code
}

fn main() -> u8 {
  options = cli.read<Options>("rover") catch e { return cli.report(e) }
  log = options.log.path()
  (if options.cabrillo { hand_in.run(log) } else { run(log) }) catch e {
    io.report(2, "rover: {e}")
  }
}

// The reports of contacts that have gone from the log. The last test compares them with a model.
import io
import tasks
import server/scenarios { HostProcess, main_host, read_file, run_command, wait, write_file }
import ./machine { Editor, logged, reply, with_machine, with_running_logger }
import ./messages { gone_report }
import ./samples { Station, first_line, two_entries }

fn last_lines(count: Size) -> List<Text> {
  io.read_text("log").lines().last_items(count).map(line => copy line)
}

test "a contact that an editor wrote over is reported once, and logging goes on" with scenarios {
  with_running_logger("", logger => {
    _ = reply(logger, ":grid FN31\nK1ABC 144 FN42")
    opened = io.read_text("log")
    _ = reply(logger, "W2XYZ 144 FN20")
    report = gone_report + io.read_text("log")[opened.size..]
    each(Editor.all).save(opened)

    expect reply(logger, "N3DEF 144 FN10").starts_with("#2 N3DEF ")
    expect logger.stderr() == report
    _ = reply(logger, ":score\n:quit")
    expect (logger.exit_code(), logger.stderr()) == (0, report)
    expect logged() == ["K1ABC 144 FN31 FN42", "N3DEF 144 FN31 FN10"]
  })
}

test "nothing is reported as gone while the log is missing or damaged" with scenarios {
  (line, exit_code) = each((":quit", 0), (":score", 2))
  with_running_logger(first_line, logger => {
    _ = reply(logger, "W2XYZ 144 FN20")
    if each(false, true) { write_file("log", "oops\n") } else { io.remove("log") }
    log = read_file("log")
    _ = reply(logger, line)
    expect logger.exit_code() == exit_code and not logger.stderr().contains(gone_report)
    expect read_file("log") == log
  })
}

test "runs that log at once on a failing disk report nothing as gone" with scenarios {
  with_machine(() => simulate(except: [:crash, :power_loss], () => {
    runs = tasks.map_index(2, _ => run_command("log", input: two_entries))
    expect runs.all(ran => not ran.stderr.contains(gone_report))
  }))
}

test "a run that a full disk ends still reports what has gone, but not what it couldn't log"
    with scenarios {
  with_running_logger(first_line, logger => {
    _ = reply(logger, "W2XYZ 144 FN20")
    report = "{gone_report}{last_lines(1)[0]}\n"
    write_file("log", first_line)
    main_host().edit_disk(disk => { disk.free_bytes = 0 })
    expect reply(logger, "N3DEF 144 FN10") == "" and logger.exit_code() == 2
    expect logger.stderr().contains(report) and logger.stderr().count(gone_report) == 1
  })
}

type Position = Int where 0 <= it <= 3

type Change =
  | work(Station)
  | work_twice_in_a_second(Station)
  | other_run_logs(Station)
  | open_editor
  | save_what_was_opened
  | delete(Position)
  | correct(Position, Correction)
  | repeat(Position)
  | reverse_lines
  | paste_back
  | ask(Question)

type Changes = List<Change> where it.size <= 12

table Correction | from: Str | to: Str {
  time           | "2027-"   | "2026-"
  call           | "ABC"     | "ABD"
  band           | " 144 "   | " 432 "
  sent           | "FN31"    | "FN32"
  received       | "FN42"    | "FN43"
}

table Question | line: Str {
  score        | ":score"
  lookup       | "K1A"
  contest      | ":contest K2ROV JAN"
  mode         | ":mode CW"
}

// Returns the lines that are left when each of the others has canceled one that's the same.
fn without(lines: [Text], others: [Text]) -> List<Text> {
  var left = copy lines
  for other in others {
    if left.find(other) is some(at) { left.remove(at) }
  }

  left
}

// The log's contacts and this run's, as the logger writes them, and what it has had to report.
type Account {
  lines: List<Text>,
  from_run: List<Text> = [],
  gone: List<Text> = [],
  reports: Text = "",
}

fn Account.settle(edit self) {
  gone = without(@from_run, @lines)
  for line in without(gone, @gone) { @reports.add("{gone_report}{line}\n") }
  @gone = gone
}

fn Account.work(edit self, logger: HostProcess, calls: [Str]) {
  @settle()
  _ = reply(logger, calls.map(call => "{call} 144 FN42").join("\n"))
  @from_run += last_lines(calls.size)
  @lines += last_lines(calls.size)
}

// The editor spells each contact in another way, which leaves it the same contact.
fn Account.save(edit self, editor: Editor, take lines: List<Text>) {
  respelled = lines.map(line => line.replace("Z K1A", "+00:00  k1a").replace(" 144 ", " 2m "))
  editor.save(respelled.map(line => "{line}\r\n").join(""))
  @lines = lines
}

test "whatever is done to the log, just the contacts of this run that have gone are reported" (
  changes: Changes,
  editor: Editor,
  quits: Bool,
) with scenarios {
  with_running_logger(first_line, logger => {
    var account = Account { lines: last_lines(1) }, opened = last_lines(1)
    account.work(logger, ["K1ABC", "K1ABC/R"])
    for change in changes {
      var lines = copy account.lines
      match change {
        :work(station) => account.work(logger, [station.call])
        :work_twice_in_a_second(station) => account.work(logger, [station.call, station.call])
        :other_run_logs(station) => {
          expect run_command("log", input: ":grid FN31\n{station.call} 144 FN42").stderr == ""
          account.lines += last_lines(1)
        }
        :open_editor => opened = lines
        :save_what_was_opened => account.save(editor, opened)
        :delete(at) => if at < lines.size {
          lines.remove(at)
          account.save(editor, lines)
        }
        :correct(at, correction) => if at < lines.size {
          lines[at] = lines[at].replace(correction.from, correction.to)
          account.save(editor, lines)
        }
        :repeat(at) => if at < lines.size { account.save(editor, lines + lines[at..=at]) }
        :reverse_lines => account.save(editor, lines.reversed())
        :paste_back => account.save(editor, lines + account.gone)
        :ask(question) => {
          account.settle()
          _ = reply(logger, question.line)
        }
      }

      wait(1s)
      expect logger.stderr() == account.reports
    }

    log = read_file("log")
    account.settle()
    if quits { logger.type_text(":quit\n") } else { logger.close_input() }
    expect (logger.wait_for_exit(1s), logger.stderr()) == (0, account.reports)
    expect read_file("log") == log
  })
}

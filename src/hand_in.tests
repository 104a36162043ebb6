// How --cabrillo reads the log, what it reports and how it exits. cabrillo.tests has what goes in
// the file.
import io
import server/scenarios { CommandResult, read_file, run_command, start_command, wait }
import ./end_to_end/machine { with_machine }
import ./end_to_end/messages { marked_report, unfinished_report }
import ./end_to_end/samples { contest_line }

const contact_line = "2027-01-16T19:02:11Z K1ABC 144 FN31 FN42\n"
const one_contact_file = """
  START-OF-LOG: 3.0
  CONTEST: ARRL-VHF-JAN
  CALLSIGN: K2ROV/R
  CATEGORY-STATION: ROVER
  CLAIMED-SCORE: 2
  QSO: 144 PH 2027-01-16 1902 K2ROV/R FN31 K1ABC FN42
  END-OF-LOG:

  """

test "it reads no entries, and leaves the log as it is, however that begins or ends"
    with scenarios {
  (ending, report) =
    each(("", ""), ("\r\n", ""), ("\n2027-01-16T19:03:00Z :contest K2ROV JU", unfinished_report))
  log = "{each("", "\u{feff}")}{contest_line}{contact_line.trim()}{ending}"
  with_machine(log, () => {
    expect run_command("--cabrillo log", input: ":mode CW\nW2XYZ 50 FN20\n")
      == CommandResult { stdout: one_contact_file, stderr: report }
    expect read_file("log") == log
  })
}

test "with no contest, or a missing or damaged log, none of the file is printed" with scenarios {
  (name, log, exit_code, reason) = each(
    ("log", "2027-01-16T19:00:00Z :mode CW\n{contact_line}", 1, ":contest"),
    ("log", "", 1, ":contest"),
    ("none.log", "", 2, "no such file"),
    ("log", "{contest_line}{contact_line}oops\n", 2, "line 3 "),
    ("log", "{contact_line}2027-01-16T19:00:00Z :contest K2ROV FEB\n", 2, "line 2 "),
  )
  with_machine(log, () => {
    ran = run_command("--cabrillo {name}")
    expect (ran.exit_code, ran.stdout) == (exit_code, "") and ran.stderr.contains(reason)
    expect read_file("log") == log and read_file("none.log") is none
  })
}

test "output that can't be written is exit code 2" with scenarios {
  with_machine(contest_line + contact_line, () => {
    turn = io.open_appender("log")  // This holds the run back until its output is closed.
    run = start_command("--cabrillo log")
    run.close_output()
    _ = (take turn).into_bookmark()
    expect run.wait_for_exit(1s) == 2
  })
}

test "it waits for a logger's turn, and hands in what has the log's name after that"
    with scenarios {
  is_replaced = each(false, true)
  with_machine(contest_line + contact_line, () => {
    var turn = io.open_appender("log")
    turn.add("2027-01-16T19:03:00Z W2XYZ 50 FN31 FN20\n")
    run = start_command("--cabrillo log")
    wait(1s)
    expect run.exit_code() is none

    if is_replaced {
      io.save("log", contest_line + contact_line)
    } else {
      turn.cut_to(turn.synced_size)
    }

    _ = (take turn).into_bookmark()
    expect run.wait_for_exit(1s) == 0 and run.stdout() == one_contact_file
  })
}

test "each marked line is reported, and the rest are handed in" with scenarios {
  log = """
    2027-01-16T19:00:00Z :contest K2ROV/R JAN
    2027-01-16T19:01:00Z K1ABC 144 FN31 FN42
    2027-01-16T19:02:00Z W2XYZ 144 FN31 FN20 #unfinished

    2027-01-16T19:03:00Z N3DEF 432 FN31 FN10
    2027-01-16T19:0 #unfinished

    """
  file = """
    START-OF-LOG: 3.0
    CONTEST: ARRL-VHF-JAN
    CALLSIGN: K2ROV/R
    CATEGORY-STATION: ROVER
    CLAIMED-SCORE: 9
    QSO: 144 PH 2027-01-16 1901 K2ROV/R FN31 K1ABC FN42
    QSO: 432 PH 2027-01-16 1903 K2ROV/R FN31 N3DEF FN10
    END-OF-LOG:

    """
  with_machine(log, () => {
    expect run_command("--cabrillo log")
      == CommandResult { stdout: file, stderr: marked_report(3) + marked_report(6) }
    expect run_command("log", input: ":score").stderr == ""
  })
}

// How many bytes are missing from the end of a contact's line.
type Lost = Int where 0 <= it <= 40
type Scrap = blank | whole | marked(lost: Lost)

table LineEnd | text: Str {
  lf          | "\n"
  cr_lf       | "\r\n"
  spaces      | " \t\n"
}

test "each line of the log is blank, handed in or reported" (
  lines: List<(Scrap, LineEnd)>,
  last: Scrap,
  last_lost: Lost,
) with scenarios {
  whole = contact_line.trim()
  scraps = lines.map(line => line.0) + [last]
  var log = "{each("", "\u{feff}")}{contest_line}", handed_in = 0, reports = ""
  for index, scrap in scraps {
    is_last = index == lines.size
    match scrap {
      :blank => {}
      :whole => {
        kept = whole[..whole.size - if is_last { last_lost } else { 0 }]
        log.add(kept)
        if kept == whole { handed_in += 1 } else if kept != "" { reports.add(unfinished_report) }
      }
      :marked(lost) => {
        log.add("{whole[..whole.size - lost]} #unfinished")
        reports.add(marked_report(index + 2))
        if is_last { reports.add(unfinished_report) }
      }
    }

    if not is_last { log.add(lines[index].1.text) }
  }

  with_machine(log, () => {
    ran = run_command("--cabrillo log")
    expect (ran.exit_code, ran.stdout.count("QSO:"), ran.stderr) == (0, handed_in, reports)
  })
}

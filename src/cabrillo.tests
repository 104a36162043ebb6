// These tests run the real main on a simulated machine.
import io
import server/scenarios { CommandResult, read_file, run_command, start_command, wait, write_file }
import ./contact { Band }
import ./contest { Month }
import ./end_to_end/machine { with_machine }
import ./end_to_end/messages { marked_report, unfinished_report }

test "QSO lines are in order of time, with the mode above them and the last contest"
    with scenarios {
  log = """
    2027-01-16T19:02:59Z K1ABC 2m FN31 FN42
    2027-01-16T19:03:00Z :contest W1AW JUN
    2027-01-16T19:03:10Z :mode CW
    2027-01-16T19:04:00Z K1ABC 144 FN31 FN42
    2027-01-16T19:05:30Z K1ABC 1296 FN31 FN42
    2027-01-16T19:06:00Z W2XYZ 20M FN33 FN20
    2027-01-16T19:07:00Z :MODE fm
    2027-01-16T20:15:00-05:00 n3def/r 10G FN32 FN21
    2027-01-16T19:05:30Z A1AA 50 FN31 FN42
    2027-01-16T19:05:10Z W2XYZ 432 FN31 FN20
    2027-01-17T02:00:00Z :contest k2rov/r jan

    """
  file = """
    START-OF-LOG: 3.0
    CONTEST: ARRL-VHF-JAN
    CALLSIGN: K2ROV/R
    CATEGORY-STATION: ROVER
    CLAIMED-SCORE: 112
    QSO: 144 PH 2027-01-16 1902 K2ROV/R FN31 K1ABC FN42
    QSO: 144 CW 2027-01-16 1904 K2ROV/R FN31 K1ABC FN42
    QSO: 432 FM 2027-01-16 1905 K2ROV/R FN31 W2XYZ FN20
    QSO: 1.2G CW 2027-01-16 1905 K2ROV/R FN31 K1ABC FN42
    QSO: 50 FM 2027-01-16 1905 K2ROV/R FN31 A1AA FN42
    QSO: 10G FM 2027-01-17 0115 K2ROV/R FN32 N3DEF/R FN21
    END-OF-LOG:

    """
  with_machine(log, () => {
    expect run_command("--cabrillo log") == CommandResult { stdout: file }
  })
}

test "a fixed station hands in each of the contest's bands" with scenarios {
  log = """
    2027-06-12T18:00:00Z :contest W1AW JUN
    2027-06-12T18:01:00Z K1ABC 50 FN31 FN42
    2027-06-12T18:02:00Z K1ABC 144 FN31 FN42
    2027-06-12T18:03:00Z K1ABC 222 FN31 FN42
    2027-06-12T18:04:00Z K1ABC 432 FN31 FN42
    2027-06-12T18:05:00Z K1ABC 902 FN31 FN42
    2027-06-12T18:06:00Z K1ABC 1.2G FN31 FN42
    2027-06-12T18:07:00Z K1ABC 2.3G FN31 FN42
    2027-06-12T18:08:00Z K1ABC 3.4G FN31 FN42
    2027-06-12T18:09:00Z K1ABC 5.7G FN31 FN42
    2027-06-12T18:10:00Z K1ABC 10G FN31 FN42
    2027-06-12T18:11:00Z K1ABC 24G FN31 FN42
    2027-06-12T18:12:00Z K1ABC 47G FN31 FN42
    2027-06-12T18:13:00Z K1ABC 75G FN31 FN42
    2027-06-12T18:14:00Z K1ABC 122G FN31 FN42
    2027-06-12T18:15:00Z K1ABC 134G FN31 FN42
    2027-06-12T18:16:00Z K1ABC 241G FN31 FN42
    2027-06-12T18:17:00Z K1ABC LIGHT FN31 FN42
    2027-06-12T18:30:00Z K1ABC 50 FN32 FN42

    """
  file = """
    START-OF-LOG: 3.0
    CONTEST: ARRL-VHF-JUN
    CALLSIGN: W1AW
    CATEGORY-STATION: FIXED
    CLAIMED-SCORE: 969
    QSO: 50 PH 2027-06-12 1801 W1AW FN31 K1ABC FN42
    QSO: 144 PH 2027-06-12 1802 W1AW FN31 K1ABC FN42
    QSO: 222 PH 2027-06-12 1803 W1AW FN31 K1ABC FN42
    QSO: 432 PH 2027-06-12 1804 W1AW FN31 K1ABC FN42
    QSO: 902 PH 2027-06-12 1805 W1AW FN31 K1ABC FN42
    QSO: 1.2G PH 2027-06-12 1806 W1AW FN31 K1ABC FN42
    QSO: 2.3G PH 2027-06-12 1807 W1AW FN31 K1ABC FN42
    QSO: 3.4G PH 2027-06-12 1808 W1AW FN31 K1ABC FN42
    QSO: 5.7G PH 2027-06-12 1809 W1AW FN31 K1ABC FN42
    QSO: 10G PH 2027-06-12 1810 W1AW FN31 K1ABC FN42
    QSO: 24G PH 2027-06-12 1811 W1AW FN31 K1ABC FN42
    QSO: 47G PH 2027-06-12 1812 W1AW FN31 K1ABC FN42
    QSO: 75G PH 2027-06-12 1813 W1AW FN31 K1ABC FN42
    QSO: 122G PH 2027-06-12 1814 W1AW FN31 K1ABC FN42
    QSO: 134G PH 2027-06-12 1815 W1AW FN31 K1ABC FN42
    QSO: 241G PH 2027-06-12 1816 W1AW FN31 K1ABC FN42
    QSO: LIGHT PH 2027-06-12 1817 W1AW FN31 K1ABC FN42
    QSO: 50 PH 2027-06-12 1830 W1AW FN32 K1ABC FN42
    END-OF-LOG:

    """
  with_machine(log, () => {
    expect run_command("--cabrillo log") == CommandResult { stdout: file }
  })
}

const contest_line = "2027-01-16T19:00:00Z :contest K2ROV/R JAN\n"
const contact_line = "2027-01-16T19:02:11Z K1ABC 144 FN31 FN42\n"
const one_contact_file = """
  START-OF-LOG: 3.0
  CONTEST: ARRL-VHF-JAN
  CALLSIGN: K2ROV/R
  CATEGORY-STATION: ROVER
  CLAIMED-SCORE: 2
  QSO: 144 PH 2027-01-16 1902 K2ROV/R FN31 K1ABC FN42
  END-OF-LOG:

  """

test "times are ordered by their fractions too, and are never rounded up" with scenarios {
  log = """
    2027-01-16T23:59:59.999999999Z K3C 144 FN31 FN42
    2027-01-17T00:59:59.999999998+01:00 K2B 144 FN31 FN42
    1969-12-31T23:59:59.9Z K1A 144 FN31 FN42
    {contest_line}
    """
  with_machine(log, () => {
    expect run_command("--cabrillo log").stdout.lines()[5..8] == [
      "QSO: 144 PH 1969-12-31 2359 K2ROV/R FN31 K1A FN42",
      "QSO: 144 PH 2027-01-16 2359 K2ROV/R FN31 K2B FN42",
      "QSO: 144 PH 2027-01-16 2359 K2ROV/R FN31 K3C FN42",
    ]
  })
}

test "it reads no entries, and leaves the log as it is, however that begins or ends"
    with scenarios {
  (ending, report) =
    each(("", ""), ("\r\n", ""), ("\n2027-01-16T19:03:00Z :contest K2ROV JU", unfinished_report))
  log = "{each("", "\u{feff}")}{contest_line}{contact_line.trim()}{ending}"
  with_machine(log, () => {
    expect run_command("--cabrillo log", input: ":mode CW\nW2XYZ 50 FN20\n")
      == CommandResult { stdout: one_contact_file, stderr: report }
    expect read_file("log") == log
  })
}

test "with no contest, or a missing or damaged log, none of the file is printed" with scenarios {
  (name, log, exit_code, reason) = each(
    ("log", "2027-01-16T19:00:00Z :mode CW\n{contact_line}", 1, ":contest"),
    ("log", "", 1, ":contest"),
    ("none.log", "", 2, "no such file"),
    ("log", "{contest_line}{contact_line}oops\n", 2, "line 3 "),
    ("log", "{contact_line}2027-01-16T19:00:00Z :contest K2ROV FEB\n", 2, "line 2 "),
  )
  with_machine(log, () => {
    ran = run_command("--cabrillo {name}")
    expect (ran.exit_code, ran.stdout) == (exit_code, "") and ran.stderr.contains(reason)
    expect read_file("log") == log and read_file("none.log") is none
  })
}

test "output that can't be written is exit code 2" with scenarios {
  with_machine(contest_line + contact_line, () => {
    turn = io.open_appender("log")  // This holds the run back until its output is closed.
    run = start_command("--cabrillo log")
    run.close_output()
    _ = (take turn).into_bookmark()
    expect run.wait_for_exit(1s) == 2
  })
}

test "it waits for a logger's turn, and hands in what has the log's name after that"
    with scenarios {
  is_replaced = each(false, true)
  with_machine(contest_line + contact_line, () => {
    var turn = io.open_appender("log")
    turn.add("2027-01-16T19:03:00Z W2XYZ 50 FN31 FN20\n")
    run = start_command("--cabrillo log")
    wait(1s)
    expect run.exit_code() is none

    if is_replaced {
      io.save("log", contest_line + contact_line)
    } else {
      turn.cut_to(turn.synced_size)
    }

    _ = (take turn).into_bookmark()
    expect run.wait_for_exit(1s) == 0 and run.stdout() == one_contact_file
  })
}

// Calls, grids and times have few values, so that contacts often collide or tie.
type Choice = Int where 0 <= it <= 2
type Second = Int where 58 <= it <= 61
type Line = contact(Second, Choice, Band, Choice, Choice) | mode(Mode) | contest(Bool, Month)

const outside_bands = "160M 80M 60M 40M 30M 20M 17M 15M 12M 10M 4M"

// Scores the file from its text alone, as a sponsor would.
fn sponsor_score(file: Str) -> Int {
  is_january = file.contains("CONTEST: ARRL-VHF-JAN\n")
  is_rover = file.contains("CATEGORY-STATION: ROVER\n")
  var worked = Set<Text>(), multipliers = Set<Text>(), points = 0
  for line in file.lines() {
    ["QSO:", band, _, _, _, _, sent, call, received] = line.words().list() else continue
    if worked.has("{band} {sent} {call} {received}") { continue }

    worked.add("{band} {sent} {call} {received}")
    multipliers.add("{band} {received}")
    if is_rover { multipliers.add(sent) }
    points += match band {
      "50" | "144" => 1
      "222" | "432" => 2
      "902" | "1.2G" => if is_january { 4 } else { 3 }
      else => if is_january { 8 } else { 4 }
    }
  }

  points * multipliers.size
}

test "the file has each contact once, and claims the score of a sponsor and of :score" (
  lines: List<Line>,
) with scenarios {
  var log = copy contest_line, own_call = "K2ROV/R", mode = "PH"
  var qsos = List<(Second, Text, Text)>()
  for line in lines {
    match line {
      :contact(second, call, band, sent, received) => {
        log.add("2027-01-16T19:0{second / 60}:{(second % 60).zero_pad(2)}Z ")
        log.add("K{call}A {band.label} FN3{sent} FN3{received}\n")
        if outside_bands.words().has(band.label) { continue }

        qsos.push(
          (
            second,
            "{band.label} {mode} 2027-01-16 190{second / 60}",
            "FN3{sent} K{call}A FN3{received}",
          )
        )
      }
      :mode(chosen) => {
        mode = chosen.label
        log.add("2027-01-16T19:00:59Z :mode {mode}\n")
      }
      :contest(is_rover, month) => {
        own_call = if is_rover { "K2ROV/R" } else { "W1AW" }
        log.add("2027-01-16T18:00:00Z :contest {own_call} {month.label}\n")
      }
    }
  }

  var expected = ""
  for second in 58..=61 {
    for qso in qsos {
      if qso.0 == second { expected.add("QSO: {qso.1} {own_call} {qso.2}\n") }
    }
  }

  with_machine(log, () => {
    file = run_command("--cabrillo log").stdout
    score = sponsor_score(file)
    expect file.ends_with("\nCLAIMED-SCORE: {score}\n{expected}END-OF-LOG:\n")
    expect run_command("log", input: ":score").stdout.count("Score {score.with_commas()} (") == 2
  })
}

test "each marked line is reported, and the rest are handed in" with scenarios {
  log = """
    2027-01-16T19:00:00Z :contest K2ROV/R JAN
    2027-01-16T19:01:00Z K1ABC 144 FN31 FN42
    2027-01-16T19:02:00Z W2XYZ 144 FN31 FN20 #unfinished

    2027-01-16T19:03:00Z N3DEF 432 FN31 FN10
    2027-01-16T19:0 #unfinished

    """
  file = """
    START-OF-LOG: 3.0
    CONTEST: ARRL-VHF-JAN
    CALLSIGN: K2ROV/R
    CATEGORY-STATION: ROVER
    CLAIMED-SCORE: 9
    QSO: 144 PH 2027-01-16 1901 K2ROV/R FN31 K1ABC FN42
    QSO: 432 PH 2027-01-16 1903 K2ROV/R FN31 N3DEF FN10
    END-OF-LOG:

    """
  with_machine(log, () => {
    expect run_command("--cabrillo log")
      == CommandResult { stdout: file, stderr: marked_report(3) + marked_report(6) }
    expect run_command("log", input: ":score").stderr == ""
  })
}

// How many bytes are missing from the end of a contact's line.
type Lost = Int where 0 <= it <= 40
type Scrap = blank | whole | marked(lost: Lost)

table LineEnd | text: Str {
  lf          | "\n"
  cr_lf       | "\r\n"
  spaces      | " \t\n"
}

test "each line of the log is blank, handed in or reported" (
  lines: List<(Scrap, LineEnd)>,
  last: Scrap,
  last_lost: Lost,
) with scenarios {
  whole = contact_line.trim()
  scraps = lines.map(line => line.0) + [last]
  var log = "{each("", "\u{feff}")}{contest_line}", handed_in = 0, reports = ""
  for index, scrap in scraps {
    is_last = index == lines.size
    match scrap {
      :blank => {}
      :whole => {
        kept = whole[..whole.size - if is_last { last_lost } else { 0 }]
        log.add(kept)
        if kept == whole { handed_in += 1 } else if kept != "" { reports.add(unfinished_report) }
      }
      :marked(lost) => {
        log.add("{whole[..whole.size - lost]} #unfinished")
        reports.add(marked_report(index + 2))
        if is_last { reports.add(unfinished_report) }
      }
    }

    if not is_last { log.add(lines[index].1.text) }
  }

  with_machine(log, () => {
    ran = run_command("--cabrillo log")
    expect (ran.exit_code, ran.stdout.count("QSO:"), ran.stderr) == (0, handed_in, reports)
  })
}

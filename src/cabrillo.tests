// These tests run the real main on a simulated machine.
import server/scenarios { CommandResult, run_command }
import ./contact { Band }
import ./contest { Month }
import ./end_to_end/machine { with_machine }
import ./end_to_end/messages { unfinished_report }
import ./end_to_end/samples { contest_line }

test "QSO lines are in order of time, with the mode above them and the last contest"
    with scenarios {
  log = """
    2027-01-16T19:02:59Z K1ABC 2m FN31 FN42
    2027-01-16T19:03:00Z :contest W1AW JUN
    2027-01-16T19:03:10Z :mode CW
    2027-01-16T19:04:00Z K1ABC 144 FN31 FN42
    2027-01-16T19:05:30Z K1ABC 1296 FN31 FN42
    2027-01-16T19:06:00Z W2XYZ 20M FN33 FN20
    2027-01-16T19:07:00Z :MODE fm
    2027-01-16T20:15:00-05:00 n3def/r 10G FN32 FN21
    2027-01-16T19:05:30Z A1AA 50 FN31 FN42
    2027-01-16T19:05:10Z W2XYZ 432 FN31 FN20
    2027-01-17T02:00:00Z :contest k2rov/r jan

    """
  file = """
    START-OF-LOG: 3.0
    CONTEST: ARRL-VHF-JAN
    CALLSIGN: K2ROV/R
    CATEGORY-STATION: ROVER
    CLAIMED-SCORE: 112
    QSO: 144 PH 2027-01-16 1902 K2ROV/R FN31 K1ABC FN42
    QSO: 144 CW 2027-01-16 1904 K2ROV/R FN31 K1ABC FN42
    QSO: 432 FM 2027-01-16 1905 K2ROV/R FN31 W2XYZ FN20
    QSO: 1.2G CW 2027-01-16 1905 K2ROV/R FN31 K1ABC FN42
    QSO: 50 FM 2027-01-16 1905 K2ROV/R FN31 A1AA FN42
    QSO: 10G FM 2027-01-17 0115 K2ROV/R FN32 N3DEF/R FN21
    END-OF-LOG:

    """
  with_machine(log, () => {
    expect run_command("--cabrillo log") == CommandResult { stdout: file }
  })
}

test "a fixed station hands in each of the contest's bands" with scenarios {
  log = """
    2027-06-12T18:00:00Z :contest W1AW JUN
    2027-06-12T18:01:00Z K1ABC 50 FN31 FN42
    2027-06-12T18:02:00Z K1ABC 144 FN31 FN42
    2027-06-12T18:03:00Z K1ABC 222 FN31 FN42
    2027-06-12T18:04:00Z K1ABC 432 FN31 FN42
    2027-06-12T18:05:00Z K1ABC 902 FN31 FN42
    2027-06-12T18:06:00Z K1ABC 1.2G FN31 FN42
    2027-06-12T18:07:00Z K1ABC 2.3G FN31 FN42
    2027-06-12T18:08:00Z K1ABC 3.4G FN31 FN42
    2027-06-12T18:09:00Z K1ABC 5.7G FN31 FN42
    2027-06-12T18:10:00Z K1ABC 10G FN31 FN42
    2027-06-12T18:11:00Z K1ABC 24G FN31 FN42
    2027-06-12T18:12:00Z K1ABC 47G FN31 FN42
    2027-06-12T18:13:00Z K1ABC 75G FN31 FN42
    2027-06-12T18:14:00Z K1ABC 122G FN31 FN42
    2027-06-12T18:15:00Z K1ABC 134G FN31 FN42
    2027-06-12T18:16:00Z K1ABC 241G FN31 FN42
    2027-06-12T18:17:00Z K1ABC LIGHT FN31 FN42
    2027-06-12T18:30:00Z K1ABC 50 FN32 FN42

    """
  file = """
    START-OF-LOG: 3.0
    CONTEST: ARRL-VHF-JUN
    CALLSIGN: W1AW
    CATEGORY-STATION: FIXED
    CLAIMED-SCORE: 969
    QSO: 50 PH 2027-06-12 1801 W1AW FN31 K1ABC FN42
    QSO: 144 PH 2027-06-12 1802 W1AW FN31 K1ABC FN42
    QSO: 222 PH 2027-06-12 1803 W1AW FN31 K1ABC FN42
    QSO: 432 PH 2027-06-12 1804 W1AW FN31 K1ABC FN42
    QSO: 902 PH 2027-06-12 1805 W1AW FN31 K1ABC FN42
    QSO: 1.2G PH 2027-06-12 1806 W1AW FN31 K1ABC FN42
    QSO: 2.3G PH 2027-06-12 1807 W1AW FN31 K1ABC FN42
    QSO: 3.4G PH 2027-06-12 1808 W1AW FN31 K1ABC FN42
    QSO: 5.7G PH 2027-06-12 1809 W1AW FN31 K1ABC FN42
    QSO: 10G PH 2027-06-12 1810 W1AW FN31 K1ABC FN42
    QSO: 24G PH 2027-06-12 1811 W1AW FN31 K1ABC FN42
    QSO: 47G PH 2027-06-12 1812 W1AW FN31 K1ABC FN42
    QSO: 75G PH 2027-06-12 1813 W1AW FN31 K1ABC FN42
    QSO: 122G PH 2027-06-12 1814 W1AW FN31 K1ABC FN42
    QSO: 134G PH 2027-06-12 1815 W1AW FN31 K1ABC FN42
    QSO: 241G PH 2027-06-12 1816 W1AW FN31 K1ABC FN42
    QSO: LIGHT PH 2027-06-12 1817 W1AW FN31 K1ABC FN42
    QSO: 50 PH 2027-06-12 1830 W1AW FN32 K1ABC FN42
    END-OF-LOG:

    """
  with_machine(log, () => {
    expect run_command("--cabrillo log") == CommandResult { stdout: file }
  })
}

test "a score has commas on the screen, and none in the file" with scenarios {
  var log = "2027-01-16T19:00:00Z :contest W1AW JAN\n", qsos = ""
  for number in 1..=12 {
    (minute, grid) = (number.zero_pad(2), "FN{number + 9}")
    log.add("2027-01-16T19:{minute}:00Z K1ABC/R 10G FN31 {grid}\n")
    qsos.add("QSO: 10G PH 2027-01-16 19{minute} W1AW FN31 K1ABC/R {grid}\n")
  }

  summary = "12 contacts in the log. Score 1,152 (96 points x 12 mults)\n"
  file = """
    START-OF-LOG: 3.0
    CONTEST: ARRL-VHF-JAN
    CALLSIGN: W1AW
    CATEGORY-STATION: FIXED
    CLAIMED-SCORE: 1152
    {qsos}END-OF-LOG:

    """
  with_machine(log, () => {
    expect run_command("log", input: ":score\n") == CommandResult {
      stdout: "W1AW is in ARRL-VHF-JAN as a fixed station.\n{summary}You are in FN31.\n{summary}",
    }

    expect run_command("--cabrillo log") == CommandResult { stdout: file }
  })
}

test "a log with no whole contact on the contest's bands hands in none, for no score"
    with scenarios {
  log = """
    2027-09-11T18:00:00Z :contest K2ROV/R SEP
    2027-09-11T18:01:00Z K1ABC 20M FN31 FN42
    2027-09-11T18:02:00Z W2XYZ 144 FN31 FN2
    """
  file = """
    START-OF-LOG: 3.0
    CONTEST: ARRL-VHF-SEP
    CALLSIGN: K2ROV/R
    CATEGORY-STATION: ROVER
    CLAIMED-SCORE: 0
    END-OF-LOG:

    """
  with_machine(log, () => {
    expect run_command("--cabrillo log")
      == CommandResult { stdout: file, stderr: unfinished_report }
  })
}

test "times are ordered by their fractions too, and are never rounded up" with scenarios {
  log = """
    2027-01-16T23:59:59.999999999Z K3C 144 FN31 FN42
    2027-01-17T00:59:59.999999998+01:00 K2B 144 FN31 FN42
    1969-12-31T23:59:59.9Z K1A 144 FN31 FN42
    {contest_line}
    """
  with_machine(log, () => {
    expect run_command("--cabrillo log").stdout.lines()[5..8] == [
      "QSO: 144 PH 1969-12-31 2359 K2ROV/R FN31 K1A FN42",
      "QSO: 144 PH 2027-01-16 2359 K2ROV/R FN31 K2B FN42",
      "QSO: 144 PH 2027-01-16 2359 K2ROV/R FN31 K3C FN42",
    ]
  })
}

// Calls, grids and times have few values, so that contacts often collide or tie.
type Choice = Int where 0 <= it <= 2
type Second = Int where 58 <= it <= 61
type Line = contact(Second, Choice, Band, Choice, Choice) | mode(Mode) | contest(Bool, Month)

const outside_bands = "160M 80M 60M 40M 30M 20M 17M 15M 12M 10M 4M"

// Scores the file from its text alone, as a sponsor would.
fn sponsor_score(file: Str) -> Int {
  is_january = file.contains("CONTEST: ARRL-VHF-JAN\n")
  is_rover = file.contains("CATEGORY-STATION: ROVER\n")
  var worked = Set<Text>(), multipliers = Set<Text>(), points = 0
  for line in file.lines() {
    ["QSO:", band, _, _, _, _, sent, call, received] = line.words().list() else continue
    if worked.has("{band} {sent} {call} {received}") { continue }

    worked.add("{band} {sent} {call} {received}")
    multipliers.add("{band} {received}")
    if is_rover { multipliers.add(sent) }
    points += match band {
      "50" | "144" => 1
      "222" | "432" => 2
      "902" | "1.2G" => if is_january { 4 } else { 3 }
      else => if is_january { 8 } else { 4 }
    }
  }

  points * multipliers.size
}

test "the file has each contact once, and claims the score of a sponsor and of :score" (
  lines: List<Line>,
) with scenarios {
  var log = copy contest_line, own_call = "K2ROV/R", mode = "PH"
  var qsos = List<(Second, Text, Text)>()
  for line in lines {
    match line {
      :contact(second, call, band, sent, received) => {
        log.add("2027-01-16T19:0{second / 60}:{(second % 60).zero_pad(2)}Z ")
        log.add("K{call}A {band.label} FN3{sent} FN3{received}\n")
        if outside_bands.words().has(band.label) { continue }

        qsos.push(
          (
            second,
            "{band.label} {mode} 2027-01-16 190{second / 60}",
            "FN3{sent} K{call}A FN3{received}",
          )
        )
      }
      :mode(chosen) => {
        mode = chosen.label
        log.add("2027-01-16T19:00:59Z :mode {mode}\n")
      }
      :contest(is_rover, month) => {
        own_call = if is_rover { "K2ROV/R" } else { "W1AW" }
        log.add("2027-01-16T18:00:00Z :contest {own_call} {month.label}\n")
      }
    }
  }

  var expected = ""
  for second in 58..=61 {
    for qso in qsos {
      if qso.0 == second { expected.add("QSO: {qso.1} {own_call} {qso.2}\n") }
    }
  }

  with_machine(log, () => {
    file = run_command("--cabrillo log").stdout
    score = sponsor_score(file)
    expect file.ends_with("\nCLAIMED-SCORE: {score}\n{expected}END-OF-LOG:\n")
    expect run_command("log", input: ":score").stdout.count("Score {score.with_commas()} (") == 2
  })
}

// Changes that an editor or another run makes to the log.
import io
import tasks
import server/scenarios { CommandResult, read_file, run_command, write_file }
import ./machine { Editor, logged, reply, with_machine, with_running_logger }
import ./messages { damage_report }
import ./samples { contest_line, first_line, second_line }

test "the next entry sees a line that was deleted by hand" with scenarios {
  (line, expected) = each(
    (":score", "1 contact in the log. Score 1 (1 point x 1 mult)\n"),
    ("K1AB", "  K1ABC      worked on 144 FN42\n"),
    ("K1ABD 144 FN42", "#2 K1ABD 144 FN42 from FN31: ok. Score 2 (2 points x 1 mult)\n"),
  )
  with_running_logger(first_line + second_line, logger => {
    each(Editor.all).save(first_line)
    expect reply(logger, line) == expected
  })
}

test "the next entry sees a corrected call, though the log has kept its size" with scenarios {
  (line, expected) = each(
    (":score", "2 contacts in the log. Score 1 (1 point x 1 mult)\n"),
    ("K1AB", "  K1ABD      worked on 144 FN42\n"),
    ("K1ABC 144 FN42", "#3 K1ABC 144 FN42 from FN31: ok. Score 2 (2 points x 1 mult)\n"),
  )
  with_running_logger(first_line, logger => {
    expect reply(logger, "K1ABD 144 FN42").contains(": ok. Score 2 (")
    each(Editor.all).save(io.read_text("log").replace("K1ABC", "K1ABD"))
    expect reply(logger, line) == expected
  })
}

test "the next entry sees a contest that was corrected by hand" with scenarios {
  with_running_logger(contest_line + first_line, logger => {
    each(Editor.all).save(contest_line.replace("/R JAN", "/M JUN") + first_line)
    expect reply(logger, "K1ABC 902 FN42")
      == "#2 K1ABC 902 FN42 from FN31: new mult. Score 8 (4 points x 2 mults)\n"
  })
}

test "contacts that were typed in by hand make duplicates, however they're spelled" with scenarios {
  log = """
    \u{feff}2027-01-16T19:00:00Z  k1abc 2m fn31 fn42\r
    \r
    2027-01-16T14:01:00-05:00 w2xyz 70cm fn32 fn20
    """
  output = """
    2 contacts in the log. Score 4 (2 points x 2 mults)
    You are in FN32.
    #3 W2XYZ 432 FN20 from FN32: DUPE. Score 4 (2 points x 2 mults)
    You are in FN31.
    #4 K1ABC 144 FN42 from FN31: DUPE. Score 4 (2 points x 2 mults)

    """
  with_machine(log, () => {
    expect run_command("log", input: "W2XYZ 432 FN20\n:grid FN31\nK1ABC 144 FN42\n")
      == CommandResult { stdout: output }
  })
}

test "no score or match is shown from a log that an edit has damaged" with scenarios {
  with_running_logger(first_line, logger => {
    each(Editor.all).save(first_line + "oops\n")
    expect reply(logger, each(":score", "K1AB", "W2XYZ 50 FN20")) == ""
    expect logger.exit_code() == 2
    expect logger.stderr() == damage_report(2)
    expect read_file("log") == first_line + "oops\n"
  })
}

test "a line in the log always needs its band" with scenarios {
  with_machine(() => {
    write_file("log", first_line + "2027-01-16T19:01:00Z W2XYZ FN31 FN20\n")
    expect run_command("log", input: ":score\n")
      == CommandResult { exit_code: 2, stderr: damage_report(2) }
  })
}

test "the next entry sees a contact that another run has logged" with scenarios {
  (line, expected) = each(
    (":score", "2 contacts in the log. Score 4 (2 points x 2 mults)\n"),
    ("XYZ", "  W2XYZ      worked on 50 FN20\n"),
    ("W2XYZ 50 FN20", "#3 W2XYZ 50 FN20 from FN31: DUPE. Score 4 (2 points x 2 mults)\n"),
  )
  with_running_logger(first_line, logger => {
    expect run_command("log", input: "W2XYZ 50 FN20").exit_code == 0
    expect reply(logger, line) == expected
  })
}

test "two runs that log the same contact at once get one point for it" with scenarios {
  with_machine(() => {
    var output = ""
    simulate(except: [:error, :crash, :power_loss], () => {
      runs = tasks.map_index(2, _ => run_command("log", input: ":grid FN31\nK1ABC 144 FN42"))
      output = runs.map(ran => copy ran.stdout).join("")
    })

    expect output.count("#1 K1ABC 144 FN42 from FN31: new mult. Score 1 (") == 1
    expect output.count("#2 K1ABC 144 FN42 from FN31: DUPE. Score 1 (") == 1
    expect logged().size == 2
  })
}

test "runs that set a contest, set a mode and log a contact at once lose none of them"
    with scenarios {
  inputs = [":contest K2ROV/R JAN", ":mode CW", ":grid FN31\nK1ABC 902 FN42"]
  with_machine(() => {
    simulate(except: [:error, :crash, :power_loss], () => {
      runs = tasks.map_index(3, index => run_command("log", input: inputs[index]))
      expect runs.all(ran => ran.exit_code == 0)
    })

    expect logged().sorted() == [":contest K2ROV/R JAN", ":mode CW", "K1ABC 902 FN31 FN42"]
    expect run_command("log").stdout.contains("Score 8 (")
  })
}

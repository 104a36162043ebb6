// A last line with no line break, as a crash can leave it.
import server/scenarios { CommandResult, run_command, write_file }
import ./machine { Editor, logged, reply, with_machine, with_running_logger }
import ./messages { unfinished_report }
import ./samples { first_line, second_line }

test "an unfinished last line is reported at the start, until it has been marked" with scenarios {
  with_machine(() => {
    write_file("log", first_line + second_line[..30])
    ran = run_command("log", input: "W2XYZ 50 FN20")
    expect (ran.exit_code, ran.stderr) == (0, unfinished_report)
    expect ran.stdout.starts_with("1 contact in the log.")
    expect logged() == ["K1ABC 144 FN31 FN42", "K1ABD 144 #unfinished", "W2XYZ 50 FN31 FN20"]
    expect run_command("log").stderr == ""
  })
}

test "an unfinished last line is reported if it turns up while the logger runs" with scenarios {
  with_running_logger(first_line, logger => {
    each(Editor.all).save(first_line + second_line[..30])
    _ = reply(logger, each(":score", "K1AB", "W2XYZ 50 FN20"))
    expect logger.stderr() == unfinished_report
  })
}

test "a last line that only lacks its line break counts, and isn't reported" with scenarios {
  with_machine(() => {
    write_file("log", first_line.trim())
    expect run_command("log", input: "K1ABC 144 FN42").stderr == ""
    expect logged() == ["K1ABC 144 FN31 FN42", "K1ABC 144 FN31 FN42"]
  })
}

test "an unfinished :contest line doesn't count, and is marked when a mode is added"
    with scenarios {
  log = """
    2027-01-16T19:00:00Z :contest K2ROV/R JAN
    2027-01-16T19:02:11Z K1ABC 902 FN31 FN42
    2027-01-16T19:03:00Z :contest K2ROV JU
    """
  output = """
    K2ROV/R is in ARRL-VHF-JAN as a rover.
    1 contact in the log. Score 8 (4 points x 2 mults)
    You are in FN31.
    Mode is DG.
    #2 K1ABC 902 FN43 from FN31: new mult. Score 24 (8 points x 3 mults)

    """
  with_machine(() => {
    write_file("log", log)
    expect run_command("log", input: ":mode DG\nK1ABC 902 FN43\n")
      == CommandResult { stdout: output, stderr: unfinished_report }
    expect logged()[2..] == [":contest K2ROV JU #unfinished", ":mode DG", "K1ABC 902 FN31 FN43"]
  })
}

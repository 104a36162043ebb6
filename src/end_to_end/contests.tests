// Setting a contest and a mode, and scoring by the contest's rules.
import server/scenarios { CommandResult, run_command, write_file }
import ../entry
import ./machine { logged, with_machine }
import ./messages { contest_choices, contest_reply, greeting, mode_choices, mode_reply }
import ./samples { contest_line, first_line }

test "a rover's contest is scored by its rules, and again when a later run changes it"
    with scenarios {
  input = """
    :contest k2rov/r jan
    :grid FN31
    K1ABC 144 FN42
    :mode cw
    K1ABC 2m FN42
    K1ABC 432 FN42
    K1ABC 1296 FN42
    K1ABC 10G FN42
    :grid FN32
    K1ABC 20M FN42
    K1ABC 20M FN42
    K1ABC 144 FN42
    W2XYZ 144 FN42
    :grid FN31
    W2XYZ 144 FN42
    """
  output = """
    K2ROV/R is in ARRL-VHF-JAN as a rover.
    0 contacts in the log. Score 0 (0 points x 0 mults)
    You are in FN31.
    #1 K1ABC 144 FN42 from FN31: new mult. Score 2 (1 point x 2 mults)
    Mode is CW.
    #2 K1ABC 144 FN42 from FN31: DUPE. Score 2 (1 point x 2 mults)
    #3 K1ABC 432 FN42 from FN31: new mult. Score 9 (3 points x 3 mults)
    #4 K1ABC 1.2G FN42 from FN31: new mult. Score 28 (7 points x 4 mults)
    #5 K1ABC 10G FN42 from FN31: new mult. Score 75 (15 points x 5 mults)
    You are in FN32.
    #6 K1ABC 20M FN42 from FN32: no points. Score 75 (15 points x 5 mults)
    #7 K1ABC 20M FN42 from FN32: DUPE. Score 75 (15 points x 5 mults)
    #8 K1ABC 144 FN42 from FN32: new mult. Score 96 (16 points x 6 mults)
    #9 W2XYZ 144 FN42 from FN32: ok. Score 102 (17 points x 6 mults)
    You are in FN31.
    #10 W2XYZ 144 FN42 from FN31: ok. Score 108 (18 points x 6 mults)

    """
  later_input = ":contest K2ROV/R SEP\n:contest K2ROV JUN\n:grid FN33\nW2XYZ 144 FN42\n"
  later_output = """
    K2ROV/R is in ARRL-VHF-JAN as a rover.
    Mode is CW.
    10 contacts in the log. Score 108 (18 points x 6 mults)
    You are in FN31.
    K2ROV/R is in ARRL-VHF-SEP as a rover.
    10 contacts in the log. Score 78 (13 points x 6 mults)
    K2ROV is in ARRL-VHF-JUN as a fixed station.
    10 contacts in the log. Score 52 (13 points x 4 mults)
    You are in FN33.
    #11 W2XYZ 144 FN42 from FN33: ok. Score 56 (14 points x 4 mults)

    """
  with_machine(() => {
    expect run_command("log", input: input) == CommandResult { stdout: greeting + output }
    expect logged()[..3] == [":contest K2ROV/R JAN", "K1ABC 144 FN31 FN42", ":mode CW"]
    expect run_command("log", input: later_input) == CommandResult { stdout: later_output }
  })
}

test "a contest governs the contacts from before it was set, and a refused one doesn't"
    with scenarios {
  input = ":contest K2ROV/R FEB\n:mode FT8\n:contest JAN\nN3DEF LIGHT FN31\n:contest K2ROV/R JAN\n"
  output = """
    2 contacts in the log. Score 4 (2 points x 2 mults)
    You are in FN31.
    #3 N3DEF LIGHT FN31 from FN31: new mult. Score 9 (3 points x 3 mults)
    K2ROV/R is in ARRL-VHF-JAN as a rover.
    3 contacts in the log. Score 30 (10 points x 3 mults)

    """
  errors = """
    rover: line 1: {contest_choices}
    rover: line 2: {mode_choices}
    rover: line 3: {contest_choices}

    """
  with_machine(() => {
    write_file(
      "log",
      "2027-01-16T19:00:00Z K1ABC 222 FN31 FN42\n2027-01-16T19:01:00Z W2XYZ 4M FN31 FN20\n",
    )
    expect run_command("log", input: input)
      == CommandResult { exit_code: 1, stdout: output, stderr: errors }
  })
}

const mode_line = "2027-01-16T18:59:00Z :mode CW\n"

test "a run starts with the log's contest and then its mode, each only if there's one"
    with scenarios {
  (contest, contest_text, score) =
    each(("", "", "1 (1 point x 1 mult)"), (contest_line, contest_reply, "2 (1 point x 2 mults)"))
  (mode, mode_text) = each(("", ""), (mode_line, mode_reply))
  with_machine(() => {
    write_file("log", "{first_line}{mode}{contest}")
    expect run_command("log") == CommandResult {
      stdout: "{contest_text}{mode_text}1 contact in the log. Score {score}\nYou are in FN31.\n",
    }
  })
}

test "a refused :contest or :mode lists the choices, logs nothing, and isn't taken for a move"
    with scenarios {
  (line, choices) = each(
    (":contest", contest_choices),
    (":contest FN32", contest_choices),
    (":CONTEST JAN K2ROV", contest_choices),
    (":contest ROVER JAN", contest_choices),
    (":contest K2ROV JAN 2027", contest_choices),
    (":mode", mode_choices),
    (":Mode FN32", mode_choices),
    (":mode CW FM", mode_choices),
  )
  with_machine(() => {
    ran = run_command("log", input: ":grid FN31\n{line}\nW2XYZ 50 FN20")
    expect (ran.exit_code, ran.stderr) == (1, "rover: line 2: {choices}\n")
    expect logged() == ["W2XYZ 50 FN31 FN20"]
  })
}

expect entry.help.contains(":contest CALL NAME") and entry.help.contains(":mode MODE")

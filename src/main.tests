// An ordinary run of the real main, on a simulated machine. The folder end_to_end has the helpers,
// and a file for each other subject.
import io
import time
import server/scenarios { CommandResult, run_command, wait, write_file }
import ./end_to_end/machine { logged, reply, with_machine, with_running_logger }
import ./end_to_end/messages { damage_report, greeting }
import ./end_to_end/samples { first_line, two_contacts, two_contacts_greeting }
import ./entry

test "a rover is workable again after either station moves" with scenarios {
  input = """
    :grid fn31
    k1abc/r 144 fn42
    K1ABC/R 2m FN42
    K1ABC/R 432 FN42
    K1ABC/R 144 FN43

    :grid FN32
    K1ABC/R 144 FN43
    :score
    :quit
    W2XYZ 144 FN20
    """
  output = """
    You are in FN31.
    #1 K1ABC/R 144 FN42 from FN31: new mult. Score 1 (1 point x 1 mult)
    #2 K1ABC/R 144 FN42 from FN31: DUPE. Score 1 (1 point x 1 mult)
    #3 K1ABC/R 432 FN42 from FN31: new mult. Score 4 (2 points x 2 mults)
    #4 K1ABC/R 144 FN43 from FN31: new mult. Score 9 (3 points x 3 mults)
    You are in FN32.
    #5 K1ABC/R 144 FN43 from FN32: ok. Score 12 (4 points x 3 mults)
    5 contacts in the log. Score 12 (4 points x 3 mults)

    """
  with_machine(() => {
    expect run_command("log", input: input) == CommandResult { stdout: greeting + output }
    expect logged() == [
      "K1ABC/R 144 FN31 FN42",
      "K1ABC/R 144 FN31 FN42",
      "K1ABC/R 432 FN31 FN42",
      "K1ABC/R 144 FN31 FN43",
      "K1ABC/R 144 FN32 FN43",
    ]
  })
}

test "a second run carries on with the first one's score, grid and duplicates" with scenarios {
  output = """
    2 contacts in the log. Score 2 (2 points x 1 mult)
    You are in FN32.
    #3 K1ABC 144 FN42 from FN32: DUPE. Score 2 (2 points x 1 mult)

    """
  with_machine(() => {
    _ = run_command("log", input: ":grid FN31\nK1ABC 144 FN42\n:grid FN32\nK1ABC 144 FN42")
    expect run_command("log", input: "K1ABC 144 FN42") == CommandResult { stdout: output }
  })
}

test "a station is a duplicate, and is listed as worked, only where both grids are as before"
    with scenarios {
  input = """
    :grid FN31
    K1ABC/R 144 FN42
    K1ABC/R FN42
    K1ABC/R FN43
    K1ABC/R FN42
    K1ABC FN42
    :grid FN32
    K1ABC/R FN42
    :grid FN31
    K1ABC/R FN43
    :grid FN33
    """
  output = """
    You are in FN31.
    #1 K1ABC/R 144 FN42 from FN31: new mult. Score 1 (1 point x 1 mult)
    #2 K1ABC/R 144 FN42 from FN31: DUPE. Score 1 (1 point x 1 mult)
    #3 K1ABC/R 144 FN43 from FN31: new mult. Score 4 (2 points x 2 mults)
    #4 K1ABC/R 144 FN42 from FN31: DUPE. Score 4 (2 points x 2 mults)
    #5 K1ABC 144 FN42 from FN31: ok. Score 6 (3 points x 2 mults)
    You are in FN32.
    #6 K1ABC/R 144 FN42 from FN32: ok. Score 8 (4 points x 2 mults)
    You are in FN31.
    #7 K1ABC/R 144 FN43 from FN31: DUPE. Score 8 (4 points x 2 mults)
    You are in FN33.

    """
  later_output = """
    7 contacts in the log. Score 8 (4 points x 2 mults)
    You are in FN31.
      K1ABC/R    worked on 144 FN42, 144 FN43
    You are in FN32.
      K1ABC/R    worked on 144 FN42
    You are in FN33.
      K1ABC/R    not worked from this grid

    """
  with_machine(() => {
    expect run_command("log", input: input) == CommandResult { stdout: greeting + output }
    expect run_command("log", input: "c/r\n:grid FN32\nc/r\n:grid FN33\nc/r\n")
      == CommandResult { stdout: later_output }
  })
}

test "it doesn't start without a log that it can read" with scenarios {
  with_machine(() => {
    expect run_command("").exit_code == 2
    write_file("log", "shopping list\n")
    expect run_command("log") == CommandResult { exit_code: 2, stderr: damage_report(1) }
  })
}

test "a contact is logged with the time at which it was entered" with scenarios {
  with_running_logger("", logger => {
    _ = reply(logger, ":grid FN31")
    wait(5m)
    entered = Clock.now()
    _ = reply(logger, "K1ABC 144 FN42")
    logged_at = time.parse(io.read_text("log").cut(' ').0) else panic("the line has no time")
    expect entered - 1s < logged_at < entered + 1s
  })
}

test "a partial call lists its matches, and logs nothing" with scenarios {
  with_machine(() => {
    ran = run_command("log", input: ":grid FN31\nK1ABC 144 FN42\nW2XYZ 144 FN20\n1?c")
    expect ran.stdout.ends_with("2 mults)\n  K1ABC      worked on 144 FN42\n")
    expect logged().size == 2
  })
}

test "a partial call is looked up from the grid that the operator has just moved to"
    with scenarios {
  with_running_logger(first_line, logger => {
    _ = reply(logger, ":grid FN32")
    expect reply(logger, "ABC") == "  K1ABC      not worked from this grid\n"
  })
}

test "letters, digits, / and ? are looked up, and succeed even with no match" with scenarios {
  output = """
      K1ABC/R    worked on 144 FN42
      K1ABC/R    worked on 144 FN42
      W2XYZ      worked on 432 FN20
    No earlier call matches.

    """
  with_machine(() => {
    write_file("log", two_contacts)
    expect run_command("log", input: "1?c\n/r\nxyz\nQ9\n")
      == CommandResult { stdout: two_contacts_greeting + output }
  })
}

test ":help prints the help" with scenarios {
  with_running_logger("", logger => expect reply(logger, ":help") == "{entry.help}\n")
}

// The current band, on which a call and a grid are logged: what sets it, and what clears it.
import io
import tasks
import server/scenarios { CommandResult, run_command }
import ../entry
import ./machine { Editor, logged, reply, with_machine, with_running_logger }
import ./messages { asks_for_band, greeting, not_a_grid }
import ./samples { first_line }

test "a call and a grid are logged on the last contact's band, but not on an earlier run's"
    with scenarios {
  input = ":grid FN31\nK1ABC 6m FN42\nw2xyz fn20\nN3AA  FN20\nK1ABC 432 FN42\nW2XYZ FN20\n"
  output = """
    You are in FN31.
    #1 K1ABC 50 FN42 from FN31: new mult. Score 1 (1 point x 1 mult)
    #2 W2XYZ 50 FN20 from FN31: new mult. Score 4 (2 points x 2 mults)
    #3 N3AA 50 FN20 from FN31: ok. Score 6 (3 points x 2 mults)
    #4 K1ABC 432 FN42 from FN31: new mult. Score 12 (4 points x 3 mults)
    #5 W2XYZ 432 FN20 from FN31: new mult. Score 20 (5 points x 4 mults)

    """
  later_output = """
    5 contacts in the log. Score 20 (5 points x 4 mults)
    You are in FN31.
    #6 VE3QQ 144 FN03 from FN31: new mult. Score 30 (6 points x 5 mults)
    #7 W1AW 144 FN31 from FN31: new mult. Score 42 (7 points x 6 mults)

    """
  with_machine(() => {
    expect run_command("log", input: input) == CommandResult { stdout: greeting + output }
    expect logged()[1] == "W2XYZ 50 FN31 FN20"
    expect run_command("log", input: "VE3QQ FN03\nVE3QQ 144 FN03\nW1AW FN31\n") == CommandResult {
      exit_code: 1,
      stdout: later_output,
      stderr: "rover: line 1: {asks_for_band}\n",
    }
  })
}

test "a contact for no points sets the current band" with scenarios {
  input = """
    :contest W1AW JUN
    :grid FN31
    K1ABC 144 FN42
    K1ABC 20M FN42
    W2XYZ FN20
    W2XYZ 222 FN20
    N3AA FM29
    """
  output = """
    W1AW is in ARRL-VHF-JUN as a fixed station.
    0 contacts in the log. Score 0 (0 points x 0 mults)
    You are in FN31.
    #1 K1ABC 144 FN42 from FN31: new mult. Score 1 (1 point x 1 mult)
    #2 K1ABC 20M FN42 from FN31: no points. Score 1 (1 point x 1 mult)
    #3 W2XYZ 20M FN20 from FN31: no points. Score 1 (1 point x 1 mult)
    #4 W2XYZ 222 FN20 from FN31: new mult. Score 6 (3 points x 2 mults)
    #5 N3AA 222 FM29 from FN31: new mult. Score 15 (5 points x 3 mults)

    """
  with_machine(() => {
    expect run_command("log", input: input) == CommandResult { stdout: greeting + output }
  })
}

test "a duplicate sets the current band, and a lookup doesn't" with scenarios {
  input = ":grid FN31\nK1ABC 50 FN42\nK1ABC 144 FN42\nK1ABC 6M FN42\n43\nK1A\n:help\nK1ABC FN42"
  with_machine(() => {
    ran = run_command("log", input: input)
    expect ran.exit_code == 0
    expect ran.stdout.ends_with("#4 K1ABC 50 FN42 from FN31: DUPE. Score 4 (2 points x 2 mults)\n")
  })
}

test "commands and blank lines leave the current band alone" with scenarios {
  input = """
    :grid FN31
    K1ABC 1296 FN42
    :contest K2ROV/R JAN
    :mode CW

    W2XYZ FN20
    :grid FN32
    :score
    N3AA FN20
    """
  output = """
    You are in FN31.
    #1 K1ABC 1.2G FN42 from FN31: new mult. Score 1 (1 point x 1 mult)
    K2ROV/R is in ARRL-VHF-JAN as a rover.
    1 contact in the log. Score 8 (4 points x 2 mults)
    Mode is CW.
    #2 W2XYZ 1.2G FN20 from FN31: new mult. Score 24 (8 points x 3 mults)
    You are in FN32.
    2 contacts in the log. Score 24 (8 points x 3 mults)
    #3 N3AA 1.2G FN20 from FN32: new mult. Score 48 (12 points x 4 mults)

    """
  with_machine(() => {
    expect run_command("log", input: input) == CommandResult { stdout: greeting + output }
  })
}

test "correcting the last contact's band in the log doesn't change the current band"
    with scenarios {
  with_running_logger(first_line, logger => {
    _ = reply(logger, "W2XYZ 222 FN20")
    each(Editor.all).save(io.read_text("log").replace(" 222 ", " 432 "))
    expect reply(logger, "W2XYZ FN20").starts_with("#3 W2XYZ 222 FN20 from FN31: new mult.")
  })
}

test "two runs that log at once each keep their own current band" with scenarios {
  inputs = ["50", "432"].map(band => ":grid FN31\nK1ABC {band} FN42\nW{band}A FN20\nW{band}B FN20")
  with_machine(() => {
    simulate(except: [:error, :crash, :power_loss], () => {
      runs = tasks.map_index(2, index => run_command("log", input: inputs[index]))
      expect runs.all(ran => ran.exit_code == 0)
    })

    expect logged().filter(line => line.starts_with("W")).sorted()
      == ["W432A 432 FN31 FN20", "W432B 432 FN31 FN20", "W50A 50 FN31 FN20", "W50B 50 FN31 FN20"]
  })
}

test "from a pipe, a refused contact clears the band until one is logged in full" with scenarios {
  input = ":grid FN31\nK1ABC 144 FN42\nK1ABC 432 FN4\nW2XYZ FN20\nN3AA 432 FM29\nW2XYZ FN20\n"
  output = """
    You are in FN31.
    #1 K1ABC 144 FN42 from FN31: new mult. Score 1 (1 point x 1 mult)
    #2 N3AA 432 FM29 from FN31: new mult. Score 4 (2 points x 2 mults)
    #3 W2XYZ 432 FN20 from FN31: new mult. Score 9 (3 points x 3 mults)

    """
  errors = """
    rover: line 3: {not_a_grid("FN4")}
    rover: line 4: {asks_for_band}

    """
  with_machine(() => {
    expect run_command("log", input: input)
      == CommandResult { exit_code: 1, stdout: greeting + output, stderr: errors }
  })
}

test "from a pipe, each kind of refused line clears the current band" with scenarios {
  line = each("ABC*", "2M FN20", "grid FN32", "K1ABC 433 FN42", ":grid", ":contest", ":mode", ":x")
  with_machine(() => {
    ran = run_command("log", input: ":grid FN31\nK1ABC 144 FN42\n{line}\n:grid FN31\nW2XYZ FN20")
    expect ran.exit_code == 1 and ran.stderr.ends_with("line 5: {asks_for_band}\n")
    expect logged() == ["K1ABC 144 FN31 FN42"]
  })
}

expect entry.help.contains("CALL GRID")

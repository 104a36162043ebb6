// These tests run the real main on a simulated machine.
import tasks
import server/scenarios { CommandResult, power_loss, read_file, run_command, write_file }

const greeting = """
  0 contacts in the log. Score 0 (0 points x 0 mults)
  Set your own grid first, as in :grid FN31.

  """

fn with_tool(scene: fn()) { scenarios.run(main, autostart: false, scene) }

// Returns the log's lines without their times.
fn logged() -> List<Text> {
  log = read_file("log") else panic("there's no log")
  log.lines().map(line => copy (line.cut(' ').1 else line))
}

test "a rover is workable again after either station moves" with scenarios {
  input = """
    :grid fn31
    k1abc/r 144 fn42
    K1ABC/R 2m FN42
    K1ABC/R 432 FN42
    K1ABC/R 144 FN43

    :grid FN32
    K1ABC/R 144 FN43
    :score
    :quit
    W2XYZ 144 FN20
    """
  output = """
    You are in FN31.
    #1 K1ABC/R 144 FN42 from FN31: new mult. Score 1 (1 point x 1 mult)
    #2 K1ABC/R 144 FN42 from FN31: DUPE. Score 1 (1 point x 1 mult)
    #3 K1ABC/R 432 FN42 from FN31: new mult. Score 4 (2 points x 2 mults)
    #4 K1ABC/R 144 FN43 from FN31: new mult. Score 9 (3 points x 3 mults)
    You are in FN32.
    #5 K1ABC/R 144 FN43 from FN32: ok. Score 12 (4 points x 3 mults)
    5 contacts in the log. Score 12 (4 points x 3 mults)

    """
  with_tool(() => {
    expect run_command("log", input: input) == CommandResult { stdout: greeting + output }
    expect logged() == [
      "K1ABC/R 144 FN31 FN42",
      "K1ABC/R 144 FN31 FN42",
      "K1ABC/R 432 FN31 FN42",
      "K1ABC/R 144 FN31 FN43",
      "K1ABC/R 144 FN32 FN43",
    ]
  })
}

test "a second run carries on with the first one's score, grid and duplicates" with scenarios {
  output = """
    2 contacts in the log. Score 2 (2 points x 1 mult)
    You are in FN32.
    #3 K1ABC 144 FN42 from FN32: DUPE. Score 2 (2 points x 1 mult)

    """
  with_tool(() => {
    _ = run_command("log", input: ":grid FN31\nK1ABC 144 FN42\n:grid FN32\nK1ABC 144 FN42")
    expect run_command("log", input: "K1ABC 144 FN42") == CommandResult { stdout: output }
  })
}

test "refused lines are reported and not logged, nor are contacts after a refused move"
    with scenarios {
  input = ":grid FN31\nK1ABC 144 FS42\nW2XYZ 50 FN20\n:grid FN3\nK1ABC 144 FN42"
  errors = """
    rover: line 2: FS42 isn't a grid: use two letters from A to R and two digits, as in FN31
    rover: line 4: :grid takes two letters from A to R and two digits, as in :grid FN31
    rover: line 5: set your own grid first, as in :grid FN31

    """
  with_tool(() => {
    ran = run_command("log", input: input)
    expect (ran.exit_code, ran.stderr) == (1, errors)
    expect logged() == ["W2XYZ 50 FN31 FN20"]
  })
}

test "a partial call lists its matches, and logs nothing" with scenarios {
  with_tool(() => {
    ran = run_command("log", input: ":grid FN31\nK1ABC 144 FN42\nW2XYZ 144 FN20\n1?c")
    expect ran.stdout.ends_with("2 mults)\n  K1ABC      worked on 144 FN42\n")
    expect logged().size == 2
  })
}

test "it doesn't start without a log that it can read" with scenarios {
  with_tool(() => {
    expect run_command("").exit_code == 2
    write_file("log", "shopping list\n")
    expect run_command("log") == CommandResult {
      exit_code: 2,
      stderr: "rover: line 1 of the log isn't TIME CALL BAND SENT RECEIVED\n",
    }
  })
}

test "whatever fails, the contacts that were reported stay logged, and logging goes on"
    with scenarios {
  with_tool(() => {
    var reported = 0
    simulate(() => {
      ran = run_command("log", input: ":grid FN31\nK1ABC 144 FN42\nW2XYZ 144 FN42")
      reported = ran.stdout.count("#")
    })

    resumed = run_command("log", input: ":grid FN31\nN3DEF 144 FN42")
    expect resumed.exit_code == 0
    power_loss()

    kept = logged().filter(line => line.ends_with(" 144 FN31 FN42")).map(line => copy line[..5])
    expect kept.size > reported
    expect kept.join(" ") is "N3DEF" | "K1ABC N3DEF" | "K1ABC W2XYZ N3DEF"
    expect resumed.stdout.contains("Score {kept.size} (")
  })
}

test "two runs that log the same contact at once get one point for it" with scenarios {
  with_tool(() => {
    var output = ""
    simulate(except: [:error, :crash, :power_loss], () => {
      runs = tasks.map_index(2, _ => run_command("log", input: ":grid FN31\nK1ABC 144 FN42"))
      output = runs.map(ran => copy ran.stdout).join("")
    })

    expect output.count("#1 K1ABC 144 FN42 from FN31: new mult. Score 1 (") == 1
    expect output.count("#2 K1ABC 144 FN42 from FN31: DUPE. Score 1 (") == 1
    expect logged().size == 2
  })
}

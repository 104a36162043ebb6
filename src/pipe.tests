// Lines that are refused from a pipe, and which of them stop contacts until the next good :grid.
// What clears the band is tested in end_to_end, with the rest of the current band.
import server/scenarios { CommandResult, run_command, write_file }
import ./contact { Band }
import ./end_to_end/machine { logged, with_machine }
import ./end_to_end/messages {
  asks_for_band, asks_for_contact, asks_for_own_grid, command_choices, greeting, grid_choices,
  not_a_grid,
}
import ./end_to_end/samples { two_contacts, two_contacts_greeting }

test "a refused line says why, leaves the operator's grid alone, and counts after :quit"
    with scenarios {
  (line, reason) = each(
    ("KABC 144 FN42", "KABC isn't a call: use letters, digits and /, as in K1ABC/R"),
    ("K1ABC 145 FN42", "145 isn't a band: use one such as 50, 144, 432 or 1.2G"),
    ("K1ABC FN42", asks_for_band),
    ("K1ABC 144", asks_for_contact),
    ("2M FN42", asks_for_contact),
    ("K1ABC 144 FN42 x", asks_for_contact),
    (":scor", command_choices),
  )
  with_machine(() => {
    ran = run_command("log", input: ":grid FN31\n{line}\nW2XYZ 50 FN20\n:quit")
    expect (ran.exit_code, ran.stderr) == (1, "rover: line 2: {reason}\n")
    expect logged() == ["W2XYZ 50 FN31 FN20"]
  })
}

test "grids from AA00 to RR99 are logged, and other contacts are refused" with scenarios {
  input = """
    :grid rr99
    K1ABC 144 aa00
    K1ABC 144 SA00
    K1ABC 144 AS00
    K1ABC 144 FN31pr
    K1ABC 144 RR99
    """
  output = """
    You are in RR99.
    #1 K1ABC 144 AA00 from RR99: new mult. Score 1 (1 point x 1 mult)
    #2 K1ABC 144 RR99 from RR99: new mult. Score 4 (2 points x 2 mults)

    """
  errors = """
    rover: line 3: {not_a_grid("SA00")}
    rover: line 4: {not_a_grid("AS00")}
    rover: line 5: {not_a_grid("FN31pr")}

    """
  with_machine(() => {
    expect run_command("log", input: input)
      == CommandResult { exit_code: 1, stdout: greeting + output, stderr: errors }
  })
}

test "a contact with commas is refused, and isn't dropped as a partial call" with scenarios {
  summary = "0 contacts in the log. Score 0 (0 points x 0 mults)\n"
  with_machine(() => {
    expect run_command("log", input: ":grid FN31\nK1ABC,144,FN42\n:score\n") == CommandResult {
      exit_code: 1,
      stdout: "{greeting}You are in FN31.\n{summary}",
      stderr: "rover: line 2: {asks_for_contact}\n",
    }
  })
}

test "a refused word with no digit leaves the operator's grid alone" with scenarios {
  with_machine(() => {
    write_file("log", two_contacts)
    expect run_command("log", input: "ABC*\nN3DEF 144 FN42\n") == CommandResult {
      exit_code: 1,
      stdout: "{two_contacts_greeting}#3 N3DEF 144 FN42 from FN31: ok. Score 6 (3 points x 2 mults)\n",
      stderr: "rover: line 1: {asks_for_contact}\n",
    }
  })
}

test "refused lines are reported and not logged, nor are contacts after a refused move"
    with scenarios {
  input = ":grid FN31\nK1ABC 144 FS42\nW2XYZ 50 FN20\n:grid FN3\nK1ABC 144 FN42"
  errors = """
    rover: line 2: {not_a_grid("FS42")}
    rover: line 4: {grid_choices}
    rover: line 5: {asks_for_own_grid}

    """
  with_machine(() => {
    ran = run_command("log", input: input)
    expect (ran.exit_code, ran.stderr) == (1, errors)
    expect logged() == ["W2XYZ 50 FN31 FN20"]
  })
}

test "a refused :grid stops contacts, even if it has no digit" with scenarios {
  input = """
    :grid FN31
    K1ABC 144 FN42
    :grid FNEW
    W2XYZ 432 FN20
    :grid FN31
    :grid
    W2XYZ 432 FN20
    :score
    """
  output = """
    You are in FN31.
    #1 K1ABC 144 FN42 from FN31: new mult. Score 1 (1 point x 1 mult)
    You are in FN31.
    1 contact in the log. Score 1 (1 point x 1 mult)

    """
  errors = """
    rover: line 3: {grid_choices}
    rover: line 4: {asks_for_own_grid}
    rover: line 6: {grid_choices}
    rover: line 7: {asks_for_own_grid}

    """
  with_machine(() => {
    expect run_command("log", input: input)
      == CommandResult { exit_code: 1, stdout: greeting + output, stderr: errors }
    expect logged() == ["K1ABC 144 FN31 FN42"]
  })
}

test "after a mistyped :grid, no contact is logged from the old grid" with scenarios {
  with_machine(() => {
    ran = run_command("log", input: ":grid FN31\nK1ABC 144 FN42\n:gird FN32\nK1ABC 144 FN42")
    expect ran.exit_code == 1
    expect logged() == ["K1ABC 144 FN31 FN42"]
  })
}

test "after a mistyped :grid, a call and a grid need both a good one and a band" with scenarios {
  input = """
    :grid FN31
    K1ABC 144 FN42
    :gird FN32
    W2XYZ FN20
    :grid FN32
    W2XYZ FN20
    W2XYZ 144 FN20
    N3AA FN20
    """
  output = """
    You are in FN31.
    #1 K1ABC 144 FN42 from FN31: new mult. Score 1 (1 point x 1 mult)
    You are in FN32.
    #2 W2XYZ 144 FN20 from FN32: new mult. Score 4 (2 points x 2 mults)
    #3 N3AA 144 FN20 from FN32: ok. Score 6 (3 points x 2 mults)

    """
  errors = """
    rover: line 3: {command_choices}
    rover: line 4: {asks_for_own_grid}, and then type the band too
    rover: line 6: {asks_for_band}

    """
  with_machine(() => {
    expect run_command("log", input: input)
      == CommandResult { exit_code: 1, stdout: greeting + output, stderr: errors }
  })
}

test "a refused word with a digit stops contacts until a good :grid" with scenarios {
  word = each(";gridFN32", "K1ABC,144,FN42")
  input = ":grid FN31\nK1ABC 144 FN42\n{word}\nK1ABC 144 FN42\n:grid FN32\nK1ABC 144 FN42\n"
  output = """
    You are in FN31.
    #1 K1ABC 144 FN42 from FN31: new mult. Score 1 (1 point x 1 mult)
    You are in FN32.
    #2 K1ABC 144 FN42 from FN32: ok. Score 2 (2 points x 1 mult)

    """
  errors = """
    rover: line 3: {asks_for_contact}
    rover: line 4: {asks_for_own_grid}

    """
  with_machine(() => {
    expect run_command("log", input: input)
      == CommandResult { exit_code: 1, stdout: greeting + output, stderr: errors }
  })
}

test "whichever key of a move is dropped, swapped, wrong or extra, the old grid isn't used"
    with scenarios {
  move = ":grid FN32 "  // The space gives the last digit a key to be swapped with.
  at = each(0..move.size - 1)
  (before, key, next, after) = (move[..at], move[at..=at], move[at + 1..=at + 1], move[at + 2..])
  slips = [next[..], "{next}{key}", "x{next}", ";{next}", "x{key}{next}", " {key}{next}"]
  with_machine(() => {
    _ = run_command("log", input: ":grid EM10\n{before}{each(slips)}{after}\nK1ABC 144 FN42")
    expect not logged().has("K1ABC 144 EM10 FN42")
  })
}

test "a grid, or a call that runs into a band's name, isn't taken for a move" {
  band = each(Band.all)
  for word in ([band.label] + band.other_names).map(name => "k1{name}") + ["AA00", "rr99"] {
    expect not may_be_move("{word} FN42", :doubtful_call(word))
  }
}

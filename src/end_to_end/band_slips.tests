// Slips in a line with no band, or in a change of band, which mustn't log a wrong call or band.
import server/scenarios { CommandResult, run_command }
import ../contact { Band }
import ./machine { logged, with_machine }
import ./messages { asks_for_band, asks_for_band_after, asks_for_contact, greeting }

test "two words that aren't a call and a grid are refused, even with a current band"
    with scenarios {
  input = """
    :grid FN31
    K1ABC 144 FN42
    2M FN20
    K1ABC 222 FN42
    W2XYZ 50
    K1ABC 432 FN42
    W2XYZ FS20
    K1ABC 902 FN42
    W2XYZ FN20
    """
  output = """
    You are in FN31.
    #1 K1ABC 144 FN42 from FN31: new mult. Score 1 (1 point x 1 mult)
    #2 K1ABC 222 FN42 from FN31: new mult. Score 4 (2 points x 2 mults)
    #3 K1ABC 432 FN42 from FN31: new mult. Score 9 (3 points x 3 mults)
    #4 K1ABC 902 FN42 from FN31: new mult. Score 16 (4 points x 4 mults)
    #5 W2XYZ 902 FN20 from FN31: new mult. Score 25 (5 points x 5 mults)

    """
  errors = """
    rover: line 3: {asks_for_contact}
    rover: line 5: {asks_for_contact}
    rover: line 7: {asks_for_contact}

    """
  with_machine(() => {
    expect run_command("log", input: input)
      == CommandResult { exit_code: 1, stdout: greeting + output, stderr: errors }
  })
}

const on_144 = ":grid FN31\nW1AW 144 FN31\n"
const on_144_output = """
  {greeting}You are in FN31.
  #1 W1AW 144 FN31 from FN31: new mult. Score 1 (1 point x 1 mult)

  """

test "a call that runs into its band is refused, and clears the band but not the grid"
    with scenarios {
  input = "{on_144}K1ABC432 FN42\nW2XYZ FN20\nK1ABC 432 FN42\nW2XYZ FN20\nn3aa/r2m fn20\n"
  output = """
    #2 K1ABC 432 FN42 from FN31: new mult. Score 4 (2 points x 2 mults)
    #3 W2XYZ 432 FN20 from FN31: new mult. Score 9 (3 points x 3 mults)

    """
  errors = """
    rover: line 3: {asks_for_band_after("K1ABC432")}
    rover: line 4: {asks_for_band}
    rover: line 7: {asks_for_band_after("n3aa/r2m")}

    """
  with_machine(() => {
    expect run_command("log", input: input)
      == CommandResult { exit_code: 1, stdout: on_144_output + output, stderr: errors }
  })
}

test "a call that runs into a band with a point in its name is refused in the same way"
    with scenarios {
  input = "{on_144}K1ABC1.2G FN42\nW2XYZ FN20\nK1ABC 1.2G FN42\n:quit\nN3DEF 144 FN10\noops!\n"
  output = "#2 K1ABC 1.2G FN42 from FN31: new mult. Score 4 (2 points x 2 mults)\n"
  errors = "rover: line 3: {asks_for_band_after("K1ABC1.2G")}\nrover: line 4: {asks_for_band}\n"
  with_machine(() => {
    expect run_command("log", input: input)
      == CommandResult { exit_code: 1, stdout: on_144_output + output, stderr: errors }
  })
}

test "a grid isn't taken for the call of a line with no band" with scenarios {
  output = "#2 W2XYZ 50 FN20 from FN31: new mult. Score 4 (2 points x 2 mults)\n"
  errors = "rover: line 3: {asks_for_band_after("fn32")}\nrover: line 4: {asks_for_band}\n"
  with_machine(() => {
    expect run_command("log", input: "{on_144}fn32 FN20\nW2XYZ FN20\nW2XYZ 50 FN20\n")
      == CommandResult { exit_code: 1, stdout: on_144_output + output, stderr: errors }
  })
}

test "other calls need no band, and any call is logged with its band" with scenarios {
  input = "{on_144}K2M FN20\nAA4M FN20\n2M0ABC IO85\nS52M 144 JN76\n432MHZ FN20\n"
  output = """
    #2 K2M 144 FN20 from FN31: new mult. Score 4 (2 points x 2 mults)
    #3 AA4M 144 FN20 from FN31: ok. Score 6 (3 points x 2 mults)
    #4 2M0ABC 144 IO85 from FN31: new mult. Score 12 (4 points x 3 mults)
    #5 S52M 144 JN76 from FN31: new mult. Score 20 (5 points x 4 mults)
    #6 432MHZ 144 FN20 from FN31: ok. Score 24 (6 points x 4 mults)

    """
  with_machine(() => {
    expect run_command("log", input: input) == CommandResult { stdout: on_144_output + output }
  })
}

test "from a pipe, a band's name alone is a lookup that clears the band" with scenarios {
  input = "{on_144}43\nK1ABC FN42\n432\nW2XYZ FN20\nW2XYZ 432 FN20\n"
  output = """
    No earlier call matches.
    #2 K1ABC 144 FN42 from FN31: new mult. Score 4 (2 points x 2 mults)
    No earlier call matches.
    #3 W2XYZ 432 FN20 from FN31: new mult. Score 9 (3 points x 3 mults)

    """
  with_machine(() => {
    expect run_command("log", input: input) == CommandResult {
      exit_code: 1,
      stdout: on_144_output + output,
      stderr: "rover: line 6: {asks_for_band}\n",
    }
  })
}

test "if a space in a change of band is missed or is Enter, nothing wrong is logged"
    with scenarios {
  (call, band) = (each("K1ABC", "n3aa/r", "2M0ABC"), each(Band.all))
  (first_gap, second_gap) = each((" ", " "), ("", " "), (" ", ""), ("\n", " "), ("\n", "\n"))
  name = each([band.label] + band.other_names).lower_ascii()
  meant = ["{call.upper_ascii()} {band.label} FN31 FN42", "W2XYZ {band.label} FN31 FN20"]
  with_machine(() => {
    ran = run_command("log", input: "{on_144}{call}{first_gap}{name}{second_gap}FN42\nW2XYZ FN20")
    if (first_gap, second_gap) == (" ", " ") {
      expect ran.exit_code == 0 and logged()[1..] == meant
    } else {
      expect ran.exit_code == 1 and logged().size == 1
    }
  })
}

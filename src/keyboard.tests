// These tests type at the real main, on a simulated terminal.
import io
import sim
import extra/tui
import server/scenarios { HostProcess, read_file, start_command, wait, write_file }
import ./end_to_end/machine { with_machine }
import ./end_to_end/messages { gone_report }
import ./end_to_end/typing {
  backspace, control_c, control_d, control_r, control_u, earlier_contacts, left, press,
  press_for_style, right, screen, up, with_terminal,
}

test "Tab completes a call from its beginning or from any part" with scenarios {
  with_terminal(logger => {
    press(logger, "{each("w", "yz")}\t 2m fn21", "FN31> W2XYZ/R 2m fn21")
    press(logger, "\r", "#4 W2XYZ/R 144 FN21 from FN31: new mult. Score 16")
  })
}

test "Tab replaces just the call, after any spaces" with scenarios {
  with_terminal(logger => press(logger, "  yz\t", "FN31>   W2XYZ/R"))
}

test "Right accepts the suggestion of an earlier line" with scenarios {
  with_terminal(logger => press(logger, "W2{right}\r", "#4 W2XYZ/R 50 FN20 from FN31: DUPE"))
}

test "Tab lists several matches, and goes on to choose one" with scenarios {
  with_terminal(logger => {
    press(logger, "bc\t", "K1XBC  K1ABC")
    press(logger, "\t", "FN31> K1XBC")
  })
}

test "Tab completes nothing after the call" with scenarios {
  with_terminal(logger => press(logger, "W1AW K\t!", "FN31> W1AW K!"))
}

// README.md promises these colors, and they can also be told apart with no color.
expect possible_dupe.color == :yellow and possible_dupe.underline and not possible_dupe.reverse
expect certain_dupe.color == :red and certain_dupe.reverse

test "a duplicate is highlighted before Enter, until the rover's grid turns out to be new"
    with scenarios {
  with_terminal(logger => {
    press_for_style(logger, "w2xyz/r", "w2xyz/r", possible_dupe)
    press_for_style(logger, " 6m fn20", "w2xyz/r 6m fn20", certain_dupe)
    press_for_style(logger, "{backspace}1", "w2xyz/r 6m fn21", tui.Style {})
    press(logger, "\r", "#4 W2XYZ/R 50 FN21")
    press_for_style(logger, "W2XYZ/R 50 FN21", "W2XYZ/R 50 FN21", certain_dupe)
  })
}

test "the highlight follows the whole line, wherever the cursor is" with scenarios {
  with_terminal(logger => {
    press_for_style(logger, "K1ABC 144 FN42 x", "K1ABC 144 FN42 x", tui.Style {})
    press_for_style(logger, backspace.repeat(2), "K1ABC 144 FN42", certain_dupe)
    press_for_style(logger, "{left.repeat(5)}{backspace}5", "K1ABC 145 FN42", tui.Style {})
    press_for_style(logger, "{backspace}4", "K1ABC 144 FN42", certain_dupe)
    press(logger, "\r", "#4 K1ABC 144 FN42 from FN31: DUPE")
  })
}

test "the highlight follows the operator's own moves" with scenarios {
  with_terminal(logger => {
    press(logger, ":grid FN32\r", "FN32>")
    press_for_style(logger, "k1abc 144 fn42", "k1abc 144 fn42", tui.Style {})
    press(logger, "{control_c}:grid FN31\r", ":grid FN31\nYou are in FN31.\nFN31>")
    press_for_style(logger, "k1abc 2m fn42", "k1abc 2m fn42", certain_dupe)
  })
}

test "Up recalls the contacts of an earlier run" with scenarios {
  with_terminal(logger => press(logger, "{up}{up}\r", "#4 K1XBC 432 FN42 from FN31: DUPE"))
}

test "a refused line stays to be corrected" with scenarios {
  with_terminal(logger => {
    // Enter in a search of the history that has found nothing only closes the search.
    detour = each("", "{control_r}\r")
    press(logger, "N3DEF 144 FN4{detour}\r", "FN4 isn't a grid")
    expect read_file("log") == earlier_contacts
    press(logger, "3\r", "#4 N3DEF 144 FN43")
  })
}

test "a contact that couldn't be logged stays to be tried again" with scenarios {
  with_terminal(logger => {
    write_file("log", "oops\n")
    press(logger, "N3DEF 144 FN43\r", "rover: that failed")
    write_file("log", earlier_contacts)
    press(logger, "\r", "#4 N3DEF 144 FN43")
  })
}

test "the prompt follows a move, Ctrl-C drops a line, and Ctrl-D or :quit leaves" with scenarios {
  with_terminal(logger => {
    press(logger, ":grid fn32\r", "FN32>")
    press(logger, "N3DEF 144 FN43{control_c}", "^C\nFN32>")
    logger.type_text(each(control_d, ":quit\r"))
    expect logger.wait_for_exit(1s) == 0
    expect read_file("log") == earlier_contacts
  })
}

test "a signal ends the logger, and the half-typed line isn't logged" with scenarios {
  with_terminal(logger => {
    press(logger, "N3DEF 144 FN43", "FN31> N3DEF 144 FN43")
    logger.signal(:term)
    expect logger.wait_for_exit(1s) == 143
    expect read_file("log") == earlier_contacts
  })
}

test "a new log prompts with no grid, and refuses a contact until there's one" with scenarios {
  with_machine(() => {
    logger = start_command("log", has_terminal: true)
    press(logger, "", "FN31.\n>")
    press(logger, "N3DEF 144 FN43\r", "set your own grid first")
    expect read_file("log") == ""
  })
}

test "a terminal with no line editing still logs whole lines" with scenarios {
  with_machine(earlier_contacts, () => {
    logger = start_command("TERM=dumb log", has_terminal: true)
    press(logger, "K1ABC 144 FN42\r", "DUPE")
    press(logger, "W1AW FN31\r", "#5 W1AW 144 FN31")

    // With no prompt to show the band, a refused line or a band's name clears it, as from a pipe.
    press(logger, "{each("N3DEF 432 FN4", "432")}\rN3DEF FN43\r", "type the band too")
  })
}

test "a contact that's added to the log by hand is highlighted and completed" with scenarios {
  with_terminal(logger => {
    write_file("log", earlier_contacts + "2027-01-16T19:03:00Z N3DEF 144 FN31 FN43\n")
    press_for_style(logger, each("N3DEF", "N3\t"), "N3DEF", possible_dupe)
  })
}

table Station | call: Str {
  fixed       | "N3DEF"
  rover       | "N3DEF/R"
}

type KeyCount = Int where 0 <= it < "N3DEF 144 FN43".size

// The operator types a station's line, and after some of its keys the log comes to hold `worked`.
data Round { station: Station, keys_before: KeyCount, worked: List<Station> }
type Rounds = List<Round> where it.size <= 4

test "whenever the log changes, the highlight goes by what it holds at the last key" (
  rounds: Rounds,
) with scenarios {
  with_terminal(
    logger => for round in rounds {
      line = "{round.station.call} 144 FN43"
      logger.type_text("{control_u}{line[..round.keys_before]}")
      wait(1s)

      log = round.worked.map(station => "2027-01-16T19:03:00Z {station.call} 144 FN31 FN43\n")
      write_file("log", log.join(""))
      style = if round.worked.has(round.station) { certain_dupe } else { tui.Style {} }
      press_for_style(logger, line[round.keys_before..], line, style)
    }
  )
}

test "typing goes on, by the last good reading, while the log is locked or damaged" with scenarios {
  with_terminal(logger => {
    other_run = io.open_appender("log")
    press_for_style(logger, "K1ABC", "K1ABC", possible_dupe)
    _ = (take other_run).into_bookmark()

    write_file("log", "oops\n")
    press_for_style(logger, " 144 FN42", "K1ABC 144 FN42", certain_dupe)
    press(logger, "\r", "line 1 of the log")
  })
}

test "a log that's moved away isn't started again, and carries on once it's back" with scenarios {
  with_machine(() => {
    logger = start_command("log", has_terminal: true)
    press(logger, "", "FN31.\n>")
    press(logger, ":grid FN31\r", "FN31>")
    press(logger, "K1ABC 144 FN42\r", "#1 ")
    press(logger, "W2XYZ 432 FN20\r", "#2 ")

    io.rename("log", "moved")
    press_for_style(logger, "K1\t 144 FN42", "K1ABC 144 FN42", certain_dupe)
    press(logger, "\r", "missing")
    expect read_file("log") is none

    io.rename("moved", "log")
    press(logger, "\r", "#3 K1ABC 144 FN42 from FN31: DUPE. Score 4 (")
  })
}

test "without its log, the logger keeps the line, and takes the next file of that name as the log"
    with scenarios {
  (log, score) = each(("", 0), ("2027-01-16T19:03:00Z N3DEF 144 FN31 FN43\n", 1))
  (line, answer) = each(
    (":score", "{score.with_noun("contact", "contacts")} in the log. Score {score} ("),
    ("K1A", "No earlier call matches."),
    ("K1ABC 144 FN42", "#{score + 1} K1ABC 144 FN42 from FN32: new mult"),
  )
  with_terminal(logger => {
    io.remove("log")
    press(logger, ":grid FN32\r", "FN32>")
    press(logger, "{line}\r", "missing")
    expect read_file("log") is none

    write_file("log", log)
    press(logger, "\r", answer)
  })
}

test "at whatever instant of a key the log is moved, its duplicates outlast that" with scenarios {
  operation = each(1..=20)
  with_terminal(logger => {
    (_, moved) = sim.pause_at_file_operation(
      operation,
      1m,
      () => press(logger, "K", "FN31> K"),
      _ => io.rename("log", "moved"),
    )
    if operation == 20 { expect moved is none }  // So no operation was left out.
    if moved is none { return }

    press_for_style(logger, "1ABC 144 FN42", "K1ABC 144 FN42", certain_dupe)
    press(logger, "\r", "missing")
    expect (read_file("log") else "") == ""

    io.rename("moved", "log")
    press(logger, "\r", "#4 K1ABC 144 FN42 from FN31: DUPE")
  })
}

test "a contact with commas stays to be corrected" with scenarios {
  with_terminal(logger => {
    press(logger, "N3DEF,144,FN43\r", "type a call, a band and a grid")
    press(logger, "{backspace.repeat(9)} 144 FN43\r", "#4 N3DEF 144 FN43 from FN31")
  })
}

test "a contest or a mode that's refused, or couldn't be saved, stays in the editor"
    with scenarios {
  (line, choices, last_key, answer) = each(
    (
      ":contest k2rov/r ja",
      "JAN, JUN or SEP",
      "n",
      "as a rover.\n3 contacts in the log. Score 16 (",
    ),
    (":mode f", "CW, PH, FM or DG", "m", "Mode is FM."),
  )
  with_terminal(logger => {
    press(logger, "{line}\r", choices)
    io.rename("log", "moved")
    press(logger, "{last_key}\r", "missing")
    expect read_file("log") is none

    io.rename("moved", "log")
    press(logger, "\r", answer)
    expect io.read_text("log").lines().size == 4
  })
}

test "the prompt shows the current band, and a call and a grid are logged on it" with scenarios {
  with_terminal(logger => {
    press(logger, "N3DEF FN43\r", "type the band too")
    expect read_file("log") == earlier_contacts
    press(logger, "{control_u}N3DEF 1296 FN43\r", "mults)\nFN31 1.2G>")
    press(logger, ":grid FN32\r", "FN32 1.2G>")
    press(logger, "yz\t fn20\r", "#5 W2XYZ/R 1.2G FN20 from FN32: new mult")
  })
}

test "at a terminal, a line that's refused or dropped leaves the current band alone"
    with scenarios {
  (line, reason) = each(
    ("N3DEF 432 FN4", "isn't a grid"),
    ("2M FN20", "type a call"),
    ("N3DEF432 FN43", "type the band too"),
    (":gird FN32", "commands"),
  )
  with_terminal(logger => {
    press(logger, "N3DEF 2m FN43\r", "FN31 144>")
    press(logger, "{line}\r", reason)
    press(logger, "{each(control_u, control_c)}W1AW FN31\r", "#5 W1AW 144 FN31 from FN31")
  })
}

test "at a terminal, a lookup of a band's name leaves the current band alone" with scenarios {
  with_terminal(logger => {
    press(logger, "N3DEF 2m FN43\r", "FN31 144>")
    press(logger, "432\r", "No earlier call matches.\nFN31 144>")
  })
}

test "a contact that couldn't be saved doesn't change the current band" with scenarios {
  with_terminal(logger => {
    press(logger, "N3DEF 2m FN43\r", "FN31 144>")
    io.rename("log", "moved")
    press(logger, "N3DEF 432 FN43\r", "FN31 144> N3DEF 432 FN43\n")
    press(logger, "", "missing")
    io.rename("moved", "log")
    press(logger, "{control_u}W1AW FN31\r", "#5 W1AW 144 FN31 from FN31")
  })
}

test "a duplicate with no band is highlighted by the current band" with scenarios {
  with_terminal(logger => {
    press(logger, "N3DEF 2m FN43\r", "FN31 144>")
    press_for_style(logger, "k1xbc fn42", "k1xbc fn42", tui.Style {})
    press_for_style(logger, "{control_u}k1abc fn4", "k1abc fn4", possible_dupe)
    press_for_style(logger, "2", "k1abc fn42", certain_dupe)
    press(logger, "\r", "#5 K1ABC 144 FN42 from FN31: DUPE")
  })
}

test "a recalled line with no band is logged on the band that's current then" with scenarios {
  with_terminal(logger => {
    press(logger, "N3DEF 2m FN43\r", "FN31 144>")
    press(logger, "W1AW FN31\r", "#5 W1AW 144 FN31")
    press(logger, "N3DEF 432 FN43\r", "FN31 432>")
    press(logger, "{up}{up}\r", "#7 W1AW 432 FN31")
  })
}

// Logs a contact, and returns the report that's due if it goes from the log.
fn log_contact(logger: HostProcess, line: Str) -> Text {
  earlier = io.read_text("log")
  press(logger, "{line}\r", "{line} from FN31")
  "{gone_report}{io.read_text("log")[earlier.size..].trim()}"
}

fn count_gone(logger: HostProcess) -> Int { screen(logger).text().count("gone from the log") }

test "however the operator leaves, a contact that has gone is reported" with scenarios {
  with_terminal(logger => {
    report = log_contact(logger, "N3DEF 144 FN43")
    write_file("log", earlier_contacts)
    keys: Str? = each(control_d, ":quit\r", none)
    if keys is some(typed) { logger.type_text(typed) } else { logger.signal(:term) }
    expect logger.wait_for_exit(1s) == if keys is none { 143 } else { 0 }
    expect screen(logger).text().contains(report) and count_gone(logger) == 1
  })
}

test "a contact that's back in the log by Enter isn't reported, whatever a key saw" with scenarios {
  with_terminal(logger => {
    _ = log_contact(logger, "N3DEF 144 FN43")
    log = io.read_text("log")
    write_file("log", "")
    press(logger, ":scor", "> :scor")
    write_file("log", log)
    press(logger, "e\r", "4 contacts in the log.")
    expect count_gone(logger) == 0
  })
}

test "reports wait for a log that's missing or damaged, and come in the order logged"
    with scenarios {
  with_terminal(logger => {
    first = log_contact(logger, "N3DEF 144 FN43")
    without_second = io.read_text("log")
    second = log_contact(logger, "W1AW 144 FN31")
    write_file("log", without_second)
    press(logger, ":scor", "> :scor")

    if each(false, true) { write_file("log", "oops\n") } else { io.remove("log") }
    press(logger, "e\r", "rover: that failed")
    expect count_gone(logger) == 0

    write_file("log", earlier_contacts)
    press(logger, "\r", "{first}\n{second}\n3 contacts in the log.")
  })
}

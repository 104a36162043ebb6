// A log that's missing at the start, or that's moved or deleted during a run.
import io
import sim
import server/scenarios { CommandResult, read_file, run_command, wait, write_file }
import ../entry
import ./machine { reply, with_machine, with_running_logger }
import ./messages { greeting }
import ./samples { first_line }

test "a log that's missing at the start is created, and the run goes on with it" with scenarios {
  output = """
    0 contacts in the log. Score 0 (0 points x 0 mults)
    You are in FN31.
    #1 K1ABC 144 FN42 from FN31: new mult. Score 1 (1 point x 1 mult)

    """
  with_machine(() => {
    expect run_command("log", input: ":score\n:grid FN31\nK1ABC 144 FN42\n")
      == CommandResult { stdout: greeting + output }
  })
}

type Loss = moved | deleted

fn Loss.happen(self) {
  match self {
    :moved => io.rename("log", "moved")
    :deleted => io.remove("log")
  }
}

// Each entry that needs the log, and its answer if that holds `first_line`.
const entries_and_answers: [(Str, Str)] = [
  (":score", "1 contact in the log. Score 1 (1 point x 1 mult)\n"),
  ("K1AB", "  K1ABC      worked on 144 FN42\n"),
  ("K1ABC 144 FN42", "#2 K1ABC 144 FN42 from FN31: DUPE. Score 1 (1 point x 1 mult)\n"),
]

test "from a pipe, an entry that needs a missing log ends the run, and creates none"
    with scenarios {
  with_running_logger(each("", first_line), logger => {
    each(Loss.all).happen()
    expect reply(logger, ":grid FN32") == "You are in FN32.\n"
    expect reply(logger, each(entries_and_answers).0) == ""
    expect logger.exit_code() == 2 and logger.stderr().contains("missing")
    expect read_file("log") is none
  })
}

test "a contest or a mode isn't set in a log that's missing or damaged" with scenarios {
  left: Text? = each(none, "oops\n")
  with_running_logger(first_line, logger => {
    if left is some(damaged) { write_file("log", damaged) } else { io.remove("log") }
    expect reply(logger, each(":contest K2ROV/R JAN", ":mode CW")) == ""
    expect logger.exit_code() == 2 and read_file("log") == left
  })
}

test ":help and :quit need no log" with scenarios {
  with_running_logger(first_line, logger => {
    each(Loss.all).happen()
    expect reply(logger, ":help\n:quit") == "{entry.help}\n"
    expect logger.exit_code() == 0
    expect read_file("log") is none
  })
}

test "a log that goes missing while the logger waits for its turn isn't created" with scenarios {
  with_running_logger(first_line, logger => {
    other_program = io.open_to_write("log")
    other_program.lock(shared: each(false, true))
    expect reply(logger, each(entries_and_answers).0) == ""
    expect logger.exit_code() is none

    each(Loss.all).happen()
    wait(1s)
    other_program.unlock()
    expect logger.wait_for_exit(1s) == 2 and logger.stderr().contains("missing")
    expect read_file("log") is none
  })
}

test "at whatever instant the log goes, no answer comes from a new one, and no contact goes in one"
    with scenarios {
  (line, answer) = each(entries_and_answers)
  (loss, operation) = (each(Loss.all), each(1..=40))
  with_running_logger(first_line, logger => {
    (printed, lost) =
      sim.pause_at_file_operation(operation, 1m, () => reply(logger, line), _ => loss.happen())
    if operation == 40 { expect lost is none }  // So no operation was left out.
    if lost is none { return }

    expect (printed, logger.exit_code()) == (answer, none)
      or (printed, logger.exit_code()) == ("", 2)
    if printed == "" { expect logger.stderr().contains("missing") }
    expect (read_file("log") else "") == ""
    if loss is :moved {
      kept = io.read_text("moved")
      expect kept.starts_with(first_line)
      if printed.starts_with("#2") { expect kept.lines().size == 2 }
    }
  })
}

// These tests type at the real main and the real line editor, to check that a search is told apart
// from other ways of bringing a line to the prompt.
import server/scenarios { HostProcess, read_file, wait }
import ./end_to_end/typing {
  control_c, control_r, control_s, control_u, earlier_contacts, press, press_for_style, right,
  screen, up, with_terminal,
}
import ./keyboard { certain_dupe }

test "a duplicate that a search finds is red before the Enter that logs it" with scenarios {
  with_terminal(logger => {
    press(logger, "{each(control_r, control_s)}K1ABC", "FN31> K1ABC 144 FN42")
    press_for_style(logger, "\r", "K1ABC 144 FN42", certain_dupe)
    expect read_file("log") == earlier_contacts
    press(logger, "\r", "#4 K1ABC 144 FN42 from FN31: DUPE")
  })
}

test "a search that finds a line that was red before it still takes a second Enter" with scenarios {
  with_terminal(logger => {
    press_for_style(logger, "K1ABC 144 FN42\u{1}", "K1ABC 144 FN42", certain_dupe)
    press(logger, "{control_r}K1ABC\r", "Enter logs it")
    expect read_file("log") == earlier_contacts
  })
}

test "a new contact that a search finds takes one Enter" with scenarios {
  with_terminal(logger => {
    press(logger, ":grid FN32\r", "FN32>")
    press(logger, "{control_r}K1ABC\r", "#4 K1ABC 144 FN42 from FN32: ok")
  })
}

// Ways to bring a line to the prompt, to change it, and to enter it.
table Keys    | text: Str {
  typed       | "K1ABC 144 FN42"
  pasted      | "\u{1b}[200~K1XBC 432 FN42\u{1b}[201~"
  suggested   | "W2{right}"
  completed   | "K1 144 FN42\u{1}{right}{right}\t\t\t"
  recalled    | up
  found       | "{control_r}K1ABC"
  found_ahead | "{control_s}FN42"
  found_again | control_r
  not_found   | "{control_r}Q"
  left_search | "\u{7}"
  at_start    | "\u{1}"
  cut         | "\u{5}{control_u}"
  yanked      | "\u{19}"
  dropped     | control_c
  entered     | "\r"
}

type KeysList = List<Keys> where it.size <= 6

// Whether the line that's being edited is red. It's on the last row that has a prompt.
fn is_red(logger: HostProcess) -> Bool {
  rows = screen(logger).runs()
  row = rows.last_where(runs => runs.any(run => run.text.starts_with("FN31") and run.style.bold))
    else panic("there's no prompt")
  row.any(run => run.style == certain_dupe)
}

// Presses these keys, and then Enter twice.
fn check_dupes_were_red(keys: [Keys]) {
  with_terminal(
    logger => for key in keys + [:entered, :entered] {
      (was_red, earlier) = (is_red(logger), logger.terminal_output().count(": DUPE."))
      is_choosing = screen(logger).text().contains("K1XBC  K1ABC")  // Enter then only chooses.
      logger.type_text(key.text)
      wait(1s)

      is_due = key is :entered and was_red and not is_choosing
      expect logger.terminal_output().count(": DUPE.") == earlier + if is_due { 1 } else { 0 }
    }
  )
}

test "however a duplicate reached the prompt, Enter logs it exactly when it's red" with scenarios {
  check_dupes_were_red([each(Keys.all), each(Keys.all)])
}

test "Enter logs a duplicate exactly when it's red, after more keys too" (keys: KeysList)
    with scenarios {
  check_dupes_were_red(keys)
}

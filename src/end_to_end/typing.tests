// Helpers that type at the real main, on a simulated terminal.
import extra/tui
import server/scenarios { HostProcess, becomes_true, start_command }
import ./machine { with_machine }

pub const earlier_contacts = """
  2027-01-16T19:00:00Z K1ABC 144 FN31 FN42
  2027-01-16T19:01:00Z K1XBC 432 FN31 FN42
  2027-01-16T19:02:00Z W2XYZ/R 50 FN31 FN20

  """

pub const up = "\u{1b}[A"
pub const left = "\u{1b}[D"
pub const right = "\u{1b}[C"
pub const backspace = "\u{7f}"
pub const control_c = "\u{3}"
pub const control_d = "\u{4}"
pub const control_r = "\u{12}"
pub const control_s = "\u{13}"
pub const control_u = "\u{15}"

// Starts a logger on `earlier_contacts`, and waits for its prompt.
pub fn with_terminal(scene: fn(HostProcess)) {
  with_machine(earlier_contacts, () => {
    logger = start_command("log", has_terminal: true)
    press(logger, "", "FN31>")
    scene(logger)
  })
}

pub fn screen(logger: HostProcess) -> tui.Frame {
  var pane = tui.Pane.new(80, 24, 0)
  _ = pane.push(logger.terminal_output().bytes)
  pane.frame(0)
}

// Types the keys, and waits for the screen to show the text.
pub fn press(logger: HostProcess, keys: Str, expected: Str) {
  logger.type_text(keys)
  expect becomes_true(1s, () => screen(logger).text().contains(expected))
}

// Types the keys, and waits for the text to be shown in this style.
pub fn press_for_style(logger: HostProcess, keys: Str, text: Str, style: tui.Style) {
  logger.type_text(keys)
  expect becomes_true(1s, () => screen(logger).runs().any(row => {
    row.any(run => run.text.starts_with(text) and run.style == style)
  }))
}

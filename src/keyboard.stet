// Reads entries at a terminal, with a line editor.

import screen_io
import extra/prompt
import extra/term_ui { Completions, Validation }
import extra/tui
import ./contact { Band, Contact, Grid }
import ./entry
import ./search_detector
import ./session { Hints, Session }

// Runs until the operator leaves. Fails with NoTerminal if the terminal can't show a line editor.
pub fn run(edit session: Session) {
  claim session.keeps_to_typed_bands(old session.current_band)

  var input = prompt.Input.new("", session.logbook.sheet.contacts.map(as_typed))
  input.show_suggestions = true
  loop {
    invariant session.keeps_to_typed_bands(old session.current_band)

    // After a signal, the program ends by that signal once main returns.
    answer = read_line(edit input, edit session) catch screen_io.Interrupted(_) { return }
    line = match answer {
      :text(line) => line
      :interrupted => continue
      :eof => return
    }

    typed = entry.parse(line, session.own_grid, session.current_band) catch _ {
      panic("Enter only submits a valid line")
    }

    wants_more = session.run(typed) catch e {
      // The contest goes on, so keep the line for another try.
      Log.line("rover: that failed, and Enter tries it again: {e}")
      input.set_text(line)
      continue
    }

    if not wants_more { return }
  }
}

fn read_line(edit input: prompt.Input, edit session: Session) -> prompt.LineResult {
  claim session.current_band == old session.current_band

  (own_grid, current_band) = (session.own_grid, session.current_band)
  on_band = if current_band is some(band) { " {band.label}" } else { "" }
  input.label = [tui.Run { text: "{own_grid else ""}{on_band}> ", style: tui.Style { bold: true } }]
  with Hints = edit session {
    search_detector.read_line(
      edit input,
      complete: before => complete(before),
      highlight: line => highlight(line),
      validate: (line, is_searching) => validate(line, own_grid, current_band, is_searching),
    )
  }
}

fn as_typed(contact: Contact) -> Text { "{contact.call} {contact.band.label} {contact.received}" }

// Only the first word of a line is a call.
fn complete(before_cursor: Str) -> Completions {
  word = before_cursor.trim_start()
  candidates = if word.bytes.any(c => c.is_space()) { [] } else { Hints.completions(word) }
  Completions { start: before_cursor.size - word.size, candidates }
}

fn validate(line: Str, own_grid: Grid?, current_band: Band?, is_searching: Bool) -> Validation {
  _ = entry.parse(line, own_grid, current_band) catch refusal { return :invalid(refusal.message()) }

  // A search shows no highlight. Refusing the line ends it, and turns the line red for the next
  // Enter.
  if is_searching and Hints.warning(line) == :ok(:certain) {
    return :invalid("that's a duplicate: Enter logs it")
  }

  :valid
}

// The two styles differ in more than color, for terminals and eyes that have none.
const possible_dupe = tui.Style { color: :yellow, underline: true }
pub const certain_dupe = tui.Style { color: :red, bold: true, reverse: true }

fn highlight(line: Str) -> List<tui.StyledRange> {
  :ok(warning) = Hints.warning(line) else return []  // The logger is being stopped.
  style = match warning {
    :clear => return []
    :possible => possible_dupe
    :certain => certain_dupe
  }

  [tui.StyledRange { start: 0, end: line.size, style }]
}

// Reads entries at a terminal, with a line editor.

import screen_io { ScreenIo }
import terminal
import extra/prompt
import extra/term_ui { Completions, Validation }
import extra/tui
import ./contact { Band, Contact, Grid }
import ./entry
import ./session { Hints, Session }

// Runs until the operator leaves. Fails with NoTerminal if the terminal can't show a line editor.
pub fn run(edit session: Session) {
  claim session.keeps_to_typed_bands(old session.current_band)

  var input = prompt.Input.new("", session.logbook.sheet.contacts.map(as_typed))
  input.show_suggestions = true
  loop {
    invariant session.keeps_to_typed_bands(old session.current_band)

    // After a signal, the program ends by that signal once main returns.
    answer = read_line(edit input, edit session) catch screen_io.Interrupted(_) { return }
    line = match answer {
      :text(line) => line
      :interrupted => continue
      :eof => return
    }

    typed = entry.parse(line, session.own_grid, session.current_band) catch _ {
      panic("Enter only submits a valid line")
    }

    wants_more = session.run(typed) catch e {
      // The contest goes on, so keep the line for another try.
      Log.line("rover: that failed, and Enter tries it again: {e}")
      input.set_text(line)
      continue
    }

    if not wants_more { return }
  }
}

fn read_line(edit input: prompt.Input, edit session: Session) -> prompt.LineResult {
  claim session.current_band == old session.current_band

  (own_grid, current_band) = (session.own_grid, session.current_band)
  on_band = if current_band is some(band) { " {band.label}" } else { "" }
  input.label = [tui.Run { text: "{own_grid else ""}{on_band}> ", style: tui.Style { bold: true } }]
  with Hints = edit session, Highlight = HighlightState {} {
    terminal.prompt(io => with ScreenIo = io {
      with ScreenIo = KeyWatcher {} {
        input.read(
          complete: before => complete(before),
          validate: (before, after) => validate("{before}{after}", own_grid, current_band),
          highlight: (before, after) => highlight("{before}{after}"),
        )
      }
    })
  }
}

// The editor asks for the highlight as it takes each key, and so before it validates a line at
// Enter. But in a search of the history it shows none, and not asking is its only sign of that.
shared port Highlight = HighlightState { set_shown, is_shown }

type HighlightState { was_asked_for: Bool = false }

fn HighlightState.set_shown(edit self, is_shown: Bool) { @was_asked_for = is_shown }
fn HighlightState.is_shown(self) -> Bool { @was_asked_for }

// Passes on each key, and takes the highlight to be hidden until the editor asks for it again.
type KeyWatcher {}

KeyWatcher is ScreenIo {
  forward size, palette, is_full_screen, hold, release, draw, write, wait_for_resize, suspend

  fn read(self, max_bytes: Size) -> ScreenIo.read {
    keys = ScreenIo.read(max_bytes)
    Highlight.set_shown(false)
    keys
  }
}

fn as_typed(contact: Contact) -> Text { "{contact.call} {contact.band.label} {contact.received}" }

// Only the first word of a line is a call.
fn complete(before_cursor: Str) -> Completions {
  word = before_cursor.trim_start()
  candidates = if word.bytes.any(c => c.is_space()) { [] } else { Hints.completions(word) }
  Completions { start: before_cursor.size - word.size, candidates }
}

fn validate(line: Str, own_grid: Grid?, current_band: Band?) -> Validation {
  _ = entry.parse(line, own_grid, current_band) catch refusal { return :invalid(refusal.message()) }

  // Refusing the line ends the search, and leaves it highlighted for the next Enter.
  if not Highlight.is_shown() and Hints.warning(line) == :ok(:certain) {
    return :invalid("that's a duplicate: Enter logs it")
  }

  :valid
}

// The two styles differ in more than color, for terminals and eyes that have none.
const possible_dupe = tui.Style { color: :yellow, underline: true }
const certain_dupe = tui.Style { color: :red, bold: true, reverse: true }

fn highlight(line: Str) -> List<tui.StyledRange> {
  Highlight.set_shown(true)
  :ok(warning) = Hints.warning(line) else return []  // The logger is being stopped.
  style = match warning {
    :clear => return []
    :possible => possible_dupe
    :certain => certain_dupe
  }

  [tui.StyledRange { start: 0, end: line.size, style }]
}

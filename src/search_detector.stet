// Tells whether Enter was pressed during a Ctrl-R or Ctrl-S search of the history, where the line
// editor shows no highlight.
//
// The editor doesn't say when it's searching, so this rests on something that it doesn't promise:
// it asks for the highlight as it takes each key, even Enter, before it validates the line, but it
// doesn't ask during a search. So a key for which it hasn't asked is taken to be part of a search.
// If the editor changes that, a duplicate could be logged unseen, or need a needless second Enter.
// The tests in search_detector.tests guard against both.

import screen_io { ScreenIo }
import terminal
import extra/prompt
import extra/term_ui { Completions, Validation }
import extra/tui

// Reads a line at the terminal. `complete` is given the text before the cursor, and the other two
// the whole line. `validate` is also told whether a search is open.
pub fn read_line(
  edit input: prompt.Input,
  complete: fn(Str) -> Completions,
  highlight: fn(Str) -> List<tui.StyledRange>,
  validate: fn(Str, Bool) -> Validation,
) -> prompt.LineResult {
  with Search = SearchDetector {} {
    terminal.prompt(io => with ScreenIo = io {
      with ScreenIo = KeyWatcher {} {
        input.read(
          complete: before => complete(before),
          highlight: (before, after) => {
            Search.note_highlight()
            highlight("{before}{after}")
          },
          validate: (before, after) => validate("{before}{after}", Search.is_open()),
        )
      }
    })
  }
}

// It's a port so that the editor's closures and the KeyWatcher can share it.
shared port Search = SearchDetector { note_key, note_highlight, is_open }

type SearchDetector { has_highlighted_since_key: Bool = false }

fn SearchDetector.note_key(edit self) { @has_highlighted_since_key = false }
fn SearchDetector.note_highlight(edit self) { @has_highlighted_since_key = true }
fn SearchDetector.is_open(self) -> Bool { not @has_highlighted_since_key }

// Notes each key on its way from the terminal to the editor.
type KeyWatcher {}

KeyWatcher is ScreenIo {
  forward size, palette, is_full_screen, hold, release, draw, write, wait_for_resize, suspend

  fn read(self, max_bytes: Size) -> ScreenIo.read {
    keys = ScreenIo.read(max_bytes)
    Search.note_key()
    keys
  }
}

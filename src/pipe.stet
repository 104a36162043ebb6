// Reads entries with no line editor, as from a pipe. Nobody is there to correct a line, so after
// one that may have been meant to change the grid or the band, the old one isn't used again.

import io
import system
import ./contact { is_band_name, parse_call }
import ./entry { Refusal }
import ./session { Session }

// Returns 1 if any line was refused, and otherwise 0.
pub fn run(edit session: Session) -> u8 {
  // Success means that each line that was read was accepted, and was carried out.
  claim if succeeds and result == 0 {
    after io.Reader.read_line(_, _) returned some(bytes) {
      any entry.parse(line, _, _) returned typed {
        line == bytes.utf8_lossy() and Session.run(typed: typed) returned _
      }
    }
  }

  var input = io.stdin(), number = 0, exit_code: u8 = 0
  while input.read_line() is some(bytes) {
    invariant session.keeps_to_typed_bands(old session.current_band)

    number += 1
    line = bytes.utf8_lossy()
    typed = entry.parse(line, session.own_grid, session.current_band) catch refusal {
      // The contacts that follow weren't made from the old grid, so they mustn't be logged from it.
      if may_be_move(line, refusal) { session.forget_grid() }
      session.forget_band()  // The line may have named a new one.

      exit_code = io.report(1, "rover: line {number}: {system.unquoted_line(refusal.message())}")
      continue
    }

    // It's only looked up, but may have been meant as a change of band.
    if typed is :search(heard) and is_band_name(heard) { session.forget_band() }

    if not session.run(typed) { break }
  }

  exit_code
}

// Whether a line that was refused may have been meant as a move, such as `:gird FN32` or
// `grid FN32`. One with no digit names no grid, and one that begins with a call is a contact.
fn may_be_move(line: Str, refusal: Refusal) -> Bool {
  // The operator has left the old grid, even if the line names no new one.
  claim if refusal is :bad_move { result }
  claim if refusal is :bad_contest | :bad_mode | :doubtful_call(_) { not result }

  match refusal {
    :bad_move => true
    :unknown_command | :not_a_contact => {
      line.bytes.any(c => c.is_digit()) and not begins_with_call(line)
    }
    :field(_)
      | :no_own_grid
      | :no_band
      | :no_own_grid_or_band
      | :doubtful_call(_)
      | :bad_contest
      | :bad_mode => false
  }
}

fn begins_with_call(line: Str) -> Bool {
  first = line.words().first() else return false
  _ = parse_call(first) catch _ { return false }
  true
}

// The log's text. It has a line for each contact, with its time, call, band, sent grid and
// received grid:
//
//     2027-01-16T19:02:11Z K1ABC/R 144 FN31 FN42

import time
import ./contact { Contact, parse_band, parse_call, parse_grid }
import ./sheet { Sheet }

// Ends a line that a crash cut short, so that it's skipped from then on without being removed.
const unfinished_mark = " #unfinished"

// How the log ends. After a crash or a hand edit, its last line may have no line break. A contact
// ends with a grid, whose size is fixed, so a part of one can't be taken for a whole one.
pub type Ending = line_break | whole_contact | unfinished_line

pub data Contents { sheet: Sheet, ending: Ending }
pub data DamagedLine { number: Int }

pub DamagedLine is Shown {
  fn text(self) -> LogLine {
    "line {@number} of the log isn't TIME CALL BAND SENT RECEIVED"
  }
}

pub fn read(log: [u8]) -> Contents {
  var sheet = Sheet(), ending = Ending.line_break
  lines = log.split('\n').list()
  for index, bytes in lines {
    line = bytes.trim()
    if line.is_empty() { continue }

    is_last = index == lines.size - 1
    if parse_line(line) is some(contact) {
      _ = sheet.add(contact)
      if is_last { ending = :whole_contact }
    } else if is_last {
      ending = :unfinished_line
    } else if not bytes.trim_end().ends_with(unfinished_mark) {
      fail DamagedLine { number: index + 1 }
    }
  }

  Contents { sheet, ending }
}

fn parse_line(line: [u8]) -> Contact? {
  text = try line.utf8()
  [logged_at, call, band, sent, received] = text.words().list() else return none
  _ = try time.parse(logged_at)
  Contact {
    call: parse_call(call),
    band: parse_band(band),
    sent: parse_grid(sent),
    received: parse_grid(received),
  } catch _ {
    none
  }
}

// Returns the text that adds a contact to a log with this ending.
pub fn addition(ending: Ending, contact: Contact, now: Moment) -> Text {
  opening = match ending {
    :line_break => ""
    :whole_contact => "\n"
    :unfinished_line => "{unfinished_mark}\n"
  }

  logged_at = time.Timestamp.of(now).format_fixed(0)
  "{opening}{logged_at} {contact.call} {contact.band.label} {contact.sent} {contact.received}\n"
}

// The log's text. It has a line for each contact, with its time, call, band, sent grid and
// received grid:
//
//     2027-01-16T19:02:11Z K1ABC/R 144 FN31 FN42

part proofs/log_format

import time
import ./contact { Contact, parse_band, parse_call, parse_grid, spells, spells_band }
import ./proofs/words as word_lemmas
import ./sheet { Sheet }

// Ends a line that a crash cut short, so that it's skipped from then on without being removed.
const unfinished_mark = " #unfinished"

// After a power cut, an unfinished write may read as zeros. If the contact before it had no line
// break, they follow that contact directly, and mustn't spoil it.
const lost_bytes = ascii_set("\u{0}")

// Some editors put this at the start of a file, where it can't be seen.
const byte_order_mark = "\u{feff}"

// Returns the log that a file holds.
pub fn text_of(file: [u8]) -> [u8] {
  claim file == result or file == byte_order_mark.bytes + result

  file.strip_prefix(byte_order_mark) else file
}

// How the log ends. After a crash or a hand edit, its last line may have no line break. A contact
// ends with a grid, whose size is fixed, so a part of one can't be taken for a whole one.
pub type Ending = line_break | whole_contact | unfinished_line

pub data Contents { sheet: Sheet, ending: Ending }
pub data DamagedLine { number: Int }

pub DamagedLine is Shown {
  fn text(self) -> LogLine {
    "line {@number} of the log isn't TIME CALL BAND SENT RECEIVED"
  }
}

// Whether the line is a time and then this contact's fields.
spec fn records(line: [u8], contact: Contact) -> Bool {
  text = line.trim_end_chars(lost_bytes)
  is_utf8(text)
    and text.word_list() is [logged_at, call, band, sent, received]
    and time.is_valid_timestamp(logged_at)
    and spells(call, contact.call)
    and spells_band(band, contact.band)
    and spells(sent, contact.sent)
    and spells(received, contact.received)
}

spec fn is_contact(line: [u8]) -> Bool {
  any contact: Contact { records(line, contact) }
}

spec fn is_blank(line: [u8]) -> Bool {
  every c in line { c.is_space() }
}

spec fn is_marked(line: [u8]) -> Bool {
  any end in 0..=line.size {
    line[..end].ends_with(unfinished_mark) and is_blank(line[end..])
  }
}

spec fn is_damaged(line: [u8]) -> Bool {
  not (is_blank(line) or is_contact(line) or is_marked(line))
}

// Whether the lines record just these contacts, in this order.
spec fn record_all(lines: [List<u8>], contacts: [Contact]) -> Bool {
  opaque

  contact_lines = lines.filter(line => is_contact(line))
  contact_lines.size == contacts.size
    and every i, contact in contacts { records(contact_lines[i], contact) }
}

// What follows the last line break may have been cut short, so it never counts as damage.
spec fn is_readable(log: [u8]) -> Bool {
  lines = log.parts('\n')
  every line in lines[..lines.size - 1] { not is_damaged(line) }
}

spec fn ending_of(log: [u8]) -> Ending {
  lines = log.parts('\n')
  last = lines[lines.size - 1]
  if is_blank(last) {
    :line_break
  } else if is_contact(last) {
    :whole_contact
  } else {
    :unfinished_line
  }
}

// Whether the log has no damaged line, holds just these contacts, and ends in this way.
pub spec fn holds(log: [u8], contacts: [Contact], ending: Ending) -> Bool {
  opaque

  is_readable(log) and record_all(log.parts('\n'), contacts) and ending == ending_of(log)
}

pub fn read(log: [u8]) -> Contents {
  claim succeeds == is_readable(log)
  claim if succeeds { holds(log, result.sheet.contacts, result.ending) }
  claim if fails DamagedLine { number } {
    log.parts('\n').find_where(line => is_damaged(line)) == number - 1
  }

  var sheet = Sheet(), ending = Ending.line_break
  lines = log.split('\n').list()
  for index, line in lines {
    invariant record_all(log.parts('\n')[..index], sheet.contacts)
    invariant every i in 0..min(index, lines.size - 1) { not is_damaged(lines[i]) }
    invariant ending == if index == lines.size { ending_of(log) } else { :line_break }

    proof next_line(log.parts('\n'), index, sheet.contacts)
    if line.trim().is_empty() { continue }

    is_last = index == lines.size - 1
    if parse_line(line) is some(contact) {
      _ = sheet.add(contact)
      if is_last { ending = :whole_contact }
    } else if is_last {
      ending = :unfinished_line
    } else if not has_mark(line) {
      fail DamagedLine { number: index + 1 }
    }
  }

  Contents { sheet, ending }
}

// A sheet that's been kept in step with a log has the contacts and the score of a fresh reading.
pub proof fn same_as_afresh(log: [u8], sheet: Sheet, ending: Ending) {
  require log.size <= Size.max_items() and holds(log, sheet.contacts, ending)

  claim if read(log) returns fresh {
    fresh.sheet.contacts == sheet.contacts
      and fresh.sheet.points() == sheet.points()
      and fresh.sheet.multipliers() == sheet.multipliers()
  }

  if read(log) returns fresh {
    one_reading(log.parts('\n'), fresh.sheet.contacts, sheet.contacts)
  }
}

fn has_mark(line: [u8]) -> Bool {
  claim result == is_marked(line)

  line.trim_end().ends_with(unfinished_mark)
}

fn parse_line(line: [u8]) -> Contact? {
  claim every contact: Contact { (result == contact) == records(line, contact) }

  text = try line.trim_end_chars(lost_bytes).utf8()
  [logged_at, call, band, sent, received] = text.words().list() else return none
  _ = try time.parse(logged_at)
  Contact {
    call: parse_call(call),
    band: parse_band(band),
    sent: parse_grid(sent),
    received: parse_grid(received),
  } catch _ {
    none
  }
}

spec fn opening_for(ending: Ending) -> [u8] {
  match ending {
    :line_break => []
    :whole_contact => ['\n']
    :unfinished_line => unfinished_mark.bytes + ['\n']
  }
}

pub spec fn is_addition(text: [u8], ending: Ending, contact: Contact) -> Bool {
  any line: List<u8> {
    records(line, contact) and not line.has('\n') and text == opening_for(ending) + line + ['\n']
  }
}

// An added contact reads back after all the earlier ones, and nothing else is gained or lost.
pub proof fn reads_back(
  log: [u8],
  contacts: [Contact],
  ending: Ending,
  text: [u8],
  contact: Contact,
) {
  require holds(log, contacts, ending) and is_addition(text, ending, contact)

  claim holds(log + text, contacts + [contact], :line_break)

  prove every line: List<u8> {
    if records(line, contact) and not line.has('\n') {
      holds(log + (opening_for(ending) + line + ['\n']), contacts + [contact], :line_break)
    }
  } by {
    if records(line, contact) and not line.has('\n') {
      line_added(log, contacts, ending, line, contact)
    }
  }
}

// Returns the text that adds a contact to a log with this ending.
pub fn addition(ending: Ending, contact: Contact, now: Moment) -> Text {
  claim is_addition(result, ending, contact)

  opening = match ending {
    :line_break => ""
    :whole_contact => "\n"
    :unfinished_line => "{unfinished_mark}\n"
  }

  line = format_line(contact, now)
  "{opening}{line}\n"
}

fn format_line(contact: Contact, now: Moment) -> Text {
  claim records(result, contact) and not result.has('\n')

  logged_at = time.Timestamp.of(now).format_fixed(0)
  proof time.timestamp_round_trip(time.seconds_and_nanos(now).0, [], 0)
  proof fields_read_back(logged_at, contact)
  "{logged_at} {contact.call} {contact.band.label} {contact.sent} {contact.received}"
}

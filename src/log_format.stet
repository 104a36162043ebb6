// The log's text. It has a line for each contact, with its time, call, band, sent grid and
// received grid, and one for each time that the contest or the mode was set:
//
//     2027-01-16T19:00:05Z :contest K2ROV/R JAN
//     2027-01-16T19:01:40Z :mode CW
//     2027-01-16T19:02:11Z K1ABC/R 144 FN31 FN42

part proofs/log_format

import time
import ./contact { Contact, parse_band, parse_call, parse_grid, spells, spells_band }
import ./contest { Contest, Mode, parse_contest, parse_mode }
import ./proofs/words as word_lemmas
import ./record { Fact, Record }
import ./sheet { Sheet }

// Ends a line that a crash cut short, so that it's skipped from then on without being removed.
pub const mark = "#unfinished"
const unfinished_mark = " {mark}"

// After a power cut, an unfinished write may read as zeros. If the record before it had no line
// break, they follow that record directly, and mustn't spoil it.
const lost_bytes = ascii_set("\u{0}")

// Some editors put this at the start of a file, where it can't be seen.
const byte_order_mark = "\u{feff}"

// Returns the log that a file holds.
pub fn text_of(file: [u8]) -> [u8] {
  claim file == result or file == byte_order_mark.bytes + result

  file.strip_prefix(byte_order_mark) else file
}

// How the log ends. After a crash or a hand edit, its last line may have no line break. A record
// ends with a grid, a month or a mode, whose size is fixed, so a part of one can't be taken for a
// whole one.
pub type Ending = line_break | whole_record | unfinished_line

pub const unfinished_notice: LogLine = "the log's last line is unfinished, and doesn't count"

// `marked` has the numbers of the lines that were skipped and have the mark.
pub data Contents { records: List<Record>, sheet: Sheet, ending: Ending, marked: List<Int> }

pub data DamagedLine { number: Int }

pub DamagedLine is Shown {
  fn text(self) -> LogLine {
    "line {@number} of the log isn't TIME CALL BAND SENT RECEIVED, TIME :contest CALL NAME or TIME :mode MODE"
  }
}

// Whether the words after the line's first are this fact's.
spec fn spells_fact(text: [u8], fact: Fact) -> Bool {
  opaque

  words = text.word_list()
  match fact {
    :contact(contact) => words is [_, call, band, sent, received]
      and spells(call, contact.call)
      and spells_band(band, contact.band)
      and spells(sent, contact.sent)
      and spells(received, contact.received)
    :contest(contest) => words is [_, command, call, month]
      and spells(command, ":CONTEST")
      and spells(call, contest.call)
      and spells(month, contest.month.label)
    :mode(mode) =>
      words is [_, command, name] and spells(command, ":MODE") and spells(name, mode.label)
  }
}

// Whether the line is this record's time and then its fact.
spec fn states(line: [u8], record: Record) -> Bool {
  text = line.trim_end_chars(lost_bytes)
  is_utf8(text)
    and text.word_list() is [logged_at, ..]
    and time.parsed_timestamp(logged_at) is some((seconds, nanos, _))
    and record.logged_at.to_parts() == (seconds, nanos)
    and spells_fact(text, record.fact)
}

spec fn is_record(line: [u8]) -> Bool {
  any record: Record { states(line, record) }
}

spec fn is_blank(line: [u8]) -> Bool {
  every c in line { c.is_space() }
}

spec fn is_marked(line: [u8]) -> Bool {
  any end in 0..=line.size {
    line[..end].ends_with(unfinished_mark) and is_blank(line[end..])
  }
}

spec fn is_damaged(line: [u8]) -> Bool {
  not (is_blank(line) or is_record(line) or is_marked(line))
}

// Whether the lines state just these records, in this order.
spec fn state_all(lines: [List<u8>], records: [Record]) -> Bool {
  opaque

  record_lines = lines.filter(line => is_record(line))
  record_lines.size == records.size
    and every i, record in records { states(record_lines[i], record) }
}

// What follows the last line break may have been cut short, so it never counts as damage.
spec fn is_readable(log: [u8]) -> Bool {
  lines = log.parts('\n')
  every line in lines[..lines.size - 1] { not is_damaged(line) }
}

spec fn ending_of(log: [u8]) -> Ending {
  lines = log.parts('\n')
  last = lines[lines.size - 1]
  if is_blank(last) {
    :line_break
  } else if is_record(last) {
    :whole_record
  } else {
    :unfinished_line
  }
}

// Whether the log has no damaged line, holds just these records, and ends in this way.
pub spec fn holds(log: [u8], records: [Record], ending: Ending) -> Bool {
  opaque

  is_readable(log) and state_all(log.parts('\n'), records) and ending == ending_of(log)
}

pub fn read(log: [u8]) -> Contents {
  claim succeeds == is_readable(log)
  claim if succeeds {
    holds(log, result.records, result.ending) and result.sheet.sums_up(result.records)
  }

  claim if fails DamagedLine { number } {
    log.parts('\n').find_where(line => is_damaged(line)) == number - 1
  }

  // No line is skipped without a trace, unless it's blank.
  claim if succeeds {
    every i, line in log.parts('\n') {
      is_blank(line)
        or is_record(line)
        or result.marked.has(i + 1)
        or (i == log.parts('\n').size - 1 and result.ending is :unfinished_line)
    }
  }

  var records = List<Record>(), ending = Ending.line_break, marked = List<Int>()
  lines = log.split('\n').list()
  for index, line in lines {
    invariant state_all(log.parts('\n')[..index], records)
    invariant every i in 0..min(index, lines.size - 1) { not is_damaged(lines[i]) }
    invariant ending == if index == lines.size { ending_of(log) } else { :line_break }
    invariant every i in 0..min(index, lines.size - 1) {
      is_blank(lines[i]) or is_record(lines[i]) or marked.has(i + 1)
    }

    proof next_line(log.parts('\n'), index, records)
    if line.trim().is_empty() { continue }

    is_last = index == lines.size - 1
    if parse_line(line) is some(record) {
      records.push(record)
      if is_last { ending = :whole_record }
    } else if has_mark(line) {
      marked.push(index + 1)
      if is_last { ending = :unfinished_line }
    } else if is_last {
      ending = :unfinished_line
    } else {
      fail DamagedLine { number: index + 1 }
    }
  }

  sheet = Sheet.of(records)
  Contents { records, sheet, ending, marked }
}

// A sheet that's been kept in step with a log has the contest, the mode, the contacts and the score
// of a fresh reading.
pub proof fn same_as_afresh(log: [u8], records: [Record], sheet: Sheet, ending: Ending) {
  require log.size <= Size.max_items() and holds(log, records, ending) and sheet.sums_up(records)

  claim if read(log) returns fresh {
    fresh.sheet.contest == sheet.contest
      and fresh.sheet.mode == sheet.mode
      and fresh.sheet.contacts == sheet.contacts
      and fresh.sheet.points() == sheet.points()
      and fresh.sheet.multipliers() == sheet.multipliers()
  }

  if read(log) returns fresh { one_reading(log.parts('\n'), fresh.records, records) }
}

fn has_mark(line: [u8]) -> Bool {
  claim result == is_marked(line)

  line.trim_end().ends_with(unfinished_mark)
}

fn parse_line(line: [u8]) -> Record? {
  claim every record: Record { (result == record) == states(line, record) }

  text = try line.trim_end_chars(lost_bytes).utf8()
  words = text.words().list()
  logged_at = time.Timestamp.parse(try words.first()) catch _ { return none }
  fact = parse_fact(words[1..])
  prove every other: Fact { (fact == other) == spells_fact(text, other) } by { cases other }
  Record { logged_at, fact: try fact }
}

fn parse_fact(words: [Str]) -> Fact? {
  first = try words.first()
  if first.equals_no_case_ascii(":contest") { return :contest(try parse_contest(words[1..])) }
  if first.equals_no_case_ascii(":mode") { return :mode(try parse_mode(words[1..])) }

  [call, band, sent, received] = words else return none
  contact = Contact {
    call: parse_call(call),
    band: parse_band(band),
    sent: parse_grid(sent),
    received: parse_grid(received),
  } catch _ {
    return none
  }

  :contact(contact)
}

spec fn opening_for(ending: Ending) -> [u8] {
  match ending {
    :line_break => []
    :whole_record => ['\n']
    :unfinished_line => unfinished_mark.bytes + ['\n']
  }
}

pub spec fn is_addition(text: [u8], ending: Ending, record: Record) -> Bool {
  any line: List<u8> {
    states(line, record) and not line.has('\n') and text == opening_for(ending) + line + ['\n']
  }
}

// An added record reads back after all the earlier ones, and nothing else is gained or lost.
pub proof fn reads_back(log: [u8], records: [Record], ending: Ending, text: [u8], record: Record) {
  require holds(log, records, ending) and is_addition(text, ending, record)

  claim holds(log + text, records + [record], :line_break)

  prove every line: List<u8> {
    if states(line, record) and not line.has('\n') {
      holds(log + (opening_for(ending) + line + ['\n']), records + [record], :line_break)
    }
  } by {
    if states(line, record) and not line.has('\n') {
      line_added(log, records, ending, line, record)
    }
  }
}

// Returns the text that adds a record to a log with this ending.
pub fn addition(ending: Ending, record: Record) -> Text {
  proved require record.logged_at.to_parts().1 == 0

  claim is_addition(result, ending, record)

  opening = match ending {
    :line_break => ""
    :whole_record => "\n"
    :unfinished_line => "{unfinished_mark}\n"
  }

  line = format_line(record)
  "{opening}{line}\n"
}

pub fn format_line(record: Record) -> Text {
  proved require record.logged_at.to_parts().1 == 0

  claim states(result, record) and not result.has('\n')

  logged_at = record.logged_at.format_fixed(0)
  proof time.timestamp_round_trip(record.logged_at.to_parts().0, [], 0)
  match record.fact {
    :contact(contact) => {
      proof fields_read_back(logged_at, contact)
      "{logged_at} {contact.call} {contact.band.label} {contact.sent} {contact.received}"
    }
    :contest(contest) => {
      proof contest_reads_back(logged_at, contest)
      "{logged_at} :contest {contest.call} {contest.month.label}"
    }
    :mode(mode) => {
      proof mode_reads_back(logged_at, mode)
      "{logged_at} :mode {mode.label}"
    }
  }
}

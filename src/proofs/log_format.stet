part of log_format

proof fn fields_read_back(logged_at: [u8], contact: Contact) {
  require word_lemmas.is_word(logged_at)

  spec with_call = logged_at + [' '] + contact.call.bytes
  spec with_band = with_call + [' '] + contact.band.label.bytes
  spec with_sent = with_band + [' '] + contact.sent.bytes
  spec line = with_sent + [' '] + contact.received.bytes
  claim line.word_list() == [
    logged_at,
    contact.call.bytes,
    contact.band.label.bytes,
    contact.sent.bytes,
    contact.received.bytes,
  ]
  claim not line.has('\n')
  claim spells_band(contact.band.label, contact.band)
  claim spells_fact(line, :contact(contact))

  word_lemmas.word_added(logged_at, contact.call)
  word_lemmas.word_added(with_call, contact.band.label)
  word_lemmas.word_added(with_band, contact.sent)      // A grid is one word too.
  word_lemmas.word_added(with_sent, contact.received)  // So is the last field.
}

proof fn contest_reads_back(logged_at: [u8], contest: Contest) {
  require word_lemmas.is_word(logged_at)

  spec with_command = logged_at + [' '] + ":contest".bytes
  spec with_call = with_command + [' '] + contest.call.bytes
  spec line = with_call + [' '] + contest.month.label.bytes
  claim line.word_list()
    == [logged_at, ":contest".bytes, contest.call.bytes, contest.month.label.bytes]
  claim not line.has('\n') and line.trim_end_chars(lost_bytes) == line
  claim spells_fact(line, :contest(contest))

  word_lemmas.word_added(with_command, contest.call)
  word_lemmas.word_added(with_call, contest.month.label)
}

proof fn mode_reads_back(logged_at: [u8], mode: Mode) {
  require word_lemmas.is_word(logged_at)

  spec with_command = logged_at + [' '] + ":mode".bytes
  spec line = with_command + [' '] + mode.label.bytes
  claim line.word_list() == [logged_at, ":mode".bytes, mode.label.bytes]
  claim not line.has('\n') and line.trim_end_chars(lost_bytes) == line
  claim spells_fact(line, :mode(mode))
}

// More text only changes the last line, and adds lines after it.
proof fn last_line_extended(log: [u8], more: [u8]) {
  decreases log.size

  spec lines = log.parts('\n')
  claim (log + more).parts('\n')
    == lines[..lines.size - 1] + (lines[lines.size - 1] + more).parts('\n')
  claim not lines[lines.size - 1].has('\n')

  end = log.find_or_end('\n')
  if end < log.size {
    last_line_extended(log[end + 1..], more)
    prove log + more == log[..end] + ['\n'] + (log[end + 1..] + more)
  }
}

proof fn line_recorded(lines: [List<u8>], records: [Record], line: [u8], record: Record) {
  require state_all(lines, records), states(line, record)

  claim state_all(lines + [line], records + [record])
}

proof fn line_skipped(lines: [List<u8>], records: [Record], line: [u8]) {
  require not is_record(line)

  claim state_all(lines + [line], records) == state_all(lines, records)
}

proof fn next_line(lines: [List<u8>], at: Size, records: [Record]) {
  require at < lines.size and state_all(lines[..at], records)

  claim if not is_record(lines[at]) { state_all(lines[..at + 1], records) }
  claim every record: Record {
    if states(lines[at], record) { state_all(lines[..at + 1], records + [record]) }
  }
}

proof fn blank_is_skipped(blank: [u8]) {
  require is_blank(blank)

  claim blank.word_list().is_empty() and not is_record(blank)
}

proof fn marked_is_skipped(line: [u8]) {
  spec marked = line + unfinished_mark.bytes
  claim not is_record(marked) and not is_damaged(marked)

  prove marked.trim_end_chars(lost_bytes) == marked
  prove marked == line + [' '] + unfinished_mark.bytes[1..]
  word_lemmas.word_added(line, unfinished_mark.bytes[1..])
  prove marked[..marked.size].ends_with(unfinished_mark) and is_blank(marked[marked.size..])
}

// On a log whose last line is blank, a record's line can follow at once.
proof fn added_after_blank(log: [u8], records: [Record], line: [u8], record: Record) {
  require holds(log, records, :line_break), states(line, record), not line.has('\n')

  claim holds(log + line + ['\n'], records + [record], :line_break)

  lines = log.parts('\n')
  earlier = lines[..lines.size - 1]
  last = lines[lines.size - 1]
  last_line_extended(log, line)
  prove (log + line + ['\n']).parts('\n') == earlier + [last + line] + [[]]

  blank_is_skipped(last)
  text = line.trim_end_chars(lost_bytes)
  prove (last + line).trim_end_chars(lost_bytes) == last + text
  utf8_join(last, text)

  line_skipped(earlier, records, last)
  line_recorded(earlier, records, last + line, record)
  line_skipped(earlier + [last + line], records + [record], [])
}

proof fn whole_record_ended(log: [u8], records: [Record]) {
  require holds(log, records, :whole_record)

  claim holds(log + ['\n'], records, :line_break)

  line_skipped(log.parts('\n'), records, [])
}

proof fn unfinished_line_ended(log: [u8], records: [Record]) {
  require holds(log, records, :unfinished_line)

  claim holds(log + unfinished_mark.bytes + ['\n'], records, :line_break)

  lines = log.parts('\n')
  earlier = lines[..lines.size - 1]
  last = lines[lines.size - 1]
  marked = last + unfinished_mark.bytes
  prove lines == earlier + [last]
  last_line_extended(log, unfinished_mark)
  prove (log + unfinished_mark.bytes + ['\n']).parts('\n') == earlier + [marked] + [[]]

  marked_is_skipped(last)
  line_skipped(earlier, records, last)
  line_skipped(earlier, records, marked)
  line_skipped(earlier + [marked], records, [])
}

proof fn line_added(log: [u8], records: [Record], ending: Ending, line: [u8], record: Record) {
  require holds(log, records, ending), states(line, record), not line.has('\n')

  spec opening = opening_for(ending)
  claim holds(log + (opening + line + ['\n']), records + [record], :line_break)

  if ending is :whole_record { whole_record_ended(log, records) }
  if ending is :unfinished_line { unfinished_line_ended(log, records) }
  added_after_blank(log + opening, records, line, record)
}

proof fn one_fact(text: [u8], a: Fact, b: Fact) {
  require spells_fact(text, a) and spells_fact(text, b)

  claim a == b by { cases a }
}

proof fn one_record(line: [u8], a: Record, b: Record) {
  require states(line, a) and states(line, b)

  claim a == b

  one_fact(line.trim_end_chars(lost_bytes), a.fact, b.fact)
}

proof fn one_reading(lines: [List<u8>], a: [Record], b: [Record]) {
  require state_all(lines, a) and state_all(lines, b)

  claim a == b

  record_lines = lines.filter(line => is_record(line))
  prove every i in 0..a.size { a[i] == b[i] } by { one_record(record_lines[i], a[i], b[i]) }
}

part of log_format

proof fn fields_read_back(logged_at: [u8], contact: Contact) {
  require word_lemmas.is_word(logged_at)

  spec with_call = logged_at + [' '] + contact.call.bytes
  spec with_band = with_call + [' '] + contact.band.label.bytes
  spec with_sent = with_band + [' '] + contact.sent.bytes
  spec line = with_sent + [' '] + contact.received.bytes
  claim line.word_list() == [
    logged_at,
    contact.call.bytes,
    contact.band.label.bytes,
    contact.sent.bytes,
    contact.received.bytes,
  ]
  claim not line.has('\n')
  claim spells_band(contact.band.label, contact.band)

  word_lemmas.word_added(logged_at, contact.call)
  word_lemmas.word_added(with_call, contact.band.label)
  word_lemmas.word_added(with_band, contact.sent)      // A grid is one word too.
  word_lemmas.word_added(with_sent, contact.received)  // So is the last field.
}

// More text only changes the last line, and adds lines after it.
proof fn last_line_extended(log: [u8], more: [u8]) {
  decreases log.size

  spec lines = log.parts('\n')
  claim (log + more).parts('\n')
    == lines[..lines.size - 1] + (lines[lines.size - 1] + more).parts('\n')
  claim not lines[lines.size - 1].has('\n')

  end = log.find_or_end('\n')
  if end < log.size {
    last_line_extended(log[end + 1..], more)
    prove log + more == log[..end] + ['\n'] + (log[end + 1..] + more)
  }
}

proof fn line_recorded(lines: [List<u8>], contacts: [Contact], line: [u8], contact: Contact) {
  require record_all(lines, contacts), records(line, contact)

  claim record_all(lines + [line], contacts + [contact])
}

proof fn line_skipped(lines: [List<u8>], contacts: [Contact], line: [u8]) {
  require not is_contact(line)

  claim record_all(lines + [line], contacts) == record_all(lines, contacts)
}

proof fn next_line(lines: [List<u8>], at: Size, contacts: [Contact]) {
  require at < lines.size and record_all(lines[..at], contacts)

  claim if not is_contact(lines[at]) { record_all(lines[..at + 1], contacts) }
  claim every contact: Contact {
    if records(lines[at], contact) { record_all(lines[..at + 1], contacts + [contact]) }
  }
}

proof fn blank_is_skipped(blank: [u8]) {
  require is_blank(blank)

  claim blank.word_list().is_empty() and not is_contact(blank)
}

proof fn marked_is_skipped(line: [u8]) {
  spec marked = line + unfinished_mark.bytes
  claim not is_contact(marked) and not is_damaged(marked)

  prove marked.trim_end_chars(lost_bytes) == marked
  prove marked == line + [' '] + unfinished_mark.bytes[1..]
  word_lemmas.word_added(line, unfinished_mark.bytes[1..])
  prove marked[..marked.size].ends_with(unfinished_mark) and is_blank(marked[marked.size..])
}

// On a log whose last line is blank, a contact's line can follow at once.
proof fn added_after_blank(log: [u8], contacts: [Contact], line: [u8], contact: Contact) {
  require holds(log, contacts, :line_break), records(line, contact), not line.has('\n')

  claim holds(log + line + ['\n'], contacts + [contact], :line_break)

  lines = log.parts('\n')
  earlier = lines[..lines.size - 1]
  last = lines[lines.size - 1]
  last_line_extended(log, line)
  prove (log + line + ['\n']).parts('\n') == earlier + [last + line] + [[]]

  blank_is_skipped(last)
  text = line.trim_end_chars(lost_bytes)
  prove (last + line).trim_end_chars(lost_bytes) == last + text
  utf8_join(last, text)

  line_skipped(earlier, contacts, last)
  line_recorded(earlier, contacts, last + line, contact)
  line_skipped(earlier + [last + line], contacts + [contact], [])
}

proof fn whole_contact_ended(log: [u8], contacts: [Contact]) {
  require holds(log, contacts, :whole_contact)

  claim holds(log + ['\n'], contacts, :line_break)

  line_skipped(log.parts('\n'), contacts, [])
}

proof fn unfinished_line_ended(log: [u8], contacts: [Contact]) {
  require holds(log, contacts, :unfinished_line)

  claim holds(log + unfinished_mark.bytes + ['\n'], contacts, :line_break)

  lines = log.parts('\n')
  earlier = lines[..lines.size - 1]
  last = lines[lines.size - 1]
  marked = last + unfinished_mark.bytes
  prove lines == earlier + [last]
  last_line_extended(log, unfinished_mark)
  prove (log + unfinished_mark.bytes + ['\n']).parts('\n') == earlier + [marked] + [[]]

  marked_is_skipped(last)
  line_skipped(earlier, contacts, last)
  line_skipped(earlier, contacts, marked)
  line_skipped(earlier + [marked], contacts, [])
}

proof fn line_added(log: [u8], contacts: [Contact], ending: Ending, line: [u8], contact: Contact) {
  require holds(log, contacts, ending), records(line, contact), not line.has('\n')

  spec opening = opening_for(ending)
  claim holds(log + (opening + line + ['\n']), contacts + [contact], :line_break)

  if ending is :whole_contact { whole_contact_ended(log, contacts) }
  if ending is :unfinished_line { unfinished_line_ended(log, contacts) }
  added_after_blank(log + opening, contacts, line, contact)
}

proof fn one_contact(line: [u8], a: Contact, b: Contact) {
  require records(line, a) and records(line, b)

  claim a == b
}

proof fn one_reading(lines: [List<u8>], a: [Contact], b: [Contact]) {
  require record_all(lines, a) and record_all(lines, b)

  claim a == b

  contact_lines = lines.filter(line => is_contact(line))
  prove every i in 0..a.size { a[i] == b[i] } by { one_contact(contact_lines[i], a[i], b[i]) }
}

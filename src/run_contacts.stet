// The contacts that this run has logged, and which of them have gone from the log since.

import ./log_format
import ./record { Record }

type Status = in_log | gone | reported

data Logged { record: Record, status: Status }

pub type RunContacts {
  logged: List<Logged> = [],
  // This spares each receipt a walk through all the contacts.
  may_have_gone: Bool = false,
}
  claim @may_have_gone or every contact in @logged { contact.status is not :gone }
  claim every contact in @logged { contact.record.fact is :contact(_) }
  // As the logger keeps times to the second, a record gives back the very line that was written.
  claim every contact in @logged { contact.record.logged_at.to_parts().1 == 0 }

spec fn count_lines(records: [Record], record: Record) -> Int {
  records.count(other => other == record)
}

spec fn count_in_log(logged: [Logged], record: Record) -> Int {
  logged.count(contact => contact.record == record and contact.status is :in_log)
}

// Whether each contact that's taken to be in the log has a line of its own there, and no line is
// left over for one that isn't.
pub spec fn RunContacts.agrees_with(self, records: [Record]) -> Bool {
  opaque

  (every record: Record {
    count_in_log(@logged, record) <= count_lines(records, record)
  })
    and every contact in @logged {
      contact.status is :in_log
        or count_in_log(@logged, contact.record) == count_lines(records, contact.record)
    }
}

pub fn RunContacts.new() -> RunContacts {
  claim result.agrees_with([])

  RunContacts {}
}

pub fn RunContacts.is_empty(self) -> Bool { @logged.is_empty() }

// Takes in a line that this run has added to the log.
pub fn RunContacts.add(edit self, record: Record) {
  proved require record.logged_at.to_parts().1 == 0

  claim @logged.size == old @logged.size + if record.fact is :contact(_) { 1 } else { 0 }
  claim every records: List<Record> {
    if (old self).agrees_with(records) { @agrees_with(records + [record]) }
  }

  if record.fact is :contact(_) { @logged.push(Logged { record, status: :in_log }) }
}

// Finds a line for each contact in a fresh reading of the log. Contacts in the same second can be
// alike, and then those that have been reported only get the lines that are left over.
pub fn RunContacts.look_for(edit self, records: [Record]) {
  claim @agrees_with(records)

  // No contact is forgotten or taken for reported, and none is due a second report as it stays
  // gone.
  claim @logged.size == old @logged.size
  claim every i, contact in @logged {
    earlier = (old @logged)[i]
    contact == Logged { ..earlier, status: contact.status }
      and (contact.status is :in_log
        or (contact.status is :reported) == (earlier.status is :reported))
  }

  if @logged.is_empty() { return }

  @may_have_gone = true
  var spare = lines_for(@logged, records)
  for edit contact in @logged {
    if contact.status is :in_log { contact.status = :gone }
  }

  give_lines(edit @logged, :gone, edit spare)
  give_lines(edit @logged, :reported, edit spare)
}

// Counts the log's lines for each of these contacts.
fn lines_for(logged: [Logged], records: [Record]) -> Map<Record, Size> {
  claim every contact in logged {
    result.get(contact.record) == count_lines(records, contact.record)
  }

  var lines = Map<Record, Size>()
  for contact in logged { lines[contact.record] = 0 }
  for at, record in records {
    invariant every contact in logged {
      lines.get(contact.record) == count_lines(records[..at], contact.record)
    }

    if edit lines.get(record) is some(count) { count += 1 }
  }

  lines
}

// Gives a spare line to each contact with this status, for as long as they last.
fn give_lines(edit logged: List<Logged>, status: Status, edit spare: Map<Record, Size>) {
  proved require status is not :in_log

  claim logged.size == old logged.size
  claim every i, contact in logged {
    contact == (old logged)[i] or contact == Logged { ..(old logged)[i], status: :in_log }
  }

  claim every record: Record {
    count_in_log(logged, record) + (spare.get(record) else 0)
        == count_in_log(old logged, record) + ((old spare).get(record) else 0)
      and (spare.get(record) else 0) <= ((old spare).get(record) else 0)
  }

  claim every contact in logged {
    if contact.status == status { (spare.get(contact.record) else 0) == 0 }
  }

  for at in 0..logged.size {
    invariant logged.size == old logged.size
    invariant every i, contact in logged {
      contact == (old logged)[i] or contact == Logged { ..(old logged)[i], status: :in_log }
    }

    invariant every record: Record {
      count_in_log(logged, record) + (spare.get(record) else 0)
          == count_in_log(old logged, record) + ((old spare).get(record) else 0)
        and (spare.get(record) else 0) <= ((old spare).get(record) else 0)
    }

    invariant every contact in logged[..at] {
      if contact.status == status { (spare.get(contact.record) else 0) == 0 }
    }

    edit contact = logged[at]
    if contact.status == status and edit spare.get(contact.record) is some(count) and count > 0 {
      count -= 1
      contact.status = :in_log
    }
  }
}

// Returns the lines of the contacts that the last reading didn't have, in the order logged. Each is
// only returned again if it has come back and gone again.
pub fn RunContacts.take_gone(edit self) -> List<Text> {
  claim result == (old @logged)
    .filter(contact => contact.status is :gone)
    .map(contact => log_format.format_line(contact.record))
  claim every contact in @logged { contact.status is not :gone }
  claim every records: List<Record> {
    if (old self).agrees_with(records) { @agrees_with(records) }
  }

  var gone = List<Text>()
  if not @may_have_gone { return gone }

  for edit contact in @logged {
    if contact.status is :gone {
      gone.push(log_format.format_line(contact.record))
      contact.status = :reported
    }
  }

  @may_have_gone = false
  gone
}

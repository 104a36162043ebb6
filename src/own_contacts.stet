// The contacts that this run has logged, and which of them have gone from the log since.

import ./log_format
import ./record { Record }

type Status = in_log | gone | reported

data Own { record: Record, line: Text, status: Status }

pub type OwnContacts {
  logged: List<Own> = [],
  // This spares each receipt a walk through all the contacts.
  may_have_gone: Bool = false,
}
  claim @may_have_gone or every own in @logged { own.status is not :gone }
  claim every own in @logged { own.record.fact is :contact(_) }

spec fn count_lines(records: [Record], record: Record) -> Int {
  records.count(other => other == record)
}

spec fn count_in_log(logged: [Own], record: Record) -> Int {
  logged.count(own => own.record == record and own.status is :in_log)
}

// Whether each contact that's taken to be in the log has a line of its own there, and no line is
// left over for one that isn't.
pub spec fn OwnContacts.agrees_with(self, records: [Record]) -> Bool {
  opaque

  (every record: Record {
    count_in_log(@logged, record) <= count_lines(records, record)
  })
    and every own in @logged {
      own.status is :in_log or count_in_log(@logged, own.record) == count_lines(records, own.record)
    }
}

pub fn OwnContacts.new() -> OwnContacts {
  claim result.agrees_with([])

  OwnContacts {}
}

pub fn OwnContacts.is_empty(self) -> Bool { @logged.is_empty() }

// Takes in a line that this run has added to the log.
pub fn OwnContacts.add(edit self, record: Record) {
  proved require record.logged_at.to_parts().1 == 0

  claim @logged.size == old @logged.size + if record.fact is :contact(_) { 1 } else { 0 }
  claim every records: List<Record> {
    if (old self).agrees_with(records) { @agrees_with(records + [record]) }
  }

  if record.fact is :contact(_) {
    @logged.push(Own { record, line: log_format.format_line(record), status: :in_log })
  }
}

// Finds a line for each contact in a fresh reading of the log. Contacts in the same second can be
// alike, and then those that have been reported only get the lines that are left over.
pub fn OwnContacts.look_for(edit self, records: [Record]) {
  claim @agrees_with(records)

  // No contact is forgotten or taken for reported, and none is due a second report as it stays
  // gone.
  claim @logged.size == old @logged.size
  claim every i, own in @logged {
    earlier = (old @logged)[i]
    own == Own { ..earlier, status: own.status }
      and (own.status is :in_log or (own.status is :reported) == (earlier.status is :reported))
  }

  if @logged.is_empty() { return }

  @may_have_gone = true
  var spare = lines_for(@logged, records)
  for edit own in @logged {
    if own.status is :in_log { own.status = :gone }
  }

  give_lines(edit @logged, :gone, edit spare)
  give_lines(edit @logged, :reported, edit spare)
}

// Counts the log's lines for each of these contacts.
fn lines_for(logged: [Own], records: [Record]) -> Map<Record, Size> {
  claim every own in logged { result.get(own.record) == count_lines(records, own.record) }

  var lines = Map<Record, Size>()
  for own in logged { lines[own.record] = 0 }
  for at, record in records {
    invariant every own in logged {
      lines.get(own.record) == count_lines(records[..at], own.record)
    }

    if edit lines.get(record) is some(count) { count += 1 }
  }

  lines
}

// Gives a spare line to each contact with this status, for as long as they last.
fn give_lines(edit logged: List<Own>, status: Status, edit spare: Map<Record, Size>) {
  proved require status is not :in_log

  claim logged.size == old logged.size
  claim every i, own in logged {
    own == (old logged)[i] or own == Own { ..(old logged)[i], status: :in_log }
  }

  claim every record: Record {
    count_in_log(logged, record) + (spare.get(record) else 0)
        == count_in_log(old logged, record) + ((old spare).get(record) else 0)
      and (spare.get(record) else 0) <= ((old spare).get(record) else 0)
  }

  claim every own in logged {
    if own.status == status { (spare.get(own.record) else 0) == 0 }
  }

  for at in 0..logged.size {
    invariant logged.size == old logged.size
    invariant every i, own in logged {
      own == (old logged)[i] or own == Own { ..(old logged)[i], status: :in_log }
    }

    invariant every record: Record {
      count_in_log(logged, record) + (spare.get(record) else 0)
          == count_in_log(old logged, record) + ((old spare).get(record) else 0)
        and (spare.get(record) else 0) <= ((old spare).get(record) else 0)
    }

    invariant every own in logged[..at] {
      if own.status == status { (spare.get(own.record) else 0) == 0 }
    }

    edit own = logged[at]
    if own.status == status and edit spare.get(own.record) is some(count) and count > 0 {
      count -= 1
      own.status = :in_log
    }
  }
}

// Returns the lines of the contacts that the last reading didn't have, in the order logged. Each is
// only returned again if it has come back and gone again.
pub fn OwnContacts.take_gone(edit self) -> List<Text> {
  claim result == (old @logged).filter(own => own.status is :gone).map(own => own.line)
  claim every own in @logged { own.status is not :gone }
  claim every records: List<Record> {
    if (old self).agrees_with(records) { @agrees_with(records) }
  }

  var gone = List<Text>()
  if not @may_have_gone { return gone }

  for edit own in @logged {
    if own.status is :gone {
      gone.push(own.line)
      own.status = :reported
    }
  }

  @may_have_gone = false
  gone
}

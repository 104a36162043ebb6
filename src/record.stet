// What a line of the log says, and what the lines come to.

import time
import ./contact { Contact }
import ./contest { Contest, Mode }

pub type Fact = contact(Contact) | contest(Contest) | mode(Mode)

pub data Record { logged_at: time.Timestamp, fact: Fact }

// The logger keeps times to the second.
pub fn Record.new(now: Moment, fact: Fact) -> Record {
  claim result.fact == fact and result.logged_at.to_parts().1 == 0

  (seconds, _) = time.Timestamp.of(now).to_parts()
  Record { logged_at: time.Timestamp.of(Moment.from_seconds(seconds)), fact }
}

pub spec fn contacts_of(records: [Record]) -> [Contact] {
  last = records.last() else return []
  earlier = contacts_of(records[..records.size - 1])
  if last.fact is :contact(contact) { earlier + [contact] } else { earlier }
}

// The last contest governs the whole log.
pub spec fn contest_of(records: [Record]) -> Contest? {
  last = try records.last()
  if last.fact is :contest(contest) { contest } else { contest_of(records[..records.size - 1]) }
}

pub spec fn mode_of(records: [Record]) -> Mode? {
  last = try records.last()
  if last.fact is :mode(mode) { mode } else { mode_of(records[..records.size - 1]) }
}

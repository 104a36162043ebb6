part of sheet

spec fn without(log: [Contact], contact: Contact) -> [Contact] {
  claim every other: Contact { result.has(other) == (log.has(other) and other != contact) }
  claim result.size <= log.size
    and if log.has(contact) { result.size < log.size } else { result == log }

  last = log.last() else return []
  earlier = without(log[..log.size - 1], contact)
  if last == contact { earlier } else { earlier + [last] }
}

// A contact and its duplicates score as one such contact would at the end of the log.
proof fn moved_to_end(contest: Contest?, log: [Contact], contact: Contact) {
  require log.has(contact)
  decreases log.size

  spec moved = without(log, contact) + [contact]
  claim points_of(contest, log) == points_of(contest, moved)
  claim multipliers_of(contest, log) == multipliers_of(contest, moved)

  earlier = log[..log.size - 1]
  last = log[log.size - 1]
  if earlier.has(contact) {
    moved_to_end(contest, earlier, contact)
    rest = without(earlier, contact)
    if last != contact {
      same_gain(contest, earlier, rest + [contact], last)
      swapped(contest, rest, contact, last)
    }
  }
}

proof fn swapped(contest: Contest?, log: [Contact], a: Contact, b: Contact) {
  claim points_of(contest, log + [a] + [b]) == points_of(contest, log + [b] + [a])
  claim multipliers_of(contest, log + [a] + [b]) == multipliers_of(contest, log + [b] + [a])
}

// What a contact adds depends only on which contacts on the contest's bands came before it.
proof fn same_gain(contest: Contest?, a: [Contact], b: [Contact], contact: Contact) {
  require have_same_contacts(contest, a, b)

  claim points_of(contest, a + [contact]) - points_of(contest, a)
    == points_of(contest, b + [contact]) - points_of(contest, b)
  claim multipliers_of(contest, a + [contact]) - multipliers_of(contest, a)
    == multipliers_of(contest, b + [contact]) - multipliers_of(contest, b)

  if worth(contest, contact.band) > 0 {
    prove every other in a {
      if worth(contest, other.band) > 0 { b.has(other) }
    }

    prove every other in b {
      if worth(contest, other.band) > 0 { a.has(other) }
    }

    prove has_multiplier(a, contact.band, contact.received)
      == has_multiplier(b, contact.band, contact.received)
    prove has_sent_from(contest, a, contact.sent) == has_sent_from(contest, b, contact.sent)
  }
}

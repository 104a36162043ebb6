// The dupe sheet: every contact so far, which ones are duplicates, and the score.

import ./contact { Band, Contact, Grid }

// The spec's rule for a duplicate.
pub spec fn repeats(earlier: [Contact], contact: Contact) -> Bool {
  any other in earlier {
    other.call == contact.call
      and other.band == contact.band
      and other.sent == contact.sent
      and other.received == contact.received
  }
}

spec fn has_multiplier(log: [Contact], band: Band, grid: Grid) -> Bool {
  any other in log { other.band == band and other.received == grid }
}

// Each contact that isn't a duplicate is a point.
spec fn points_of(log: [Contact]) -> Int {
  last = log.last() else return 0
  earlier = log[..log.size - 1]
  points_of(earlier) + if repeats(earlier, last) { 0 } else { 1 }
}

// Each grid is a multiplier once on each band.
spec fn multipliers_of(log: [Contact]) -> Int {
  last = log.last() else return 0
  earlier = log[..log.size - 1]
  multipliers_of(earlier) + if has_multiplier(earlier, last.band, last.received) { 0 } else { 1 }
}

pub type Outcome = duplicate | point | point_and_multiplier

pub type Sheet {
  pub readonly contacts: List<Contact> = [],
  worked: Set<Contact> = Set(),
  band_grids: Set<(Band, Grid)> = Set(),
}
  claim every contact: Contact { @worked.has(contact) == repeats(@contacts, contact) }
  claim every band: Band, grid: Grid {
    @band_grids.has((band, grid)) == has_multiplier(@contacts, band, grid)
  }
  claim @worked.size == points_of(@contacts)
  claim @band_grids.size == multipliers_of(@contacts)

pub fn Sheet.new() -> Sheet {
  claim result.contacts.is_empty()

  Sheet {}
}

pub fn Sheet.is_duplicate(self, contact: Contact) -> Bool {
  claim result == repeats(@contacts, contact)

  @worked.has(contact)
}

pub fn Sheet.points(self) -> Size {
  claim result == points_of(@contacts)

  @worked.size
}

pub fn Sheet.multipliers(self) -> Size {
  claim result == multipliers_of(@contacts)

  @band_grids.size
}

pub fn Sheet.score(self) -> Int {
  claim result == points_of(@contacts) * multipliers_of(@contacts)

  @points() * @multipliers()
}

pub fn Sheet.add(edit self, contact: Contact) -> Outcome {
  claim @contacts == old @contacts + [contact]
  claim (result is :duplicate) == repeats(old @contacts, contact)
  claim (result is :point_and_multiplier)
    == not has_multiplier(old @contacts, contact.band, contact.received)

  // A duplicate leaves the score alone, and any other contact raises it.
  claim if result is :duplicate {
    @score() == (old self).score()
  } else {
    @score() > (old self).score()
  }

  outcome: Outcome = if @is_duplicate(contact) {
    :duplicate
  } else if @band_grids.has((contact.band, contact.received)) {
    :point
  } else {
    :point_and_multiplier
  }

  @contacts.push(contact)
  @worked.add(contact)
  @band_grids.add((contact.band, contact.received))
  outcome
}

// Nobody is turned away after a move: a station can be worked from a grid that's new for the
// operator, or in one that's new for the station.
pub proof fn workable_after_a_move(sheet: Sheet, contact: Contact) {
  require (every other in sheet.contacts { other.sent != contact.sent })
    or every other in sheet.contacts {
      other.call != contact.call or other.received != contact.received
    }

  claim not sheet.is_duplicate(contact)
}

// The dupe sheet: the contest, the mode, every contact so far, which are duplicates, and the score.

part proofs/sheet

import ./contact { Band, Contact, Grid }
import ./contest { Contest, Mode }
import ./record { Fact, Record, contacts_of, contest_of, mode_of }

// The spec's rule for a duplicate.
pub spec fn repeats(earlier: [Contact], contact: Contact) -> Bool {
  any other in earlier {
    other.call == contact.call
      and other.band == contact.band
      and other.sent == contact.sent
      and other.received == contact.received
  }
}

// The contests' table of points, by the bands' names. With no contest, each band is worth 1.
pub spec fn worth(contest: Contest?, band: Band) -> Int {
  opaque

  claim 0 <= result <= 8
  claim if contest is none { result == 1 }

  entered = contest else return 1
  is_january = entered.month.label == "JAN"
  match band.label {
    "160M" | "80M" | "60M" | "40M" | "30M" | "20M" | "17M" | "15M" | "12M" | "10M" | "4M" => 0
    "50" | "144" => 1
    "222" | "432" => 2
    "902" | "1.2G" => if is_january { 4 } else { 3 }
    else => if is_january { 8 } else { 4 }
  }
}

spec fn is_roving(contest: Contest?) -> Bool {
  contest is some(entered) and entered.call.bytes is [.., '/', 'R']
}

spec fn has_multiplier(log: [Contact], band: Band, grid: Grid) -> Bool {
  any other in log { other.band == band and other.received == grid }
}

spec fn has_sent_from(contest: Contest?, log: [Contact], grid: Grid) -> Bool {
  any other in log { worth(contest, other.band) > 0 and other.sent == grid }
}

// Each contact that isn't a duplicate earns what its band is worth.
pub spec fn points_of(contest: Contest?, log: [Contact]) -> Int {
  last = log.last() else return 0
  earlier = log[..log.size - 1]
  points_of(contest, earlier) + if repeats(earlier, last) { 0 } else { worth(contest, last.band) }
}

// Each grid is a multiplier once on each of the contest's bands. A rover gets one more for each
// grid from which it has used one of those.
pub spec fn multipliers_of(contest: Contest?, log: [Contact]) -> Int {
  last = log.last() else return 0
  earlier = log[..log.size - 1]
  if worth(contest, last.band) == 0 { return multipliers_of(contest, earlier) }

  multipliers_of(contest, earlier)
    + (if has_multiplier(earlier, last.band, last.received) { 0 } else { 1 })
    + if is_roving(contest) and not has_sent_from(contest, earlier, last.sent) { 1 } else { 0 }
}

pub type Outcome = duplicate | no_points | point | point_and_multiplier

// A fact that a sheet has taken in, and for a contact, what it earned.
pub type Applied = contact(Contact, Outcome) | contest(Contest) | mode(Mode)

pub type Sheet {
  pub readonly contest: Contest?,
  pub readonly mode: Mode?,
  pub readonly contacts: List<Contact> = [],
  worked: Set<Contact> = Set(),
  point_total: Size = 0,
  band_grids: Set<(Band, Grid)> = Set(),
  roved_grids: Set<Grid> = Set(),
}
  claim every contact: Contact { @worked.has(contact) == repeats(@contacts, contact) }
  claim every band: Band, grid: Grid {
    @band_grids.has((band, grid))
      == (worth(@contest, band) > 0 and has_multiplier(@contacts, band, grid))
  }
  claim every grid: Grid {
    @roved_grids.has(grid) == (is_roving(@contest) and has_sent_from(@contest, @contacts, grid))
  }
  claim @point_total == points_of(@contest, @contacts)
  claim @band_grids.size + @roved_grids.size == multipliers_of(@contest, @contacts)

pub fn Sheet.new(contest: Contest? = none, mode: Mode? = none) -> Sheet {
  claim result.contest == contest and result.mode == mode and result.contacts.is_empty()

  Sheet { contest, mode }
}

pub spec fn Sheet.sums_up(self, records: [Record]) -> Bool {
  @contest == contest_of(records)
    and @mode == mode_of(records)
    and @contacts == contacts_of(records)
}

// Finds the contest first, so that each contact is scored once however often that was changed.
pub fn Sheet.of(records: [Record]) -> Sheet {
  claim result.sums_up(records)

  var contest: Contest? = none, mode: Mode? = none
  for at, record in records {
    invariant contest == contest_of(records[..at]) and mode == mode_of(records[..at])

    if record.fact is :contest(entered) { contest = entered }
    if record.fact is :mode(chosen) { mode = chosen }
  }

  var sheet = Sheet(contest, mode)
  for record in records {
    invariant sheet.contest == contest and sheet.mode == mode

    if record.fact is :contact(contact) { _ = sheet.add(contact) }
  }

  sheet
}

pub fn Sheet.is_duplicate(self, contact: Contact) -> Bool {
  claim result == repeats(@contacts, contact)

  @worked.has(contact)
}

pub fn Sheet.points(self) -> Size {
  claim result == points_of(@contest, @contacts)

  @point_total
}

pub fn Sheet.multipliers(self) -> Size {
  claim result == multipliers_of(@contest, @contacts)

  @band_grids.size + @roved_grids.size
}

pub fn Sheet.score(self) -> Int {
  claim result == points_of(@contest, @contacts) * multipliers_of(@contest, @contacts)

  @points() * @multipliers()
}

pub fn Sheet.add(edit self, contact: Contact) -> Outcome {
  claim @contest == old @contest and @mode == old @mode
  claim @contacts == old @contacts + [contact]
  claim (result is :duplicate) == repeats(old @contacts, contact)
  claim (result is :no_points)
    == (worth(@contest, contact.band) == 0 and not repeats(old @contacts, contact))
  claim (result is :point_and_multiplier) == (@multipliers() > (old self).multipliers())

  // A duplicate or a contact outside the contest leaves the score alone, and any other raises it.
  claim if result is :duplicate | :no_points {
    @score() == (old self).score()
  } else {
    @score() > (old self).score()
  }

  is_duplicate = @is_duplicate(contact)
  points = @contest?.points(contact.band) else 1
  earlier_multipliers = @multipliers()
  @contacts.push(contact)
  if is_duplicate { return :duplicate }

  @worked.add(contact)
  if points == 0 { return :no_points }

  @point_total += points
  @band_grids.add((contact.band, contact.received))
  if @contest is some(contest) and contest.is_rover() { @roved_grids.add(contact.sent) }
  if @multipliers() > earlier_multipliers { :point_and_multiplier } else { :point }
}

// Scores the earlier contacts again, by this contest's rules.
pub fn Sheet.enter(edit self, contest: Contest) {
  claim @contest == contest and @mode == old @mode and @contacts == old @contacts

  var rescored = Sheet(contest, @mode)
  for contact in @contacts { _ = rescored.add(contact) }

  self = rescored
}

// Takes in the log's next line.
pub fn Sheet.apply(edit self, fact: Fact) -> Applied {
  claim @contest == if fact is :contest(contest) { some(contest) } else { old @contest }
  claim @mode == if fact is :mode(mode) { some(mode) } else { old @mode }
  claim match fact {
    :contact(contact) => @contacts == old @contacts + [contact]
      and result is :contact(same, outcome)
      and same == contact
      and (outcome is :duplicate) == repeats(old @contacts, contact)
    :contest(contest) => @contacts == old @contacts and result == :contest(contest)
    :mode(mode) => @contacts == old @contacts and result == :mode(mode)
  }

  match fact {
    :contact(contact) => :contact(contact, @add(contact))
    :contest(contest) => {
      @enter(contest)
      :contest(contest)
    }
    :mode(mode) => {
      @mode = mode
      :mode(mode)
    }
  }
}

// Nobody is turned away after a move: a station can be worked from a grid that's new for the
// operator, or in one that's new for the station.
pub proof fn workable_after_a_move(sheet: Sheet, contact: Contact) {
  require (every other in sheet.contacts { other.sent != contact.sent })
    or every other in sheet.contacts {
      other.call != contact.call or other.received != contact.received
    }

  claim not sheet.is_duplicate(contact)
}

pub spec fn have_same_contacts(contest: Contest?, a: [Contact], b: [Contact]) -> Bool {
  every contact: Contact {
    if worth(contest, contact.band) > 0 { a.has(contact) == b.has(contact) }
  }
}

// The score doesn't depend on the contacts' order, on duplicates or on bands outside the contest.
pub proof fn same_score(contest: Contest?, a: [Contact], b: [Contact]) {
  require have_same_contacts(contest, a, b)
  decreases a.size + b.size

  claim points_of(contest, a) == points_of(contest, b)
  claim multipliers_of(contest, a) == multipliers_of(contest, b)

  if a.is_empty() and b.is_empty() { return }

  contact = (a + b)[0]
  same_score(contest, without(a, contact), without(b, contact))
  same_gain(contest, without(a, contact), without(b, contact), contact)
  if a.has(contact) { moved_to_end(contest, a, contact) }
  if b.has(contact) { moved_to_end(contest, b, contact) }
}

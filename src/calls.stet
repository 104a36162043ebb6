// Finds earlier calls from a part of one.

import extra/fuzzy
import ./contact { Contact, Grid }

// A longer list couldn't be read while the other station waits.
const max_listed = 10

// Returns each call once, with the most recently worked first.
fn distinct(log: [Contact]) -> List<Text> {
  var calls = Set<Text>()
  for contact in reverse log { calls.add(contact.call) }
  calls.keys()
}

// Returns the calls that have the heard characters in order, with the likeliest first. Operators
// write ? for what they missed, and a call that has no other gaps is likelier than one that does.
fn likely_matches(log: [Contact], heard: Str) -> List<Text> {
  calls = distinct(log)
  pattern = heard.upper_ascii()
  query = fuzzy.query(pattern.replace("?", ""))

  // fuzzy's order is made for paths, so by itself it would put K1AB/R behind KA1AB.
  query.best_match_indexes(calls, calls.size)
    .map(index => copy calls[index])
    .sorted_by(call => (not fits(call, pattern), not has_each_piece(call, pattern)))
}

// Whether the call has each piece between the ?s unbroken, in order and with no overlap.
fn fits(call: Str, pattern: Str) -> Bool {
  var rest = call
  for piece in pattern.split('?') {
    at = rest.find_bytes(piece) else return false
    rest = rest[at + piece.size..]
  }

  true
}

fn has_each_piece(call: Str, pattern: Str) -> Bool {
  pattern.split('?').all(piece => call.contains(piece))
}

// Returns the calls that begin with what's typed, or the likely matches if there are none.
pub fn completions(log: [Contact], typed: Str) -> List<Text> {
  prefix = typed.upper_ascii()
  calls = distinct(log).filter(call => call.starts_with(prefix))
  if calls.is_empty() { likely_matches(log, typed) } else { calls }
}

// Returns a line for each likely match, with the bands and grids on which it would be a duplicate.
pub fn listing(log: [Contact], own_grid: Grid?, heard: Str) -> List<Text> {
  matches = likely_matches(log, heard)
  if matches.is_empty() { return ["No earlier call matches."] }

  var lines = matches.first_items(max_listed)
    .map(call => "  {call.pad_end(10)} {worked(log, own_grid, call)}")
  if matches.size > max_listed { lines.push("  and {matches.size - max_listed} more") }
  lines
}

fn worked(log: [Contact], own_grid: Grid?, call: Str) -> Text {
  var places = Set<Text>()
  for contact in log {
    if contact.call == call and contact.sent == own_grid {
      places.add("{contact.band.label} {contact.received}")
    }
  }

  if places.is_empty() {
    "not worked from this grid"
  } else {
    "worked on {places.keys().join(", ")}"
  }
}

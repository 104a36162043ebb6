// Finds earlier calls from a part of one.

import extra/fuzzy
import ./contact { Contact, Grid }

// A longer list couldn't be read while the other station waits.
const max_listed = 10

// Returns each call once, with the most recently worked first.
fn distinct(log: [Contact]) -> List<Text> {
  var calls = Set<Text>()
  for contact in reverse log { calls.add(contact.call) }
  calls.keys()
}

// How well a call matches what was heard, with the likeliest first. Operators write ? for what they
// missed, and that splits what they heard into pieces.
type Rank =
  // It has each piece unbroken, in order and with no overlap, as WA1AA has for A?AA.
  | fits
  // It has each piece unbroken, but out of order or overlapping, as AA1HA has. That's likelier than
  // the next rank, where the operator would have missed a character without noticing.
  | has_each_piece
  // It only has the heard characters in order, as A1A/A has.
  | has_each_character

// Returns the calls that have the heard characters in order, by their rank.
fn likely_matches(log: [Contact], heard: Str) -> List<Text> {
  calls = distinct(log)
  pattern = heard.upper_ascii()
  query = fuzzy.query(pattern.replace("?", ""))

  // fuzzy's order is made for paths, so by itself it would put K1AB/R behind KA1AB. It only breaks
  // ties.
  query.best_match_indexes(calls, calls.size)
    .map(index => copy calls[index])
    .sorted_by(call => Int(rank(call, pattern)))
}

fn rank(call: Str, pattern: Str) -> Rank {
  if has_pieces_in_order(call, pattern) { return :fits }
  if pattern.split('?').all(piece => call.contains(piece)) { return :has_each_piece }

  :has_each_character
}

fn has_pieces_in_order(call: Str, pattern: Str) -> Bool {
  var rest = call
  for piece in pattern.split('?') {
    at = rest.find_bytes(piece) else return false
    rest = rest[at + piece.size..]
  }

  true
}

// Returns the calls that begin with what's typed, or the likely matches if there are none.
pub fn completions(log: [Contact], typed: Str) -> List<Text> {
  prefix = typed.upper_ascii()
  calls = distinct(log).filter(call => call.starts_with(prefix))
  if calls.is_empty() { likely_matches(log, typed) } else { calls }
}

// Returns a line for each likely match, with the bands and grids on which it would be a duplicate.
pub fn listing(log: [Contact], own_grid: Grid?, heard: Str) -> List<Text> {
  matches = likely_matches(log, heard)
  if matches.is_empty() { return ["No earlier call matches."] }

  var lines = matches.first_items(max_listed)
    .map(call => "  {call.pad_end(10)} {worked(log, own_grid, call)}")
  if matches.size > max_listed { lines.push("  and {matches.size - max_listed} more") }
  lines
}

fn worked(log: [Contact], own_grid: Grid?, call: Str) -> Text {
  var places = Set<Text>()
  for contact in log {
    if contact.call == call and contact.sent == own_grid {
      places.add("{contact.band.label} {contact.received}")
    }
  }

  if places.is_empty() {
    "not worked from this grid"
  } else {
    "worked on {places.keys().join(", ")}"
  }
}

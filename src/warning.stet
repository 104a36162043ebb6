// Warns of a duplicate while its line is still being typed.

part proofs/warning

import ./contact { Band, Call, Contact, Grid, is_doubtful_call, parse_call, spells }
import ./entry { is_full_line_for, is_line_for, is_short_line_for }
import ./proofs/words as word_lemmas
import ./sheet { Sheet }

// `possible` means that the line could be finished as a duplicate, and `certain` that it is one.
pub type Warning = clear | possible | certain

// As much of a field as has been typed, in capitals. It's finished once there's a space after it.
data Field { text: Text, is_finished: Bool }

fn Field.could_become(self, name: Str) -> Bool {
  if @is_finished { name == @text } else { name.starts_with(@text) }
}

// What's known of a contact so far. If the line may yet be one with no band, it has an
// `implied_band`, and then its second word may be the grid.
data Draft { call: Call, sent: Grid, second: Field, third: Field, implied_band: Band? }

// Returns none unless the line begins with a call, and has no more words than a contact does.
fn Draft.read(line: Str, sent: Grid, current_band: Band?) -> Draft? {
  claim every contact: Contact {
    (result is some(draft) and draft.could_become(contact))
      == (contact.sent == sent and is_start_of(line, current_band, contact))
  }

  words = line.words().list()
  if words.size > 3 { return none }

  call = parse_call(try words.first()) catch _ { return none }
  finished = if line[line.size - 1].is_space() { words.size } else { words.size - 1 }
  Draft {
    call,
    sent,
    second: Field { text: (words.get(1) else "").upper_ascii(), is_finished: finished > 1 },
    third: Field { text: (words.get(2) else "").upper_ascii(), is_finished: finished > 2 },
    implied_band: if words.size > 2 or is_doubtful_call(call) { none } else { current_band },
  }
}

fn Draft.could_become(self, contact: Contact) -> Bool {
  if contact.call != @call or contact.sent != @sent { return false }
  if @implied_band == contact.band and @second.could_become(contact.received) { return true }

  (@second.could_become(contact.band.label)
      or contact.band.other_names.any(name => @second.could_become(name)))
    and @third.could_become(contact.received)
}

// Whether a draft that could become a contact has all of that contact's grid.
fn Draft.is_whole(self) -> Bool { @third.text.size == 4 or Grid.of(@second.text) is not none }

// Whether the line has this contact's call, and typing on could make it that contact's line.
spec fn can_finish(line: [u8], current_band: Band?, contact: Contact) -> Bool {
  opaque
  line.word_list() is [call, ..]
    and spells(call, contact.call)
    and any rest: List<u8> { is_line_for(line + rest, current_band, contact) }
}

pub fn for_line(line: Str, own_grid: Grid?, current_band: Band?, sheet: Sheet) -> Warning {
  // No duplicate goes unannounced, however little of its band and grid has been typed. Nor is a
  // good contact scared off: a warning needs a duplicate that the line could become.
  claim (result is not :clear) == any earlier in sheet.contacts {
    own_grid == earlier.sent and can_finish(line, current_band, earlier)
  }

  // Only a whole line is certain.
  claim (result is :certain) == any earlier in sheet.contacts {
    own_grid == earlier.sent and is_line_for(line, current_band, earlier)
  }

  // The warning is just what Enter would say.
  claim if entry.parse(line, own_grid, current_band) returns :contact(contact) {
    result == if sheet.is_duplicate(contact) { :certain } else { :clear }
  } else {
    result is not :certain
  }

  prove every earlier in sheet.contacts {
    can_finish(line, current_band, earlier) == is_start_of(line, current_band, earlier)
  } by {
    starts_can_be_finished(line, current_band, earlier)
  }

  sent = own_grid else return :clear
  draft = Draft.read(line, sent, current_band) else return :clear
  if not sheet.contacts.any(earlier => draft.could_become(earlier)) { return :clear }

  prove every earlier in sheet.contacts {
    if draft.could_become(earlier) { is_line_for(line, current_band, earlier) == draft.is_whole() }
  } by {
    if draft.could_become(earlier) { whole_lines(line, current_band, draft, earlier) }
  }

  if draft.is_whole() { :certain } else { :possible }
}

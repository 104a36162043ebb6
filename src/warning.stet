// Warns of a duplicate while its line is still being typed.

import ./contact { Band, Call, Contact, Grid, parse_band, parse_call }
import ./sheet { Sheet }

// `possible` means that the line could be finished as a duplicate, and `certain` that it is one.
pub type Warning = clear | possible | certain

// What's known of a contact so far. `grid_start` is as much of the received grid as has been typed.
data Draft { call: Call, band: Band?, sent: Grid, grid_start: Text }

// Returns none until the line begins with a call.
fn Draft.read(line: Str, sent: Grid) -> Draft? {
  words = line.words().list()
  call = parse_call(try words.first()) catch _ { return none }
  band: Band? = parse_band(words.get(1) else "") catch _ { none }
  Draft { call, band, sent, grid_start: (words.get(2) else "").upper_ascii() }
}

spec fn is_start_of(draft: Draft, contact: Contact) -> Bool {
  draft.call == contact.call
    and draft.sent == contact.sent
    and (if draft.band is some(band) { band == contact.band } else { true })
    and draft.grid_start.size <= 4
    and every i in 0..draft.grid_start.size { draft.grid_start[i] == contact.received[i] }
}

fn Draft.could_become(self, contact: Contact) -> Bool {
  contact.call == @call
    and contact.sent == @sent
    and (@band is none or @band == contact.band)
    and contact.received.starts_with(@grid_start)
}

fn Draft.warning(self, sheet: Sheet) -> Warning {
  // No duplicate goes unannounced, however little of its band and grid has been typed.
  claim every contact: Contact {
    if is_start_of(self, contact) and sheet.is_duplicate(contact) { result is not :clear }
  }

  // Nor is a good contact scared off: a warning needs a duplicate that the draft could become.
  claim if result is not :clear {
    any earlier in sheet.contacts { is_start_of(self, earlier) }
  }

  // Until all is typed, nothing is certain.
  claim if @band is none or @grid_start.size < 4 { result is not :certain }

  // Once all is typed, the warning is just what logging the contact would say.
  claim every contact: Contact {
    if self == Draft {
      call: contact.call,
      band: contact.band,
      sent: contact.sent,
      grid_start: contact.received,
    } {
      result == if sheet.is_duplicate(contact) { :certain } else { :clear }
    }
  }

  if not sheet.contacts.any(earlier => @could_become(earlier)) { return :clear }
  if @band is not none and @grid_start.size == 4 { :certain } else { :possible }
}

pub fn for_line(line: Str, own_grid: Grid?, sheet: Sheet) -> Warning {
  sent = own_grid else return :clear
  draft = Draft.read(line, sent) else return :clear
  draft.warning(sheet)
}

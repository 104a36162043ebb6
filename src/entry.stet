// What a line that the operator has typed asks for.

import ./contact {
  BadField, Band, Call, Contact, Grid, is_band_name, is_doubtful_call, parse_band, parse_call,
  parse_grid, spells, spells_band,
}
import ./contest { Contest, Mode, parse_contest, parse_mode }

pub type Entry =
  | blank
  | contact(Contact)
  | search(Text)
  | move(Grid)
  | contest(Contest)
  | mode(Mode)
  | score
  | help
  | quit

pub type Refusal =
  | field(BadField)
  | not_a_contact
  | no_own_grid
  | no_band
  | no_own_grid_or_band
  | doubtful_call(Text)
  | bad_move
  | bad_contest
  | bad_mode
  | unknown_command

pub fn Refusal.message(self) -> Text {
  match self {
    :field(bad) => bad.message()
    :not_a_contact => "type a call, a band and a grid, as in K1ABC 144 FN42"
    :no_own_grid => "set your own grid first, as in :grid FN31"
    :no_band => "there's no current band, so type the band too, as in K1ABC 144 FN42"
    :no_own_grid_or_band => "set your own grid first, as in :grid FN31, and then type the band too"
    :doubtful_call(word) =>
      "{word} may not be just a call, so type the band too, as in K1ABC 144 FN42"
    :bad_move => ":grid takes two letters from A to R and two digits, as in :grid FN31"
    :bad_contest => ":contest takes your call and JAN, JUN or SEP, as in :contest K2ROV/R JAN"
    :bad_mode => ":mode takes CW, PH, FM or DG, as in :mode CW"
    :unknown_command =>
      "the commands are :grid GRID, :contest CALL NAME, :mode MODE, :score, :help and :quit"
  }
}

pub const help = """
  CALL BAND GRID       log a contact, as in K1ABC/R 144 FN42
  CALL GRID            log one on the band of this run's last contact, as in W2XYZ FN20
  PART                 list the earlier calls that match, as in ABC or K1?C
  :grid GRID           set your own grid, which is the one that you send
  :contest CALL NAME   set your own call, and the contest: JAN, JUN or SEP
  :mode MODE           set the mode of the next contacts: CW, PH, FM or DG
  :score               print the score
  :help                print this
  :quit                leave
  Tab completes a call, and Up recalls earlier lines.
  Yellow and underlined: a dupe, unless the band or the grid is new. Red: a dupe.
  """

// Whether the line is this contact's call, band and received grid, and nothing else.
pub spec fn is_full_line_for(line: [u8], contact: Contact) -> Bool {
  line.word_list() is [call, band, grid]
    and spells(call, contact.call)
    and spells_band(band, contact.band)
    and spells(grid, contact.received)
}

// Whether the line is this contact's call and received grid, and nothing else. A doubtful call
// won't do: a band's name or a grid suggests that the call was left out, and a call that runs into
// a band's name, that a space was.
pub spec fn is_short_line_for(line: [u8], contact: Contact) -> Bool {
  line.word_list() is [call, grid]
    and spells(call, contact.call)
    and not is_doubtful_call(contact.call)
    and spells(grid, contact.received)
}

pub spec fn is_line_for(line: [u8], current_band: Band?, contact: Contact) -> Bool {
  is_full_line_for(line, contact)
    or (is_short_line_for(line, contact) and current_band == contact.band)
}

// Whether the line has this band where a contact's goes.
pub spec fn names_band(line: [u8], band: Band) -> Bool {
  opaque
  line.word_list() is [_, name, _] and spells_band(name, band)
}

// Whether a line that has been accepted named this band.
pub spec fn was_typed(band: Band) -> Bool {
  any parse(line, _, _) returned _ { names_band(line, band) }
}

spec fn is_move_to(line: [u8], grid: Grid) -> Bool {
  line.word_list() is [command, operand] and spells(command, ":GRID") and spells(operand, grid)
}

spec fn is_line_to_enter(line: [u8], contest: Contest) -> Bool {
  line.word_list() is [command, call, month]
    and spells(command, ":CONTEST")
    and spells(call, contest.call)
    and spells(month, contest.month.label)
}

spec fn is_line_to_choose(line: [u8], mode: Mode) -> Bool {
  line.word_list() is [command, name] and spells(command, ":MODE") and spells(name, mode.label)
}

spec fn is_command(line: [u8], name: [u8]) -> Bool {
  line.word_list() is [word] and spells(word, name)
}

spec fn is_partial_call(line: [u8]) -> Bool {
  line.word_list() is [word] and every c in word {
    'A' <= c <= 'Z' or 'a' <= c <= 'z' or '0' <= c <= '9' or c == '/' or c == '?'
  }
}

pub fn parse(line: Str, own_grid: Grid?, current_band: Band?) -> Entry {
  // The contact is the one that was typed, sent from the operator's grid, and none is turned away.
  claim every contact: Contact {
    (succeeds and result == :contact(contact))
      == (is_line_for(line, current_band, contact) and own_grid == contact.sent)
  }

  claim if succeeds and result is :contact(contact) {
    names_band(line, contact.band) or current_band == contact.band
  }

  claim every grid: Grid {
    (succeeds and result == :move(grid)) == is_move_to(line, grid)
  }

  claim if fails and line.word_list() is [command, ..] and spells(command, ":GRID") {
    fails Refusal.bad_move
  }

  claim every contest: Contest {
    (succeeds and result == :contest(contest)) == is_line_to_enter(line, contest)
  }

  claim every mode: Mode {
    (succeeds and result == :mode(mode)) == is_line_to_choose(line, mode)
  }

  claim if fails and line.word_list() is [command, ..] and spells(command, ":CONTEST") {
    fails Refusal.bad_contest
  }

  claim if fails and line.word_list() is [command, ..] and spells(command, ":MODE") {
    fails Refusal.bad_mode
  }

  claim (succeeds and result is :search(_)) == is_partial_call(line)

  // No other line passes without a word, or a contact could be lost in it.
  claim if succeeds and result is :blank { line.word_list().is_empty() }
  claim if succeeds and result is :score { is_command(line, ":SCORE") }
  claim if succeeds and result is :help { is_command(line, ":HELP") }
  claim if succeeds and result is :quit { is_command(line, ":QUIT") }

  words = line.words().list()
  first = words.first() else return :blank
  if first.starts_with(":") {
    prove every call: Call { not spells(first, call) }
    return parse_command(first, words[1..])
  }

  if words.size == 1 and could_be_in_call(first) { return :search(first) }
  if words is [call, grid] {
    return :contact(parse_short(call, grid, own_grid, current_band))
  }

  [call, band, grid] = words else fail Refusal.not_a_contact
  sent = own_grid else fail Refusal.no_own_grid
  contact = Contact {
    call: parse_call(call),
    band: parse_band(band),
    sent,
    received: parse_grid(grid),
  } catch bad {
    fail Refusal.field(bad)
  }

  :contact(contact)
}

// Leaving out the current band gives the same entry as typing it, so nothing later can tell which
// was done. Nor does the current band matter to a line that has its own.
pub proof fn band_can_be_left_out(short: Str, full: Str, own_grid: Grid, band: Band, other: Band?) {
  require short.word_list() is [call, grid]
    and full.word_list() is [same_call, name, same_grid]
    and (same_call, same_grid) == (call, grid)
    and spells_band(name, band)

  claim if parse(short, own_grid, band) returns :contact(contact) {
    parse(full, own_grid, other) returns :contact(same) and same == contact
  }

  claim if parse(full, own_grid, other) returns :contact(contact)
      and not is_doubtful_call(contact.call) {
    parse(short, own_grid, band) returns :contact(same) and same == contact
  }
}

fn parse_short(first: Str, second: Str, own_grid: Grid?, current_band: Band?) -> Contact {
  // Other words may be a mistyped move, such as `grid FN32`, so they aren't refused as bad fields.
  received = parse_grid(second) catch _ { fail Refusal.not_a_contact }

  // This comes before the call is read, which would refuse the point in K1ABC1.2G.
  if is_doubtful_call(first.upper_ascii()) {
    if is_band_name(first) { fail Refusal.not_a_contact }  // It's the call that's missing.
    fail if own_grid is none { Refusal.no_own_grid_or_band } else { Refusal.doubtful_call(first) }
  }

  call = parse_call(first) catch _ { fail Refusal.not_a_contact }
  match (own_grid, current_band) {
    (some(sent), some(band)) => Contact { call, band, sent, received }
    (some(_), none) => fail Refusal.no_band
    (none, _) => fail Refusal.no_own_grid_or_band
  }
}

// Operators write ? for what they missed.
fn could_be_in_call(word: Str) -> Bool {
  word.bytes.all(c => c.is_letter() or c.is_digit() or c is '/' | '?')
}

fn parse_command(name: Str, operands: [Str]) -> Entry {
  match name.lower_ascii() {
    ":grid" => {
      [grid] = operands else fail Refusal.bad_move
      :move(parse_grid(grid) catch _ { fail Refusal.bad_move })
    }
    ":contest" => :contest(parse_contest(operands) else fail Refusal.bad_contest)
    ":mode" => :mode(parse_mode(operands) else fail Refusal.bad_mode)
    ":score" if operands.is_empty() => :score
    ":help" if operands.is_empty() => :help
    ":quit" if operands.is_empty() => :quit
    else => fail Refusal.unknown_command
  }
}

part of warning

// Whether the line's word at this index agrees with the name, as far as it has been typed.
spec fn agrees(line: [u8], index: Size, name: [u8]) -> Bool {
  words = line.word_list()
  word = words.get(index) else return true
  if index == words.size - 1 and word_lemmas.ends_in_word(line) {
    word.size <= name.size and spells(word, name[..word.size])
  } else {
    spells(word, name)
  }
}

// Whether the line has this contact's call, and then any part of its band and received grid.
spec fn is_full_start_of(line: [u8], contact: Contact) -> Bool {
  opaque

  words = line.word_list()
  1 <= words.size <= 3
    and spells(words[0], contact.call)
    and (agrees(line, 1, contact.band.label)
      or any name in contact.band.other_names { agrees(line, 1, name) })
    and agrees(line, 2, contact.received)
}

// Whether the line has this contact's call, and then any part of its received grid.
spec fn is_short_start_of(line: [u8], contact: Contact) -> Bool {
  opaque

  words = line.word_list()
  1 <= words.size <= 2
    and spells(words[0], contact.call)
    and not is_doubtful_call(contact.call)
    and agrees(line, 1, contact.received)
}

spec fn is_start_of(line: [u8], current_band: Band?, contact: Contact) -> Bool {
  is_full_start_of(line, contact)
    or (is_short_start_of(line, contact) and current_band == contact.band)
}

proof fn starts_can_be_finished(line: [u8], current_band: Band?, contact: Contact) {
  claim can_finish(line, current_band, contact) == is_start_of(line, current_band, contact)

  if can_finish(line, current_band, contact) {
    prove every rest: List<u8> {
      if is_line_for(line + rest, current_band, contact) {
        is_start_of(line, current_band, contact)
      }
    } by {
      if is_line_for(line + rest, current_band, contact) { prefix_is_start(line, rest, contact) }
    }
  }

  if is_full_start_of(line, contact) {
    prove every name in [contact.band.label] + contact.band.other_names {
      if agrees(line, 1, name) { can_finish(line, current_band, contact) }
    } by {
      if agrees(line, 1, name) { finish_full(line, current_band, name, contact) }
    }
  }

  if is_short_start_of(line, contact) { finish_short(line, contact) }
}

proof fn prefix_is_start(line: [u8], rest: [u8], contact: Contact) {
  require is_full_line_for(line + rest, contact) or is_short_line_for(line + rest, contact)
  require line.word_list() is [call, ..] and spells(call, contact.call)

  claim if is_full_line_for(line + rest, contact) { is_full_start_of(line, contact) }
  claim if is_short_line_for(line + rest, contact) { is_short_start_of(line, contact) }

  if word_lemmas.ends_in_word(line) and rest.size > 0 and not rest[0].is_space() {
    word_lemmas.joined_inside(line, rest)
  } else {
    // The words that have been typed stay as they are.
    word_lemmas.joined_apart(line, rest)
  }
}

// Types what's missing of the band's name and of the grid.
proof fn finish_full(line: [u8], current_band: Band?, name: [u8], contact: Contact) {
  require is_full_start_of(line, contact) and agrees(line, 1, name)
  require name == contact.band.label.bytes
    or any other in contact.band.other_names { name == other.bytes }

  claim can_finish(line, current_band, contact)

  words = line.word_list()
  grid = contact.received.bytes
  prove word_lemmas.is_word(name) and spells(name, name)
  if words.size == 1 {
    rest = [' '] + name + [' '] + grid
    prove is_full_line_for(line + rest, contact)
  } else if words.size == 2 {
    missing = name[words[1].size..]
    word_lemmas.word_extended(line, missing)
    word_lemmas.word_added(line + missing, grid)
    prove spells(words[1] + missing, name)
    rest = missing + [' '] + grid
    prove is_full_line_for(line + rest, contact)
  } else {
    rest = grid[words[2].size..]
    word_lemmas.word_extended(line, rest)
    prove is_full_line_for(line + rest, contact)
  }
}

// Types what's missing of the grid.
proof fn finish_short(line: [u8], contact: Contact) {
  require is_short_start_of(line, contact)

  claim can_finish(line, contact.band, contact)

  words = line.word_list()
  grid = contact.received.bytes
  if words.size == 1 {
    word_lemmas.word_added(line, grid)
  } else {
    rest = grid[words[1].size..]
    word_lemmas.word_extended(line, rest)
    prove is_line_for(line + rest, contact.band, contact)
  }
}

// No band's name begins with a grid, so a line's second word tells a whole short line from the
// rest.
proof fn whole_lines(line: Str, current_band: Band?, draft: Draft, contact: Contact) {
  require Draft.read(line, contact.sent, current_band) == draft
  require is_start_of(line, current_band, contact)

  claim is_line_for(line, current_band, contact) == draft.is_whole()

  prove every name in [contact.band.label] + contact.band.other_names {
    name.size < 3 or name[0].is_digit() or not name[2].is_digit()
  } by {
    cases contact.band
  }
}

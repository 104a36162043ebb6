// Lemmas about how text splits into words.

pub spec fn is_word(text: [u8]) -> Bool {
  text.size > 0 and every c in text { not c.is_space() }
}

// Whether more text could add to the last word.
pub spec fn ends_in_word(text: [u8]) -> Bool { text.last() is some(end) and not end.is_space() }

proof fn space_first(text: [u8]) {
  require text.size > 0 and text[0].is_space()

  claim text.word_list() == text[1..].word_list()
}

// Text that's joined at a space keeps the words of both parts.
pub proof fn joined_apart(a: [u8], b: [u8]) {
  require not ends_in_word(a) or b.is_empty() or b[0].is_space()
  decreases a.size

  claim (a + b).word_list() == a.word_list() + b.word_list()

  if a.is_empty() { return }
  if a[0].is_space() {
    joined_apart(a[1..], b)
  } else {
    end = a.word_end(1)
    joined_apart(a[end..], b)
  }
}

// Text that's joined inside a word makes one word of the two that meet.
pub proof fn joined_inside(a: [u8], b: [u8]) {
  require ends_in_word(a), b.size > 0 and not b[0].is_space()
  decreases a.size

  spec left = a.word_list()
  spec right = b.word_list()
  claim left.size > 0 and right.size > 0
  claim (a + b).word_list() == left[..left.size - 1] + [left[left.size - 1] + right[0]] + right[1..]

  if a[0].is_space() {
    space_first(a)
    joined_inside(a[1..], b)
  } else {
    end = a.word_end(1)
    if end < a.size { joined_inside(a[end..], b) }
  }
}

pub proof fn word_added(text: [u8], word: [u8]) {
  require is_word(word)

  claim (text + [' '] + word).word_list() == text.word_list() + [word]
}

pub proof fn word_extended(text: [u8], more: [u8]) {
  spec words = text.word_list()

  require words.size > 0
  require more.is_empty() or (ends_in_word(text) and is_word(more))

  claim (text + more).word_list() == words[..words.size - 1] + [words[words.size - 1] + more]
}

// A contact, and how each of its fields is spelled. Each field has one stored form, so that a
// duplicate can't hide behind lower case or another name for its band.

// A contact between the operator, who is in the grid `sent`, and a station that's in `received`.
pub data Contact { call: Call, band: Band, sent: Grid, received: Grid }

pub type Call = Text where is_call(it)
pub type Grid = Text where is_grid(it)

// No name may begin another, or a half-typed band would be taken for a different one.
pub table Band | label: Str | other_names: [Str] {
  m160         | "160M"     | []
  m80          | "80M"      | []
  m60          | "60M"      | []
  m40          | "40M"      | []
  m30          | "30M"      | []
  m20          | "20M"      | []
  m17          | "17M"      | []
  m15          | "15M"      | []
  m12          | "12M"      | []
  m10          | "10M"      | []
  mhz50        | "50"       | ["6M"]
  m4           | "4M"       | []
  mhz144       | "144"      | ["2M"]
  mhz222       | "222"      | ["1.25M"]
  mhz432       | "432"      | ["70CM"]
  mhz902       | "902"      | ["33CM", "903"]
  mhz1296      | "1.2G"     | ["23CM", "1296"]
  mhz2304      | "2.3G"     | ["13CM", "2304"]
  mhz3400      | "3.4G"     | ["9CM", "3400", "3456"]
  mhz5760      | "5.7G"     | ["6CM", "5760"]
  ghz10        | "10G"      | ["3CM", "10368"]
  ghz24        | "24G"      | []
  ghz47        | "47G"      | []
  ghz75        | "75G"      | []
  ghz122       | "122G"     | []
  ghz134       | "134G"     | []
  ghz241       | "241G"     | []
  light        | "LIGHT"    | []
}

// Each case holds the word that was refused.
pub type BadField = call(Text) | band(Text) | grid(Text)

pub fn BadField.message(self) -> Text {
  match self {
    :call(word) => "{word} isn't a call: use letters, digits and /, as in K1ABC/R"
    :band(word) => "{word} isn't a band: use one such as 50, 144, 432 or 1.2G"
    :grid(word) => "{word} isn't a grid: use two letters from A to R and two digits, as in FN31"
  }
}

// Every amateur call has a letter and a digit.
fn is_call(text: Str) -> Bool {
  text.bytes.all(c => c is 'A'..='Z' | '0'..='9' | '/')
    and text.bytes.any(c => c.is_letter())
    and text.bytes.any(c => c.is_digit())
}

fn is_grid(text: Str) -> Bool { text.bytes is ['A'..='R', 'A'..='R', '0'..='9', '0'..='9'] }

// Whether the word is this name, in either case.
pub spec fn spells(word: [u8], name: [u8]) -> Bool {
  word.size == name.size and every i in 0..word.size { word[i].upper_ascii() == name[i] }
}

pub spec fn spells_band(word: [u8], band: Band) -> Bool {
  spells(word, band.label) or any name in band.other_names { spells(word, name) }
}

pub fn parse_call(word: Str) -> Call {
  claim succeeds
    == ((every c in word.bytes { c.is_letter() or c.is_digit() or c == '/' })
      and (any c in word.bytes { c.is_letter() })
      and any c in word.bytes { c.is_digit() })
  claim every call: Call { (succeeds and result == call) == spells(word, call) }

  Call.of(word.upper_ascii()) else fail BadField.call(word)
}

pub fn parse_band(word: Str) -> Band {
  claim every band: Band { (succeeds and result == band) == spells_band(word, band) }

  name = word.upper_ascii()
  Band.all.first_where(band => band.label == name or band.other_names.has(name))
    else fail BadField.band(word)
}

pub fn is_band_name(word: Str) -> Bool {
  claim result == any band: Band { spells_band(word, band) }

  _ = parse_band(word) catch _ { return false }
  true
}

// Whether a word in capitals may not be just a call, and so is only taken for one in a line that
// has its band. It's a band's name, a grid, or a call that runs into a band's name, as in K1ABC432.
pub fn is_doubtful_call(word: Str) -> Bool {
  claim result
    == (is_band_name(word) or is_grid(word) or any call: Call, band: Band {
      word.bytes == call.bytes + band.label.bytes
        or any name in band.other_names { word.bytes == call.bytes + name.bytes }
    })

  is_band_name(word) or is_grid(word) or Band.all.any(band => {
    is_call_before(word, band.label) or band.other_names.any(name => is_call_before(word, name))
  })
}

fn is_call_before(word: Str, ending: Str) -> Bool {
  claim result == any call: Call { word.bytes == call.bytes + ending.bytes }

  word.strip_suffix(ending) is some(start) and Call.of(start) is not none
}

pub fn parse_grid(word: Str) -> Grid {
  claim succeeds
    == (word.size == 4
      and (every i in 0..2 { 'A' <= word[i] <= 'R' or 'a' <= word[i] <= 'r' })
      and (every i in 2..4 { '0' <= word[i] <= '9' }))
  claim if succeeds { result == word.upper_ascii() }
  claim every grid: Grid { (succeeds and result == grid) == spells(word, grid) }

  Grid.of(word.upper_ascii()) else fail BadField.grid(word)
}

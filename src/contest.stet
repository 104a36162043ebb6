// The ARRL VHF contests and their modes: how each is spelled, and what each band is worth.

import ./contact { Band, Call, parse_call, spells }

pub table Month | label: Str {
  january       | "JAN"
  june          | "JUN"
  september     | "SEP"
}

pub table Mode | label: Str {
  cw           | "CW"
  phone        | "PH"
  fm           | "FM"
  digital      | "DG"
}

// The operator's own call, and the month of the contest.
pub data Contest { call: Call, month: Month }

// Reads the words after `:contest`.
pub fn parse_contest(words: [Str]) -> Contest? {
  claim every contest: Contest {
    (result == contest)
      == (words is [call, month]
        and spells(call, contest.call)
        and spells(month, contest.month.label))
  }

  [call_word, month_word] = words else return none
  name = month_word.upper_ascii()
  Contest {
    call: parse_call(call_word) catch _ { return none },
    month: try Month.all.first_where(each_month => each_month.label == name),
  }
}

// Reads the words after `:mode`.
pub fn parse_mode(words: [Str]) -> Mode? {
  claim every mode: Mode {
    (result == mode) == (words is [word] and spells(word, mode.label))
  }

  [mode_word] = words else return none
  name = mode_word.upper_ascii()
  Mode.all.first_where(mode => mode.label == name)
}

pub fn Contest.title(self) -> Text { "ARRL-VHF-{@month.label}" }

pub fn Contest.is_rover(self) -> Bool { @call.ends_with("/R") }

// Returns 0 for a band that's outside the contest.
pub fn Contest.points(self, band: Band) -> Size {
  match band {
    :m160 | :m80 | :m60 | :m40 | :m30 | :m20 | :m17 | :m15 | :m12 | :m10 | :m4 => 0
    :mhz50 | :mhz144 => 1
    :mhz222 | :mhz432 => 2
    :mhz902 | :mhz1296 => if @month is :january { 4 } else { 3 }
    :mhz2304 | :mhz3400 | :mhz5760 | :ghz10 | :ghz24 | :ghz47 | :ghz75 | :ghz122 | :ghz134 | :ghz241
        | :light => {
      if @month is :january { 8 } else { 4 }
    }
  }
}

pub fn Contest.has_band(self, band: Band) -> Bool { @points(band) > 0 }

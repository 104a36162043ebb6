// The ARRL VHF contests: which one the operator is in, and what a contact on each band is worth.

import ./contact { Band, Call }

pub table Month | label: Str {
  january       | "JAN"
  june          | "JUN"
  september     | "SEP"
}

// The operator's own call, and the month of the contest.
pub data Contest { call: Call, month: Month }

pub fn Contest.title(self) -> Text { "ARRL-VHF-{@month.label}" }

pub fn Contest.is_rover(self) -> Bool { @call.ends_with("/R") }

// Returns 0 for a band that's outside the contest.
pub fn Contest.points(self, band: Band) -> Size {
  match band {
    :m160 | :m80 | :m60 | :m40 | :m30 | :m20 | :m17 | :m15 | :m12 | :m10 | :m4 => 0
    :mhz50 | :mhz144 => 1
    :mhz222 | :mhz432 => 2
    :mhz902 | :mhz1296 => if @month is :january { 4 } else { 3 }
    :mhz2304 | :mhz3400 | :mhz5760 | :ghz10 | :ghz24 | :ghz47 | :ghz75 | :ghz122 | :ghz134 | :ghz241
        | :light => {
      if @month is :january { 8 } else { 4 }
    }
  }
}

pub fn Contest.has_band(self, band: Band) -> Bool { @points(band) > 0 }

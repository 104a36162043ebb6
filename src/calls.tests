import ./contact { Contact, parse_call }

fn log_of(calls: Str) -> List<Contact> {
  calls.words()
    .map(call => Contact { call: parse_call(call), band: :mhz144, sent: "FN31", received: "FN42" })
}

test "a call matches if it has the heard characters in order, and a run of them ranks first" {
  log = log_of("K1ABC W2XYZ N1AXBXC K1ABC W1CBA")
  expect likely_matches(log, "abc") == ["K1ABC", "N1AXBXC"]
  expect likely_matches(log, "K1?C") == ["K1ABC"]
  expect likely_matches(log, "?") == ["W1CBA", "K1ABC", "N1AXBXC", "W2XYZ"]
  expect likely_matches(log, "Q").is_empty()
}

test "calls complete by their beginning, or else by any part" {
  log = log_of("K1ABC WK1A K1ABD K1ABC")
  expect completions(log, "k1a") == ["K1ABC", "K1ABD"]
  expect completions(log, "bd") == ["K1ABD"]
  expect completions(log, "Q").is_empty()
}

test "the listing shows where each match was worked from the operator's grid" {
  log: List<Contact> = [
    Contact { call: "K1ABC/R", band: :mhz50, sent: "FN30", received: "FN41" },
    Contact { call: "K1ABD", band: :mhz50, sent: "FN30", received: "FN41" },
    Contact { call: "K1ABC/R", band: :mhz144, sent: "FN31", received: "FN42" },
    Contact { call: "K1ABC/R", band: :mhz144, sent: "FN31", received: "FN42" },
    Contact { call: "K1ABC/R", band: :mhz432, sent: "FN31", received: "FN43" },
  ]
  expect listing(log, "FN31", "1ab")
    == ["  K1ABD      not worked from this grid", "  K1ABC/R    worked on 144 FN42, 432 FN43"]
}

expect listing([], none, "K1") == ["No earlier call matches."]

test "a long listing says how many it leaves out" {
  ten = "K0A K1A K2A K3A K4A K5A K6A K7A K8A K9A"
  expect listing(log_of(ten), "FN31", "A").size == 10
  expect listing(log_of("{ten} W1A W2A"), "FN31", "A")[10..] == ["  and 2 more"]
}

test "the count of matches that are left out has no limit" {
  var calls = ""
  for number in 0..500 { calls.add("K{number}A ") }
  expect listing(log_of(calls), "FN31", "A")[10..] == ["  and 490 more"]
}

test "a rover whose call was heard exactly is listed ahead of calls that only have its letters" {
  log = log_of("K1AB/R KA1AB KB1AB KC1AB KD1AB KE1AB KF1AB KG1AB KI1AB KJ1AB KL1AB")
  expect listing(log, "FN31", "K1AB")[0] == "  K1AB/R     worked on 144 FN42"
}

expect likely_matches(log_of("N1ABC AB1C"), "ABC") == ["N1ABC", "AB1C"]

// Calls have few letters to choose from, so that many of them match.
table Letter | text: Str {
  a          | "A"
  b          | "B"
  r          | "R"
}

data Station { prefix: Letter, second: Letter?, suffix: (Letter, Letter), is_rover: Bool }

fn Station.call(self) -> Text {
  rover = if @is_rover { "/R" } else { "" }
  "{@prefix.text}{@second?.text else ""}1{@suffix.0.text}{@suffix.1.text}{rover}"
}

test "whatever part of a call was heard, only calls that have each of its pieces are listed ahead" (
  caller: Station,
  others: List<Station>,
) {
  call = caller.call()
  log = log_of((others + [caller]).map(station => station.call()).join(" "))
  for end in 1..=call.size {
    for start in 0..end {
      // The operator misses the character at `gap`, or else nothing.
      for gap in start..=end {
        (head, tail) = (call[start..gap], call[min(gap + 1, end)..end])
        matches = likely_matches(log, if gap < end { "{head}?{tail}" } else { head })
        place = matches.find(call) else panic("{call} isn't listed")
        expect matches[..place].all(other => other.contains(head) and other.contains(tail))
      }
    }
  }

  expect likely_matches(log, call)[0] == call
}

test "the call that fits around a ? is listed and completed ahead of those that don't" {
  log = log_of("WA1AA AA0HA AA1HA AA2HA AA3HA AA4HA AA5HA AA6HA AA7HA AA8HA AA9HA")
  calls = "WA1AA AA9HA AA8HA AA7HA AA6HA AA5HA AA4HA AA3HA AA2HA AA1HA".words().list()
  expect listing(log, "FN31", "A?AA")
    == calls.map(call => "  {call}      worked on 144 FN42") + ["  and 1 more"]
  expect completions(log, "a?aa")[0] == "WA1AA"
}

// Tries every way in which each ? could stand for some of the call, and the rest for itself.
fn is_spelled_by(call: Str, pattern: Str) -> Bool {
  if pattern.is_empty() { return call.is_empty() }
  if pattern[0] != '?' {
    return call.starts_with(pattern[..1]) and is_spelled_by(call[1..], pattern[1..])
  }

  is_spelled_by(call, pattern[1..]) or (not call.is_empty() and is_spelled_by(call[1..], pattern))
}

test "whatever was heard, each call that fits is listed, and ahead of all that don't" {
  var calls = List<Text>()
  for prefix in ["A", "B", "AA", "AB", "BA", "BB"] {
    for suffix in ["A", "B", "AA", "AB", "BA", "BB", "ABA", "BAA"] {
      calls.push("{prefix}1{suffix}")
    }
  }

  var heard = ""
  for _ in 0..each(1..=5) { heard.add(each("A", "B", "1", "?")) }

  fitting = calls.filter(call => is_spelled_by(call, "?{heard}?"))
  matches = likely_matches(log_of(calls.join(" ")), heard)
  expect matches.first_items(fitting.size).sorted() == fitting.sorted()
}

test "of the calls that don't fit, those that have each piece come first" {
  expect likely_matches(log_of("AA1HA A1A/A WA1AA"), "A?AA") == ["WA1AA", "AA1HA", "A1A/A"]
}

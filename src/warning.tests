import ./contact { Band, Contact }

fn sheet_with(contact: Contact) -> Sheet {
  var sheet = Sheet()
  _ = sheet.add(contact)
  sheet
}

const rover = Contact { call: "K1ABC/R", band: :mhz144, sent: "FN31", received: "FN42" }

fn any_band() -> Band? { each(none, :mhz50, :mhz144) }

test "a duplicate is flagged at every key from the end of its call, however its band is spelled" {
  (band, current_band) = (each(Band.all), any_band())
  sheet = sheet_with(Contact { ..rover, band })
  for name in [band.label] + band.other_names {
    line = "k1abc/r {name} fn42"
    for size in 0..7 {
      expect for_line(line[..size], "FN31", current_band, sheet) == :clear
    }

    for size in 7..line.size {
      expect for_line(line[..size], "FN31", current_band, sheet) == :possible
    }

    expect for_line(line, "FN31", current_band, sheet) == :certain
  }
}

test "the warning ends at the first key that makes the contact new" {
  line = each("K1ABC/RR", "K1ABC/R 432", "K1ABC/R 144 E", "K1ABC/R 144 FN43", "K1ABC/R 144 FN421")
  expect for_line(line, "FN31", any_band(), sheet_with(rover)) == :clear
}

test "a line that Enter refuses isn't flagged, unless it can be finished as a duplicate" {
  line = each(
    "K1ABC/R 144 FN42 x",
    "K1ABC/R 145 FN42",
    "K1ABC/R 14 FN42",
    "K1ABC/R 145",
    "K1ABC/R 4",
    "K1ABC/R 14 ",
    "K1ABC/R 144 FN4 ",
  )
  expect for_line(line, "FN31", any_band(), sheet_with(rover)) == :clear
}

expect for_line(" K1ABC/R\t144  FN42 ", "FN31", any_band(), sheet_with(rover)) == :certain

test "nothing is flagged after the operator's own move, or before there's a grid" {
  line = each("K1ABC/R", "K1ABC/R 144 FN42", "K1ABC/R FN42")
  current_band = any_band()
  expect for_line(line, "FN32", current_band, sheet_with(rover)) == :clear
  expect for_line(line, none, current_band, sheet_with(rover)) == :clear
}

expect for_line(":grid FN31", "FN31", any_band(), sheet_with(rover)) == :clear

test "a duplicate with no band is flagged at every key from the end of its call" {
  // The second grid begins as LIGHT does.
  (band, received) = (each(Band.all), each("FN42", "LI42"))
  sheet = sheet_with(Contact { ..rover, band, received })
  line = "k1abc/r {received.lower_ascii()}"
  for size in 0..7 { expect for_line(line[..size], "FN31", band, sheet) == :clear }
  for size in 7..line.size {
    expect for_line(line[..size], "FN31", band, sheet) == :possible
  }

  expect for_line(line + each("", " "), "FN31", band, sheet) == :certain
}

test "a line with no band is only a duplicate on the current band" {
  line = each("K1ABC/R F", "K1ABC/R FN42")
  expect for_line(line, "FN31", each(none, :mhz50), sheet_with(rover)) == :clear
}

test "a line with no band isn't flagged if its grid is new, or Enter would refuse it" {
  line = each("K1ABC/R E", "K1ABC/R FN43", "K1ABC/R FN4 ", "K1ABC/R FN421", "K1ABC/R FN42 FN42")
  expect for_line(line, "FN31", :mhz144, sheet_with(rover)) == :clear
}

test "a call that needs its band is only flagged with it" {
  call: Call = each("2M", "S52M", "FN32")
  sheet = sheet_with(Contact { ..rover, call })
  expect for_line("{call} FN42", "FN31", :mhz144, sheet) == :clear
  expect for_line("{call} 144 FN42", "FN31", :mhz144, sheet) == :certain
}

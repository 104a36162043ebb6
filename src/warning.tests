import ./contact { Band, Contact }

fn sheet_with(contact: Contact) -> Sheet {
  var sheet = Sheet()
  _ = sheet.add(contact)
  sheet
}

const rover = Contact { call: "K1ABC/R", band: :mhz144, sent: "FN31", received: "FN42" }

test "a duplicate is flagged at every key from the end of its call, however its band is spelled" {
  band = each(Band.all)
  sheet = sheet_with(Contact { ..rover, band })
  for name in [band.label] + band.other_names {
    line = "k1abc/r {name} fn42"
    for size in 0..7 { expect for_line(line[..size], "FN31", sheet) == :clear }
    for size in 7..line.size { expect for_line(line[..size], "FN31", sheet) == :possible }
    expect for_line(line, "FN31", sheet) == :certain
  }
}

test "the warning ends at the first key that makes the contact new" {
  line = each("K1ABC/RR", "K1ABC/R 432", "K1ABC/R 144 E", "K1ABC/R 144 FN43", "K1ABC/R 144 FN421")
  expect for_line(line, "FN31", sheet_with(rover)) == :clear
}

test "a line that Enter refuses isn't flagged, unless it can be finished as a duplicate" {
  line = each(
    "K1ABC/R 144 FN42 x",
    "K1ABC/R 145 FN42",
    "K1ABC/R 14 FN42",
    "K1ABC/R 145",
    "K1ABC/R 4",
    "K1ABC/R 14 ",
    "K1ABC/R 144 FN4 ",
    "K1ABC/R FN42",
  )
  expect for_line(line, "FN31", sheet_with(rover)) == :clear
}

expect for_line(" K1ABC/R\t144  FN42 ", "FN31", sheet_with(rover)) == :certain

test "nothing is flagged after the operator's own move, or before there's a grid" {
  line = each("K1ABC/R", "K1ABC/R 144 FN42")
  expect for_line(line, "FN32", sheet_with(rover)) == :clear
  expect for_line(line, none, sheet_with(rover)) == :clear
}

expect for_line(":grid FN31", "FN31", sheet_with(rover)) == :clear

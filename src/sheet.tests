import ./contact { Band, Contact }

const rover = Contact { call: "K1ABC/R", band: :mhz144, sent: "FN31", received: "FN42" }

test "a contact is a duplicate only if all four fields match" {
  var sheet = Sheet()
  expect sheet.add(rover) == :point_and_multiplier
  expect sheet.add(rover) == :duplicate
  expect sheet.add(Contact { ..rover, call: "K1ABC" }) == :point
  expect sheet.add(Contact { ..rover, band: :mhz432 }) == :point_and_multiplier
  expect sheet.add(Contact { ..rover, sent: "FN32" }) == :point
  expect sheet.add(Contact { ..rover, received: "FN43" }) == :point_and_multiplier
  expect (sheet.contacts.size, sheet.points(), sheet.multipliers(), sheet.score()) == (6, 5, 3, 15)
}

test "a rover that drives back to an earlier grid is a duplicate there" {
  var sheet = Sheet()
  _ = sheet.add(rover)
  _ = sheet.add(Contact { ..rover, received: "FN43" })
  expect sheet.add(rover) == :duplicate
}

expect Sheet().score() == 0

// Each field has two values, so that contacts often collide.
test "the running score matches a recount after each contact" (choices: List<[Bool; 4]>) {
  var sheet = Sheet(), lines = List<Text>(), multipliers = List<Text>()
  for choice in choices {
    contact = Contact {
      call: if choice[0] { "K1ABC" } else { "W2XYZ" },
      band: if choice[1] { :mhz50 } else { :mhz144 },
      sent: if choice[2] { "FN31" } else { "FN42" },
      received: if choice[3] { "FN31" } else { "FN42" },
    }

    expect (sheet.add(contact) is :duplicate) == lines.has("{choice}")
    lines.push_unique("{choice}")
    multipliers.push_unique("{choice[1]} {choice[3]}")
    expect sheet.score() == lines.size * multipliers.size
  }
}

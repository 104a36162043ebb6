import ./contact { Band, Contact, parse_band }
import ./contest { Contest, Month }

const rover = Contact { call: "K1ABC/R", band: :mhz144, sent: "FN31", received: "FN42" }

test "a contact is a duplicate only if all four fields match" {
  var sheet = Sheet()
  expect sheet.add(rover) == :point_and_multiplier
  expect sheet.add(rover) == :duplicate
  expect sheet.add(Contact { ..rover, call: "K1ABC" }) == :point
  expect sheet.add(Contact { ..rover, band: :mhz432 }) == :point_and_multiplier
  expect sheet.add(Contact { ..rover, sent: "FN32" }) == :point
  expect sheet.add(Contact { ..rover, received: "FN43" }) == :point_and_multiplier
  expect (sheet.contacts.size, sheet.points(), sheet.multipliers(), sheet.score()) == (6, 5, 3, 15)
}

test "a rover that drives back to an earlier grid is a duplicate there" {
  var sheet = Sheet()
  _ = sheet.add(rover)
  _ = sheet.add(Contact { ..rover, received: "FN43" })
  expect sheet.add(rover) == :duplicate
}

expect Sheet().score() == 0

// Each field has two values, so that contacts often collide.
test "the running score matches a recount after each contact" (choices: List<[Bool; 4]>) {
  var sheet = Sheet(), lines = List<Text>(), multipliers = List<Text>()
  for choice in choices {
    contact = Contact {
      call: if choice[0] { "K1ABC" } else { "W2XYZ" },
      band: if choice[1] { :mhz50 } else { :mhz144 },
      sent: if choice[2] { "FN31" } else { "FN42" },
      received: if choice[3] { "FN31" } else { "FN42" },
    }

    expect (sheet.add(contact) is :duplicate) == lines.has("{choice}")
    lines.push_unique("{choice}")
    multipliers.push_unique("{choice[1]} {choice[3]}")
    expect sheet.score() == lines.size * multipliers.size
  }
}

const january_rover = Contest { call: "K2ROV/R", month: :january }

test "each band earns its points in each contest, or no point and no multiplier" {
  (bands, in_january, in_summer) = each(
    ("160M 80M 60M 40M 30M 20M 17M 15M 12M 10M 4M", 0, 0),
    ("50 144", 1, 1),
    ("222 432", 2, 2),
    ("902 1.2G", 4, 3),
    ("2.3G 3.4G 5.7G 10G 24G 47G 75G 122G 134G 241G LIGHT", 8, 4),
  )
  month = each(Month.all)
  points = if month is :january { in_january } else { in_summer }
  for name in bands.words() {
    var sheet = Sheet(Contest { ..january_rover, month })
    contact = Contact { ..rover, band: parse_band(name) }
    expect sheet.add(contact) == if points == 0 { :no_points } else { :point_and_multiplier }
    expect sheet.add(contact) == :duplicate
    expect (sheet.points(), sheet.multipliers()) == (points, if points == 0 { 0 } else { 2 })
  }
}

test "only a call that ends in /R gets a multiplier for each of its own grids" {
  (call, multipliers) = each(("K2ROV/R", 3), ("K2ROV", 1), ("K2R", 1), ("K2ROV/R/M", 1))
  var sheet = Sheet(Contest { call, month: :june })
  _ = sheet.add(rover)
  _ = sheet.add(Contact { ..rover, band: :m20, sent: "FN33" })
  expect (sheet.add(Contact { ..rover, sent: "FN32" }) is :point) == (multipliers == 1)
  expect sheet.add(Contact { ..rover, call: "W2XYZ" }) == :point
  expect (sheet.points(), sheet.multipliers()) == (3, multipliers)
}

test "entering a contest scores the earlier contacts by its rules" {
  var sheet = Sheet()
  for band in [Band.mhz902, :m4, :mhz902] { _ = sheet.add(Contact { ..rover, band }) }
  expect (sheet.points(), sheet.multipliers()) == (2, 2)
  sheet.enter(january_rover)
  expect (sheet.points(), sheet.multipliers()) == (4, 2)
  sheet.enter(Contest { call: "K2ROV", month: :september })
  expect (sheet.contacts.size, sheet.points(), sheet.multipliers()) == (3, 3, 1)
}

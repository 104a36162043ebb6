import ./contact { Contact }

fn any_band() -> Band? { each(none, :mhz50) }

expect parse(" k1abc/r\t2m  fn42 ", "FN31", any_band())
  == :contact(Contact { call: "K1ABC/R", band: :mhz144, sent: "FN31", received: "FN42" })

expect parse("k1?c", none, any_band()) == :search("k1?c")
expect parse("  ", none, any_band()) == :blank
expect parse(":GRID fn32", none, any_band()) == :move("FN32")

expect parse(":Contest k2rov/r sep", none, any_band())
  == :contest(Contest { call: "K2ROV/R", month: :september })

expect parse(":MODE dg", none, any_band()) == :mode(:digital)
expect parse(":score", none, any_band()) == :score
expect parse(":help", none, any_band()) == :help
expect parse(":quit", none, any_band()) == :quit

expect parse("K1ABC 144 FN42", none, any_band()) fails :no_own_grid
expect parse("K1ABC 144", "FN31", any_band()) fails :not_a_contact
expect parse("K1ABC 144 FN42 59", "FN31", any_band()) fails :not_a_contact
expect parse("144 K1ABC FN42", "FN31", any_band()) fails :field(:call("144"))
expect parse("K1ABC FN42 144", "FN31", any_band()) fails :field(:band("FN42"))
expect parse("K1ABC 144 FS42", "FN31", any_band()) fails :field(:grid("FS42"))

test "a move needs exactly one good grid" {
  expect parse(each(":grid", ":grid ZZ99", ":grid FN31 FN32"), "FN31", any_band()) fails :bad_move
}

test "a mistyped command is refused" {
  expect parse(
    each(":", ":gird FN31", ":score 3", ":quit now"),
    "FN31",
    any_band(),
  ) fails :unknown_command
}

test "one word is a partial call only if each of its characters could be in one" {
  extra = Char(each(u8(0)..=255))
  word = each("{extra}K1", "K{extra}1", "K1{extra}")
  if extra.is_space() or word.starts_with(":") { return }

  if "ABCDEFGHIJKLMNOPQRSTUVWXYZabcdefghijklmnopqrstuvwxyz0123456789/?".contains("{extra}") {
    expect parse(word, each(none, "FN31"), any_band()) == :search(word)
  } else {
    expect parse(word, each(none, "FN31"), any_band()) fails :not_a_contact
  }
}

expect parse(" w2xyz/r\tfn20 ", "FN31", :mhz1296)
  == :contact(Contact { call: "W2XYZ/R", band: :mhz1296, sent: "FN31", received: "FN20" })

expect parse("W2XYZ FN20", "FN31", none) fails :no_band
expect parse("W2XYZ FN20", none, none) fails :no_own_grid_or_band

test "other lines of two words are refused" {
  line = each("W2XYZ 50", "W2XYZ 2M", "W2XYZ FS20", "W2XYZ FN20ab", "FN20 W2XYZ", "grid FN32")
  expect parse(line, each(none, "FN31"), any_band()) fails :not_a_contact
}

test "a band's name isn't taken for the call of a line with no band" {
  band = each(Band.all)
  for name in [band.label] + band.other_names {
    for line in ["{name} FN20", "{name.lower_ascii()} fn20"] {
      expect parse(line, "FN31", :mhz50) fails :not_a_contact
    }
  }
}

test "a call may start with a band's name" {
  call = each("2M0ABC", "4M1X", "6M0W")
  expect parse("{call} IO85", "FN31", :mhz50) == parse("{call} 50 IO85", "FN31", none)
}

test "a grid, or a call that runs into a band's name, needs its band" {
  band = each(Band.all)
  for word in ([band.label] + band.other_names).map(name => "k1{name}") + ["AA00", "rr99"] {
    line = "{word} FN42"
    for current_band in [none, some(Band.mhz50)] {
      expect parse(line, "FN31", current_band) fails :doubtful_call(_)
    }

    expect parse(line, none, none) fails :no_own_grid_or_band
  }
}

test "a call that only looks a little like those needs no band" {
  call = each("K2M", "AA4M", "SN32", "FN321", "K1ABC43", "K1ABC432/R", "432MHZ")
  expect parse("{call} FN42", "FN31", :mhz50) == parse("{call} 50 FN42", "FN31", none)
}

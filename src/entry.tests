import ./contact { Contact }

expect parse(" k1abc/r\t2m  fn42 ", "FN31")
  == :contact(Contact { call: "K1ABC/R", band: :mhz144, sent: "FN31", received: "FN42" })

expect parse("k1?c", none) == :search("k1?c")
expect parse("  ", none) == :blank
expect parse(":GRID fn32", none) == :move("FN32")

expect parse(":Contest k2rov/r sep", none)
  == :contest(Contest { call: "K2ROV/R", month: :september })

expect parse(":MODE dg", none) == :mode(:digital)
expect parse(":score", none) == :score
expect parse(":help", none) == :help
expect parse(":quit", none) == :quit

expect parse("K1ABC 144 FN42", none) fails :no_own_grid
expect parse("K1ABC 144", "FN31") fails :not_a_contact
expect parse("K1ABC 144 FN42 59", "FN31") fails :not_a_contact
expect parse("144 K1ABC FN42", "FN31") fails :field(:call("144"))
expect parse("K1ABC FN42 144", "FN31") fails :field(:band("FN42"))
expect parse("K1ABC 144 FS42", "FN31") fails :field(:grid("FS42"))

test "a move needs exactly one good grid" {
  expect parse(each(":grid", ":grid ZZ99", ":grid FN31 FN32"), "FN31") fails :bad_move
}

test "a mistyped command is refused" {
  expect parse(each(":", ":gird FN31", ":score 3", ":quit now"), "FN31") fails :unknown_command
}

test "one word is a partial call only if each of its characters could be in one" {
  extra = Char(each(u8(0)..=255))
  word = each("{extra}K1", "K{extra}1", "K1{extra}")
  if extra.is_space() or word.starts_with(":") { return }

  if "ABCDEFGHIJKLMNOPQRSTUVWXYZabcdefghijklmnopqrstuvwxyz0123456789/?".contains("{extra}") {
    expect parse(word, each(none, "FN31")) == :search(word)
  } else {
    expect parse(word, each(none, "FN31")) fails :not_a_contact
  }
}

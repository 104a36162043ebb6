expect parse_grid("AA00") == "AA00"
expect parse_grid("RR99") == "RR99"
expect parse_grid("fN31") == "FN31"

test "anything else is refused as a grid" {
  word = each("", "FN3", "FN311", "FN31pr", "SN31", "FS31", "fs31", "@N31", "31FN", "FNO1", "É31")
  expect parse_grid(word) fails BadField.grid(_)
}

expect parse_call("k1abc/r") == "K1ABC/R"
expect parse_call("VE3/W1AW") == "VE3/W1AW"

test "a call needs a letter and a digit, and has no other marks than /" {
  expect parse_call(each("", "/", "144", "KABC", "K1?BC", "K1 BC", "K1ÄB")) fails BadField.call(_)
}

expect parse_band("144") == :mhz144
expect parse_band("2m") == :mhz144
expect parse_band("1296") == :mhz1296
expect parse_band("145") fails BadField.band(_)
expect parse_band("") fails BadField.band(_)

test "each name means its own band, and means nothing until it's all typed" {
  band = each(Band.all)
  for name in [band.label] + band.other_names {
    expect parse_band(name) == band
    for size in 0..name.size { expect parse_band(name[..size]) fails BadField.band(_) }
  }
}

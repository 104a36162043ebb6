expect parse_grid("AA00") == "AA00"
expect parse_grid("RR99") == "RR99"
expect parse_grid("fN31") == "FN31"

test "anything else is refused as a grid" {
  word = each("", "FN3", "FN311", "FN31pr", "SN31", "FS31", "fs31", "@N31", "31FN", "FNO1", "É31")
  expect parse_grid(word) fails BadField.grid(_)
}

expect parse_call("k1abc/r") == "K1ABC/R"
expect parse_call("VE3/W1AW") == "VE3/W1AW"

test "a call needs a letter and a digit, and has no other marks than /" {
  expect parse_call(each("", "/", "144", "KABC", "K1?BC", "K1 BC", "K1ÄB")) fails BadField.call(_)
}

expect parse_band("144") == :mhz144
expect parse_band("2m") == :mhz144
expect parse_band("1296") == :mhz1296
expect parse_band("145") fails BadField.band(_)
expect parse_band("") fails BadField.band(_)

test "each name means its own band, and means nothing until it's all typed" {
  band = each(Band.all)
  for name in [band.label] + band.other_names {
    expect parse_band(name) == band
    for size in 0..name.size { expect parse_band(name[..size]) fails BadField.band(_) }
  }
}

// Written out apart from the table, so that a band can't lose a name or be given another's.
test "the bands are those of README.md, with their usual names" {
  names = """
    160M, 80M, 60M, 40M, 30M, 20M, 17M, 15M, 12M, 10M, 50 6M, 4M, 144 2M, 222 1.25M, 432 70CM,
    902 903 33CM, 1.2G 1296 23CM, 2.3G 2304 13CM, 3.4G 3400 3456 9CM, 5.7G 5760 6CM,
    10G 10368 3CM, 24G, 47G, 75G, 122G, 134G, 241G, LIGHT
    """
  bands = names.split(',').map(band => band.words().list())
  expect Band.all.size == bands.size
  for band in bands {
    for name in band { expect parse_band(name).label == band[0] }
  }
}

import ./contact { Band, Contact }
import ./contest { Contest, Mode, Month }

const rover = Contact { call: "K1ABC/R", band: :mhz144, sent: "FN31", received: "FN42" }
const fixed = Contact { call: "W2XYZ", band: :mhz1296, sent: "FN31", received: "FN20" }
const rover_line = "2027-01-16T19:02:11Z K1ABC/R 144 FN31 FN42\n"
const now = Moment.from_ms(1_800_126_131_250)

fn logged(contact: Contact) -> Record { Record(now, :contact(contact)) }

expect addition(:line_break, logged(rover)) == rover_line
expect read("").sheet.contacts.is_empty()

test "a contact on any band reads back" {
  contact = Contact { ..rover, band: each(Band.all) }
  expect read(addition(:line_break, logged(contact))).sheet.contacts == [contact]
}

test "a log that was edited by hand may have blank lines, CR LF, lower case and other band names" {
  log = "\r\n2027-01-16T19:02:11Z  k1abc/r 2m fn31 fn42\r\n \n"
  expect read(log).sheet.contacts == [rover]
}

test "a damaged line is refused by its number" {
  line = each(
    "K1ABC 144 FN31 FN42",
    "today K1ABC 144 FN31 FN42",
    "2027-01-16T19:02:11Z K1ABC 145 FN31 FN42",
    "2027-01-16T19:02:11Z K1ABC 144 ZZ31 FN42",
    "2027-01-16T19:02:11Z K1ABC 144 FN31 FN4",
    "2027-01-16T19:02:11Z K1ABC 144 FN31 FN42 59",
    ":mode CW",
    "2027-01-16T19:02:11Z :mode",
    "2027-01-16T19:02:11Z :mode FT8",
    "2027-01-16T19:02:11Z :mode CW FM",
    "2027-01-16T19:02:11Z :contest JAN",
    "2027-01-16T19:02:11Z :contest ROVER JAN",
    "2027-01-16T19:02:11Z :contest K2ROV FEB",
    "2027-01-16T19:02:11Z :contest K2ROV JAN 1",
    "2027-01-16T19:02:11Z :grid FN31",
  )
  expect read("{rover_line}{line}\n{rover_line}") fails DamagedLine { number: 2 }
}

test "logging carries on after two writes in a row were cut short anywhere" {
  var log = copy rover_line, expected: List<Contact> = [rover]
  for _ in 0..2 {
    text = addition(read(log).ending, logged(rover))
    size = each(0..text.size)
    log.add(text[..size])
    if size == text.size - 1 { expected.push(rover) }  // Only the line break was lost.
    expect read(log).sheet.contacts == expected
  }

  log.add(addition(read(log).ending, logged(fixed)))
  expect read(log).sheet.contacts == expected + [fixed]
}

test "a write that a power cut turned to zeros doesn't spoil the contact before it" {
  log = "{each(rover_line[..], rover_line.trim())}{"\u{0}".repeat(42)}"
  expect read(log).sheet.contacts == [rover]
  expect read(log + addition(read(log).ending, logged(fixed))).sheet.contacts == [rover, fixed]
}

test "zeros in the middle of the log are reported, since contacts may have been lost there" {
  zeros = "\u{0}".repeat(60)
  kept = each(0, 10, rover_line.size - 1)
  expect read("{rover_line}{rover_line[..kept]}{zeros}{rover_line[20..]}") fails DamagedLine {
    number: 2,
  }
}

test "adding to any readable log adds just that contact" (log: List<u8>) {
  before = read(log) catch _ { return }
  after = read(concat([log, addition(before.ending, logged(rover))]))
  expect after.sheet.contacts == before.sheet.contacts + [rover]
}

const january = Contest { call: "K2ROV/R", month: :january }

expect addition(:line_break, Record(now, :contest(january)))
  == "2027-01-16T19:02:11Z :contest K2ROV/R JAN\n"

expect addition(:line_break, Record(now, :mode(:cw))) == "2027-01-16T19:02:11Z :mode CW\n"

test "the last contest and the last mode count, in either case and whatever their times" {
  sheet = read("""
    2027-01-16T19:05:00Z :contest W1AW JUN
    2027-01-16T19:05:00Z :mode CW
    {rover_line}
    2027-01-16T19:00:00Z  :MODE fm\r
    2027-01-16T19:00:00Z :Contest k2rov/r jan
    """).sheet
  expect sheet.contest == january and sheet.mode == :fm and sheet.contacts == [rover]
}

test "a contest or a mode that was cut short counts only if it just lost its line break" {
  facts = Month.all.map(month => Fact.contest(Contest { ..january, month }))
    + Mode.all.map(mode => Fact.mode(mode))
  record = Record(now, each(facts))
  text = addition(:line_break, record)
  size = each(0..text.size)
  log = "{text[..size]}{each("", "\u{0}\u{0}")}"
  kept: List<Record> = if size == text.size - 1 { [record] } else { [] }
  expect read(log).records == kept
  expect read(log + addition(read(log).ending, logged(fixed))).records == kept + [logged(fixed)]
}

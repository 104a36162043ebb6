import io
import system { FakeDisk }
import ./contact { Contact }
import ./contest { Contest }
import ./log_format

const rover = Contact { call: "K1ABC/R", band: :mhz144, sent: "FN31", received: "FN42" }
const fixed = Contact { call: "W2XYZ", band: :mhz432, sent: "FN31", received: "FN20" }

with Fs, Disk, FileInfo, FileControl = FakeDisk.new()

test "a contact is still a duplicate after the log is opened again" {
  var first = Logbook.open("log")
  expect first.add(:contact(rover)) == :contact(rover, :point_and_multiplier)

  var second = Logbook.open("log")
  expect second.sheet.contacts == [rover]
  expect second.add(:contact(rover)) == :contact(rover, :duplicate)
}

test "two logbooks on one file see each other's contacts" {
  var first = Logbook.open("log"), second = Logbook.open("log")
  _ = first.add(:contact(rover))
  expect second.add(:contact(rover)) == :contact(rover, :duplicate)
  _ = second.add(:contact(fixed))
  first.refresh()
  expect first.sheet.contacts == [rover, rover, fixed]
}

test "a contact that's deleted by hand can be worked again" {
  var logbook = Logbook.open("log")
  _ = logbook.add(:contact(rover))
  io.save("log", "")
  expect logbook.add(:contact(rover)) == :contact(rover, :point_and_multiplier)
}

test "nothing is added to a damaged log until it's mended" {
  var logbook = Logbook.open("log")
  io.save("log", "shopping list\n")
  expect logbook.add(:contact(rover)) fails log_format.DamagedLine { number: 1 }
  expect io.read_text("log") == "shopping list\n"

  io.save("log", "")
  expect logbook.add(:contact(rover)) == :contact(rover, :point_and_multiplier)
}

test "an unfinished last line is kept, and doesn't spoil the next contacts" {
  io.save("log", "2027-01-16T19:02:11Z K1A")
  var logbook = Logbook.open("log")
  _ = logbook.add(:contact(rover))
  _ = logbook.add(:contact(fixed))
  expect io.read_text("log").lines().size == 3
  expect io.read_text("log").starts_with("2027-01-16T19:02:11Z K1A #unfinished\n")
  expect Logbook.open("log").sheet.contacts == [rover, fixed]
}

test "a contact that didn't fit on the disk isn't a duplicate when it's tried again" {
  var logbook = Logbook.open("log")
  Fs.free_bytes = each(0, 10)
  expect logbook.add(:contact(rover)) fails io.Error { reason: :full, .. }

  Fs.free_bytes = 1_000_000
  expect logbook.add(:contact(rover)) == :contact(rover, :point_and_multiplier)
  expect Logbook.open("log").sheet.contacts == [rover]
}

test "a contact whose sync failed is taken back, even if that takes a second try" {
  var logbook = Logbook.open("log")
  Fs.failing_syncs = 1
  Disk.truncate_and_reopen.answer_next(:failed(:other))
  expect logbook.add(:contact(rover)) fails io.Error { .. }

  expect logbook.add(:contact(rover)) == :contact(rover, :point_and_multiplier)
  Disk.restart(0)
  expect Logbook.open("log").sheet.contacts == [rover]
}

test "whichever two calls to the disk fail, a contact that was logged survives a power cut" {
  var logbook = Logbook.open("log")
  Fs.failing_calls = [each(0..20), each(0..20)]  // An addition makes about ten calls.
  _ = logbook.add(:contact(rover)) catch _ {}

  Fs.failing_calls = []
  _ = logbook.add(:contact(fixed))
  Disk.restart(0)
  expect Logbook.open("log").sheet.contacts.last() == fixed
}

test "logging goes on after an editor has put a byte-order mark in front" {
  var logbook = Logbook.open("log")
  _ = logbook.add(:contact(rover))
  io.save("log", "\u{feff}" + io.read_text("log"))
  expect logbook.add(:contact(rover)) == :contact(rover, :duplicate)
}

test "however an editor saves the log as UTF-8, it keeps its contacts and takes more" {
  contacts = [rover, fixed].first_items(each(0..=2)).map(contact => copy contact)
  lines = contacts.map(
    contact => copy log_format.addition(:line_break, Record(Clock.now(), :contact(contact))).trim()
  )
  (mark, line_break) = (each("", "\u{feff}"), each("\n", "\r\n"))
  saved = "{mark}{lines.join(line_break)}{each("", line_break)}"
  io.save("log", saved)

  var logbook = Logbook.open("log")
  expect logbook.sheet.contacts == contacts
  _ = logbook.add(:contact(fixed))
  expect Logbook.open("log").sheet.contacts == contacts + [fixed]
  expect io.read_text("log").starts_with(saved) and not io.read_text("log").contains("#unfinished")
}

test "a sync that fails as the log is opened is reported, and takes nothing from the log" {
  log = "2027-01-16T19:00:00Z :mode CW\n2027-01-16T19:02:11Z K1ABC/R 144 FN31 FN42\n"
  io.save("log", log)
  Fs.failing_syncs = 1
  expect Logbook.open("log") fails io.Error { .. }
  expect io.read_text("log") == log
}

test "a contest whose sync failed isn't set" {
  var logbook = Logbook.open("log")
  Fs.failing_syncs = 1
  expect logbook.add(:contest(Contest { call: "K2ROV", month: :june })) fails io.Error { .. }
  expect logbook.sheet.contest is none and io.read_text("log") == ""
}

// The file that's handed in to a contest's sponsor.

import time
import ./contact { Contact }
import ./contest { Contest, Mode }
import ./record { Record, contacts_of, contest_of, mode_of }
import ./sheet { Sheet, multipliers_of, points_of, same_score, worth }

const last_line = "END-OF-LOG:\n"

// What a QSO line says, apart from the operator's own call.
data Qso { logged_at: time.Timestamp, mode: Mode, contact: Contact }

spec fn contacts_in(qsos: [Qso]) -> [Contact] { qsos.map(qso => qso.contact) }

// Each contact on the contest's bands, in the log's order, with the mode that was set above it.
spec fn logged_qsos(contest: Contest, records: [Record]) -> [Qso] {
  claim contacts_in(result)
    == contacts_of(records).filter(contact => worth(contest, contact.band) > 0)

  last = records.last() else return []
  above = records[..records.size - 1]
  if last.fact is :contact(contact) and worth(contest, contact.band) > 0 {
    logged_qsos(contest, above)
      + [Qso { logged_at: last.logged_at, mode: mode_of(above) else :phone, contact }]
  } else {
    logged_qsos(contest, above)
  }
}

fn qsos_of(contest: Contest, records: [Record]) -> List<Qso> {
  claim result == logged_qsos(contest, records)

  var qsos = List<Qso>(), mode = Mode.phone
  for at, record in records {
    invariant qsos == logged_qsos(contest, records[..at])
    invariant mode == (mode_of(records[..at]) else :phone)

    match record.fact {
      :contact(contact) => if contest.has_band(contact.band) {
        qsos.push(Qso { logged_at: record.logged_at, mode, contact })
      }
      :mode(chosen) => mode = chosen
      :contest(_) => {}
    }
  }

  qsos
}

spec fn is_earlier(a: Qso, b: Qso) -> Bool { a.logged_at.to_parts() < b.logged_at.to_parts() }

// Paper contacts are typed into the log afterwards, so its order isn't that of their times.
fn qsos_by_time(contest: Contest, records: [Record]) -> List<Qso> {
  claim every i in 1..result.size { not is_earlier(result[i], result[i - 1]) }
  claim keeps_ties(result, logged_qsos(contest, records), (a, b) => is_earlier(a, b))

  // No contact is lost or handed in twice, and they score as the whole log does.
  spec logged = contacts_of(records)
  claim is_permutation(
    contacts_in(result),
    logged.filter(contact => worth(contest, contact.band) > 0),
  )
  claim points_of(contest, contacts_in(result)) == points_of(contest, logged)
  claim multipliers_of(contest, contacts_in(result)) == multipliers_of(contest, logged)

  qsos = qsos_of(contest, records).sorted_by(qso => qso.logged_at.to_parts())
  proof permutation_map(qsos, logged_qsos(contest, records), qso => qso.contact)
  proof same_score(contest, contacts_in(qsos), logged)
  qsos
}

// Returns none if the log has no contest.
pub fn file_for(records: [Record], sheet: Sheet) -> Text? {
  proved require sheet.sums_up(records)

  claim (result is none) == (contest_of(records) is none)
  claim if result is some(file) and contest_of(records) is some(contest) {
    qsos = qsos_by_time(contest, records)
    file == layout(contest, sheet.score(), qsos)
      and sheet.score()
        == points_of(contest, contacts_in(qsos)) * multipliers_of(contest, contacts_in(qsos))
  }

  contest = try sheet.contest
  layout(contest, sheet.score(), qsos_by_time(contest, records))
}

fn layout(contest: Contest, score: Int, qsos: [Qso]) -> Text {
  claim result.bytes
    == headers(contest, score).bytes
      + qsos.flat_map(qso => qso_line(contest, qso).bytes)
      + last_line.bytes

  var file = headers(contest, score)
  for qso in qsos { file.add(qso_line(contest, qso)) }
  file.add(last_line)
  file
}

fn headers(contest: Contest, score: Int) -> Text {
  """
    START-OF-LOG: 3.0
    CONTEST: {contest.title()}
    CALLSIGN: {contest.call}
    CATEGORY-STATION: {if contest.is_rover() { "ROVER" } else { "FIXED" }}
    CLAIMED-SCORE: {score}

    """
}

fn qso_line(contest: Contest, qso: Qso) -> Text {
  Contact { call, band, sent, received } = qso.contact
  moment = qso.logged_at.moment()
  clock = time.time_of_day(moment)
  minute = "{time.date(moment)} {clock.hour.zero_pad(2)}{clock.minute.zero_pad(2)}"
  "QSO: {band.label} {qso.mode.label} {minute} {contest.call} {sent} {call} {received}\n"
}

// The file that's handed in to a contest's sponsor.

import time
import ./contact { Contact }
import ./contest { Contest, Mode }
import ./record { Record, contacts_of, mode_of }
import ./sheet { Sheet, worth }

// What a QSO line says, apart from the operator's own call.
data Qso { logged_at: time.Timestamp, mode: Mode, contact: Contact }

// Each contact on the contest's bands, in the log's order, with the mode that was set above it.
spec fn logged_qsos(contest: Contest, records: [Record]) -> [Qso] {
  last = records.last() else return []
  above = records[..records.size - 1]
  if last.fact is :contact(contact) and worth(contest, contact.band) > 0 {
    logged_qsos(contest, above)
      + [Qso { logged_at: last.logged_at, mode: mode_of(above) else :phone, contact }]
  } else {
    logged_qsos(contest, above)
  }
}

fn qsos_of(contest: Contest, records: [Record]) -> List<Qso> {
  claim result == logged_qsos(contest, records)

  var qsos = List<Qso>(), mode = Mode.phone
  for at, record in records {
    invariant qsos == logged_qsos(contest, records[..at])
    invariant mode == (mode_of(records[..at]) else :phone)

    match record.fact {
      :contact(contact) => if contest.has_band(contact.band) {
        qsos.push(Qso { logged_at: record.logged_at, mode, contact })
      }
      :mode(chosen) => mode = chosen
      :contest(_) => {}
    }
  }

  qsos
}

// Paper contacts are typed into the log afterwards, so its order isn't that of their times.
fn by_time(take qsos: List<Qso>) -> List<Qso> {
  claim is_permutation(result, old qsos)
  claim every i in 1..result.size {
    result[i - 1].logged_at.to_parts() <= result[i].logged_at.to_parts()
  }

  qsos.sorted_by(qso => qso.logged_at.to_parts())
}

// Returns none if the log has no contest.
pub fn file_for(records: [Record], sheet: Sheet) -> Text? {
  proved require sheet.sums_up(records)

  contest = try sheet.contest
  var file = headers(contest, sheet.score())
  for qso in by_time(qsos_of(contest, records)) { file.add(qso_line(contest, qso)) }
  file.add("END-OF-LOG:\n")
  file
}

fn headers(contest: Contest, score: Int) -> Text {
  """
    START-OF-LOG: 3.0
    CONTEST: {contest.title()}
    CALLSIGN: {contest.call}
    CATEGORY-STATION: {if contest.is_rover() { "ROVER" } else { "FIXED" }}
    CLAIMED-SCORE: {score}

    """
}

fn qso_line(contest: Contest, qso: Qso) -> Text {
  Contact { call, band, sent, received } = qso.contact
  moment = qso.logged_at.moment()
  clock = time.time_of_day(moment)
  minute = "{time.date(moment)} {clock.hour.zero_pad(2)}{clock.minute.zero_pad(2)}"
  "QSO: {band.label} {qso.mode.label} {minute} {contest.call} {sent} {call} {received}\n"
}

// Carries out the operator's entries, and prints their results.

import ./calls
import ./contact { Contact, Grid }
import ./entry { Entry }
import ./logbook { Logbook }
import ./sheet { Outcome, Sheet }

pub type Session { pub readonly logbook: Logbook, pub own_grid: Grid? }

// Opens the log, and carries on from the grid that its last contact was sent from.
pub fn Session.start(path: Path) -> Session {
  logbook = Logbook.open(path)
  own_grid = logbook.sheet.contacts.last()?.sent
  Console.print(summary(logbook.sheet))
  Console.print(
    if own_grid is some(grid) {
      location(grid)
    } else {
      "Set your own grid first, as in :grid FN31."
    }
  )

  Session { logbook, own_grid }
}

// Returns false if the operator has asked to leave.
pub fn Session.run(edit self, typed: Entry) -> Bool {
  match typed {
    :blank => {}
    :contact(contact) => {
      outcome = @logbook.add(contact)
      Console.print(receipt(contact, outcome, @logbook.sheet))
    }
    :search(heard) => {
      @logbook.refresh()
      for line in calls.listing(@logbook.sheet.contacts, @own_grid, heard) { Console.print(line) }
    }
    :move(grid) => {
      @own_grid = grid
      Console.print(location(grid))
    }
    :score => {
      @logbook.refresh()
      Console.print(summary(@logbook.sheet))
    }
    :help => Console.print(entry.help)
    :quit => return false
  }

  true
}

fn location(grid: Grid) -> Text { "You are in {grid}." }

fn summary(sheet: Sheet) -> Text {
  "{sheet.contacts.size.with_noun("contact", "contacts")} in the log. {score(sheet)}"
}

fn receipt(contact: Contact, outcome: Outcome, sheet: Sheet) -> Text {
  verdict = match outcome {
    :duplicate => "DUPE"
    :point => "ok"
    :point_and_multiplier => "new mult"
  }

  "#{sheet.contacts.size} {contact.call} {contact.band.label} {contact.received} from {contact.sent}: {verdict}. {score(sheet)}"
}

fn score(sheet: Sheet) -> Text {
  points = sheet.points().with_noun("point", "points")
  multipliers = sheet.multipliers().with_noun("mult", "mults")
  "Score {sheet.score().with_commas()} ({points} x {multipliers})"
}

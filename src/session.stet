// Carries out the operator's entries, and prints their results.

import io
import ./calls
import ./contact { Band, Contact, Grid }
import ./contest { Contest, Mode }
import ./entry { Entry }
import ./logbook { Logbook }
import ./record { Fact }
import ./sheet { Outcome, Sheet, repeats }
import ./warning { Warning }

pub type Session {
  pub readonly logbook: Logbook,
  pub readonly own_grid: Grid?,
  // This never comes from the log, since the operator may have retuned, and others may add to it.
  pub readonly current_band: Band? = none,
}

// Opens the log, and carries on from the grid that its last contact was sent from.
pub fn Session.start(path: Path) -> Session {
  claim if succeeds {
    result.own_grid == result.logbook.sheet.contacts.last()?.sent and result.current_band is none
  }

  claim before summary(sheet) {
    any Logbook.open(_) returned opened { sheet.contacts == opened.sheet.contacts }
  }

  logbook = Logbook.open(path)
  own_grid = logbook.sheet.contacts.last()?.sent
  if logbook.sheet.contest is some(contest) { Console.print(contest_sentence(contest)) }
  if logbook.sheet.mode is some(mode) { Console.print(mode_sentence(mode)) }
  Console.print(summary(logbook.sheet))
  Console.print(
    if own_grid is some(grid) {
      location(grid)
    } else {
      "Set your own grid first, as in :grid FN31."
    }
  )

  Session { logbook, own_grid }
}

// Contacts are then refused until the next move.
pub fn Session.forget_grid(edit self) {
  claim @own_grid is none

  @own_grid = none
}

// Contacts then need their band, until one has been logged.
pub fn Session.forget_band(edit self) {
  claim @current_band is none

  @current_band = none
}

// Whether any current band is the earlier one, or has been typed since.
pub spec fn Session.keeps_to_typed_bands(self, earlier: Band?) -> Bool {
  if @current_band is some(band) { earlier == band or entry.was_typed(band) }
}

// What the line editor asks as a line is typed. It's a port so that the editor's closures can share
// the session, which one of them changes.
pub port Hints {
  completions(typed: Str) -> List<Text>
  warning(line: Str) within forever -> Warning
}

pub Session is Hints {
  fn completions(self, typed: Str) -> List<Text> {
    calls.completions(@logbook.sheet.contacts, typed)
  }

  // This is asked at every key, so it keeps the completions current too. Keys mustn't be held up,
  // so a log that's busy or can't be read is left for the next one, and Enter reports what's wrong.
  fn warning(edit self, line: Str) -> Hints.warning {
    claim before warning.for_line(_, _, _, _) { Logbook.refresh called }
    claim result == :ok(warning.for_line(line, @own_grid, @current_band, @logbook.sheet))
    claim @own_grid == old @own_grid and @current_band == old @current_band

    @logbook.refresh(wait: 0s) catch _ {}
    :ok(warning.for_line(line, @own_grid, @current_band, @logbook.sheet))
  }
}

// Returns false if the operator has asked to leave.
pub fn Session.run(edit self, typed: Entry) -> Bool {
  proved require if typed is :contact(contact) { @own_grid == contact.sent }

  claim @own_grid == if typed is :move(grid) { some(grid) } else { old @own_grid }
  claim @current_band
    == if succeeds and typed is :contact(contact) { some(contact.band) } else { old @current_band }

  // A contact, a contest or a mode is logged once, and no other entry logs anything.
  claim before Logbook.add(_, fact) {
    match fact {
      :contact(contact) => typed == :contact(contact)
      :contest(contest) => typed == :contest(contest)
      :mode(mode) => typed == :mode(mode)
    }
  }

  claim Logbook.add.calls.size <= 1

  // An answer is only given once the entry is saved, or the log has been looked at again.
  claim before Console.print(_) {
    match typed {
      :contact(_) | :contest(_) | :mode(_) => Logbook.add returned _
      :score | :search(_) => Logbook.refresh returned _
      :blank | :move(_) | :help | :quit => true
    }
  }

  // Any contacts that had gone by then are reported first.
  claim before Console.print(_) {
    typed is :blank | :move(_) | :help | :quit or Logbook.report_gone called
  }

  // The answer comes from the sheet as it then is, and a contact is judged against all the others.
  claim if succeeds and typed is :score { io.printed() == "{summary(@logbook.sheet)}\n" }
  claim if succeeds and typed is :contact(contact) {
    any Logbook.add(_, _) returned :contact(_, outcome) {
      io.printed() == "{receipt(contact, outcome, @logbook.sheet)}\n"
        and @logbook.sheet.contacts.last() == contact
        and (outcome is :duplicate)
          == repeats(@logbook.sheet.contacts[..@logbook.sheet.contacts.size - 1], contact)
    }
  }

  claim if succeeds and typed is :contest(contest) {
    @logbook.sheet.contest == contest
      and io.printed() == "{contest_sentence(contest)}\n{summary(@logbook.sheet)}\n"
  }

  claim if succeeds and typed is :mode(mode) {
    @logbook.sheet.mode == mode and io.printed() == "{mode_sentence(mode)}\n"
  }

  // An entry looks at the log if it needs to, reports what has gone from it, and then answers.
  answer = @carry_out(typed)
  if looks_at_log(typed) { @logbook.report_gone() }
  print_lines(answer)

  typed is not :quit
}

fn looks_at_log(typed: Entry) -> Bool {
  match typed {
    :contact(_) | :contest(_) | :mode(_) | :search(_) | :score => true
    :move(_) | :help | :blank | :quit => false
  }
}

// Returns the lines of the answer.
fn Session.carry_out(edit self, typed: Entry) -> List<Text> {
  match typed {
    :contact(contact) => @log(:contact(contact))
    :contest(contest) => @log(:contest(contest))
    :mode(mode) => @log(:mode(mode))
    :search(heard) => {
      @logbook.refresh()
      calls.listing(@logbook.sheet.contacts, @own_grid, heard)
    }
    :score => {
      @logbook.refresh()
      [summary(@logbook.sheet)]
    }
    :move(grid) => {
      @own_grid = grid
      [location(grid)]
    }
    :help => [entry.help]
    :blank | :quit => []
  }
}

// Adds the fact to the log, and returns the lines that confirm it.
fn Session.log(edit self, fact: Fact) -> List<Text> {
  match @logbook.add(fact) {
    :contact(contact, outcome) => {
      @current_band = contact.band
      [receipt(contact, outcome, @logbook.sheet)]
    }
    :contest(contest) => [contest_sentence(contest), summary(@logbook.sheet)]
    :mode(mode) => [mode_sentence(mode)]
  }
}

fn print_lines(lines: [Text]) {
  claim io.printed() == lines.flat_map(line => "{line}\n".bytes)

  for line in lines { Console.print(line) }
}

// Takes a last look for contacts that have gone. A log that can't be read now doesn't show that any
// has, and mustn't change how the run ends.
pub fn Session.finish(edit self) {
  if not @logbook.has_logged_contact() { return }

  @logbook.refresh() catch _ { return }
  @logbook.report_gone()
}

fn location(grid: Grid) -> Text { "You are in {grid}." }

fn contest_sentence(contest: Contest) -> Text {
  category = if contest.is_rover() { "a rover" } else { "a fixed station" }
  "{contest.call} is in {contest.title()} as {category}."
}

fn mode_sentence(mode: Mode) -> Text { "Mode is {mode.label}." }

fn summary(sheet: Sheet) -> Text {
  claim result.ends_with(score(sheet))

  "{sheet.contacts.size.with_noun("contact", "contacts")} in the log. {score(sheet)}"
}

fn receipt(contact: Contact, outcome: Outcome, sheet: Sheet) -> Text {
  claim result.ends_with(": DUPE. {score(sheet)}") == (outcome is :duplicate)
  claim result.ends_with(score(sheet))

  verdict = match outcome {
    :duplicate => "DUPE"
    :no_points => "no points"
    :point => "ok"
    :point_and_multiplier => "new mult"
  }

  "#{sheet.contacts.size} {contact.call} {contact.band.label} {contact.received} from {contact.sent}: {verdict}. {score(sheet)}"
}

fn score(sheet: Sheet) -> Text {
  claim result.bytes.starts_with("Score ".bytes + decimal_with_commas(sheet.score()) + " (".bytes)

  points = sheet.points().with_noun("point", "points")
  multipliers = sheet.multipliers().with_noun("mult", "mults")
  "Score {sheet.score().with_commas()} ({points} x {multipliers})"
}

// The whole program against a model, which is a plain list of contacts that's recounted each time.
import io
import server/scenarios { power_loss, run_command, start_command, wait, write_file }
import ./machine { Editor, logged, reply, with_machine }
import ./messages { asks_for_band }
import ./samples { Station, first_line }

// Each field has few values, so that contacts often collide.
table Square | grid: Str {
  west       | "FN31"
  east       | "FN42"
}

table Radio | typed: Str | band: Str | in_january: Int | in_summer: Int {
  hf        | "20m"      | "20M"     | 0               | 0
  vhf       | "2m"       | "144"     | 1               | 1
  uhf       | "432"      | "432"     | 2               | 2
  microwave | "1296"     | "1.2G"    | 4               | 3
}

table Entrant     | call: Str | month: Str | is_rover: Bool {
  january_rover   | "K2ROV/R" | "JAN"      | true
  january_fixed   | "K2ROV"   | "JAN"      | false
  june_rover      | "K2ROV/R" | "JUN"      | true
  september_fixed | "W1AW"    | "SEP"      | false
}

data Line { station: Station, radio: Radio, sent: Square, received: Square }

type Step =
  | work(Station, Radio, Square)
  | work_with_no_band(Station, Square)
  | mistype(Radio)
  | move(Square)
  | ask_score
  | enter(Entrant)
  | other_run_enters(Entrant)
  | change_mode
  | other_run_logs(Line)
  | correct_first(Line, Editor)
  | delete_first(Editor)
  | tear_last_line
  | lose_power

type Steps = List<Step> where it.size <= 16

fn Line.fields(self) -> Text {
  "{@station.call} {@radio.band} {@sent.grid} {@received.grid}"
}

fn Line.typed(self) -> Text {
  "{@station.call} {@radio.typed} {@received.grid}".lower_ascii()
}

fn Entrant.command(self) -> Text { ":contest {@call} {@month}" }

fn text_of(log: [Line], entrant: Entrant?) -> Text {
  lines = log.map(line => line.fields())
    + if entrant is some(entered) { [entered.command()] } else { [] }
  lines.map(line => "2027-01-16T19:00:00Z {line}\n").join("")
}

fn Radio.points(self, entrant: Entrant?) -> Int {
  entered = entrant else return 1
  if entered.month == "JAN" { @in_january } else { @in_summer }
}

fn recount(log: [Line], entrant: Entrant?) -> Int {
  counted = Set.of(log.filter(line => line.radio.points(entrant) > 0)).keys()
  received = Set.of(counted.map(line => (line.radio, line.received))).size
  roved = if entrant?.is_rover == true { Set.of(counted.map(line => line.sent)).size } else { 0 }
  counted.sum(line => line.radio.points(entrant)) * (received + roved)
}

// Adds the line to the log, and checks what was printed for it.
fn check_receipt(printed: Str, line: Line, edit log: List<Line>, entrant: Entrant?) {
  expect printed.contains("DUPE") == log.has(line)
  log.push(line)
  expect printed.starts_with("#{log.size} ") and printed.contains("Score {recount(log, entrant)} (")
}

test "the logger agrees with a plain list, through moves, contests, edits, other runs and power cuts" (
  first: Line,
  steps: Steps,
) with scenarios {
  with_machine(() => {
    var log: List<Line> = [first], here = first.sent, entrant: Entrant? = none
    write_file("log", text_of(log, entrant))
    io.sync("log")
    io.sync_parent("log")
    var logger = start_command("log"), tuned: Radio? = none
    wait(1s)

    for step in steps {
      match step {
        :work(station, radio, received) => {
          line = Line { station, radio, sent: here, received }
          check_receipt(reply(logger, line.typed()), line, edit log, entrant)
          tuned = radio
        }
        :work_with_no_band(station, received) => {
          printed = reply(logger, "{station.call} {received.grid}")
          if tuned is some(radio) {
            check_receipt(printed, Line { station, radio, sent: here, received }, edit log, entrant)
          } else {
            expect printed == "" and logger.stderr().ends_with("{asks_for_band}\n")
          }
        }
        :mistype(radio) => {
          expect reply(logger, "K1ABC {radio.typed} FN4") == ""
          tuned = none
        }
        :move(square) => {
          here = square
          expect reply(logger, ":grid {square.grid}") == "You are in {square.grid}.\n"
        }
        :ask_score => expect reply(logger, ":score").contains("Score {recount(log, entrant)} (")
        :enter(entered) => {
          entrant = entered
          expect reply(logger, entered.command()).contains("Score {recount(log, entrant)} (")
        }
        :other_run_enters(entered) => {
          entrant = entered
          expect run_command("log", input: entered.command()).exit_code == 0
        }
        :change_mode => expect reply(logger, ":mode FM") == "Mode is FM.\n"
        :other_run_logs(line) => {
          input = ":grid {line.sent.grid}\n{line.typed()}"
          expect run_command("log", input: input).stdout.contains("DUPE") == log.has(line)
          log.push(line)
        }
        :correct_first(line, editor) => {
          log[0] = line
          editor.save(text_of(log, entrant))
          io.sync("log")
        }
        :delete_first(editor) => if log.size > 1 {
          log.remove(0)
          editor.save(text_of(log, entrant))
          io.sync("log")
        }
        :tear_last_line => if io.read_text("log").ends_with("\n") {
          io.open_to_write("log").add(first_line[..first_line.size - 2])
        }
        :lose_power => {
          power_loss()
          (here, tuned) = (log[log.size - 1].sent, none)
          logger = start_command("log")
          wait(1s)
          expect logger.stdout().contains("Score {recount(log, entrant)} (")
        }
      }

      whole = logged().filter(line => line.ends_with("FN31") or line.ends_with("FN42"))
      expect whole == log.map(line => line.fields())
    }
  })
}

// Carries out --cabrillo, which reads the log once and prints the file to hand in.

import io
import system
import ./cabrillo
import ./log_file
import ./log_format { Contents }

// Returns 1 if the log has no contest, and otherwise 0.
pub fn run(log: Path) -> u8 {
  claim never uses files except [files.read, io.File.lock]
  claim never uses io.stdin
  claim Console.print never called

  // The file is printed whole, and nothing is printed unless the log could be read.
  claim before io.write_stdout(bytes) {
    any read_log(path) returned contents {
      path == log and any cabrillo.file_for(records, _) returned some(file) {
        records == contents.records and bytes == file.bytes
      }
    }
  }

  claim io.write_stdout.calls.size <= 1
  claim if succeeds and result == 0 { io.write_stdout returned _ }

  contents = read_log(log)
  report_skipped_lines(contents)
  file = cabrillo.file_for(contents.records, contents.sheet) else return io.report(
    1,
    "rover: the log has no contest: set one first, as in :contest K2ROV/R JAN",
  )

  io.write_stdout(file)
  0
}

fn read_log(path: Path) -> Contents {
  claim if succeeds {
    result.sheet.sums_up(result.records) and any io.read(name, _) returned file {
      name == path and log_format.holds(log_format.text_of(file), result.records, result.ending)
    }
  }

  file = log_file.read_between_turns(path)
  log_format.read(log_format.text_of(file))
}

fn report_skipped_lines(contents: Contents) {
  mark = system.unquoted_line(log_format.mark)
  for number in contents.marked {
    Log.line("rover: line {number} is marked {mark}, and isn't handed in")
  }

  if contents.ending is :unfinished_line { Log.line(log_format.unfinished_notice) }
}

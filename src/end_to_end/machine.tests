// Helpers that run the real main on a simulated machine, whose log is the file "log".
import io
import server/scenarios { HostProcess, read_file, start_command, wait, write_file }
import ../main

// Starts the machine, with this log on its disk if there's one.
pub fn with_machine(log: Str? = none, scene: fn()) {
  files: List<(Str, [u8])> = if log is some(text) { [("log", text.bytes)] } else { [] }
  scenarios.run(main.main, autostart: false, files: files, scene)
}

// Starts a logger on a log that has just been written, and leaves its input open.
pub fn with_running_logger(log: Str, scene: fn(HostProcess)) {
  with_machine(() => {
    write_file("log", log)
    logger = start_command("log")
    wait(1s)
    scene(logger)
  })
}

// Enters a line, and returns what's printed for it.
pub fn reply(logger: HostProcess, line: Str) -> Text {
  printed = logger.stdout().size
  logger.type_text("{line}\n")
  wait(1s)
  copy logger.stdout()[printed..]
}

// Returns the log's lines without their times.
pub fn logged() -> List<Text> {
  log = read_file("log") else panic("there's no log")
  log.lines().map(line => copy (line.cut(' ').1 else line))
}

// Some editors write over a file, and others put a new one in its place.
pub type Editor = overwrites | replaces

pub fn Editor.save(self, log: Str) {
  match self {
    :overwrites => {
      file = io.open_to_write("log")
      file.write_at(0, log)
      file.resize(log.size)
    }
    :replaces => io.save("log", log)
  }
}

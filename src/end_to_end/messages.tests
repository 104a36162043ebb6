// What the program should say. These are written out apart from the code, so that a change of
// wording fails a test.

pub const greeting = """
  0 contacts in the log. Score 0 (0 points x 0 mults)
  Set your own grid first, as in :grid FN31.

  """

pub const contest_reply = "K2ROV/R is in ARRL-VHF-JAN as a rover.\n"
pub const mode_reply = "Mode is CW.\n"

// The reasons for refusing a line.
pub const asks_for_contact = "type a call, a band and a grid, as in K1ABC 144 FN42"
pub const asks_for_own_grid = "set your own grid first, as in :grid FN31"
pub const asks_for_band = "there's no current band, so type the band too, as in K1ABC 144 FN42"
pub const grid_choices = ":grid takes two letters from A to R and two digits, as in :grid FN31"

pub const contest_choices =
  ":contest takes your call and JAN, JUN or SEP, as in :contest K2ROV/R JAN"

pub const mode_choices = ":mode takes CW, PH, FM or DG, as in :mode CW"

pub const command_choices =
  "the commands are :grid GRID, :contest CALL NAME, :mode MODE, :score, :help and :quit"

pub fn asks_for_band_after(word: Str) -> Text {
  "{word} may not be just a call, so type the band too, as in K1ABC 144 FN42"
}

pub fn not_a_grid(word: Str) -> Text {
  "{word} isn't a grid: use two letters from A to R and two digits, as in FN31"
}

// The reports about the log. A contact's line follows the first.
pub const gone_report = "rover: gone from the log: "
pub const unfinished_report = "the log's last line is unfinished, and doesn't count\n"

pub fn marked_report(number: Int) -> Text {
  "rover: line {number} is marked #unfinished, and isn't handed in\n"
}

pub fn damage_report(number: Int) -> Text {
  forms = "TIME CALL BAND SENT RECEIVED, TIME :contest CALL NAME or TIME :mode MODE"
  "rover: line {number} of the log isn't {forms}\n"
}

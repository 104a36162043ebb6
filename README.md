# Rover Dupe Sheet Entry

A radio contest logger for the terminal. It completes calls from earlier contacts, highlights a duplicate as you type it, and prints the running score. A station is workable again once either of you enters a new grid square. It scores the ARRL VHF contests, and prints a Cabrillo file to hand in.

## Running it
    stet build
    tmp/main contest.log

The log is created if it's missing at the start, and carried on if it isn't.

    0 contacts in the log. Score 0 (0 points x 0 mults)
    Set your own grid first, as in :grid FN31.
    > :grid FN31
    You are in FN31.
    FN31> k1abc/r 144 fn42
    #1 K1ABC/R 144 FN42 from FN31: new mult. Score 1 (1 point x 1 mult)
    FN31 144> k1abc/r 2m fn42
    #2 K1ABC/R 144 FN42 from FN31: DUPE. Score 1 (1 point x 1 mult)
    FN31 144> k1abc/r fn43
    #3 K1ABC/R 144 FN43 from FN31: new mult. Score 4 (2 points x 2 mults)
    FN31 144> 1?c
      K1ABC/R    worked on 144 FN42, 144 FN43

| Type | To |
|-|-|
| `CALL BAND GRID` | log a contact, with the grid that you received |
| `CALL GRID` | log one on your current band |
| a part of a call, such as `ABC` or `K1?C` | list the earlier calls that match, and where they've been worked from your grid |
| `:grid GRID` | set your own grid, which is the one that you send |
| `:contest CALL NAME` | set your own call, and the contest: JAN, JUN or SEP |
| `:mode MODE` | set the mode of the next contacts: CW, PH, FM or DG |
| `:score`, `:help` | print the score, or the help |
| `:quit` or Ctrl-D | leave |
| Tab | complete a call from its beginning, or from any part of it |
| Up, Ctrl-R, Right | recall an earlier line, search for one, or accept the dimmed suggestion |

Your current band is that of the last contact that this run logged, and the prompt shows it. Each run starts with none, so type the band for its first contact. From a pipe, any refused line clears it too, since that line may have named a new one, and so does a band's name alone, which is only looked up.

To catch a slip, `CALL GRID` is refused if the call is itself a grid, as in `FN32 FN20`, or is a call followed by a band's name, as in `K1ABC432 FN42`. A real call like that is logged once you type its band, as in `S52M 144 JN76`. Other slips, such as `432MHZ FN20`, are taken for calls.

The line turns **yellow and underlined** once you've typed a call that you've worked from this grid, and stays so while typing on could make it a duplicate. It turns **red** when the whole line is a duplicate. If a Ctrl-R or Ctrl-S search finds a duplicate, Enter only ends the search and turns the line red, and a second Enter logs it.

The bands are 160M, 80M, 60M, 40M, 30M, 20M, 17M, 15M, 12M, 10M, 50, 4M, 144, 222, 432, 902, 1.2G, 2.3G, 3.4G, 5.7G, 10G, 24G, 47G, 75G, 122G, 134G, 241G and LIGHT. Other usual names work too, such as 2M, 70CM and 1296.

With no contest, each contact that isn't a duplicate is a point, and each grid received on a band is a multiplier. The score is points times multipliers.

The log is text, with a line of `TIME CALL BAND SENT RECEIVED` for each contact, and a line such as `TIME :contest K2ROV/R JAN` or `TIME :mode CW` for each of those commands. A contact's line there always needs its band. To correct a mistake, edit it, even while the logger is running. Save before you log the next contact, or the editor will write over it. If a contact that this run logged goes from the log, even because you corrected or deleted it, you're told once on standard error, by the next receipt, score or lookup, or as you leave. The report has its line, for you to paste back:

    rover: gone from the log: 2027-01-16T19:02:00Z W2XYZ 144 FN31 FN20

Entries can also come from a pipe:

    printf ':grid FN31\nW2XYZ 432 FN20\n' | tmp/main contest.log

If the log is moved or deleted during a run, a contact, a partial call, `:contest`, `:mode` or `:score` fails and says that it's missing. Put it back, or make a new file with its name, and press Enter again. Two instants aren't covered:
- If it goes just as the logger is opening it, which takes microseconds at each key or entry, an empty file can be left in its place. That's likeliest while a pipe keeps the logger busy. That run still calls the log missing and adds nothing, but another run would take the file for an emptied log. Move the real one back over it.
- If it goes just as a contact is being written, the contact fails, but may be in the moved file. Entering it again then logs a DUPE.

## A contest, from start to hand-in
Give your call and the contest. A call that ends in `/R` is a rover's.

    tmp/main january.log
    0 contacts in the log. Score 0 (0 points x 0 mults)
    Set your own grid first, as in :grid FN31.
    > :contest k2rov/r jan
    K2ROV/R is in ARRL-VHF-JAN as a rover.
    0 contacts in the log. Score 0 (0 points x 0 mults)
    > :grid FN31
    You are in FN31.
    FN31> k1abc 144 fn42
    #1 K1ABC 144 FN42 from FN31: new mult. Score 2 (1 point x 2 mults)
    FN31 144> :mode cw
    Mode is CW.
    FN31 144> :grid FN32
    You are in FN32.
    FN32 144> k1abc 1296 fn42
    #2 K1ABC 1.2G FN42 from FN32: new mult. Score 20 (5 points x 4 mults)
    FN32 1.2G> :quit

The last `:contest` governs the whole log, so you can also set or correct it afterwards. A contact that isn't a duplicate earns:

| Band | JAN | JUN, SEP |
|-|-|-|
| 50, 144 | 1 | 1 |
| 222, 432 | 2 | 2 |
| 902, 1.2G | 4 | 3 |
| 2.3G and above, LIGHT | 8 | 4 |

Each grid received on one of those bands is a multiplier, and a rover gets one more for each grid from which it logged a contact on them. A contact on 160M to 10M, or on 4M, is logged with `no points`, and isn't handed in.

Type any paper contacts into the log, with their own times. A contact's mode is that of the nearest `:mode` line above it, else PH, so put one in front of them if theirs differs. Then make the file:

    tmp/main --cabrillo january.log > k2rov.cbr

    START-OF-LOG: 3.0
    CONTEST: ARRL-VHF-JAN
    CALLSIGN: K2ROV/R
    CATEGORY-STATION: ROVER
    CLAIMED-SCORE: 20
    QSO: 144 PH 2027-01-16 1902 K2ROV/R FN31 K1ABC FN42
    QSO: 1.2G CW 2027-01-16 2015 K2ROV/R FN32 K1ABC FN42
    END-OF-LOG:

**You add the other headers, such as your power and address,** above the QSO lines, before you send it. The QSO lines are in order of time, and include duplicates. A line that a crash cut short, or that's marked `#unfinished`, is left out, and is reported on standard error. The exit code is 1 if the log has no contest, and 2 if it's missing or damaged, or if the output can't be written.

## What's proved
**What you type**
- A line is taken as a contact exactly when you have a grid of your own, and the line is `CALL BAND GRID` or `CALL GRID`. The short form also needs a current band, and a call that isn't a band's name, a grid, or a call followed by a band's name. The contact is the one that you typed, sent from your grid.
- A grid is accepted exactly when it's two letters from A to R, in either case, followed by two digits. A call is accepted exactly when it has only letters, digits and `/`, with a letter and a digit. No name means two bands.
- A line is a partial call exactly when it's one word of nothing but the letters A to Z in either case, digits, `/` and `?`.
- `:grid` is accepted exactly when a grid follows it, `:contest` when a call and a contest's name do, and `:mode` when a mode's name does.
- Any other line is refused, unless it's blank, `:score`, `:help` or `:quit`.
- Reading a pipe only ends in success if each line that was read was accepted and carried out. That the program then exits with that code is only tested.

**Your grid and band**
- Your grid starts as the one that the log's last contact was sent from. `:grid` sets it, and no other accepted line changes it.
- A run starts with no current band. A contact that's logged sets it. Carrying out any other entry doesn't change it, nor does a contact that couldn't be saved. When a pipe clears it is only tested.
- A contact with no band is logged, scored and handed in just as if you had typed the band. That the band filled in is your current one, and not an earlier one of this run, is only tested.
- No contact is logged on a band unless a line that this run accepted had that band. A line from an earlier run counts once you enter it, whether you recalled it or took the dimmed suggestion.

**Duplicates and the score**
- A contact is reported as a DUPE exactly when an earlier one in the log has the same call, band, sent grid and received grid. So a station is workable when either of you is in a new grid.
- The score that's printed for a contact, `:contest` or `:score` equals a recount of the whole log, by the rules above. A duplicate, or a contact on a band outside the contest, leaves it alone. Any other contact raises it.
- Once you've typed a call, the line is due a warning exactly when it's a duplicate or typing on could make it one. Red is chosen exactly when it's a duplicate as it stands, so never for a line that isn't a contact. Showing the warning is only tested, and so is that Enter doesn't log a duplicate during a search, where none shows.

**The log**
- The logger goes by just the contacts in the log, in order, and by its last contest and mode, as a fresh reading would.
- A log is refused exactly when it has a damaged line, and you're given the number of the first.
- A contact, contest or mode that's added reads back after all the earlier lines, however the log ended.
- A contact, `:contest` or `:mode` is only confirmed once it has been written and synced to the disk. A log that has a contest or a mode is also synced as a run starts.
- `:score` and a partial call are only answered once the file has been checked for changes.
- A contact of this run counts as gone exactly when the log, as last read, has no line left for it, with each line standing for one contact. Those are checked for before the answer to each contact, partial call, `:contest`, `:mode` and `:score`. Remembering each contact that's logged, printing the reports and checking again as you leave are only tested.
- After the start, the logger checks that the log is still there before each use, and again after waiting for another program. If the log goes just after that check, an empty file can still be left, as described above.
- Apart from creating the log, the program only reads it, locks it, adds to it, syncs it, and takes back an addition whose sync failed.
- Only a contact, `:contest` or `:mode` that you enter adds to the log, and once each time that it's carried out. That each line is carried out just once is only tested.

**Cabrillo**
- The file has one QSO line for each of the log's contacts on the contest's bands, and no other. They're in order of time, with ties in the log's order, and each has the mode of the nearest `:mode` line above it, else PH.
- The claimed score is the one that `:score` shows for that log, and is what those QSOs come to when they're scored afresh.
- Those two rules cover what's chosen for the file. That the right calls, band, grids, mode, time and score are then written on each line is only tested.
- Each line that's skipped as the log is read is blank, or is noted as marked or unfinished. That `--cabrillo` then reports those is only tested.
- `--cabrillo` only reads and locks the log. Its standard output is just that file, and is empty unless the log has a contest and no damaged line.

**Where the proofs stop**
- Two kinds of unreadable line don't count as damaged: a last line with no line break, and a line that ends in `#unfinished`. They're skipped, so a contact on one isn't scored, warned of or handed in. The logger adds that mark to such a last line, so take it off when you mend the line.
- "The log" is the file as it was last read, and what this run has added since. The proofs trust Stet's library to say whether the file has changed, and to take back a write that failed. The library can miss an edit that keeps the file's size and comes just after a write, or within two seconds on a FAT card.
- Before each warning, the program tries to check the file for changes. If it's busy, missing or can't be read, the warning goes by the last good reading.
- The proofs say nothing of a crash in the middle of a write, or of what happens if the program panics.

## What's only tested
- That edits, including one that keeps the log's size, and a second logger's contacts are noticed, even in the middle of a line.
- The reports of contacts that have gone, against a plain account, as lines are deleted, corrected, repeated, respelled, reordered, written over and pasted back. Other runs and a failing disk cause no false ones.
- That the calls that fit a lookup come first, against a plain wildcard match.
- That the contacts reported as logged survive kills, power cuts and a failing disk, in simulation. They're tried in pairs, and all three together. With all three, the only contacts excused are those logged after a line whose sync failed and that was never taken back (rule 6 in NOTES.md). A power cut that keeps only the end of a line leaves a damaged line, which you have to delete.
- That a contest or a mode that was reported, or that a run started with, survives a power cut, and that runs that add them at once lose none.
- `--cabrillo`'s exit codes, that it waits for a logger's write, and its text, against a plain model and a sponsor's count. The built program's file for 200,000 contacts is checked against sort and awk.
- What happens when the log goes missing, which is tried before an entry, during a wait for another program, and at each of an entry's file operations.
- That an unfinished last line is reported, and that the logged time is right.
- Which names the bands, contests and modes have, the verdicts other than DUPE, completion, the list of matches, the history, and the rest of what's printed.
- Getting a line from the keyboard or a pipe, and drawing its warning in color. From a pipe, which exit code a failure gives, that the program ends with the loop's code, and that contacts are refused after a refused or mistyped `:grid`.
- That a refused line or a band's name alone clears the current band from a pipe, and not at a terminal, and that the prompt shows the band.
- The whole program against a plain list, through moves, contacts with no band, contests, edits, other runs and power cuts, and the built program's score for 200,000 contacts against a separate count. On that log, its receipts, log lines and Cabrillo file are compared with and without the bands typed.

## What's checked as it runs
- At a terminal, that the line editor only submits a line that was accepted. If it didn't, the logger would stop without logging it.

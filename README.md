# Rover Dupe Sheet Entry

This is a terminal program that keeps your log during an amateur radio contest. You type the call, the band and the grid square of each station that you work. It saves the contact and prints your score. As you type, it completes calls and warns you of a duplicate, or "dupe", which would earn no points.

A rover is a station that drives between grid squares during the contest. You can work a station again on the same band once either of you has entered a new grid square, and the logger keeps track of that. It scores the ARRL VHF contests, and prints a Cabrillo file, which is the form in which you hand in your log.

## A first contest
In this example you're the rover K2ROV/R in the January contest. You work K1ABC twice from FN31, then drive to FN32 and work it again. Run these commands in the project's folder. They build the program, and start a log in an empty folder.

```sh
stet build
mkdir tmp/january
cd tmp/january
../main january.log <<END
:contest K2ROV/R JAN
:grid FN31
K1ABC 144 FN42
K1ABC 144 FN42
:grid FN32
K1ABC 144 FN42
END
```

The logger prints this. The second contact is a duplicate, but the third counts, because you've moved.

```
0 contacts in the log. Score 0 (0 points x 0 mults)
Set your own grid first, as in :grid FN31.
K2ROV/R is in ARRL-VHF-JAN as a rover.
0 contacts in the log. Score 0 (0 points x 0 mults)
You are in FN31.
#1 K1ABC 144 FN42 from FN31: new mult. Score 2 (1 point x 2 mults)
#2 K1ABC 144 FN42 from FN31: DUPE. Score 2 (1 point x 2 mults)
You are in FN32.
#3 K1ABC 144 FN42 from FN32: new mult. Score 6 (2 points x 3 mults)
```

Then make the Cabrillo file.

```sh
../main --cabrillo january.log > k2rov.cbr
cat k2rov.cbr
```

It has a QSO line for each contact. Yours will have other dates and times.

```
START-OF-LOG: 3.0
CONTEST: ARRL-VHF-JAN
CALLSIGN: K2ROV/R
CATEGORY-STATION: ROVER
CLAIMED-SCORE: 6
QSO: 144 PH 2027-01-16 1902 K2ROV/R FN31 K1ABC FN42
QSO: 144 PH 2027-01-16 1902 K2ROV/R FN31 K1ABC FN42
QSO: 144 PH 2027-01-16 1902 K2ROV/R FN32 K1ABC FN42
END-OF-LOG:
```

## Logging at a terminal
In a real contest, run just `../main january.log`, and type each line at the prompt. The log is created if it's missing. Otherwise you carry on with it, in the grid that its last contact was sent from.

| Type | To |
|-|-|
| `CALL BAND GRID` | log a contact, with the grid that you received |
| `CALL GRID` | log one on your current band |
| a part of a call, such as `ABC` or `K1?C` | look up the earlier calls that match, and where they've been worked from your grid |
| `:grid GRID` | set your own grid, which is the one that you send |
| `:contest CALL NAME` | set your own call, and the contest: JAN, JUN or SEP |
| `:mode MODE` | set the mode of the next contacts: CW, PH, FM or DG |
| `:score`, `:help` | print the score, or the help |
| `:quit` or Ctrl-D | leave |
| Tab | complete a call |
| Up, Ctrl-R, Right | recall an earlier line, search for one, or accept the dimmed suggestion |

A line that's refused, or that couldn't be saved, stays at the prompt, so that you can correct it or try it again.

The line turns **yellow and underlined** once you've typed a call that you've worked from this grid, and stays so while typing on could make it a duplicate. It turns **red** when the whole line is a duplicate. A search shows neither color. So if it finds a duplicate, Enter only ends the search and turns the line red, and a second Enter logs it. Any other line takes one Enter.

The bands are 160M, 80M, 60M, 40M, 30M, 20M, 17M, 15M, 12M, 10M, 50, 4M, 144, 222, 432, 902, 1.2G, 2.3G, 3.4G, 5.7G, 10G, 24G, 47G, 75G, 122G, 134G, 241G and LIGHT. Their other usual names, such as 2M, 70CM and 1296, mean the same bands. Any other band is refused.

Your current band is that of the last contact that this run logged, and the prompt shows it after your grid, as in `FN31 144>`. Each run starts with none, so type the band for its first contact.

To catch a slip, `CALL GRID` is refused if the call is a band's name or a grid, as in `FN32 FN20`, or runs into a band's name, as in `K1ABC432 FN42`. A real call like that is logged once you type its band, as in `S52M 144 JN76`.

## The score
The score is points times multipliers, or "mults". A duplicate is logged, but earns neither. Any other contact earns these points:

| Band | JAN | JUN, SEP |
|-|-|-|
| 50, 144 | 1 | 1 |
| 222, 432 | 2 | 2 |
| 902, 1.2G | 4 | 3 |
| 2.3G and above, LIGHT | 8 | 4 |

Each grid that you receive on one of those bands is a multiplier, once for each band. If your call ends in `/R`, you're a rover, and get one more for each grid from which you logged a contact on them. A contact on 160M to 10M, or on 4M, is logged for nothing, and isn't handed in.

The last `:contest` in the log governs all of it, so you can also set or correct the contest afterwards. Until there's one, a contact on any band is worth a point, and each grid received on a band is a multiplier.

Each contact's receipt has a verdict. It's `DUPE` for any duplicate, `no points` for another contact outside the contest's bands, `new mult` if the multipliers went up, and otherwise `ok`.

## Correcting the log
The log is text, with a line of `TIME CALL BAND SENT RECEIVED` for each contact, and a line such as `TIME :contest K2ROV/R JAN` or `TIME :mode CW` for each of those commands. A contact's line there always needs its band.

To correct a mistake, edit the log, even while the logger is running. Save before you log the next contact, or the editor will write over it. If a line is damaged, you're given its number, and nothing is logged until you mend it.

If a contact that this run logged goes from the log, even because you corrected or deleted it, you're told on standard error, by the next receipt, score or lookup, or as you leave. You're told once each time that it goes. The report has its line, for you to paste back:

```
rover: gone from the log: 2027-01-16T19:02:00Z W2XYZ 144 FN31 FN20
```

If the log is moved or deleted during a run, a contact, a lookup, `:contest`, `:mode` or `:score` fails and says that it's missing. Put it back, or make a new file with its name, and press Enter again.

## Handing in
Type any paper contacts into the log, with their own times. A contact's mode is that of the nearest `:mode` line above it, else PH, so put one in front of them if theirs differs. Then run `--cabrillo`, as in the example.

**You add the other headers, such as your power and address,** above the QSO lines, before you send the file. The QSO lines are in order of time, and include duplicates. A line that a crash cut short, or that's marked `#unfinished`, is left out, and is reported on standard error. The exit code is 1 if the log has no contest, and 2 if it's missing, damaged or can't be read, or if the output can't be written.

## Logging from a pipe
Entries can also come from a pipe or a file, as they do in the example. A line that's refused is then reported and skipped, and the exit code is 1. The exit code is 2 if the log can't be read at the start, as it is at a terminal, or if an entry finds that it's missing or can't be read or written.

A refused line may have named a new band, so it clears your current band until you log a contact in full. So does a band's name alone, which is only looked up. After a line that may be a mistyped `:grid`, contacts are refused until there's a good one, so that none is logged from the old grid.

## Limits
**Typing**
- Some slips, such as `432MHZ FN20`, are taken for calls.
- The dimmed suggestion is an earlier line as it was, band and all, even if you've since corrected the log.
- Ctrl-S starts a search, as Ctrl-R does, and a search can replace the line that you were typing.
- Tab looks inside calls only if none begins with what you typed.
- While a contact is being synced to the disk, editing keys don't reach the line editor, and Ctrl-C ends the logger.
- From a pipe, nothing after `:quit` is read, and `gridFN32` is only a lookup, so it neither moves you nor stops contacts.

**Editing and sharing the log**
- A `:mode` line governs all later contacts, up to the next one, even if you added it for paper contacts or it came from another logger.
- While the log is damaged or missing, can't be read or is being written by another logger, the warning and the completions go by the last good reading.
- An edit that keeps the log's size can be missed if it comes just after a write, or within two seconds on a FAT card.
- If the log is moved or deleted just as the logger is opening it, which takes microseconds at each key or entry, an empty file can be left in its place. That's likeliest while a pipe keeps the logger busy. That run still calls the log missing and adds nothing, but another run would take the file for an emptied log. Move the real one back over it.
- If it's moved just as a contact is being written, the contact fails, but may be in the moved file. Entering it again then logs a DUPE.

**Crashes and power cuts**
- Two kinds of unreadable line don't count as damaged: a last line with no line break, and a line that ends in `#unfinished`. They're skipped, so a contact on one isn't scored, warned of or handed in. The logger adds that mark to such a last line, so take it off when you mend the line.
- A power cut that keeps only the end of a line leaves a damaged line, which you have to delete.
- If the disk fails to sync a line and the logger can't take it back, a power cut can lose later contacts too (rule 5 in NOTES.md).
- A log that's created through a symbolic link may lose its first contacts in a power cut.

## What's proved
The compiler proves these rules for every input.

**What you type**
- A line is taken as a contact exactly when you have a grid of your own, and the line is `CALL BAND GRID` or `CALL GRID`. The short form also needs a current band, and a call that isn't a band's name, a grid, or a call followed by a band's name. The contact is the one that you typed, sent from your grid.
- A grid is accepted exactly when it's two letters from A to R, in either case, followed by two digits. A call is accepted exactly when it has only letters, digits and `/`, with a letter and a digit. No name means two bands.
- A line is a lookup exactly when it's one word of nothing but the letters A to Z in either case, digits, `/` and `?`.
- `:grid` is accepted exactly when a grid follows it, `:contest` when a call and a contest's name do, and `:mode` when a mode's name does.
- Any other line is refused, unless it's blank, `:score`, `:help` or `:quit`.
- The loop that reads a pipe only ends in success if each line that was read was accepted and carried out.

**Your grid and band**
- Your grid starts as the one that the log's last contact was sent from. `:grid` sets it, and no other accepted line changes it.
- A run starts with no current band. A contact that's logged sets it. Carrying out any other entry doesn't change it, nor does a contact that couldn't be saved.
- Whichever band is filled in for a contact that has none, the contact is logged, scored and handed in just as if you had typed that band.
- No contact is logged on a band unless a line that this run accepted had that band. A line from an earlier run counts once you enter it, whether you recalled it or took the dimmed suggestion.

**Duplicates and the score**
- A contact is reported as a DUPE exactly when an earlier one in the log has the same call, band, sent grid and received grid. So a station is workable when either of you is in a new grid.
- The score that's printed for a contact, `:contest` or `:score` equals a recount of the whole log, by the rules above. A duplicate, or a contact on a band outside the contest, leaves it alone. Any other contact raises it.
- Once you've typed a call, the line is due a warning exactly when it's a duplicate or typing on could make it one. Red is chosen exactly when it's a duplicate as it stands, so never for a line that isn't a contact.
- Before it chooses each warning, the program tries to check the log for changes.

**The log**
- The logger goes by just the contacts in the log, in order, and by its last contest and mode, as a fresh reading would.
- A log is refused exactly when it has a damaged line, and you're given the number of the first.
- A contact, contest or mode that's added reads back after all the earlier lines, however the log ended.
- A contact, `:contest` or `:mode` is only confirmed once it has been written and synced to the disk. A log that has a contest or a mode is also synced as a run starts.
- `:score` and a lookup are only answered once the file has been checked for changes.
- A contact that this run remembers logging counts as gone exactly when the log, as last read, has no line left for it, with each line standing for one contact. Those are checked for before the answer to each contact, lookup, `:contest`, `:mode` and `:score`. They're only reported after such an entry, or the end of the run, has succeeded in checking the log.
- After the start, the logger checks that the log is still there before each use, and again after waiting for another program.
- Apart from creating the log, the program only reads it, locks it, adds to it, syncs it, and takes back an addition whose sync failed.
- Only a contact, `:contest` or `:mode` that you enter adds to the log, and once each time that it's carried out.

**Cabrillo**
- The contacts that are chosen for the file are those of the log on the contest's bands, each once, and each gets one QSO line. They're in order of time, with ties in the log's order, and each has the mode of the nearest `:mode` line above it, else PH.
- The score that's chosen for the file is the one that `:score` shows for that log, and is what those contacts come to when they're scored afresh.
- Each line that's skipped as the log is read is blank, or is noted as marked or unfinished.
- `--cabrillo` only reads and locks the log. Its standard output is just that file, and is empty unless the log has a contest and no damaged line.

**Where the proofs stop**
- "The log" is the file as it was last read, and what this run has added since. The proofs trust Stet's library to say whether the file has changed, and to take back a write that failed.
- The proofs say nothing of a crash in the middle of a write, or of what happens if the program panics.

## What's only tested
Tests try these on chosen and generated inputs, but they aren't proved.

**Typing and printing**
- Each line is read from the keyboard or a pipe, and is carried out just once.
- The warning is drawn in its color, and Enter doesn't log a duplicate during a search, where no warning shows.
- The bands, contests and modes have the right names. The verdicts other than DUPE, the completions, the list of matches, the history and the rest of what's printed are right.
- The calls that fit a lookup come first. They're compared with a plain wildcard match.
- The band that's filled in for a contact is your current one, and not an earlier one of this run, and the prompt shows it.
- From a pipe, and not at a terminal, a refused line or a band's name alone clears the current band.
- From a pipe, contacts are refused after a refused or mistyped `:grid`. Each failure gives the right exit code, and the program exits with the code that the loop gave.

**The log**
- A contact is logged with the right time, and an unfinished last line is reported.
- Edits, including one that keeps the log's size, and a second logger's contacts are noticed, even while you're typing a line.
- Each contact that a run logs is remembered, and those that have gone are reported, up to a last check as you leave. The reports are compared with a plain account, as lines are deleted, corrected, repeated, respelled, reordered, written over and pasted back. Other runs and a failing disk cause no false ones.
- A log that goes missing is reported as that. This is tried before an entry, during a wait for another program, and at each of an entry's file operations.
- The contacts that were reported as logged survive kills, power cuts and a failing disk, in simulation. Those faults are tried in pairs, and all three together. With all three, the only contacts excused are those logged after a line whose sync failed and that was never taken back (rule 5 in NOTES.md).
- A contest or a mode that was reported, or that a run started with, survives a power cut, and runs that add them at once lose none.

**Cabrillo**
- The right calls, band, grids, mode, time and score are written on each line. The text is compared with a plain model and a sponsor's count, and the built program's file for 200,000 contacts is checked against sort and awk.
- `--cabrillo` reports each marked or unfinished line that it leaves out, waits for a logger's write, and gives the right exit codes.

**The whole program**
- It agrees with a plain list of contacts, through moves, contacts with no band, contests, edits, other runs and power cuts.
- The built program's score for 200,000 contacts agrees with a separate count. On that log, its receipts, log lines and Cabrillo file are the same with and without the bands typed.

## What's checked as it runs
At a terminal, the logger checks that the line editor only submits a line that was accepted. If it didn't, the logger would stop without logging that line.

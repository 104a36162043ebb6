# Notes

## Rules that must always hold
1. A contact is a duplicate exactly when an earlier one has the same call, band, sent grid and received grid. So when either of us enters a new grid square, we can work each other again. Going back to an earlier square doesn't make it new.
2. A grid is accepted only as two letters from A to R followed by two digits.
3. The score that I see is the one computed afresh from the whole log. A duplicate never changes it, and no contact lowers it.
4. A duplicate is highlighted from the moment that I've typed its call, or however else it reached the prompt. If a search found it, that's once the search ends, and before the Enter that logs it.
5. A contact that I've been told is logged, or a contest or mode that I've been told is set, stays in the log, even if the power fails. Apart from README.md's limit on symbolic links, there's one exception. If the disk fails to sync a line, and the logger is killed or the disk goes on failing before that line is taken back, the line reads as saved. A power cut can then lose it and about the next 100 contacts.
6. The logger never starts a fresh log in the middle of a run.
7. If a contact that this run logged goes from the log, I'm told once each time that it goes, and never while it's still there.
8. From a pipe, exit code 0 means that every line that was read was blank, a command, a logged contact, or something that could be part of a call.
9. No contact is logged on a band that I haven't typed in this run, and one typed without its band is logged, scored and handed in exactly as if I had typed the band. A line that I recall and enter counts as typed.
10. Every contact on the contest's bands is in the Cabrillo file exactly once, and `--cabrillo` reports every marked or unfinished line that it leaves out.
11. The claimed score is what a sponsor gets by scoring the Cabrillo file's QSO lines afresh, and is what `:score` shows.

## Other rules
These are the ones that neither SPEC.md nor README.md gives.

**Entries**
- Case is ignored in calls, bands, grids, contests and modes, and they're logged in capitals. Calls are compared whole, so K1ABC/R isn't K1ABC.
- Any contact that's logged sets the current band, whatever its verdict. Edits to the log and another logger's contacts don't change it. The prompt shows it by the name that receipts use.
- If `CALL GRID` is refused for want of a current band, or because its call is a grid or runs into a band's name, the message asks for the band, and first for my own grid if there's none.
- `:contest` and `:mode` need no grid. Each adds a line, even if it changes nothing, and is saved or fails as a contact does. Those lines aren't counted or numbered as contacts. A refused one lists the choices and sets nothing.
- A run starts by printing the log's contest and then its last mode, if it has them, and exits with 2 if such a log can't be synced first. They aren't printed again if someone else changes them during the run.
- A lookup lists its ten best matches, and says how many more there are. Calls come first that have each piece between the `?`s unbroken, in the order heard, with no overlap. A `?` stands for any number of characters, or none. Next come those that have each piece somewhere, and then the rest. Tab follows that order when it looks inside calls.

**At a terminal**
- A line with no band is highlighted by the current band. It's recalled as it was typed, so it's logged on the band that's current then.
- A refused line clears neither my grid nor the current band.
- The dimmed suggestion needs the same case as the earlier line, and those from earlier runs are in capitals. Tab takes either case.
- A terminal with no line editor, such as `TERM=dumb`, has no prompt, and goes by a pipe's rules.

**From a pipe**
- Contacts stop after any refused `:grid`, and after what may be a mistyped one, such as `:gird FN32`, `grid FN32` or `;gridFN32`. That's a refused line that has a digit, unless it begins with a call or is three words with no `:` in front. So `K1ABC,144,FN42` stops them too. A refused `:contest` or `:mode` doesn't, and nor does a `CALL GRID` whose call runs into a band's name, even `K1ABC1.2G FN42`.

**The log**
- Times are UTC. Neither they nor the mode play any part in duplicates or the score, and the `:contest` that governs is the last in the file, whatever its time. Times aren't checked against the contest's dates.
- Changes that others make are picked up at the next key, or from a pipe at the next contact, lookup, `:contest`, `:mode` or `:score`.
- While the log is missing, `:grid`, `:help` and `:quit` still work. Any file that then gets its name is the log, and is read afresh. A log that's emptied or replaced counts as edited.
- A last line that can't be read and has no line break is taken for one that a crash cut short, even if it was typed by hand or the file isn't a log. It's reported, and is marked `#unfinished` when the next line is added. After that, only `--cabrillo` reports it.
- Zero bytes at the end of a whole line, which a power cut can leave, are ignored, but elsewhere they damage the line. A byte-order mark at the start of the log is ignored.

**Contacts that have gone**
- A contact of this run is still in the log if a line anywhere has its time, call, band and grids, however they're spelled. Each line stands for one contact, and one that's marked `#unfinished` stands for none.
- They're reported in the order logged. One that's back before its report is due isn't reported. Nothing is put back, and the exit code is unchanged.
- Those reports wait while the log is missing, damaged or can't be read, so a run that ends then gives none. Nor does one that's killed, or that a signal ends while it has no line editor. A run that has logged a contact waits for another logger's write before it ends.

**Cabrillo**
- QSO lines are ordered by their logged time to the nanosecond. They have the UTC minute, never rounded up. A leap second that's typed by hand, 23:59:60, is read as the second after it.
- `--cabrillo` reads no entries. It reports each marked line by its number, and then an unfinished last line, even if the log has no contest. A marked last line with no line break gets both reports.

# Notes

## Rules that must always hold
1. A contact is a duplicate exactly when an earlier one has the same call, band, sent grid and received grid.
2. When either of us enters a new grid square, we can work each other again.
3. A grid is accepted only as two letters from A to R followed by two digits.
4. The score that I see is the one computed afresh from the whole log. A duplicate never changes it, and no contact lowers it.
5. A duplicate is highlighted from the moment that I've typed its call.
6. A contact that I've been told is logged stays in the log, even if the power fails. There's one limit. If the disk fails to sync a line, and the logger is killed or the disk goes on failing before that line is taken back, the line reads as saved. A power cut can then lose it and about the next 100 contacts.
7. The logger never starts a fresh log in the middle of a run.
8. From a pipe, exit code 0 means that every line that was read was blank, a command, a logged contact, or something that could be part of a call.
9. The claimed score is what a sponsor gets by scoring the Cabrillo file's QSO lines afresh, and is what `:score` shows.
10. Every contact on the contest's bands is in the Cabrillo file exactly once.
11. A contest or mode that I've been told is set survives a power cut, as a contact does, and with rule 6's limit.
12. A contact typed without its band is logged, scored and handed in exactly as if I had typed the band.
13. No contact is logged on a band that I haven't typed in this run. A line that I recall and enter counts as typed.
14. If a contact that this run logged goes from the log, I'm told once each time that it goes, and never while it's still there.
15. `--cabrillo` reports every marked or unfinished line that it leaves out.
16. A duplicate is highlighted, however it reached the prompt. If a search found it, that's once the search ends, and before the Enter that logs it.

## Other rules
- Case is ignored in calls, bands, grids, contests and modes, and they're logged in capitals.
- Calls are compared whole, so K1ABC/R isn't K1ABC.
- A call has only letters, digits and `/`, with at least one letter and one digit.
- Two names for one band, such as 144 and 2M, are the same band. A band that README.md doesn't list is refused.
- A new run starts in the grid that the log's last contact was sent from. A `:grid` with no contact after it isn't remembered.
- A line of a call and a grid is a contact on the current band, which is that of the last contact that this run logged, whatever its verdict. Commands, lookups (but see below for a pipe), edits to the log, another logger's contacts and a contact that couldn't be saved don't change it. Lines in the log always need their band.
- Each run starts with no current band. Until there's one, a call and a grid are refused with a message that asks for the band, and first for my own grid if there's none. Once there's one, the prompt shows it by the name that receipts use, as in `FN31 50> `.
- Any other line of two words that isn't a command is refused. So is one whose first word is a band's name, such as `2M FN20`. A call that only starts with one, such as 2M0ABC, is fine.
- A line of a call and a grid is refused if that call is itself a grid, or is a call followed by any band's name, as in `K1ABC432 FN42` or `K1ABC1.2G FN42`. The message asks for the band, and first for my own grid if there's none. From a pipe, it doesn't stop full contacts. With its band typed, any call is logged.
- A line with no band is recalled as it was typed, so it's logged on the band that's current then.
- A duplicate is logged, for no points.
- With a contest, a contact earns its band's points, and a rover gets a multiplier for each grid from which it logged a contact on the contest's bands. A contact on another band is logged for no point or multiplier, and its verdict is `no points` unless it's a DUPE. The verdict is `new mult` whenever a contact raises the multipliers.
- The last `:contest` line in the log governs all of it, whatever its time. A contact's mode is that of the nearest `:mode` line above it, else PH. Mode plays no part in duplicates or the score.
- `:contest` and `:mode` need no grid. Each adds a line, even if it changes nothing, and is saved or fails as a contact does. Those lines aren't counted or numbered as contacts.
- A run starts by printing the log's contest and then its last mode, if it has them. It syncs such a log first, and exits with 2 if that fails. They aren't printed again if someone else changes them during the run.
- Neither highlight shows until the whole call is typed. A line with no band is highlighted by the current band.
- Neither highlight shows during a Ctrl-R or Ctrl-S search. Enter on a duplicate there only ends the search, and the next Enter logs it. Any other line that a search finds takes one Enter.
- A rover that returns to an earlier grid is a duplicate there.
- A line of one word that doesn't begin with `:` is a partial call only if it has nothing but the letters A to Z in either case, digits, `/` and `?`. Any other is refused.
- A partial call lists its ten best matches, and says how many more there are. Calls come first that have each piece between the `?`s unbroken, in the order heard, with no overlap. A `?` stands for any number of characters, or none. Next come those that have each piece somewhere, and then the rest. Tab follows that order.
- The dimmed suggestion needs the same case as the earlier line, and those from earlier runs are in capitals. Tab takes either case.
- Times in the log are UTC, and play no part in duplicates or the score. Nor are they checked against the contest's dates.
- Changes that others make to the log are picked up at the next key, or from a pipe at the next contact, partial call, `:contest`, `:mode` or `:score`. While the log is damaged or missing, or another logger is writing to it, the highlight and completion go by the last good reading. An edit that keeps the log's size can be missed if it comes within one tick of the disk's clock after a contact, which is up to two seconds on a FAT card.
- A contact of this run is still in the log if a line anywhere has its time, call, band and grids, however they're spelled. Each line stands for one contact, and one that's marked `#unfinished` stands for none.
- Contacts that have gone are reported in the order logged, just before the answer to the next contact, partial call, `:contest`, `:mode` or `:score`, or as the run ends. One that's back by then isn't reported. Nothing is put back, and the exit code is unchanged.
- Those reports wait while the log is missing, damaged or can't be read, so a run that ends then gives none. Nor does one that's killed, or that a signal ends while it has no line editor. A run that has logged a contact waits for another logger's write before it ends.
- While the log is missing, `:grid`, `:help` and `:quit` still work. Any file that then gets its name is the log, and is read afresh. A log that's emptied or replaced counts as edited.
- The logger only appends. It never replaces the log, or removes a saved line.
- A last line that can't be read and has no line break is taken for one that a crash cut short, even if it was typed by hand or the file isn't a log. It doesn't count, is reported, and is marked `#unfinished` when the next line is added. A marked line is skipped, and only `--cabrillo` reports it, so take the mark off if you mend it.
- Zero bytes at the end of a whole line, which a power cut can leave, are ignored. So is a byte-order mark at the start of the log.
- Any other line of the log that can't be read is reported by its number, and nothing is logged until it's mended. That includes a line that a power cut left zeros in.
- At a terminal, a line that's refused, or that couldn't be saved, stays in the editor, and clears nothing.
- From a pipe, a refused line is reported and skipped, and the exit code is 1. After a refused `:grid`, contacts are refused until a good one, so that none is logged from the old grid. So they are after what may be a mistyped one, such as `:gird FN32`, `grid FN32` or `;gridFN32`: a refused line that has a digit, unless it begins with a call or is three words with no `:` in front. So `K1ABC,144,FN42` stops them too. A refused `:contest` or `:mode` lists the choices, sets nothing and doesn't stop them.
- From a pipe, any refused line also clears the current band, until the next contact that's logged in full. So does a lookup of a band's name, such as `432`. A name with a point in it, such as `1.2G`, can't be part of a call, so alone it's refused.
- A terminal with no line editor, such as `TERM=dumb`, has no prompt, and goes by a pipe's rules.
- The exit code is 2 if the log can't be read at the start, or if it's missing or can't be read or written while entries come from a pipe.
- QSO lines are in order of their logged time, to the nanosecond, with ties in the log's order. They have the UTC minute, never rounded up. A leap second that's typed by hand, 23:59:60, is read as the second after it.
- `--cabrillo` reads no entries, and never creates or changes the log. It waits for a logger that's in the middle of a write. It reports each marked line by its number on standard error, and then an unfinished last line, even if the log has no contest. A marked last line with no line break gets both reports.
- `--cabrillo` exits with 1 if the log has no contest, and with 2 if the log is missing, damaged or can't be read. It then prints none of the file. It also exits with 2 if its output can't be written.

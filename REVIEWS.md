# Reviews

## 2027-01-07, at 26ab405
One small bug was found. No wrong verdict, wrong score or panic was seen, and no contact was lost except in the gaps below.

### Bug: a duplicate that Ctrl-R finds isn't highlighted
- **Input:** At a terminal, with a new log, enter `:grid FN31` and `K1ABC 144 FN42`. Press Ctrl-R, type `K1ABC`, and press Enter.
- **Right answer:** Before Enter, the line `K1ABC 144 FN42` is red, as it is after Up. README.md says that it turns red when the whole line is a duplicate, and rule 5 in NOTES.md has no exception for a search.
- **What it did:** The line was at the prompt with neither red nor yellow, only the search's own mark on `K1ABC`. One Enter logged it, as `#2 K1ABC 144 FN42 from FN31: DUPE`. It turns red only if you leave the search first, as with Right. A line with no band does the same. The score stays right, but the warning comes after the contact.

### Gaps for the owner to decide
Each follows from a rule or a limit in README.md or NOTES.md, and each was tried. Those that TICKET.md accepts are left out.

Contacts that go missing:
1. **An editor can write over logged contacts, and nothing says so.** Open the log, log a contact, and save. That contact is gone, and the next receipt just repeats its number. After the log is emptied, the next is `#1`. Should the logger say when contacts have gone?
2. **A mistyped paper contact on a last line with no line break is taken for a crash.** With `2027-01-16T19:02:00Z W2XYZ FN31 FN20` there, `--cabrillo` leaves it out and exits with 0, with a note on standard error. The next contact marks it `#unfinished`. If you then add its band but leave the mark, it's left out with no note at all. Should `--cabrillo` report marked lines?
3. **From a pipe, a contact with no spaces is a lookup.** `W2XYZFN20` prints `No earlier call matches.`, and the exit code is 0. With no band, that takes only one missed space.
4. **Moving the log under a busy pipe left an empty file in its place** in 13 of 150 tries. In 84, the contact that failed was in the moved file. None that had a receipt was lost.

Contacts that are logged wrongly:

5. **A band change that isn't taken for one leaves later contacts on the old band.** On 144, `432` alone is a lookup, `K1ABC432 FN42` logs the call K1ABC432, and `432MHZ FN20` logs the call 432MHZ. In each case later short lines go on 144, and a pipe exits with 0. `FN32 FN20` is logged too, with FN32 as its call.
6. **The dimmed suggestion can change the band.** At `FN32 50> `, typing `K1ABC` suggests an earlier run's `K1ABC 144 FN42`. Right or End, and then Enter, logs it on 144, and the short lines after it go on 144 too. The prompt shows the change, but nobody typed 144 in this run. Should that count as typed, under rule 13?
7. **A `:mode` line for paper contacts also governs the live ones after them.** In a PH run, add `:mode CW` and a paper contact to the end of the log, as README.md advises. The next contact that you type is handed in as CW, and nothing that's printed says so.
8. **From a pipe, some mistyped moves leave contacts going from the old grid.** `FN32` and `gridFN32` are lookups, with no error. `; grid FN32` and `grid FN 32` are refused, but don't stop contacts.

At a terminal:

9. **`tmp/main c.log 2>&1 | tee out` is read as a pipe,** as `TERM=dumb` is (the open question in NOTES.md). There's no prompt, highlight or completion, a refused line clears the band, and nothing says why.

Not seen as a loss, since the power can't be cut here: when the log is a symbolic link to a file that doesn't exist yet, strace shows the link's folder being synced, and never the new file's. So rule 6 may not hold for that log's first contacts.

### What was tried
- 900 random runs from a pipe, with 17,066 contacts, against a separate model: receipts, the current band, scores, exit codes, and the Cabrillo file's contacts, modes and score.
- The edges of grids, calls, bands and times, and CR LF, tabs, a byte-order mark, control characters and text that isn't UTF-8.
- At a real terminal: Tab, Up, Ctrl-R, the suggestion, pastes of up to 1,000 lines, typing ahead during a wait, Ctrl-Z and an edit, redirected output, and 16,000 random keys, some in tiny windows.
- A log that's damaged, cut short, moved, emptied or replaced during a run, and 300 edits of the same size just after a receipt, none of which was missed.
- Four loggers at once, two of them through links. Failed syncs, a limit on the file's size, closed or full output, and the program piped into itself.
- 500,000 contacts with different calls: lookups, a new contest and `--cabrillo` took under a second.

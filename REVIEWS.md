# Reviews

## 2027-01-07, at 26ab405
One small bug was found. No wrong verdict, wrong score or panic was seen, and no contact was lost except in the gaps below.

### Bug: a duplicate that Ctrl-R finds isn't highlighted
- **Input:** At a terminal, with a new log, enter `:grid FN31` and `K1ABC 144 FN42`. Press Ctrl-R, type `K1ABC`, and press Enter.
- **Right answer:** Before Enter, the line `K1ABC 144 FN42` is red, as it is after Up. README.md says that it turns red when the whole line is a duplicate, and rule 5 in NOTES.md has no exception for a search.
- **What it did:** The line was at the prompt with neither red nor yellow, only the search's own mark on `K1ABC`. One Enter logged it, as `#2 K1ABC 144 FN42 from FN31: DUPE`. It turns red only if you leave the search first, as with Right. A line with no band does the same. The score stays right, but the warning comes after the contact.

### Gaps for the owner to decide
Each follows from a rule or a limit in README.md or NOTES.md, and each was tried. Those that TICKET.md accepts are left out.

Contacts that go missing:
1. **An editor can write over logged contacts, and nothing says so.** Open the log, log a contact, and save. That contact is gone, and the next receipt just repeats its number. After the log is emptied, the next is `#1`. Should the logger say when contacts have gone?
2. **A mistyped paper contact on a last line with no line break is taken for a crash.** With `2027-01-16T19:02:00Z W2XYZ FN31 FN20` there, `--cabrillo` leaves it out and exits with 0, with a note on standard error. The next contact marks it `#unfinished`. If you then add its band but leave the mark, it's left out with no note at all. Should `--cabrillo` report marked lines?
3. **From a pipe, a contact with no spaces is a lookup.** `W2XYZFN20` prints `No earlier call matches.`, and the exit code is 0. With no band, that takes only one missed space.
4. **Moving the log under a busy pipe left an empty file in its place** in 13 of 150 tries. In 84, the contact that failed was in the moved file. None that had a receipt was lost.

Contacts that are logged wrongly:

5. **A band change that isn't taken for one leaves later contacts on the old band.** On 144, `432` alone is a lookup, `K1ABC432 FN42` logs the call K1ABC432, and `432MHZ FN20` logs the call 432MHZ. In each case later short lines go on 144, and a pipe exits with 0. `FN32 FN20` is logged too, with FN32 as its call.
6. **The dimmed suggestion can change the band.** At `FN32 50> `, typing `K1ABC` suggests an earlier run's `K1ABC 144 FN42`. Right or End, and then Enter, logs it on 144, and the short lines after it go on 144 too. The prompt shows the change, but nobody typed 144 in this run. Should that count as typed, under rule 13?
7. **A `:mode` line for paper contacts also governs the live ones after them.** In a PH run, add `:mode CW` and a paper contact to the end of the log, as README.md advises. The next contact that you type is handed in as CW, and nothing that's printed says so.
8. **From a pipe, some mistyped moves leave contacts going from the old grid.** `FN32` and `gridFN32` are lookups, with no error. `; grid FN32` and `grid FN 32` are refused, but don't stop contacts.

At a terminal:

9. **`tmp/main c.log 2>&1 | tee out` is read as a pipe,** as `TERM=dumb` is (the open question in NOTES.md). There's no prompt, highlight or completion, a refused line clears the band, and nothing says why.

Not seen as a loss, since the power can't be cut here: when the log is a symbolic link to a file that doesn't exist yet, strace shows the link's folder being synced, and never the new file's. So rule 6 may not hold for that log's first contacts.

### What was tried
- 900 random runs from a pipe, with 17,066 contacts, against a separate model: receipts, the current band, scores, exit codes, and the Cabrillo file's contacts, modes and score.
- The edges of grids, calls, bands and times, and CR LF, tabs, a byte-order mark, control characters and text that isn't UTF-8.
- At a real terminal: Tab, Up, Ctrl-R, the suggestion, pastes of up to 1,000 lines, typing ahead during a wait, Ctrl-Z and an edit, redirected output, and 16,000 random keys, some in tiny windows.
- A log that's damaged, cut short, moved, emptied or replaced during a run, and 300 edits of the same size just after a receipt, none of which was missed.
- Four loggers at once, two of them through links. Failed syncs, a limit on the file's size, closed or full output, and the program piped into itself.
- 500,000 contacts with different calls: lookups, a new contest and `--cabrillo` took under a second.

## 2027-01-07, a second review, at cf17e84
This one looked where the first didn't, at the same code. One small bug was found. No wrong verdict or wrong score was seen, and no contact that had a receipt was lost. The Ctrl-R bug above is still open, and Ctrl-S starts a search with no warning in the same way.

### Bug: with a `?`, calls that fit worse can be listed first, and push out the one that was heard
- **Input:** With a new log, `printf ':grid FN31\nAA1HA 144 FN42\nWA1AA 144 FN42\nA?AA\n' | tmp/main c.log`.
- **Right answer:** WA1AA is listed first. NOTES.md says that calls that have what was heard unbroken, apart from where there's a `?`, come first. WA1AA has an A, a gap and then AA. AA1HA has no AA after an A.
- **What it did:** It listed AA1HA first. With WA1AA and the ten calls AA0HA to AA9HA in the log, it listed those ten and `and 1 more`, so the only call that fits wasn't shown. Tab offers it last.
- **How often:** It's rare. The order was wrong in 2 of 55,567 lookups on random logs of about 600 US and Canadian calls, and both were `A?AA`. In one, five worse calls came first. In neither was a call pushed out.

### Gaps for the owner to decide
Each was tried. They're numbered on from the first review's.

10. **A call that you correct in the log is still suggested.** Start a run on a log with `K2QRZ 144 FN42`, change the call to K2QRP in an editor, and type `K2Q`. The dimmed suggestion is still `K2QRZ 144 FN42`, with no warning. Right and Enter log the wrong call again, for a point. Tab does follow the edit. NOTES.md says that changes are picked up at the next key. Should that cover the history?
11. **Two loggers on one log share one mode.** One enters `:mode PH`, and the other then enters `:mode DG`. The first one's next contact is handed in as DG, though its screen last said `Mode is PH.` Each does keep its own grid and band.
12. **Ctrl-S in the middle of a line can log another station.** It starts a search, which README.md and `:help` don't mention. With `K1ABC 144 FN42` logged from FN31, move to FN32, type `N3DEF 144 `, press Ctrl-S, type `FN42`, and press Enter. K1ABC is logged for a point, and N3DEF isn't. The screen shows the swap before Enter.
13. **From a pipe, whatever follows `:quit` is dropped, and the exit code is 0.** So `cat day1 day2 | tmp/main c.log` logs none of day2 if day1 ends with `:quit`, and nothing says so. Rule 8 allows it, since those lines weren't read.
14. **While a contact is being synced, editing keys go to the terminal and not the line editor.** With the sync slowed to a second, Up, Backspace, `1` and Enter logged nothing, and gave no message. With half a second, Ctrl-C ended the logger, where at the prompt it only drops a line. The contact being synced was in the log, but had no receipt. Plain text and Tab can be typed ahead.
15. **Tab only looks inside calls if none begins with what you typed.** With K1WA and WA2XYZ logged, `WA` and Tab gives WA2XYZ at once, and K1WA is never offered. README.md says "from its beginning, or from any part of it".

### What was tried
- The 55,567 lookups above, against regular expressions. Each listed only calls that match, and counted the rest rightly.
- At a real terminal: Tab with shared prefixes, in the middle of a line and as the first key after an edit; failed searches; editing a recalled line; Alt-Enter; `NO_COLOR`, `TERM=vt100` and no `TERM`; a log damaged and then mended; and a hang-up with a line half typed.
- 2,000 contacts sent to a terminal as fast plain keys, with CR, LF and CR LF. All were logged, in order. With `| tee out`, the receipts are all there, but the screen's lines are ragged.
- Cabrillo times in the years 0 to 9999, with offsets and fractions, and with `TZ` set. `--cabrillo` reading from a pipe.
- A log that's a device, a folder or a FIFO, is in UTF-16, has only CRs, is two logs joined, or has the program's own output added to it. An edit that keeps both the size and the modified time was noticed.
- By strace, the folder is synced again before the first receipt after an editor replaces the log.
- Two loggers adding 5,000 contacts each at once took under 2 seconds, and lost none.
- Not counted, since no operator would type it: with a call of 100,000 letters in the log, a lookup of 20,000 ended the run with no answer or message, after 17 seconds. The cause wasn't looked into.

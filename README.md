# Rover Dupe Sheet Entry

A radio contest logger for the terminal. It completes calls from earlier contacts, highlights a duplicate as you type it, and prints the running score. A station is workable again once either of you enters a new grid square.

## Running it
    stet build
    tmp/main contest.log

The log is created if it's missing, and carried on if it isn't.

    0 contacts in the log. Score 0 (0 points x 0 mults)
    Set your own grid first, as in :grid FN31.
    > :grid FN31
    You are in FN31.
    FN31> k1abc/r 144 fn42
    #1 K1ABC/R 144 FN42 from FN31: new mult. Score 1 (1 point x 1 mult)
    FN31> k1abc/r 2m fn42
    #2 K1ABC/R 144 FN42 from FN31: DUPE. Score 1 (1 point x 1 mult)
    FN31> k1abc/r 144 fn43
    #3 K1ABC/R 144 FN43 from FN31: new mult. Score 4 (2 points x 2 mults)
    FN31> 1?c
      K1ABC/R    worked on 144 FN42, 144 FN43

| Type | To |
|-|-|
| `CALL BAND GRID` | log a contact, with the grid that you received |
| a part of a call, such as `ABC` or `K1?C` | list the earlier calls that match, and where they've been worked from your grid |
| `:grid GRID` | set your own grid, which is the one that you send |
| `:score`, `:help` | print the score, or the help |
| `:quit` or Ctrl-D | leave |
| Tab | complete a call from its beginning, or from any part of it |
| Up, Ctrl-R, Right | recall an earlier line, search for one, or accept the dimmed suggestion |

The line turns **yellow and underlined** once you've typed a call that you've worked from this grid, and stays so while typing on could make it a duplicate. It turns **red** when the whole line is a duplicate.

The bands are 160M, 80M, 60M, 40M, 30M, 20M, 17M, 15M, 12M, 10M, 50, 4M, 144, 222, 432, 902, 1.2G, 2.3G, 3.4G, 5.7G, 10G, 24G, 47G, 75G, 122G, 134G, 241G and LIGHT. Other usual names work too, such as 2M, 70CM and 1296.

Each contact that isn't a duplicate is a point, and each grid received on a band is a multiplier. The score is points times multipliers.

The log is text, with a line of `TIME CALL BAND SENT RECEIVED` for each contact. To correct a mistake, edit it, even while the logger is running. Entries can also come from a pipe:

    printf ':grid FN31\nW2XYZ 432 FN20\n' | tmp/main contest.log

## What's proved
- A contact is a duplicate exactly when an earlier one on the dupe sheet has the same call, band, sent grid and received grid. So a station is workable when either of you is in a new grid.
- The running score equals a recount of all the sheet's contacts. A duplicate leaves it alone, and any other contact raises it.
- The grid reader accepts exactly two letters from A to R, in either case, followed by two digits.
- Given a call and as much of a band and a grid as is known, there's a warning exactly when they could become a duplicate. It's the red one only when they're complete.
- Adding a contact to the log only succeeds after a write and a sync of the file have.

## What's only tested
- That the sheet holds just what's in the log file: writing and reading its lines, and keeping up with edits and with a second logger.
- That the contacts reported as logged survive kills, power cuts and a failing disk, in simulation.
- Splitting a typed line into its fields, reading calls and bands, completion, the list of matches, and all that's printed or drawn, including the highlight.
- The built program's score for 200,000 contacts, against a separate count.

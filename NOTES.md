# Notes

## Open questions about the spec
- **How is the score worked out?** The spec only says that a duplicate gets no points. Here every other contact is one point, and the score is points times multipliers. A multiplier is a grid received on a band, as in VHF contests. Higher bands earn no extra points, and nor do the grids that the operator visits.
- **Where does the sent grid come from?** The operator types one grid for a contact, which is taken as the received one. The sent grid is the operator's own, and is set by a command.
- **What is highlighted while only the call is known?** Being a duplicate depends on a band and a grid that aren't typed yet. So there are two highlights: one for a line that could still become a duplicate, and one for a line that is one.
- **Is a duplicate logged?** Yes, for no points, since "each contact is appended to the log".
- **Is `fn31` a grid?** Yes. Case is ignored in calls, bands and grids, and they're logged in capitals.
- **Is K1ABC/R the same call as K1ABC?** No. Calls are compared whole.

## Rules that must always hold
1. A contact is a duplicate exactly when an earlier one has the same call, band, sent grid and received grid.
2. When either of us enters a new grid square, we can work each other again.
3. A grid is accepted only as two letters from A to R followed by two digits.
4. The score that I see is the one computed afresh from the whole log. A duplicate never changes it, and no contact lowers it.
5. A duplicate is highlighted from the moment that I've typed its call.
6. A contact that I've been told is logged stays in the log, even if the power fails.

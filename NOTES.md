# Notes

## Open questions about the spec
1. **Is a fixed extension an "interruption" that can overlap?** Taken as no. It's a lump sum that
   belongs to no calendar day, so twins earn two. It still can't take a career age below zero.
2. **Who chooses between the extension and the leave?** Taken as whichever leaves the researcher
   younger, for each child and at each round.
3. **How long is a month or a year?** Taken from the calendar. Limits, caps and career ages are laid
   out from the day of the doctorate, and an extension from the child's birth. A funder that adds an
   extension's months to the deadline instead may differ by a few days.
4. **What does the funder round?** Taken as the career age, and not the time taken off it.
5. **Which documents are "needed"?** Taken as only those without which the round would be lost.

## Rules that must always hold
1. However my interruptions overlap, a calendar day takes at most one day off my career age, which
   is never below zero or above the time since my doctorate.
2. Each child earns me the fixed extension or my actual leave, whichever helps more, and never both
   unless the policy grants both.
3. My part-time days are exact. Nothing is rounded until the funder's one final rounding.
4. The round that I'm told is my last is one that I'm eligible for, and no later listed round is.
5. Reporting another leave or another child never makes me older.
6. The documents that I'm told to bring are enough to claim that round, and I'm not asked to
   disclose an illness that I don't need to.

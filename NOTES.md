# Notes

## Rules that must always hold
1. However my interruptions overlap, a calendar day takes at most one day off my career age, which
   is never below zero or above the time since my doctorate.
2. Each child earns me the fixed extension or my leave for them, whole or part-time, whichever helps
   more, and never both unless the policy grants both. No child earns twice under two spellings that
   README.md counts as the same name.
3. My days of part-time work or leave are exact. Nothing is rounded until the funder's one final
   rounding.
4. The round that I'm told is my last is one that I'm eligible for, and no later listed round is.
5. Reporting another leave, whole or part-time, or another child never makes me older.
6. The documents that I'm told to bring are enough to claim that round, and I'm not asked to
   disclose an illness that I don't need to.
7. I'm never given an age, under any policy, from a history with one of these slips, even in an
   entry that's marked:
   - two jobs with the same `from` and the same title, compared as children's names are
   - unemployment that shares any day with any job
   - parental leave that starts more than 365 days before its child's `born`
8. A statement's workings name every entry that it claims, and it gives away nothing else. If I
   delete from my history every leave, job and child that it doesn't claim, I get the same statement,
   to the letter.
9. A funder who works from the statement's entries alone reaches exactly its age. That age wins the
   round, and is never below my report's.
10. However much room I ask for, no statement names an illness that I could win the round without,
    on the other papers that I have and without naming another in its place. None names two illnesses
    where one would do, or any while a mark keeps out an unmarked job.
11. However much room I ask for, no statement claims or names an entry that I've marked
    `"papers": false`, or any copy of a marked leave. Marks change nothing in my report, to the letter.

## Other rules
These are the ones that neither SPEC.md nor README.md gives.

### Counting days
- An age counts the day of the doctorate, and not the day of the round, so an uninterrupted career
  meets a five-year limit on its anniversary.
- A cap and a career age are laid out on the calendar from the day of the doctorate, as a limit is. A
  month that's too short for the starting day ends on its last day. `nearest` takes a half up.
- A day with no job on record counts in full. Time out of work only counts as `unemployment` leave.

### Children
- A leave has to name its child exactly as they're listed.
- An extension is a lump sum that belongs to no calendar day, so it overlaps nothing, and twins earn
  two. A child earns all of it at any round on or after their birth, even if that reopens a window
  that had closed.
- The extension or the leave is chosen again at each round. A leave is worth the days that it adds
  before the round, beyond what illness, part-time work or another child's leave already takes off.
- Twins can share a leave. At most one of them earns its days, and the other can have the extension.
- A statement claims a child if it claims their extension or any leave for them. Under a policy that
  grants both, it may claim the leave alone, and its age then leaves out the extension.

### Choosing what to claim
- When several sets of entries would do, illness is left out first, then other leave from the shortest
  up, then jobs from the shortest up, and then extensions from the youngest child up. "Shortest" goes by
  the dates, whatever the fraction, but an illness only has its days from the doctorate to the round's
  eve. Of two leaves that are as long, the later listed is left out first.
- Of two illnesses that would each win alone and are as long, the first listed is named.
- A statement with room starts from the illnesses that it would claim without, and everything else on
  paper. It leaves entries out in the same order, each only if the room remains.
- Whether a job would look like less work than was done is judged on the days between the doctorate and
  the round.

### What's printed
- A line of the workings names every claimed leave on its days, even one that a larger one covers.
  It then names the jobs, if they fall short of full time and none of those leaves is whole. Both come
  in the history's order.
- The report's workings name each copy of a leave, as in "illness and illness". A statement claims it
  once, at its first place.
- A leave with a fraction below 1 is worded as "1/2-time parental leave for Ada", in lowest terms.
- In a statement, a job gets its `0` line even if another with the same title and fraction is named.
  Those lines go by `from`, even if it's before the doctorate, and then by the history's order.
- The jobs that are left out are told of in the history's order, before any refusal or warning, and
  even if the round doesn't need them.
- The warning on room has the same words for any numbers, even 1.

### Names and the command line
- In a name, a dot above an i doesn't count, even if it's typed apart or beside another accent.
- An option that's given twice is a wrong command line. A mistake in either file is reported before
  a name or a round is looked up, even if it's in someone else's history.

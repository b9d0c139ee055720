# Notes

## Open questions about the spec
- As i and ı are one letter, two different people named "Sıla" and "Sila" have the same name. As
  children they're refused, and `--researcher` can't choose between them, until one is given a
  fuller name. Should an exact match choose the researcher?
- Copies of a leave are one leave, but the report's workings still name each, as in "illness and
  illness", since those weren't to change. Should they name it once?

## Rules that must always hold
1. However my interruptions overlap, a calendar day takes at most one day off my career age, which
   is never below zero or above the time since my doctorate.
2. Each child earns me the fixed extension or my leave for them, whole or part-time, whichever helps
   more, and never both unless the policy grants both.
3. My days of part-time work or leave are exact. Nothing is rounded until the funder's one final
   rounding.
4. The round that I'm told is my last is one that I'm eligible for, and no later listed round is.
5. Reporting another leave, whole or part-time, or another child never makes me older.
6. The documents that I'm told to bring are enough to claim that round, and I'm not asked to
   disclose an illness that I don't need to.
7. I'm never given an age, under any policy, from a history with one of these slips:
   - two jobs with the same `from` and the same title, compared as children's names are
   - unemployment that shares any day with any job
   - parental leave that starts more than 365 days before its child's `born`
8. A statement gives away nothing that it doesn't claim. If I delete from my history every leave,
   job and child that it doesn't claim, I get the same statement, to the letter.
9. A funder who works from the statement's entries alone reaches exactly its age. That age wins the
   round, and is never below my report's.
10. However much room I ask for, no statement names an illness that I could win the round without,
    on the other papers that I have and without naming another in its place.
11. No statement claims or names an entry that I've marked `"papers": false`, or any copy of a marked
    leave, however much room I ask for.
12. Marking entries changes nothing in my report, to the letter.
13. No statement names two illnesses where one would do, or any while a mark keeps out an unmarked
    job.
14. No child earns twice under two spellings that README.md counts as the same name.
15. A statement's workings name every entry that it claims.

## Other rules
- An entry's `from` and `to` are both among its days. An age counts the day of the doctorate, and
  not the day of the round, so an uninterrupted career meets a five-year limit on its anniversary.
- Months and years are taken from the calendar. Limits, caps and career ages are laid out from the
  day of the doctorate, and an extension from the child's birth.
- The funder rounds the career age, and not the time taken off it.
- A round before the doctorate has no age, and isn't eligible.
- A day with no job on record counts in full. Time out of work only counts as `unemployment` leave.
- Jobs held together add up, as far as full time. A job's fraction is above 0 and at most 1.
- A lone side job is accepted, and taken as part-time work, since the two can't be told apart.
- A job with no `to` goes on through every future round. A leave needs a `to`, even if it's a plan.
- Part-time parental leave is that child's actual leave, and a part-time job never is.
- Only parental leave can be part-time. Any other partial leave is recorded as a part-time job.
- A line of the workings names every claimed leave on its days, even one that a larger one covers.
  It then names the jobs, if they fall short of full time and none of those leaves is whole.
- A leave with a fraction below 1 is worded as "1/2-time parental leave for Ada", in lowest terms.
- A leave has to name its child exactly as they're listed.
- In a name, a dot above an i doesn't count, even if it's typed apart or beside another accent.
- An extension is a lump sum that belongs to no calendar day, so it overlaps nothing, and twins earn
  two. It still can't take a career age below zero.
- The extension or the leave is chosen for each child and at each round, by whichever leaves the
  researcher younger.
- A child earns the whole extension at any round on or after their birth, even if that reopens a
  window that had closed.
- A leave is compared with the extension by the days that it adds before the round, beyond what
  illness, part-time work or another child's leave already takes off. A tie goes to the extension.
- Twins can share a leave. At most one of them earns its days, and the other can have the extension.
- A month that's too short for the starting day ends on its last day. `nearest` takes a half up.
- A document is "needed" only if the round would be lost without it, or a statement's room would.
- When several sets of documents would do, illness is left out first, then other leave from the
  shortest up, then jobs from the shortest up, and then extensions from the youngest child up.
  "Shortest" goes by the dates, whatever the fraction. An illness only counts its days from the
  doctorate to the round's eve. Of two leaves that are as long, the later listed is left out first.
- Ahead of that order, if an illness is needed and some would each win alone, a statement and a
  report's documents have just the longest of those, or the first listed in a tie.
- A job is only documented if the round needs it, or if leaving it out would make another that's
  documented look like less work than was done.
- A report is for the researcher alone, so its workings name every discounted illness.
- A statement starts from the entries that aren't marked, less any job that would then look like
  less work than was done between the doctorate and the round. Its room, and the days by which a
  round is missed, are counted from the same entries.
- The jobs that are left out are told of in the history's order, before any refusal or warning, and
  even if the round doesn't need them. None is left out under a policy that doesn't count jobs.
- A marked entry still counts toward the slips of rule 7.
- A statement claims a child if it claims their extension or any leave for them. Under a policy that
  grants both, it may claim the leave alone, and its age then leaves out the extension.
- A line of a statement's workings names its entries in the history's order, as the report's does. A
  leave that's listed twice is claimed once, at its first place.
- A job gets its own line even if another with the same title and fraction is named. Those lines go
  by `from`, even if it's before the doctorate, and then by the history's order.
- A statement with room claims exactly the illnesses that it would without. It starts from those and
  everything else that it can claim, and leaves entries out in the usual order, each only if the
  room remains. If that start has less room than was asked for, the room that it has is used.
- The warning on room has the same words for any numbers, even 1.
- An option that's given twice is a wrong command line. A mistake in either file is reported before
  a name or a round is looked up, even if it's in someone else's history.

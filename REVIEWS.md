# Reviews

## 2027-01-08, of 9d0c20c
Two bugs. Each case below is the example files with only the changes given, run with
`--statement 2027-10-15 --fellowship "Aurora Fellowship"` unless it says otherwise.

### Bug 1: a statement discloses an illness, though the other papers win the round
- **Input:** the Postdoc has `"to": "2023-09-05"`, the day that the next job starts, and
  `"papers": false`. The illness has `"to": "2024-12-31"`.
- **Right answer:** no illness is named. Rule 10 and the ticket allow one only where the round can't be
  won "on the other papers that I have". The Research associate contract and Ada's certificate win it,
  at 1765 days with 90 to spare. The program prints just that if the Postdoc is deleted, or ends a day
  sooner. The shared day is worth 1/3 of a day, and the report's age is 1526, so rule 9 would still hold.
- **What it did:** it left out the three-year job, and claimed "Medical certificate (illness, 2024-01-08
  to 2024-12-31)", at 1770 days. It exited with 0, and gave no warning.

Leaving out the second job is deliberate, and is the open question in NOTES.md. But that question only
says that a round can be lost, and not that an illness can be disclosed.

### Bug 2 (rare): a child listed twice earns twice, if the name is Turkish and one copy is in capitals
- **Input:** Ada is renamed "Işık", in her leave too, and is listed again as "IŞIK", with the same `born`
  and `role`. The round is 2028-10-15.
- **Right answer:** exit 1, with "has two children with the same name". README.md and NOTES.md say that
  names which only differ in case are the same. "Thieß" and "THIESS" are refused.
- **What it did:** it claimed two extensions of 549 days, with 273 days to spare, for a round that's
  missed by 221. "İpek" and "ipek" do the same. Likewise, `--researcher "AYŞE YILMAZ"` doesn't find
  "Ayşe Yılmaz".

### For the owner to decide
Each of these follows README.md or NOTES.md, but could hurt a user. All were run.
1. **Should one shared day with a marked job lose a round?** Take bug 1 with the illness unchanged. It's
   "missed by 192 days, for want of papers", where the rest of the history wins by 90. So it is if a 1/3-time
   job from 2025-01-01 to 2025-04-30 is added and marked, though the round is won by 50 with that work
   counted. Nothing says that an unmarked job was left out.
2. **Should two illnesses be named where one would do?** Delete the jobs, and have three illnesses:
   2019-01-01 to 2020-12-31, 2024-01-01 to 2024-10-31, and 2027-07-01 to 2028-06-30. The second wins by 31
   days without the others. The statement names the first and third, as "longer" counts their days before
   the doctorate and after the round.
3. **Should a mark on one copy of a leave cover the other?** Mark the Research associate, end the illness
   on 2024-12-31, list it twice, and mark one copy. The statement names it, with no warning.
4. **Should a near repeat get a warning?** One child as "Zoé" and "Zoe", or with two kinds of apostrophe, or
   with a doubled inner space, wins 2028-10-15 as in bug 2. The Research associate entered again from
   2023-09-06 adds up to full time, and the round is "missed by 191 days".
5. **Should a statement name every job that it claims?** Add the 1/3-time job of question 1, unmarked, and
   give Aurora `"part_time": {}`. The job is claimed, but only shows as a gap in the other job's dates.

These were settled earlier, and still pass with no warning from the program:
- A lone 5% job from 2026-09-01 takes off 736 1/4 days, and wins 2028-10-15.
- Part-time parental leave that's recorded as a job earns both its days and the extension.
- Half-time leave for each of two children at once takes off half of each day.
- With a doctorate on 2019-06-15 and just a child born on 2021-03-10, Boreal's four years and its one-year
  extension miss a round on 2024-06-15 by a day.

### What was tried, and found right
- 10,000 drawn histories and policies against a model written for this review, with marks, twins, repeated
  leaves, overlapping jobs, caps, every rounding, and limits close to the age. They gave 21,951 statements
  and 2,683 refusals. It checked ages, days to spare and missed by, rules 8 to 12, and that each job is
  needed. The model leaves jobs out as NOTES.md says, so it accepts bug 1.
- Odd values of `papers`, fractions, dates, lengths and options. Repeated and misspelled fields. Control
  characters in a title. Rounds that are repeated, unsorted, on the doctorate's day or in 9999.
- Files that are empty, cut short, doubled, nested, swapped, in Latin-1, or reached by a link or a pipe. A
  full disk, and the report piped back in.
- A caller in another project: each refusal, a mark set in code, and saving a history and reading it back.
- Long histories. 1,250 sick days with three children and a part-time job take 9 s, or 12 s with `--spare`.
  100 jobs held at once take 6 s, or 13 s. 400 side jobs, or 3,650 rounds, take about 2 s at most.

## 2027-01-08, of b5ff740
No new bug. The code hasn't changed since the review above, so its two bugs and its questions still stand.

### For the owner to decide
None of these breaks a written rule, but each could hurt a user, and none gets a warning. All were run. Each
is the example files with only the changes given, for Aurora's 2027-10-15 unless it says otherwise.
1. **Should a job that starts in the midst of a whole leave be questioned?** Make Ines Ada's `other_parent`,
   end the leave on 2023-08-31, and add a full-time Lecturer from 2022-06-01 to 2023-08-31. The statement takes
   off every day of the leave and wins by 90. Neither it nor the report names that job. If the leave really
   ended when the job began, the round is missed by 220. Likewise, half-time leave from a full-time job takes
   off half of each day though a second, half-time job fills it.
2. **Should part-time sick leave be kept as private as an illness?** NOTES.md says to record it as a job. Title
   the Research associate "Graduated return from sick leave". For 2026-10-15, `--spare 92` prints that title
   for the funder, though the round is won without it. Under a policy that discounts `illness` but not
   `part_time`, that time earns nothing.
3. **Should "for want of papers" say which papers?** Mark the Research associate, add Ben, born on 2028-01-01
   (`birth_parent`), and move the last round to 2028-04-15. The round is "missed by 192 days, for want of
   papers", but the report doesn't list that contract, since its last round doesn't need it. So the report
   doesn't always show "which papers are worth chasing", as README.md puts it.
4. **Should an unlikely length or share get a warning?** Ada's leave typed to end on 2032-02-28, for 2023,
   wins 2028-10-15 by 1,231 days. The Research associate at `"0.8%"` wins it by 444, where `"80%"` misses by
   356. Leave for a child born twenty years before is accepted too.
5. **Should a limit have to be a whole number of the rounding's units?** With ages rounded up to years,
   `"5 years"` wins the round, and `"1825 days"` is "missed by 250 days", at an exact age of 1710 1/3. Five
   calendar years are never as few as 1825 days, so that limit acts as four years.
6. **Should invisible marks in a pasted name be dropped?** With U+200E after the researcher's name, the
   statement's heading has U+FFFD there. A second "Ada" with U+200E or U+200B after it earns a second
   extension, as in question 4 above, though here the two names look the same in the file.

### What was tried, and found right
- 12,000 drawn histories with three to six children whose leaves overlap, against a model that tries every
  choice for the children. In 4,676 of them, several choices tied for best. It checked the report's table, each
  dated line of its workings, and that a tie goes to the extension.
- One change at a time to those. Cutting every job and leave in two and shuffling them keeps the table. Asking
  a statement for the room that it has changes nothing. Asking for more keeps its illnesses and rule 8, and
  warns just when it falls short. Rule 8 also held in 60 histories with dozens of equally long leaves.
- A file of 200,000 researchers gives each the report that they'd get alone, in 47 s. One slip among 300
  histories is placed by its index. A byte-order mark and CRLF are read, and UTF-16 is refused.
- `null`, `true` and `false` for a discount, a cap or a limit of zero, and the largest limit. Names that are
  empty, in Arabic script, or hold a line separator. `6e-1`, `"60 %"` and `"0,6"` are refused, not misread.
- In another project: README.md's example, `at_round` on 4,000 days in a row, and a history edited in code,
  which panics once it has a slip. The example statement's values hold no entry that it doesn't claim.
- Other long histories. 1,250 separate days of parental leave take 10 s. Eight children with long part-time
  leaves and 300 sick days take 25 s. Beside a half-time job, 520 weekly contracts take 3 s. The slowest was
  1,000 one-day jobs beside one, with three children: 15 s for the report, and 43 s with `--spare`.

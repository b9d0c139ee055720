# Years Since the Doctorate

Works out a researcher's career age after parental leave, illness and part-time work. For each
fellowship it gives the age at every round, the last eligible round, and the documents needed to
claim it. It also writes the statement to send to the funder. It's a Stet library, with a small command.

    stet build
    tmp/main examples/fellowships.json examples/researchers.json

The report begins like this, and [examples/report.txt](examples/report.txt) has all of it. The
example's funders are made up.

    == Ines Tremblay: Aurora Fellowship ==
    Doctorate on 2020-06-15. The limit is 5 years (1826 days), with ages rounded down to whole months.

      Round       Career age  Exact days  Eligible
      2025-10-15   35 months  1087 1/3    yes
      2026-10-15   44 months  1345 1/3    yes
      2027-10-15   56 months  1710 1/3    yes
      2028-10-15   68 months  2076 1/3    no

    Last eligible round: 2027-10-15
            2678  days since the doctorate
         -41 2/3  2023-09-05 to 2024-01-07, Research associate at 2/3 time
             -82  2024-01-08 to 2024-03-29, illness
            -295  2024-03-30 to 2026-08-31, Research associate at 2/3 time
            -549  extension of 18 months for Ada
      = 1710 1/3  days of career age

    Documents needed, for just the time that this round depends on:
      - Doctoral diploma (every application)
      - Employment contract (Research associate at 2/3 time, from 2023-09-05)
      - Birth or adoption certificate (extension of 18 months for Ada)

**Don't forward the report.** It's for the researcher alone. Its workings name every discounted illness,
even one that the documents leave out. Its ages use every discount too, so a funder who sees only the
documents may reach a higher age, though still an eligible one. Send [a statement](#the-statement).

**Check a close round with the funder.** Months and years are laid out on the calendar: a limit from the
doctorate, and an extension from the child's birth. A funder who counts months another way may differ
by a few days, so ask them about any round that's won or lost by so little.

The command exits with 1 for a mistake in a file, 2 for a wrong command line or a file that can't be
read, 3 if output was lost, and 4 if a statement's round is missed or before the doctorate, or it would
name an illness while [a job is left out](#an-entry-with-no-papers).

## The statement
**This is what to send to the funder.** It's for any one listed round, and claims only the leaves, jobs
and extensions that the round needs. Its workings and its age come from those alone.

    tmp/main examples/fellowships.json examples/researchers.json \
      --statement 2027-10-15 --fellowship "Aurora Fellowship"

That prints:

    == Statement of career age: Ines Tremblay ==
    For Aurora Fellowship, at the round of 2027-10-15.
    Doctorate on 2020-06-15. The limit is 5 years (1826 days), with ages rounded down to whole months.

        2678  days since the doctorate
        -364  2023-09-05 to 2026-08-31, Research associate at 2/3 time
        -549  extension of 18 months for Ada
      = 1765  days of career age

    Career age claimed: 58 months
    Days to spare: 90

    Documents:
      - Doctoral diploma (every application)
      - Employment contract (Research associate at 2/3 time, from 2023-09-05)
      - Birth or adoption certificate (extension of 18 months for Ada)

| Option | |
|-|-|
| `--statement DATE` | One of the fellowship's listed rounds. The other options need this one. |
| `--researcher NAME`, `--fellowship NAME` | Each has to match just one name, [however it's typed](#the-input). It can be left out if its file lists only one. |
| `--spare DAYS` | Asks for at least this many days to spare, from 0 to 3650. It's 0 if left out. |

The days to spare are the most whole days that could be added to the exact age with the round still won.
The barest claim can win by a day, so use `--spare` to leave room for a funder who counts another way.
That may claim more entries, but never another illness. If there isn't that much room, the statement has
all that there is, and standard error warns "only 455 of the 500 days asked for are to spare".

The workings name every entry that's claimed. A job that's only claimed so as not to hide work may be on no
line of the sum. It then gets its own, after the other dated lines and in order of start, with its first and
last days that count toward the round:

    0  2025-01-01 to 2025-04-30, Lecturer at 1/3 time, which takes nothing off

An illness is only named if the round needs one. If a single illness wins with your other papers, just the
longest that does is named, counting its days from the doctorate to the round's eve. **Where no single
illness wins, those named may not be the fewest.** The report's documents follow the same rules, but ignore
marks for no papers.

A round that isn't won has no statement. Standard error says "before the doctorate", or "missed by 221
days", the fewest whole days that would have to come off the report's exact age, if nothing is marked.

### An entry with no papers
If a contract or a letter can't be had in time, add `"papers": false` to that job or leave:

    {"title": "Research associate", "from": "2023-09-05", "to": "2026-08-31", "fraction": "2/3",
     "papers": false}

No statement then claims or names it, whatever `--spare` asks for. The report doesn't change: it still
counts the entry and lists its documents, so it shows which papers are worth chasing.

- A statement is worked out from the rest of the history, so another entry may be claimed instead. **That
  can be an illness,** if the round can't be won on your other papers.
- A child whose leave is marked can still earn the extension.
- A job that was held with a marked one is left out too, if it would otherwise look like less work than
  was done. Marking a main job doesn't turn a 5% side job into 95% off. The job goes whole, even if they
  share only a day. With or without a statement, standard error has a line for each such job: "Research
  associate at 2/3 time, from 2023-09-05, is left out, as it was held with a job that can't be claimed".
- While any job is left out in that way, a statement that would name an illness is refused: "an illness
  would be named while a job is left out". Correct the dates, or mark that job too.
- Leaves with the same kind, child, dates and share of full time are one leave, and a mark on any copy covers
  them all. It doesn't cover another leave that only overlaps that one.
- The days by which a round is missed are counted without all of these. If the report finds that round
  eligible, the message goes on: "missed by 192 days, for want of papers".

## The input
Each file is a JSON list, as in [examples/](examples). Dates are `YYYY-MM-DD`, and an entry's `from`
and `to` are both among its days. A length is a whole number of days, months or years, such as `"18 months"`.
An unknown field is refused. Fields marked ? can be left out.

| A researcher's | |
|-|-|
| `name`, `doctorate` | The clock starts on the date of the doctorate. |
| `jobs`? | Each has `title`, `from`, `to`? and a `fraction` above 0 and at most 1, such as `0.6`, `"60%"`, `"3/5"` or `"22.5/37.5"`. It may have `papers`?, which is `true` or [`false`](#an-entry-with-no-papers), and `true` if it's left out. |
| `leaves`? | Each has `from`, `to` and a `kind`: `parental`, `illness`, `caregiving` or `unemployment`. Parental leave also names its `child`, and has a `fraction`?, written as a job's is: the share of full time that's spent **away**, or 1 if it's left out. Any leave may have `papers`?, as a job may. |
| `children`? | Each has `name`, `born` (or the day of adoption), and the researcher's `role`: `birth_parent` or `other_parent`. |

**Record part-time parental leave as leave,** with its `fraction`, since a part-time job is never taken
as a child's. Any other partial leave is recorded as a part-time job.
Record the job at its contracted fraction, as if there were no leave. The leave's share
and the jobs' shortfall add up, as far as a whole day, so half-time leave from an 80% job takes off 7/10
of each day. Where leaves overlap, only the largest share among those that are claimed counts.

**List every job held at the time.** Jobs held together add up, as far as full time.
A lone side job can't be told from part-time work, so a 5% job
takes off 95% of each day if the main job isn't on record.

A history is refused under any policy, with a message that says which slip it has, if it lists:
- two children with the same name.
- two jobs with the same `from` and the same title.
- unemployment that shares a day with any job. A job with no `to` never ends.
- parental leave that starts more than 365 days before its child's `born`.

There, and in `--researcher` and `--fellowship`, two names or titles are the same if they only differ in:
- case, with i, I, ı and İ as one letter.
- an accent's encoding, or the kind of apostrophe: ', ‘, ’ or ʼ.
- invisible characters (Unicode's default-ignorable ones).
- white space at either end, or the kind or length of a run of it.

**Other accents still count,** so "Zoé" and "Zoe" are two children. An exact match doesn't choose between
"Sıla" and "Sila", so give one of them a fuller name. Reports and statements leave out the direction marks
U+200E and U+200F.

| A fellowship's | |
|-|-|
| `name`, `rounds` | A round is the date on which a competition measures career age. |
| `limit` | The greatest rounded age that's still eligible. |
| `rounding` | A `direction` (`down`, `up` or `nearest`) and a `unit` (`days`, `months` or `years`). |
| `documents`? | What every applicant sends. |
| `discounts`? | Which kinds of leave are taken off, and whether `part_time` jobs slow the clock. Part-time leave goes by `parental` alone. Each has its `documents`?. |
| `child_extension`? | A length for a `birth_parent`? and an `other_parent`?, and its `documents`?. With `"before_doctorate": true`, earlier children earn it too. With `"adds_to_leave": true`, a child earns both it and the leave. |
| `max_discount`? | The most that's taken off in all, extensions included. |

[NOTES.md](NOTES.md) has the finer rules.

## The library
In your own project, run `stet add DIR institute/career_age`, where DIR is this folder. Call `assess`,
`at_round` for a single date, or `statement_for` and `jobs_left_out`. They and their types are in
[career_age.stet](career_age.stet). The library reads no files and no clock. Decoding a history that's
refused fails, and building one in code panics.

```stet
import json
import institute/career_age { Fellowship, Researcher }

pub fn last_round(history_json: Str, policy_json: Str) -> Text {
  researcher = json.decode_strict<Researcher>(history_json)
  fellowship = json.decode_strict<Fellowship>(policy_json)
  round = career_age.assess(researcher, fellowship).last_eligible else return "none"
  "{round.date}"
}
```

`statement_for(researcher, fellowship, round, spare)` returns the statement's `text`, its entries
(`age.claimed`), its exact and rounded age (`age.days`, `age.rounded`), its documents (`evidence`) and its
`days_to_spare`, which may be fewer than `spare`. Otherwise it fails with a `Refusal`: `missed_by(days)`,
`want_of_papers(days)` if it's missed although the report finds it eligible, `before_doctorate`,
`illness_with_job_left_out`, `unlisted_round` or `spare_out_of_range`.

Either way, call `jobs_left_out(researcher, fellowship, round)` too, and show the researcher what it returns.
Each item has a `job` that a mark keeps out, and prints as the command's line for it. They're kept apart
from the statement, which holds nothing that it doesn't claim.

Ten thousand ordinary histories take about 2 seconds against the example's two fellowships. The time
grows with the square of one history's length: 500 leaves take about a second for each fellowship,
and 1,250 take about 6. It can also double with each child whose leave overlaps all the others'. A
statement takes about as long as that history's report, or twice as long with `--spare`.

## What's proved, and what's tested
These are proved of what `career.assess` returns, for every history and policy. The command and the
library's `assess` both call it. The numbers are those of the rules in [NOTES.md](NOTES.md).

1. A calendar day takes off at most one day, whatever overlaps. The exact age is the days since the
   doctorate, less the time away and the extensions that the policy recognizes, as far as its cap.
   It's never below zero, or above the days since the doctorate.
2. A child who's due an extension earns either that or their leave, and no other choice for the
   children earns more. If the policy grants both, they earn both. Their leave is every `parental`
   leave that names them, whole or part-time.
3. A day takes off exactly its largest claimed share of leave plus its jobs' shortfall, as far as one
   day, and the clock's total is the exact sum of its spans. The age is rounded once, in the policy's
   direction and unit. Months and years end where the calendar says.
4. Every listed round has this researcher's age under this policy, or none if it's before the
   doctorate. "Eligible" means that the rounded age is within the limit. The last eligible round is
   one of those rounds, and none after it is eligible. It's only missing if none is eligible.
5. Adding leaves, whole or part-time, or children to a history never raises the exact or the rounded
   age, and never costs a round, so long as the history is still accepted. This one is stated of
   `age.at_round`, which `assess` calls for each round.
6. The documents are the policy's own, and the entries that they cover win the round by themselves.
   They never show less work than was done, and the round needs each of their leaves and extensions.
   An illness is only among the documents if the round can't be won without any, but the report's
   workings name it either way. If some illness wins with no other, the documents have at most one, and
   none that wins alone is longer.
7. No two jobs have the same title and start, no unemployment falls during a job, and no parental leave
   starts more than 365 days before the birth. This one holds because every history is checked as it's
   read, built or changed. A job that's entered again with another title or start isn't caught.

These are proved of the values that `statement.prepare` returns, which the command and the library's
`statement_for` both call. Rule 8, that marks don't change a report, and a statement's text are only tested.

"On paper" means the history without its marked entries and their copies, and without any job that would
then look like less work than was done. With no marks, that's the whole history. **A job that shares even
one day with a marked job can be left out, though you have its papers.** So the proofs allow a statement
to be refused where that job would have won the round.

9. A statement's age is that of its entries alone, as far as the cap. It wins the round, and is never
   below the report's. The entries are ones that the policy recognizes, never show less work than was
   done (marked jobs included), and give no child both leave and an extension unless the policy does.
   The documents are the policy's own, for the application and for exactly those entries.
10. Each illness that it names is needed, whatever room was asked for. Without that one, the round can't
    be won on paper, unless another illness is named in its place. If some illness wins on paper with no
    other, it names at most one, and none that wins alone is longer.
11. None of its entries is marked, or is a copy of a marked leave, whatever room was asked for. Which
    leaves count as copies is only tested.

So are these:
- There's a statement for exactly the listed rounds that can be won on paper, for any room from 0 to 3650
  days, apart from those that take an illness while a job is left out. With no marks, those are the ones
  that the report finds eligible. The days to spare, and the days by which a round is missed on paper, are
  exact.
- An illness is only named if no job is left out, and all your other unmarked entries would lose the round
  (rule 10). A second is only named if no unmarked illness wins alone with those entries.
- For a listed round, `jobs_left_out` has exactly the unmarked jobs that the policy counts and that aren't
  on paper. That the command prints them is only tested.
- A missed round is put down to want of papers if, and only if, the report finds it eligible.
- A statement has the room that was asked for, or else all that can be had on paper without another
  illness. It needs each of its leaves and extensions to win with that room.

Less is proved of jobs, both in a report's documents and in a statement: if there are any, they can't all
be left out. That each single job is needed is only tested.

To read the claims, start at `assess` in src/career.stet or `prepare` in src/statement.stet, and follow
each `is_right`. `on_paper` is in src/evidence.stet, and rule 7 is in src/history.stet. The claims count in
whole parts of a day (`Grain`, in src/fraction.stet). Most lemmas are in src/proofs/.

**Where the proofs stop.** They start from a history and a policy that have been read, and end before
any text is written. They're about calls that return, so it isn't proved that a call never panics,
or how long it takes. They rely on the claims of Stet's own libraries for dates and big numbers.
Whether two names or titles count as the same is only tested.

**Checked on every call:** that the divisor which reduces a fraction divides it exactly. A history
is checked as it's read or built.

**Only tested,** on drawn cases: the printed table has the ages of a model that walks the calendar a
day at a time, the printed workings add up to the printed age, and every document is printed. The
model also checks the library's ages, last round and documents, independently of the proofs. Some
cases are crowded into a few months. Others take up to ten years, with policies in years, and lie
near the present, the turn of a century or either end of the calendar.

**Only tested,** against the same model: no smaller set of the documented jobs would win the round
without hiding some work.

**Only tested,** on drawn cases: a statement is the same, to the letter, once all that it doesn't claim
is deleted from the history (rule 8). It claims the entries that the model does, which settles the order
in which they're left out and that room doesn't change its illnesses. Its printed workings add up, and
name every entry that it claims (rule 8). At the last eligible round, with no room asked for and no marks,
it has the report's documents. Its text names no marked entry, and marking entries changes nothing in a
report, to the letter (rule 11).

**Only tested,** with examples or smaller drawn inputs:
- Reading the files, which includes that a decimal or a percentage is read exactly, and that one
  child's name or job's title typed in two ways is refused (rule 2).
- A history without one of those slips isn't refused for it, and a refusal names the right one.
- A tie between an extension and a leave goes to the extension.
- Which documents are left out first, apart from illness. Which illnesses are kept in a tie, or where
  none wins alone.
- Fractions are printed in lowest terms.
- The wording of reports, statements and refusals, and that each researcher gets their own report.
- The command's options, its choice of a researcher and a fellowship, its warning and its exit codes.
- Another project can import the library, and a long history takes seconds.

# Years Since the Doctorate

Early-career fellowships limit how long ago an applicant earned a doctorate, and each funder discounts
parental leave, illness and part-time work in its own way. This program takes the funders' policies and a
researcher's history, and works out the researcher's career age at each round. It's a Stet library with a
small command, and it writes two things:

- A **report** tells the researcher their age at every round, their last eligible round, and the documents
  needed to claim it.
- A **statement** goes to the funder. It's for one round, and claims only what that round needs.

**Don't forward the report.** It's for the researcher alone, since its workings name every discounted
illness, even one that the round doesn't need. Send a statement.

## Getting a report
Run these commands in this folder. The example's funders are made up.

    stet build
    tmp/main examples/fellowships.json examples/researchers.json

There's a report for each researcher and each fellowship. The first is below, and
[examples/report.txt](examples/report.txt) has both. The sum in the middle is called the workings.

    == Ines Tremblay: Aurora Fellowship ==
    Doctorate on 2020-06-15. The limit is 5 years (1826 days), with ages rounded down to whole months.

      Round       Career age  Exact days  Eligible
      2025-10-15   35 months  1087 1/3    yes
      2026-10-15   44 months  1345 1/3    yes
      2027-10-15   56 months  1710 1/3    yes
      2028-10-15   68 months  2076 1/3    no

    Last eligible round: 2027-10-15
            2678  days since the doctorate
         -41 2/3  2023-09-05 to 2024-01-07, Research associate at 2/3 time
             -82  2024-01-08 to 2024-03-29, illness
            -295  2024-03-30 to 2026-08-31, Research associate at 2/3 time
            -549  extension of 18 months for Ada
      = 1710 1/3  days of career age

    Documents needed, for just the time that this round depends on:
      - Doctoral diploma (every application)
      - Employment contract (Research associate at 2/3 time, from 2023-09-05)
      - Birth or adoption certificate (extension of 18 months for Ada)

## Getting a statement
Name the round and the fellowship.

    tmp/main examples/fellowships.json examples/researchers.json \
      --statement 2027-10-15 --fellowship "Aurora Fellowship"

The round is won without the illness, so the statement leaves it out, and has a higher age than the report.

    == Statement of career age: Ines Tremblay ==
    For Aurora Fellowship, at the round of 2027-10-15.
    Doctorate on 2020-06-15. The limit is 5 years (1826 days), with ages rounded down to whole months.

        2678  days since the doctorate
        -364  2023-09-05 to 2026-08-31, Research associate at 2/3 time
        -549  extension of 18 months for Ada
      = 1765  days of career age

    Career age claimed: 58 months
    Days to spare: 90

    Documents:
      - Doctoral diploma (every application)
      - Employment contract (Research associate at 2/3 time, from 2023-09-05)
      - Birth or adoption certificate (extension of 18 months for Ada)

| Option | What it does |
|-|-|
| `--statement DATE` | It chooses one of the fellowship's listed rounds. The other options need this one. |
| `--researcher NAME`, `--fellowship NAME` | Each has to match just one name, [however it's typed](#histories-that-are-refused). It can be left out if its file lists only one. |
| `--spare DAYS` | It asks for room of at least this many days to spare, from 0 to 3650. It's 0 if it's left out. |

A statement can win by a single day, and a funder who counts months another way may differ by a few. So
**check a close round with the funder,** and use `--spare` to leave room.

The command exits with 1 for a mistake in a file, 2 for a wrong command line or a file that can't be read,
3 if output was lost, and 4 if a listed round [can't have a statement](#statements).

## Writing the two files
Each file is a JSON list, as in [examples/](examples). A date is written `YYYY-MM-DD`, and a length is a
whole number of days, months or years, such as `"18 months"`. A field that's marked ? below can be left
out, and an unknown field is refused.

| A fellowship's field | What it holds |
|-|-|
| `name`, `rounds` | A round is the date on which a competition measures career age. |
| `limit` | This is the greatest rounded age that's still eligible. |
| `rounding` | It has a `direction` (`down`, `up` or `nearest`) and a `unit` (`days`, `months` or `years`). |
| `documents`? | These are what every applicant sends. |
| `discounts`? | It lists the kinds of leave that are taken off, and `part_time` if part-time jobs slow the clock. Part-time leave goes by `parental` alone. Each has its `documents`?. |
| `child_extension`? | It has a length for a `birth_parent`? and an `other_parent`?, and its `documents`?. With `"before_doctorate": true`, earlier children earn it too. With `"adds_to_leave": true`, a child earns both it and the leave. |
| `max_discount`? | This caps what's taken off in all, extensions included. |

| A researcher's field | What it holds |
|-|-|
| `name`, `doctorate` | The clock starts on the date of the doctorate. |
| `jobs`? | Each has a `title`, `from`, `to`? and a `fraction` of full time. That's above 0 and at most 1, such as `0.6`, `"60%"`, `"3/5"` or `"22.5/37.5"`. A job with no `to` never ends. |
| `leaves`? | Each has `from`, `to` (even if that's only a plan) and a `kind`: `parental`, `illness`, `caregiving` or `unemployment`. Parental leave also names its `child`, and has a `fraction`?, which is the share of full time that's spent **away**, or 1 if it's left out. |
| `children`? | Each has a `name`, `born` (or the day of adoption), and the researcher's `role`: `birth_parent` or `other_parent`. |

Jobs and leaves are called entries, and an entry's `from` and `to` are both among its days.

- **List every job held at the time.** A lone side job can't be told from part-time work, so a 5% job takes
  off 95% of each day if the main job isn't on record.
- **Record part-time parental leave as leave,** with its `fraction`, since a part-time job is never taken as
  a child's. Record the job at its contracted fraction, as if there were no leave. Any other partial leave is
  recorded as a part-time job.
- **Mark an entry whose contract or letter can't be had in time** by adding `"papers": false` to it. No
  statement will then [claim it](#entries-with-no-papers). The field is `true` if it's left out.

## Limits
The program gives no warning of any of these.

- A job that starts in the midst of a whole leave doesn't end the leave. If you went back to work early,
  correct the leave's `to`.
- Part-time sick leave is recorded as a job, so its title can reach the funder.
- The report lists only its last eligible round's documents. So it doesn't always show which papers are worth
  chasing for an earlier round.
- A limit that isn't a whole number of the rounding's units acts as the whole number below it. With ages
  rounded to years, `"1825 days"` acts as four years.
- Unlikely dates and shares are taken as typed, such as `"0.8%"` for `"80%"`. So is a job that's entered again
  with another start or title.
- Where twins share a leave, the report's workings and its documents may give it to different twins. Follow
  the documents.
- Many short jobs are slow: a statement took 14 seconds with 1,000 one-day jobs beside a half-time one.

Ten thousand ordinary histories take about 2 seconds against the example's two fellowships. The time grows
with the square of one history's length, so 1,250 leaves take several seconds for each fellowship. It can
also double with each child whose leave overlaps all the others'. A statement takes about as long as that
history's report, or twice as long with `--spare`.

## The rules, and how each is checked
A rule that's **proved** holds for every history and policy, of the values that the command and the library
both work out. The proofs start once the files have been read, and end before any text is written. They rely
on the claims of Stet's own libraries for dates and big numbers. They're about calls that return, so it isn't
proved that a call never panics, or how long it takes.

A rule that's **only tested** is tried on examples, or on cases drawn at random. That goes for all reading and
printing: that a decimal is read exactly, that the printed workings add up to the printed age, that every
document is printed, and the command's options, messages and exit codes. Drawn cases also compare the ages,
documents and statements with a slow model that walks the calendar a day at a time.

[NOTES.md](NOTES.md) has the finer rules, such as the order in which entries are left out, which is only tested.

### Career age
- The exact age is the days since the doctorate, less the time away and the extensions that the policy
  recognizes, as far as its cap. It's never below zero, or above the days since the doctorate. This is proved.
- A day loses exactly its largest claimed share of leave, plus what its jobs together fall short of full time,
  and never more than the whole day. So half-time leave from an 80% job takes off 7/10 of each day. This is
  proved. That a fraction is reduced exactly is checked on every call, and that it's printed in lowest terms
  is only tested.
- A child who's due an extension earns either that or all of their leave, whole or part-time, and no other
  choice for the children earns more. If the policy grants both, they earn both. This is proved. That a tie
  goes to the extension is only tested.
- The age is rounded once, in the policy's direction and unit, and the time taken off isn't rounded. Months and
  years are laid out on the calendar: a limit from the doctorate, and an extension from the child's birth.
  This is proved.
- Adding leaves or children to a history never raises the exact or the rounded age, and never costs a round,
  so long as the history is still accepted. This is proved.
- Every listed round has an age, unless it's before the doctorate, and is eligible if its rounded age is within
  the limit. The last eligible round is the latest that's eligible, and is only missing if none is. This is
  proved.

### What's claimed
These hold both for a report's documents and for a statement. A report chooses from the whole history, and a
statement from [what's on paper](#entries-with-no-papers).

- What's claimed is recognized by the policy, and wins the round by itself. The documents are the policy's own,
  for just that and the application. No child has both leave and an extension, unless the policy grants both.
  This is proved.
- The claimed jobs never show less work than was done, even counting the jobs that are marked. This is proved.
- Each claimed leave and extension is needed to win the round, with any room that a statement leaves. If any
  jobs are claimed, they can't all be left out. This is proved. That each single job is needed, either for the
  round or so as not to hide work, is only tested.
- An illness is only claimed if the round can't be won without any. If some illness wins with no other, just
  one is claimed, and none that wins alone has more days between the doctorate and the round. This is proved.
  Which is claimed in a tie, or where none wins alone, is only tested. **Where no single illness wins, those
  that are named may not be the fewest.**

### Statements
- There's a statement for exactly the listed rounds that can be won on paper, unless that takes an illness
  while a job is left out. With no marks, those are the rounds that the report finds eligible. This is proved.
- Its age is that of its entries and extensions alone, and is never below the report's. This is proved.
- Its days to spare are the most whole days that could be added to its exact age with the round still won. It
  has the room that was asked for, or else all that can be had without another illness. This is proved. If it
  falls short, standard error warns "only 455 of the 500 days asked for are to spare".
- However much room is asked for, the round can't be won on paper without any one of its illnesses, unless
  another is named in its place. This is proved. That room never changes which illnesses are named is only
  tested.
- It's the same, to the letter, once all that it doesn't claim is deleted from the history. At the last eligible
  round, with no room asked for and no marks, it has the report's documents. This is only tested.
- Its workings name all that it claims. A job that's only claimed so as not to hide work may be on no line of
  the sum. It then gets its own after the other dated lines, with its first and last days that count, such as
  "0  2025-01-01 to 2025-04-30, Lecturer at 1/3 time, which takes nothing off". This is only tested.
- A round that isn't won is refused as "before the doctorate", or as "missed by 221 days". Those are the fewest
  whole days that would have to come off the best exact age on paper. If the report finds that round eligible,
  and only then, the refusal adds "for want of papers". The days and that choice are proved.

### Entries with no papers
What's **on paper** is the history without its marked entries, their copies, and the jobs that are left out
because of them. With no marks, that's the whole history.

- No statement claims a marked entry or a copy of a marked leave, whatever room is asked for. This is proved.
  Copies are leaves with the same kind, child, dates and share of full time, and not ones that only overlap.
  Which leaves are copies, and that the text names no marked entry, is only tested.
- Any other leave can be claimed instead, and a child whose leave is marked can still earn the extension. This
  is proved. **What's claimed instead can be an illness,** if the round can't be won on your other papers.
- An unmarked job is left out only if it would look like less work than was done, once the marked ones are
  gone. So marking a main job doesn't turn a 5% side job into 95% off. This is proved. **The job goes whole,
  even if it shares only a day with a marked one, and that can lose a round.**
- With or without a statement, standard error has a line for each such job, as in "Research associate at 2/3
  time, from 2023-09-05, is left out, as it was held with a job that can't be claimed". There are none under a
  policy that doesn't count jobs. That the list has exactly those jobs is proved.
- While a job is left out, a statement that would name an illness is refused with "an illness would be named
  while a job is left out". So an illness is only named if all your other unmarked entries would lose the
  round. This is proved. To get a statement, correct the dates or mark that job too.
- Marks change nothing in a report, which still counts the entry and may list its documents. This is only
  tested.

### Histories that are refused
A history is refused under any policy, with a message that names the slip, if it lists:
- two children with the same name.
- two jobs with the same `from` and the same title.
- unemployment that shares a day with any job.
- parental leave that starts more than 365 days before its child's `born`.

Every history is checked for these as it's read, built or changed. That no other history is refused for them,
and that the message names the right one, is only tested.

There, and in `--researcher` and `--fellowship`, two names or titles are the same if they only differ in:
- case, with i, I, ı and İ as one letter.
- an accent's encoding, or the kind of apostrophe: ', ‘, ’ or ʼ.
- invisible characters (Unicode's default-ignorable ones).
- white space at either end, or the kind or length of a run of it.

Other accents still count, so "Zoé" and "Zoe" are two children. An exact match doesn't choose between "Sıla"
and "Sila", so give one of them a fuller name. Reports and statements leave out the direction marks U+200E and
U+200F. All of this about spelling is only tested.

## Using the library
In your own project, run `stet add DIR institute/career_age`, where DIR is this folder. The functions and their
types are in [career_age.stet](career_age.stet). They read no files and no clock. Decoding a history that's
refused fails, and building one in code panics.

```stet
import json
import institute/career_age { Fellowship, Researcher }

pub fn last_round(history_json: Str, policy_json: Str) -> Text {
  researcher = json.decode_strict<Researcher>(history_json)
  fellowship = json.decode_strict<Fellowship>(policy_json)
  round = career_age.assess(researcher, fellowship).last_eligible else return "none"
  "{round.date}"
}
```

- `assess` returns what a report shows, and `at_round` returns the age on any one date.
- `statement_for(researcher, fellowship, round, spare)` returns the statement's `text`, its entries
  (`age.claimed`), its exact and rounded age (`age.days`, `age.rounded`), its documents (`evidence`) and its
  `days_to_spare`. Otherwise it fails with a `Refusal`: `missed_by(days)`, `want_of_papers(days)`,
  `before_doctorate`, `illness_with_job_left_out`, `unlisted_round` or `spare_out_of_range`.
- Either way, call `jobs_left_out(researcher, fellowship, round)` too, and show the researcher what it returns.
  Each item has a `job`, and prints as the command's line for it.

## Changing the code
Run `stet prove --thorough` and `stet test --thorough --scripts` to check a change. To read the claims, start at
`assess` in src/career.stet or `prepare` in src/statement.stet, and follow each `is_right`. They count in whole
parts of a day (`Grain`, in src/fraction.stet), and most of their lemmas are in src/proofs/.

| To find | Look in src/ at |
|-|-|
| The two files, and what's refused | policy.stet, history.stet and names.stet |
| What a policy recognizes, and what a mark does | grounds.stet and papers.stet |
| How an age is worked out | age.stet, clock.stet, children.stet and length.stet |
| Which entries are claimed, and their documents | claiming.stet, hidden_work.stet and evidence.stet |
| The printed text, and the command | report.stet and main.stet |
| The slow model, and the cases that it's tried on | model.tests and cases.tests |
| The command's tests | main.tests and command/ |

# Years Since the Doctorate

Works out a researcher's career age after parental leave, illness and part-time work. For each
fellowship it gives the age at every round, the last eligible round, and the documents needed to
claim it. It's a Stet library, with a small command.

    stet build
    tmp/main examples/fellowships.json examples/researchers.json

The report begins like this, and [examples/report.txt](examples/report.txt) has all of it. The
example's funders are made up.

    == Ines Tremblay: Aurora Fellowship ==
    Doctorate on 2020-06-15. The limit is 5 years (1826 days), with ages rounded down to whole months.

      Round       Career age  Exact days  Eligible
      2025-10-15   35 months  1087 1/3    yes
      2026-10-15   44 months  1345 1/3    yes
      2027-10-15   56 months  1710 1/3    yes
      2028-10-15   68 months  2076 1/3    no

    Last eligible round: 2027-10-15
            2678  days since the doctorate
         -41 2/3  2023-09-05 to 2024-01-07, Research associate at 2/3 time
             -82  2024-01-08 to 2024-03-29, illness
            -295  2024-03-30 to 2026-08-31, Research associate at 2/3 time
            -549  extension of 18 months for Ada
      = 1710 1/3  days of career age

    Documents needed, for just the time that this round depends on:
      - Doctoral diploma (every application)
      - Employment contract (Research associate at 2/3 time, from 2023-09-05)
      - Birth or adoption certificate (extension of 18 months for Ada)

The command exits with 1 for a mistake in a file, 2 for a wrong command line or a file that can't be
read, and 3 if output was lost.

## The input
Each file is a JSON list, as in [examples/](examples). Dates are `YYYY-MM-DD`, and a length is a
whole number of days, months or years, such as `"18 months"`. An unknown field is refused. Fields
marked ? can be left out.

| A researcher's | |
|-|-|
| `name`, `doctorate` | The clock starts on the date of the doctorate. |
| `jobs`? | Each has `title`, `from`, `to`? and `fraction`, such as `0.6`, `"60%"`, `"3/5"` or `"22.5/37.5"`. |
| `leaves`? | Each has `from`, `to` and a `kind`: `parental`, `illness`, `caregiving` or `unemployment`. Parental leave also names its `child`. |
| `children`? | Each has `name`, `born` (or the day of adoption), and the researcher's `role`: `birth_parent` or `other_parent`. |

| A fellowship's | |
|-|-|
| `name`, `rounds` | A round is the date on which a competition measures career age. |
| `limit` | The greatest rounded age that's still eligible. |
| `rounding` | A `direction` (`down`, `up` or `nearest`) and a `unit` (`days`, `months` or `years`). |
| `documents`? | What every applicant sends. |
| `discounts`? | Which kinds of leave stop the clock, and whether `part_time` slows it. Each has its `documents`?. |
| `child_extension`? | A length for a `birth_parent`? and an `other_parent`?, and its `documents`?. With `"before_doctorate": true`, earlier children earn it too. With `"adds_to_leave": true`, a child earns both it and the leave. |
| `max_discount`? | The most that's taken off in all, extensions included. |

[NOTES.md](NOTES.md) has the finer rules, and the questions to settle with each funder.

## The library
Start from `career.assess` in src/career.stet, or `age.at_round` for a single date. The library
reads no files and no clock. From a module in src/:

```stet
import json
import ./career
import ./history { Researcher }
import ./policy { Fellowship }

pub fn last_round(history_json: Str, policy_json: Str) -> Text {
  researcher = json.decode_strict<Researcher>(history_json)
  fellowship = json.decode_strict<Fellowship>(policy_json)
  round = career.assess(researcher, fellowship).last_eligible else return "none"
  "{round.date}"
}
```

Ten thousand ordinary histories take about 3 seconds against the example's two fellowships. The time
grows steeply with the length of one history: 120 entries take 0.1 seconds, and 500 take 20. It can
also double with each child whose leave overlaps all the others'.

## What's proved, and what's tested
Proved, for every history and policy:
- Each day that the clock runs through is in exactly one span, with the jobs and leave that cover
  that day. No span, and no run of the clock, takes off more days than it has. Picking the entries
  that the clock is given is only tested.
- The exact career age is never negative, and never more than the days since the doctorate.
- Unless the policy grants both, the clock never stops for the leave of a child who earned an
  extension.
- Adding, subtracting, multiplying and comparing fractions is exact. The common divisor that reduces
  one is checked on every call.
- Rounding down or up gives the neighboring whole unit on that side. How many days a month or a year
  has is only tested.
- Among the ages worked out for the listed rounds, the last eligible round is an eligible one, and
  none after it is. There's no such round only if none is eligible.

Only tested, with examples and against a model that walks the calendar a day at a time and tries
every choice for the children:
- The value of each age and whether it meets the limit, which includes what a policy counts, the
  cap, rounding to the nearest unit, and that each child gets the better choice.
- Reporting another leave or child never makes someone older.
- The documents are enough, each leave and child in them is needed, and an illness is only among
  them if the round is lost without any.

Reading the files and writing the report are tested with examples.

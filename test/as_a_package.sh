#!/bin/sh
# Adds the library to another Stet project, and calls it from there. It starts in an empty folder.
set -eu

library=$(cd "$(dirname "$0")/.." && pwd)
stet new . tool empty
stet add "$library" institute/career_age

cat > src/main.stet <<'END'
import json
import institute/career_age { Fellowship, Researcher }

const history = `
  {
    "name": "Ines", "doctorate": "2020-01-01",
    "jobs": [{"title": "Postdoc", "from": "2020-01-01", "to": "2020-12-30", "fraction": 0.5}]
  }
  `

const with_a_marked_job = `
  {
    "name": "Ines", "doctorate": "2020-01-01",
    "jobs": [
      {"title": "Postdoc", "from": "2020-01-01", "to": "2020-12-30", "fraction": 0.5},
      {"title": "Lecturer", "from": "2020-12-30", "fraction": 1, "papers": false}
    ],
    "leaves": [{"kind": "illness", "from": "2022-01-01", "to": "2022-06-30"}]
  }
  `

const policy = `
  {
    "name": "Aurora", "limit": "5 years", "rounding": {"direction": "up", "unit": "days"},
    "rounds": ["2025-03-01", "2026-03-01"],
    "discounts": {"part_time": {"documents": ["Contract"]}, "illness": {}}
  }
  `

fn main() {
  researcher = json.decode_strict<Researcher>(history)
  fellowship = json.decode_strict<Fellowship>(policy)
  outlook = career_age.assess(researcher, fellowship)
  round = outlook.last_eligible else return
  age = career_age.at_round(researcher, fellowship, round.date) else return
  Console.print("{round.date}: {age.days.mixed_text()}, {outlook.evidence[1].documents[0]}")

  for date in fellowship.rounds {
    found = career_age.statement_for(researcher, fellowship, date, 30) catch refusal {
      if refusal is :missed_by(days) { Console.print("{date}: missed by {days}") }
      continue
    }

    Console.print(found.text.lines()[1])
    Console.print("{found.age.claimed.jobs[0].title}: {found.evidence[1].documents[0]}")
    Console.print("{found.age.days.mixed_text()}, {found.age.rounded}, {found.days_to_spare}")
  }

  marked = json.decode_strict<Researcher>(history.replace("0.5", `0.5, "papers": false`))
  _ = career_age.statement_for(marked, fellowship, round.date) catch refusal {
    if refusal is :want_of_papers(days) { Console.print("{days}: {refusal}") }
  }

  overlapping = json.decode_strict<Researcher>(with_a_marked_job)
  for left_out in career_age.jobs_left_out(overlapping, fellowship, round.date) {
    Console.print(left_out.job.title)
    Console.print("{left_out}")
  }

  _ = career_age.statement_for(overlapping, fellowship, round.date) catch refusal {
    if refusal is :illness_with_job_left_out { Console.print("{refusal}") }
  }
}
END

test "$(stet run)" = "2025-03-01: 1703 1/2, Contract
For Aurora, at the round of 2025-03-01.
Postdoc: Contract
1703 1/2, 1704 days, 123
2026-03-01: missed by 242
59: that round is missed by 59 days, for want of papers
Postdoc
Postdoc at 1/2 time, from 2020-01-01, is left out, as it was held with a job that can't be claimed
an illness would be named while a job is left out"

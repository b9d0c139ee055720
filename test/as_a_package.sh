#!/bin/sh
# Adds the library to another Stet project, and calls it from there. It starts in an empty folder.
set -eu

library=$(cd "$(dirname "$0")/.." && pwd)
stet new . tool empty
stet add "$library" institute/career_age

cat > src/main.stet <<'END'
import json
import institute/career_age { Fellowship, Researcher }

const history = `
  {
    "name": "Ines", "doctorate": "2020-01-01",
    "jobs": [{"title": "Postdoc", "from": "2020-01-01", "to": "2020-12-30", "fraction": 0.5}]
  }
  `

const policy = `
  {
    "name": "Aurora", "limit": "5 years", "rounding": {"direction": "up", "unit": "days"},
    "rounds": ["2025-03-01", "2026-03-01"], "discounts": {"part_time": {"documents": ["Contract"]}}
  }
  `

fn main() {
  researcher = json.decode_strict<Researcher>(history)
  fellowship = json.decode_strict<Fellowship>(policy)
  outlook = career_age.assess(researcher, fellowship)
  round = outlook.last_eligible else return
  age = career_age.at_round(researcher, fellowship, round.date) else return
  Console.print("{round.date}: {age.days.mixed_text()}, {outlook.evidence[1].documents[0]}")
}
END

test "$(stet run)" = '2025-03-01: 1703 1/2, Contract'

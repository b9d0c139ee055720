// Histories that can't be right: a job entered twice, unemployment during a job, and parental leave
// long before the child.
import json { Json }
import time { Date }
import ./career
import ./history { Child, Job, Leave, Researcher }
import ./samples { child, date, job, leave, parental, polaris }

const repeated_job = "has a job entered twice, with the same title and start"
const unemployed_in_job = "has unemployment during a job"
const early_leave = "has parental leave that starts more than 365 days before its child is born"

// A history as it's written, before anything has checked it as a whole.
data Draft is Json {
  name: Text = "Ines",
  doctorate: Date = date("2020-01-01"),
  jobs: List<Job> = [],
  leaves: List<Leave> = [],
  children: List<Child> = [],
}

// The exact ages at the two rounds, or why there are none.
fn Draft.outcome(self) -> Text {
  researcher = json.decode_strict<Researcher>(json.encode(self)) catch e { return "{e}" }
  rounds = career.assess(researcher, polaris()).rounds
  rounds.filter_map(round => round.age?.days.mixed_text()).join(" and ")
}

test "a job can't be entered twice, however its title is typed" {
  first = job("2022-01-01", "2023-12-31", "1/2")
  again = Job { ..first, title: each("Postdoc", "postdoc ", "\u{a0}POSTDOC") }
  expect Draft { jobs: [first, again] }.outcome() == repeated_job
  expect Draft { jobs: [first] }.outcome() == "1827 and 1978"
  expect Draft { jobs: [first, Job { ..first, title: "Lecturer" }] }.outcome() == "2192 and 2343"
}

test "unemployment can't share a day with a job" {
  held = job("2022-01-01", "2022-12-31", "1")
  from_last_day = leave(:unemployment, "2022-12-31", "2023-12-31")
  afterward = leave(:unemployment, "2023-01-01", "2023-12-31")
  expect Draft { jobs: [held], leaves: [from_last_day] }.outcome() == unemployed_in_job
  expect Draft { jobs: [held], leaves: [afterward] }.outcome() == "1827 and 1978"

  endless = Job { ..held, to: none }
  expect Draft { jobs: [endless], leaves: [afterward] }.outcome() == unemployed_in_job
}

test "parental leave can start 365 days before the birth, but no earlier" {
  children = [child("Ada", "2022-01-01")]
  too_early = parental("Ada", "2020-12-31", "2021-12-31")
  in_time = parental("Ada", "2021-01-01", "2021-12-31")
  expect Draft { leaves: [too_early], children }.outcome() == early_leave
  expect Draft { leaves: [in_time], children }.outcome() == "1827 and 1978"
}

test "a lone side job is taken as part-time work" {
  expect Draft { jobs: [job("2022-01-01", "2022-01-20", "5%")] }.outcome() == "2173 and 2324"
}

// Histories that can't be right: a job entered twice, unemployment during a job, and parental leave
// long before the child.
import random
import sim
import tasks
import time { Date }
import ./career
import ./history { Job, Leave, LeaveKind, Researcher }
import ./samples { Draft, after, child, date, exactly, ines, job, leave, parental, polaris }

const repeated_job = "has a job entered twice, with the same title and start"
const unemployed_in_job = "has unemployment during a job"
const early_leave = "has parental leave that starts more than 365 days before its child is born"

// The exact ages at the two rounds, or why there are none.
fn Draft.outcome(self) -> Text {
  researcher = @checked() catch e { return "{e}" }
  rounds = career.assess(researcher, polaris()).rounds
  rounds.filter_map(round => round.age?.days.mixed_text()).join(" and ")
}

test "a job can't be entered twice, however its title is typed" {
  first = job("2022-01-01", "2023-12-31", "1/2")
  again = Job { ..first, title: each("Postdoc", "postdoc ", "\u{a0}POSTDOC") }
  expect Draft { jobs: [first, again] }.outcome() == repeated_job
  expect Draft { jobs: [first] }.outcome() == "1827 and 1978"
  expect Draft { jobs: [first, Job { ..first, title: "Lecturer" }] }.outcome() == "2192 and 2343"
}

test "unemployment can't share a day with a job" {
  held = job("2022-01-01", "2022-12-31", "1")
  from_last_day = leave(:unemployment, "2022-12-31", "2023-12-31")
  afterward = leave(:unemployment, "2023-01-01", "2023-12-31")
  expect Draft { jobs: [held], leaves: [from_last_day] }.outcome() == unemployed_in_job
  expect Draft { jobs: [held], leaves: [afterward] }.outcome() == "1827 and 1978"

  endless = Job { ..held, to: none }
  expect Draft { jobs: [endless], leaves: [afterward] }.outcome() == unemployed_in_job
}

test "parental leave can start 365 days before the birth, but no earlier" {
  children = [child("Ada", "2022-01-01")]
  too_early = parental("Ada", "2020-12-31", "2021-12-31")
  in_time = parental("Ada", "2021-01-01", "2021-12-31")
  expect Draft { leaves: [too_early], children }.outcome() == early_leave
  expect Draft { leaves: [in_time], children }.outcome() == "1827 and 1978"
}

fn with_added(jobs: [Job], leaves: [Leave]) -> Researcher {
  var researcher = ines([job("2022-01-01", "2022-12-31", "1")], [], [child("Ada", "2022-01-01")])
  researcher.jobs.extend(jobs)
  researcher.leaves.extend(leaves)
  researcher
}

test "a caller who edits a slip into a history is stopped" {
  sim.allow_panics(1)
  slip = each(
    Draft { jobs: [job("2022-01-01", "2022-06-30", "1/2")] },
    Draft { leaves: [leave(:unemployment, "2021-01-01", "2022-01-01")] },
    Draft { leaves: [parental("Ada", "2020-12-31", "2021-12-31")] },
  )
  expect tasks.isolated(() => with_added([], [])) succeeds
  expect tasks.isolated(() => with_added(slip.jobs, slip.leaves)) fails tasks.StopReport { .. }
}

test "a lone side job is taken as part-time work" {
  expect Draft { jobs: [job("2022-01-01", "2022-01-20", "5%")] }.outcome() == "2173 and 2324"
}

// The entries are packed into two weeks, and the births come about a year later, so that each slip
// is often made or missed by a day. They may lie at either end of the calendar.
fn random_draft(seed: u64) -> Draft {
  var rng = random.new(seed), draft = Draft {}
  start = date(["0000-01-01", "2020-02-20", "2022-01-01", "9998-12-01"][rng.below(4)])
  for _ in 0..rng.below(4) {
    title = ["Postdoc", " postdoc", "Lecturer"][rng.below(3)]
    from = after(start, 3 + rng.below(3))
    to: Date? = if rng.below(4) == 0 { none } else { after(from, rng.below(3)) }
    draft.jobs.push(Job { title, from, to, fraction: exactly(["5%", "1"][rng.below(2)]) })
  }

  for name in ["Ada", "Ben"] {
    draft.children.push(child(name, "{after(start, 364 + rng.below(8))}"))
  }

  for _ in 0..rng.below(5) {
    kind = LeaveKind.all[rng.below(4)]
    from = after(start, rng.below(10))
    to = after(from, rng.below(5))
    draft.leaves.push(
      if kind is :parental {
        fraction = exactly(["1/2", "1"][rng.below(2)])
        Leave { kind, from, to, child: draft.children[rng.below(2)].name, fraction }
      } else {
        Leave { kind, from, to, child: none }
      }
    )
  }

  draft
}

// Looks at every pair of entries, and at every day of each leave.
fn Draft.slips(self) -> List<Text> {
  var found = List<Text>()
  for at, held in @jobs {
    for other in @jobs[..at] {
      is_alike = held.title.trim().equals_no_case_ascii(other.title.trim())
      if is_alike and held.from == other.from { found.push(repeated_job) }
    }
  }

  for taken in @leaves {
    for day in taken.from.through(taken.to) {
      has_job = @jobs.any(held => held.from <= day <= (held.to else day))
      if has_job and taken.kind is :unemployment { found.push(unemployed_in_job) }

      its_child = @children.first_where(each => taken.child == each.name) else continue
      if time.days_between(day, its_child.born) > 365 { found.push(early_leave) }
    }
  }

  found
}

test "a history is refused just if it has a slip, and for one that it has" (seed: u64) {
  draft = random_draft(seed)
  match draft.refusal() {
    some(reason) => expect draft.slips().has(reason)
    none => expect draft.slips() == []
  }
}

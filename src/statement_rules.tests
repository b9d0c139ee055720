// The rules that a statement must always keep, on drawn cases and against the slow model.
import ./career
import ./cases {
  case_of_an_illness_among_jobs, case_of_many_illnesses, case_of_many_jobs,
  case_of_repeated_illnesses, crowded_case, drawn_spare, long_case, with_close_round, with_marks,
  with_near_copies,
}
import ./history { Job, Leave, Researcher }
import ./model { Case, parts_in }
import ./policy { Fellowship }
import ./samples { aurora, date, ines, job, length_of }
import ./statement { Statement }

test "a statement keeps its rules" (seed: u64) {
  check(with_close_round(crowded_case(seed), seed), drawn_spare(seed, 30))
}

test "a statement keeps its rules at any round" (seed: u64) {
  check(crowded_case(seed), drawn_spare(seed, 60))
}

test "a statement keeps its rules over many years" (seed: u64) {
  check(with_close_round(long_case(seed), seed), drawn_spare(seed, 800))
}

test "a statement's days to spare can run past the end of the calendar" {
  spare = 3650
  round = date("9997-05-19")
  jobs = [
    job("9990-06-06", "9992-01-25", "9/20", "job 0"),
    job("9993-10-15", "9994-09-18", "3/4", "job 1"),
  ]
  case = Case {
    researcher: Researcher { ..ines(jobs), doctorate: date("9988-01-14") },
    fellowship: Fellowship { ..aurora(), limit: length_of("3085 days"), rounds: [round] },
  }

  // The round is won, at an age that has no date once those days are added.
  expect case.is_eligible(round)
  expect case.researcher.doctorate.plus_days(Int(case.rounded_age(round)) + spare) is none
  check(case, spare)
}

test "a statement keeps its rules among overlapping jobs" (seed: u64) {
  check(case_of_many_jobs(seed), drawn_spare(seed, 10))
}

test "a statement keeps its rules among illnesses that are worth less than their dates" (
  seed: u64,
) {
  check(case_of_many_illnesses(seed), drawn_spare(seed, 10))
  check(with_marks(case_of_many_illnesses(seed), seed), drawn_spare(seed, 10))
}

test "a statement keeps its rules with several illnesses, each listed twice" (seed: u64) {
  check(case_of_repeated_illnesses(seed), drawn_spare(seed, 30))
}

test "a statement keeps its rules when entries are marked" (seed: u64) {
  check(with_marks(with_close_round(crowded_case(seed), seed), seed), drawn_spare(seed, 30))
  check(with_marks(crowded_case(seed), seed), drawn_spare(seed, 60))
}

test "a statement keeps its rules when some overlapping jobs are marked" (seed: u64) {
  check(with_marks(case_of_many_jobs(seed), seed), drawn_spare(seed, 10))
}

test "a statement keeps its rules when some repeated illnesses are marked" (seed: u64) {
  check(with_marks(case_of_repeated_illnesses(seed), seed), drawn_spare(seed, 30))
}

test "a statement keeps its rules when marked leaves have copies, or near ones" (seed: u64) {
  case = with_close_round(with_near_copies(crowded_case(seed), seed), seed)
  check(with_marks(case, seed), drawn_spare(seed, 30))
}

test "a statement keeps its rules when an illness could stand in for a job" (seed: u64) {
  check(case_of_an_illness_among_jobs(seed), drawn_spare(seed, 10))
}

fn check(case: Case, spare: Int) {
  outlook = career.assess(case.researcher, case.fellowship)
  is_marked = has_a_mark(case.researcher.jobs, case.researcher.leaves)
  for round in case.fellowship.rounds {
    rest = case.on_paper(round)
    left_out = case.jobs_left_out(round)
    expect statement.jobs_left_out(case.researcher, case.fellowship, round).map(each => each.job)
      == left_out

    found = statement.prepare(case.researcher, case.fellowship, round, spare) catch refusal {
      if refusal is :missed_by(days) | :want_of_papers(days) {
        expect days > 0 and rest.is_eligible(round, -days) and not rest.is_eligible(round, 1 - days)
        expect (refusal is :want_of_papers(_)) == case.is_eligible(round)
      } else if refusal is :illness_with_job_left_out {
        expect not left_out.is_empty() and rest.is_eligible(round)
        expect rest.as_stated(round, spare).researcher.leaves.any(leave => leave.kind is :illness)
      } else {
        expect refusal is :before_doctorate and round < case.researcher.doctorate
      }

      continue
    }

    check_figures(found, rest.as_stated(round, spare))
    check_illnesses(found, rest)
    check_marks(found, case)
    expect left_out.is_empty() or not found.text.contains("illness")
    expect parts_in("{found.age.days}") >= case.age(round)
    expect statement.prepare(only_claimed(case.researcher, found), case.fellowship, round, spare)
      == found
    if spare == 0 and outlook.last_eligible?.date == round and not is_marked {
      expect found.evidence == outlook.evidence
    }
  }
}

fn has_a_mark(jobs: [Job], leaves: [Leave]) -> Bool {
  jobs.any(job => not job.papers) or leaves.any(leave => not leave.papers)
}

// A marked entry isn't claimed, and the text doesn't name it unless another entry reads the same.
fn check_marks(found: Statement, case: Case) {
  claimed = found.age.claimed
  expect not has_a_mark(claimed.jobs, claimed.leaves)
  for job in case.researcher.jobs { expect job.papers or not found.text.contains(job.title) }
  for leave in case.researcher.leaves {
    name = leave.description()
    expect not found.text.contains(name)
      or case.researcher.leaves.any(each => each.papers and each.description().contains(name))
  }
}

// `stated` has just the entries that the model would claim.
fn check_figures(found: Statement, stated: Case) {
  claimed = found.age.claimed
  expect claimed.leaves == stated.researcher.leaves
  expect claimed.jobs == stated.researcher.jobs
  expect claimed.extensions.map(extension => extension.child).sorted()
    == stated.researcher.children
      .map(child => child.name)
      .filter(name => not stated.unclaimed_extensions.has(name))

  round = claimed.round
  expect parts_in("{found.age.days}") == stated.age(round)
  expect found.age.rounded.count == stated.rounded_age(round)
  expect stated.is_eligible(round, found.days_to_spare)
  expect not stated.is_eligible(round, found.days_to_spare + 1)
  expect found.text.contains(
    "\nCareer age claimed: {found.age.rounded}\nDays to spare: {found.days_to_spare}\n"
  )
}

// Without any one of its illnesses, the round is lost on the others and the rest of the history.
fn check_illnesses(found: Statement, case: Case) {
  named = found.age.claimed.leaves.filter(leave => leave.kind is :illness)
  expect found.text.contains("illness") == not named.is_empty()
  for illness in named {
    var rest = copy case
    rest.researcher.leaves.retain(
      leave => leave.kind is not :illness or (named.has(leave) and leave != illness)
    )
    expect not rest.is_eligible(found.age.claimed.round)
  }
}

fn only_claimed(researcher: Researcher, found: Statement) -> Researcher {
  claimed = found.age.claimed
  Researcher {
    ..researcher,
    jobs: researcher.jobs.filter(job => claimed.jobs.has(job)),
    leaves: researcher.leaves.filter(leave => claimed.leaves.has(leave)),
    children: researcher.children.filter(
      child => claimed.leaves.any(leave => leave.child == child.name)
        or claimed.extensions.any(extension => extension.child == child.name)
    ),
  }
}

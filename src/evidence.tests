import ./career
import ./cases { case_of_many_illnesses, case_of_many_jobs, crowded_case, long_case, with_marks }
import ./history { Child, Researcher }
import ./model { Case }
import ./samples { aurora, child, date, ines, job, leave, parental }

// Without any discount, Ines is eligible until 2025-01-01.
fn documents(round: Str, researcher: Researcher) -> List<Text> {
  outlook = career.assess(researcher, Fellowship { ..aurora(), rounds: [date(round)] })
  outlook.evidence.flat_map(evidence => evidence.documents)
}

test "more documents are asked for as more time is needed, and the doctor's note last" {
  researcher = ines(
    [job("2020-01-01", "2020-01-20", "1/2"), job("2020-01-21", "2024-12-31", "1")],
    [leave(:illness, "2022-01-01", "2022-01-10")],
    [child("Ada", "2021-01-01")],
  )
  expect documents("2025-01-01", researcher) == ["Diploma"]
  expect documents("2025-04-11", researcher) == ["Diploma", "Birth certificate"]
  expect documents("2025-04-21", researcher) == ["Diploma", "Contract", "Birth certificate"]
  expect documents("2025-05-01", researcher)
    == ["Diploma", "Doctor's note", "Contract", "Birth certificate"]
  expect documents("2025-05-02", researcher).is_empty()
}

test "parental leave stands in for an illness that it overlaps" {
  leaves = [
    leave(:illness, "2021-01-01", "2021-06-30"),
    parental("Ada", "2021-01-01", "2021-06-30"),
  ]
  researcher = ines([], leaves, [child("Ada", "2021-01-01")])
  expect documents("2025-07-01", researcher) == ["Diploma", "Employer's letter"]
  expect documents("2025-07-02", researcher) == ["Diploma", "Doctor's note", "Birth certificate"]
}

fn subjects(round: Str, researcher: Researcher) -> List<Text> {
  outlook = career.assess(researcher, Fellowship { ..aurora(), rounds: [date(round)] })
  outlook.evidence[1..].map(evidence => evidence.subject.description())
}

test "where either would do, the shorter leave and the younger child are left out" {
  var leaves: List<Leave> = [
    leave(:caregiving, "2021-01-01", "2021-01-05"),
    leave(:caregiving, "2022-01-01", "2022-01-09"),
  ]
  var family: List<Child> = [child("Ada", "2021-01-01"), child("Ben", "2022-01-01")]
  if each(false, true) {
    leaves.reverse()
    family.reverse()
  }

  expect subjects("2025-01-02", ines([], leaves)) == ["caregiving leave, 2022-01-01 to 2022-01-09"]
  expect subjects("2025-01-02", ines(children: family)) == ["extension of 100 days for Ada"]
}

test "a job before the doctorate or from the round on isn't documented" {
  jobs = [
    job("2019-01-01", "2019-12-31", "1/2"),
    job("2021-01-01", "2021-12-31", "1/2"),
    job("2021-06-01", "2021-06-30", "1"),
    job("2025-01-02", "2025-12-31", "1/2"),
  ]
  expect subjects("2025-01-02", ines(jobs))
    == ["Postdoc at 1/2 time, from 2021-01-01", "Postdoc at full time, from 2021-06-01"]
}

test "two jobs held together are both documented" {
  jobs = [job("2021-01-01", "2021-12-31", "1/2"), job("2021-01-01", "2021-12-31", "1/4", "Tutor")]
  expect documents("2025-01-02", ines(jobs)) == ["Diploma", "Contract", "Contract"]
}

test "a job that tops up a part-time one to full time is documented too" {
  jobs = [job("2021-01-01", "2021-12-31", "1/2"), job("2021-06-01", "2021-06-30", "0.7")]
  expect documents("2025-01-02", ines(jobs)) == ["Diploma", "Contract", "Contract"]
}

test "a job that the round doesn't depend on isn't documented" {
  jobs = [
    job("2020-01-01", "2020-12-31", "1/2"),
    job("2021-01-01", "2021-12-31", "1/2"),  // These two add up to full time.
    job("2021-01-01", "2021-12-31", "1/2", "Tutor"),
    job("2022-01-01", "2022-01-02", "0.9"),
  ]
  expect subjects("2025-03-01", ines(jobs)) == ["Postdoc at 1/2 time, from 2020-01-01"]
}

test "where either job would do, the shorter is left out" {
  var jobs: List<Job> = [
    job("2021-01-01", "2021-01-10", "1/2"),
    job("2022-01-01", "2022-01-20", "1/2"),
  ]
  if each(false, true) { jobs.reverse() }
  expect subjects("2025-01-02", ines(jobs)) == ["Postdoc at 1/2 time, from 2022-01-01"]
}

// The case as a funder sees it, who's only shown these documents.
fn as_documented(case: Case, shown: [Evidence]) -> Case {
  var seen = copy case
  seen.researcher.jobs.retain(job => shown.any(each => each.subject == :part_time(job)))
  seen.researcher.leaves =
    shown.filter_map(each => if each.subject is :leave(leave) { leave } else { none })

  for child in case.researcher.children {
    is_shown = shown.any(each => each.subject is :extension(given) and given.child == child.name)
    if not is_shown { seen.unclaimed_extensions.push(child.name) }
  }

  seen
}

fn check_documents(case: Case) {
  outlook = career.assess(case.researcher, case.fellowship)
  round = outlook.last_eligible?.date else return
  expect as_documented(case, outlook.evidence).is_eligible(round)

  for item in outlook.evidence {
    if item.subject is :application | :part_time(_) { continue }
    expect not as_documented(case, outlook.evidence.filter(each => each != item)).is_eligible(round)
  }
}

test "the model accepts the round on the documents alone, and needs each leave and child" (
  seed: u64,
) {
  check_documents(crowded_case(seed))
}

test "the documents are enough, and all needed, over many years" (seed: u64) {
  check_documents(long_case(seed))
}

// Tries every way to show only some of the documented jobs.
test "fewer jobs would either lose the round or hide some work" (seed: u64) {
  case = case_of_many_jobs(seed)
  round = case.fellowship.rounds[0]
  days = case.researcher.doctorate.through(round).filter(day => day < round)
  shown = as_documented(case, career.assess(case.researcher, case.fellowship).evidence)

  jobs = shown.researcher.jobs
  for left_out in 0..1 << jobs.size {
    var fewer = copy shown
    for at in reverse 0..jobs.size {
      if (left_out >> at) % 2 == 1 { _ = fewer.researcher.jobs.remove(at) }
    }

    is_honest = days.all(day => fewer.work_on(day) >= case.work_on(day))
    expect (is_honest and fewer.is_eligible(round)) == (left_out == 0)
  }
}

fn check_disclosure(case: Case) {
  outlook = career.assess(case.researcher, case.fellowship)
  round = outlook.last_eligible?.date else return
  var healthy = copy case
  healthy.fellowship.discounts.illness = none
  expect outlook.evidence.any(each => each.documents.has("illness"))
    == not healthy.is_eligible(round)
}

test "an illness is only disclosed if the round is lost without any" (seed: u64) {
  check_disclosure(crowded_case(seed))
}

test "an illness is only disclosed if it's needed, over many years" (seed: u64) {
  check_disclosure(long_case(seed))
}

test "the documents have the model's illnesses, whatever is marked" (seed: u64) {
  case = with_marks(case_of_many_illnesses(seed), seed)
  outlook = career.assess(case.researcher, case.fellowship)
  round = outlook.last_eligible?.date else return
  expect as_documented(case, outlook.evidence).researcher.leaves
      .filter(each => each.kind is :illness)
    == case.illnesses_to_name(round).sorted_by(each => each.from)
}

test "of two illnesses with as many days since the doctorate, the first listed is documented" {
  var leaves: List<Leave> = [
    leave(:illness, "2019-01-01", "2020-01-10"),
    leave(:illness, "2022-01-01", "2022-01-10"),
  ]
  if each(false, true) { leaves.reverse() }
  expect subjects("2025-01-02", ines([], leaves)) == [Subject.leave(leaves[0]).description()]
}

test "where no illness wins alone, the one with the fewest days before the round is left out" {
  leaves = [
    leave(:illness, "2025-01-07", "2025-12-31"),
    leave(:illness, "2021-01-01", "2021-01-10"),
    leave(:illness, "2022-01-01", "2022-01-10"),
  ]
  expect subjects("2025-01-16", ines([], leaves))
    == ["illness, 2021-01-01 to 2021-01-10", "illness, 2022-01-01 to 2022-01-10"]
}

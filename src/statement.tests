import ./example
import ./history { Job, Leave }
import ./samples {
  aurora, child, date, exactly, ines, job, leave, length_of, parental, part_time_parental, polaris,
}

fn stated(fellowship: Fellowship, round: Str, spare: Int = 0) -> Statement {
  prepare(example.ines().checked(), fellowship, date(round), spare)
}

fn Statement.entries(self) -> List<Text> { @evidence[1..].map(item => item.subject.description()) }

fn Statement.figures(self) -> Text { "{@age.days.mixed_text()} days, {@days_to_spare} to spare" }

const adas_extension = "extension of 18 months for Ada"

test "a statement shows no trace of an illness in the midst of a job" {
  expect stated(example.aurora(), "2027-10-15").text == example.statement
}

test "an earlier round claims less" {
  found = stated(example.aurora(), "2026-10-15")
  expect found.entries() == [adas_extension]
  expect found.figures() == "1764 days, 91 to spare"
  expect found.age.rounded == length_of("57 months")
}

test "more is claimed for more room, but never an illness" {
  expect stated(example.aurora(), "2026-10-15", 91) == stated(example.aurora(), "2026-10-15")

  roomy = stated(example.aurora(), "2026-10-15", 92)
  expect roomy.entries() == ["Research associate at 2/3 time, from 2023-09-05", adas_extension]
  expect roomy.figures() == "1400 days, 455 to spare"
  expect roomy.age.rounded == length_of("46 months")
  expect stated(example.aurora(), "2026-10-15", each(500, 3650)) == roomy
}

test "room can take an entry where the round needs none" {
  found = stated(example.boreal(), "2024-02-01", 500)
  expect found.entries() == ["extension of 1 year for Ada"]
  expect found.figures() == "961 days, 500 to spare"
}

test "a statement may claim nothing" {
  expect stated(example.boreal(), "2024-02-01").text.lines()[3..] == [
    "",
    "    1326  days since the doctorate",
    "  = 1326  days of career age",
    "",
    "Career age claimed: 1326 days",
    "Days to spare: 135",
    "",
    "Documents:",
    "  none that the policy lists",
  ]
}

test "a refusal says why" {
  expect stated(example.aurora(), "2028-10-15") fails Refusal.missed_by(221)
  expect stated(example.aurora(), "2027-10-16") fails Refusal.unlisted_round
  expect stated(example.aurora(), "2027-10-15", each(-1, 3651)) fails Refusal.spare_out_of_range

  fellowship = Fellowship { ..polaris(), rounds: [date("2019-06-01"), date("2025-01-02")] }
  expect prepare(interrupted(), fellowship, date("2019-06-01")) fails Refusal.before_doctorate
  expect prepare(ines(), fellowship, date("2025-01-02")) fails Refusal.missed_by(1)
  expect "{Refusal.missed_by(1)}" == "that round is missed by 1 day"
  expect "{Refusal.want_of_papers(1)}" == "that round is missed by 1 day, for want of papers"
}

fn interrupted() -> Researcher {
  leaves = [
    leave(:unemployment, "2020-01-01", "2020-01-20"),
    leave(:unemployment, "2021-01-01", "2021-12-31"),
    leave(:illness, "2024-01-01", "2024-03-31"),
    leave(:illness, "2025-01-01", "2025-01-31"),
  ]
  ines([job("2023-01-01", "2023-12-31", "80%")], leaves)
}

const weeks_out = "unemployment, 2020-01-01 to 2020-01-20"
const year_out = "unemployment, 2021-01-01 to 2021-12-31"
const long_illness = "illness, 2024-01-01 to 2024-03-31"
const postdoc = "Postdoc at 4/5 time, from 2023-01-01"

test "an illness is only claimed at the round that needs it" {
  earlier = prepare(interrupted(), polaris(), date("2026-01-01"))
  expect earlier.entries() == [year_out]
  expect earlier.figures() == "1827 days, 0 to spare"

  later = prepare(interrupted(), polaris(), date("2026-06-01"))
  expect later.entries() == [year_out, long_illness, postdoc]
  expect later.figures() == "1814 days, 13 to spare"
}

test "room comes from everything but the illnesses that the round doesn't need" {
  some_room = prepare(interrupted(), polaris(), date("2026-01-01"), 10)
  expect some_room.entries() == [year_out, postdoc]
  expect some_room.figures() == "1754 days, 73 to spare"

  most_room = prepare(interrupted(), polaris(), date("2026-01-01"), 100)
  expect most_room.entries() == [weeks_out, year_out, postdoc]
  expect most_room.figures() == "1734 days, 93 to spare"

  later = prepare(interrupted(), polaris(), date("2026-06-01"), 60)
  expect later.entries() == [weeks_out, year_out, long_illness, postdoc]
  expect later.figures() == "1794 days, 33 to spare"
}

fn capped() -> Fellowship {
  Fellowship { ..polaris(), max_discount: length_of("400 days") }
}

test "a cap isn't mentioned if the claimed entries are within it" {
  found = prepare(interrupted(), capped(), date("2026-01-01"))
  expect found.figures() == "1827 days, 0 to spare"
  expect not found.text.contains("no more than")
  expect prepare(interrupted(), capped(), date("2026-06-01")) fails Refusal.missed_by(116)
}

test "nothing is claimed for room that a cap would take away" {
  found = prepare(interrupted(), capped(), date("2026-01-01"), 100)
  expect found.entries() == [year_out, postdoc]
  expect found.figures() == "1792 days, 35 to spare"
  expect found.text.contains("but no more than 400 days (400 days) is taken off")
}

test "the workings and the documents agree on which twin has the leave" {
  names = ["Ada", "Ben"]
  leaves = names.map(name => part_time_parental(name, "2022-01-01", "2023-12-31", "1/2"))
  researcher = ines([], leaves, names.map(name => child(name, "2022-01-01")))

  later = prepare(researcher, polaris(), date("2026-06-01"))
  expect later.entries() == [
    "1/2-time parental leave for Ada, 2022-01-01 to 2023-12-31",
    "extension of 6 months for Ben",
  ]
  expect later.text.lines()[5..7] == [
    "    -365  2022-01-01 to 2023-12-31, 1/2-time parental leave for Ada",
    "    -181  extension of 6 months for Ben",
  ]
  expect later.figures() == "1797 days, 30 to spare"

  earlier = prepare(researcher, polaris(), date("2026-01-01"))
  expect earlier.figures() == "1827 days, 0 to spare"
  expect not earlier.text.contains("Ben")
}

test "a job is claimed if leaving it out would hide work" {
  researcher = ines([
    job("2021-01-01", "2023-12-31", "1/2"),
    job("2022-01-01", "2022-12-31", "1/4", "Lecturer"),
  ])
  found = prepare(researcher, polaris(), date("2026-01-01"))
  expect found.age.claimed.jobs == researcher.jobs
  expect found.figures() == "1735 3/4 days, 91 to spare"
  expect found.text.contains("\nCareer age claimed: 1736 days\n")
  expect prepare(researcher, polaris(), date("2026-06-01")) fails Refusal.missed_by(60)
}

test "an entry is claimed even if the policy lists no document for it" {
  var fellowship = polaris()
  fellowship.discounts.unemployment = policy.Discount {}
  text = prepare(interrupted(), fellowship, date("2026-01-01")).text
  expect text.contains("-365  2021-01-01 to 2021-12-31, unemployment\n")
  expect text.ends_with("Documents:\n  none that the policy lists\n")
}

test "a policy that grants both doesn't add an extension that isn't claimed" {
  var fellowship = polaris()
  fellowship.child_extension.adds_to_leave = true
  researcher = ines([], [parental("Ada", "2022-01-01", "2022-12-31")], [child("Ada", "2022-01-01")])
  found = prepare(researcher, fellowship, date("2026-01-01"))
  expect found.figures() == "1827 days, 0 to spare"
  expect not found.text.contains("extension")
}

test "overlapping leaves are named in the history's order, and once each" {
  illness = leave(:illness, "2021-01-01", "2021-01-10")
  researcher = ines([], [illness, leave(:caregiving, "2021-01-06", "2021-01-31"), illness])
  fellowship = Fellowship { ..aurora(), rounds: [date("2025-02-01")] }
  expect prepare(researcher, fellowship, date("2025-02-01")).text
    .contains("-5  2021-01-06 to 2021-01-10, illness and caregiving leave\n")
}

// A round 90 days past the limit, and four leaves that would each win it. The first `marked` of
// them have no papers.
fn among_four_leaves(marked: Int, spare: Int = 0) -> Statement {
  var leaves: List<Leave> = [
    leave(:caregiving, "2021-01-01", "2021-12-31"),
    leave(:unemployment, "2022-01-01", "2022-06-30"),
    leave(:illness, "2023-01-01", "2023-04-30"),
    leave(:illness, "2024-01-01", "2024-04-09"),
  ]
  for at in 0..marked { leaves[at].papers = false }

  var fellowship = Fellowship { ..aurora(), rounds: [date("2025-04-01")] }
  fellowship.discounts.unemployment = polaris().discounts.unemployment
  expect report.printed(ines([], leaves), fellowship)
    == report.printed(ines([], leaves.map(each => Leave { ..each, papers: true })), fellowship)
  prepare(ines([], leaves), fellowship, date("2025-04-01"), spare)
}

test "another leave is claimed in a marked one's place, and an illness last" {
  (marked, entry, figures) = each(
    (0, "caregiving leave, 2021-01-01 to 2021-12-31", "1552 days, 275 to spare"),
    (1, "unemployment, 2022-01-01 to 2022-06-30", "1736 days, 91 to spare"),
    (2, "illness, 2023-01-01 to 2023-04-30", "1797 days, 30 to spare"),
    (3, "illness, 2024-01-01 to 2024-04-09", "1817 days, 10 to spare"),
  )
  found = among_four_leaves(marked)
  expect found.entries() == [entry]
  expect found.figures() == figures
  expect among_four_leaves(4) fails Refusal.want_of_papers(90)
}

test "room isn't bought with a marked leave, or with an illness in its place" {
  marked = each(1, 2, 3)
  expect among_four_leaves(marked, 3650) == among_four_leaves(marked)
}

test "a mark on any copy of a leave covers them all" {
  listed = leave(:unemployment, "2021-01-01", "2021-12-31")
  marked = Leave { ..listed, papers: false }
  researcher = ines([], each([marked, listed], [listed, marked], [marked, marked]))
  expect prepare(researcher, polaris(), date("2026-01-01")) fails Refusal.want_of_papers(365)
}

test "a mark covers the same share however it's written, but not a twin's leave" {
  twins = [child("Ada", "2022-01-01"), child("Ben", "2022-01-01")]
  marked = Leave { ..parental("Ada", "2022-01-01", "2022-12-31"), papers: false }
  again = Leave { ..marked, fraction: exactly(each("1", "100%", "37.5/37.5")), papers: true }
  expect prepare(
    ines([], [marked, again], twins),
    polaris(),
    date("2026-01-01"),
  ) fails Refusal.want_of_papers(3)

  for_ben = Leave { ..marked, child: "Ben", papers: true }
  found = prepare(ines([], [marked, for_ben], twins), polaris(), date("2026-01-01"))
  expect found.age.claimed.leaves == [for_ben]
}

fn without_papers(take listed: Job) -> Job { Job { ..listed, papers: false } }

test "marking a main job doesn't turn a side job into part-time work" {
  researcher = ines([
    without_papers(job("2020-01-01", "2025-12-31", "1")),
    job("2021-01-01", "2023-12-31", "5%", "Tutor"),
  ])
  expect prepare(researcher, polaris(), date("2026-01-01")) fails Refusal.missed_by(365)
}

test "the jobs that would hide a marked one's work are left out, and no others" {
  researcher = ines([
    without_papers(job("2020-01-01", "2020-12-31", "1/4")),
    job("2020-12-31", "2021-12-31", "1/4"),
    job("2021-12-31", "2022-06-30", "1/4"),
    job("2023-01-01", "2024-12-31", "1/4"),
  ])
  found = prepare(researcher, polaris(), date("2026-01-01"), 3650)
  expect found.entries() == ["Postdoc at 1/4 time, from 2023-01-01"]
  expect found.figures() == "1643 3/4 days, 183 to spare"
  expect jobs_left_out(researcher, polaris(), date("2026-01-01")).map(each => each.job)
    == researcher.jobs[1..3]
}

test "a job is still claimed if a marked one only overlaps it at full time, or off the clock" {
  marked = without_papers(
    each(
      job("2023-01-01", "2023-12-31", "1/2", "Tutor"),
      job("2019-01-01", "2019-12-31", "1/2", "Tutor"),
      job("2026-01-01", "2026-12-31", "1/2", "Tutor"),
    )
  )
  jobs = [
    job("2019-06-01", "2026-06-30", "1/2"),
    job("2023-01-01", "2023-12-31", "1/2", "Lecturer"),
  ]
  expect prepare(ines([marked, jobs[0], jobs[1]]), polaris(), date("2026-01-01"))
    == prepare(ines(jobs), polaris(), date("2026-01-01"))
}

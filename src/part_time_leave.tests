// Part-time parental leave, from the history as it's written to the report.
import ./career
import ./history { Researcher }
import ./policy { Fellowship }
import ./report { printed }
import ./samples { child, ines, job, leave, parental, part_time_parental, polaris }

// Ada's leave is 730 days long, and her extension is 181.
fn with_ada(fraction: Str) -> Researcher {
  taken = part_time_parental("Ada", "2022-01-01", "2023-12-31", fraction)
  ines([], [taken], [child("Ada", "2022-01-01")])
}

fn with_job_and_illness(workload: Str, fraction: Str = "1/2") -> Researcher {
  var researcher = with_ada(fraction)
  researcher.jobs.push(job("2022-01-01", "2022-12-31", workload))
  researcher.leaves.push(leave(:illness, "2023-03-01", "2023-03-31"))
  researcher
}

fn granting_both() -> Fellowship {
  var fellowship = polaris()
  fellowship.child_extension.adds_to_leave = true
  fellowship
}

fn ages(researcher: Researcher, fellowship: Fellowship = polaris()) -> List<Text> {
  career.assess(researcher, fellowship).rounds.filter_map(round => round.age?.days.mixed_text())
}

test "half-time leave is earned in place of the extension, unless the policy grants both" {
  expect ages(with_ada("1/2")) == ["1827", "1978"]
  expect ages(with_ada("1/2"), granting_both()) == ["1646", "1797"]
}

test "part-time leave is named in lowest terms, and has the parental documents" {
  expect printed(with_ada(each("1/2", "50%", "18.75/37.5")), polaris()).lines().last_items(7) == [
    "Last eligible round: 2026-01-01",
    "    2192  days since the doctorate",
    "    -365  2022-01-01 to 2023-12-31, 1/2-time parental leave for Ada",
    "  = 1827  days of career age",
    "",
    "Documents needed, for just the time that this round depends on:",
    "  - Employer's letter (1/2-time parental leave for Ada, 2022-01-01 to 2023-12-31)",
  ]
}

test "the extension is earned in place of a part-time leave that's worth less" {
  expect ages(with_ada("20%")) == ["2011", "2162"]
  expect printed(with_ada("20%"), polaris()).ends_with("\nNo listed round is eligible.\n")
}

test "a leave's share and a job's shortfall add up, as far as a whole day" {
  expect ages(with_job_and_illness("80%")) == ["1738 1/2", "1889 1/2"]
  expect ages(with_job_and_illness("40%")) == ["1629", "1780"]
}

test "the workings name a job beside a leave only if its shortfall is taken off" {
  expect printed(with_job_and_illness("80%"), polaris()).contains(
    "-255 1/2  2022-01-01 to 2022-12-31, 1/2-time parental leave for Ada and Postdoc at 4/5 time\n"
  )
  expect printed(with_job_and_illness("1"), polaris())
    .contains("-182 1/2  2022-01-01 to 2022-12-31, 1/2-time parental leave for Ada\n")
  expect printed(with_job_and_illness("80%", fraction: "100%"), polaris())
    .contains("-365  2022-01-01 to 2022-12-31, parental leave for Ada\n")
}

test "the workings name each claimed leave, even under a larger one" {
  expect printed(with_job_and_illness("80%"), polaris())
    .contains("-31  2023-03-01 to 2023-03-31, 1/2-time parental leave for Ada and illness\n")
}

test "part-time leave is discounted as parental leave, and not as part-time work" {
  var no_part_time = polaris(), no_parental = polaris()
  no_part_time.discounts.part_time = none
  no_parental.discounts.parental = none
  expect ages(with_job_and_illness("80%"), no_part_time) == ["1811 1/2", "1962 1/2"]
  expect ages(with_job_and_illness("80%"), no_parental) == ["1907", "2058"]
}

test "twins' part-time leaves on the same days don't add up" {
  var researcher = with_ada("1/2")
  researcher.children.push(child("Ben", "2022-01-01"))
  researcher.leaves.push(part_time_parental("Ben", "2022-01-01", "2023-12-31", "1/2"))
  expect ages(researcher) == ["1646", "1797"]
  expect ages(researcher, granting_both()) == ["1465", "1616"]
}

test "a child's whole and part-time leaves are weighed against the extension together" {
  var researcher = with_ada("20%")
  researcher.leaves.push(parental("Ada", "2024-01-01", "2024-02-29"))

  // Neither 146 days nor 60 would beat the extension alone.
  expect ages(researcher) == ["1986", "2137"]
}

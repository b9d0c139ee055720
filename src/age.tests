import ./cases { crowded_case, long_case }
import ./length { Rounding }
import ./model { Case }
import ./policy { Discounts }
import ./samples { aurora, date, exactly, ines, job, leave, length_of }

fn age_on(round: Str, researcher: Researcher, fellowship: Fellowship = aurora()) -> CareerAge {
  at_round(researcher, fellowship, date(round)) else panic("that's after the doctorate")
}

test "with no interruptions, the last eligible day is the anniversary" {
  year = each(2016..2020)
  researcher = Researcher { ..ines(), doctorate: date("{year}-03-01") }
  expect age_on("{year + 5}-03-01", researcher).is_eligible
  expect not age_on("{year + 5}-03-02", researcher).is_eligible
}

test "the clock starts on the day of the doctorate" {
  expect at_round(ines(), aurora(), date("2019-12-31")) is none
  expect "{age_on("2020-01-01", ines()).days}" == "0"
}

test "only the discounts that a policy lists are taken off" {
  researcher = ines(
    [job("2020-01-01", "2020-01-10", "1/2")],
    [leave(:illness, "2020-02-01", "2020-02-20"), leave(:unemployment, "2020-03-01", "2020-09-30")],
  )
  expect "{age_on("2021-01-01", researcher).days}" == "341"
  strict = Fellowship { ..aurora(), discounts: Discounts {} }
  expect "{age_on("2021-01-01", researcher, strict).days}" == "366"
}

test "parts of days from separate jobs add up before they're rounded" {
  thirds = ["2020-02-01", "2020-03-01", "2020-04-01"].map(day => job(day, day, "2/3"))
  expect age_on("2025-01-02", ines(thirds)).is_eligible
  expect not age_on("2025-01-02", ines(thirds[..2])).is_eligible
}

test "the limit applies to the rounded age" {
  lenient = Fellowship { ..aurora(), rounding: Rounding { direction: :down, unit: :years } }
  expect age_on("2025-12-31", ines(), lenient).is_eligible
  expect not age_on("2026-01-01", ines(), lenient).is_eligible
}

test "a cap limits what's taken off" {
  fellowship = Fellowship { ..aurora(), max_discount: length_of("1 month") }
  last_day = each("2020-03-31", "2020-04-01")
  age = age_on("2021-01-01", ines([], [leave(:illness, "2020-03-01", last_day)]), fellowship)
  expect "{age.days}" == "335"
  expect age.is_capped == (last_day == "2020-04-01")
}

fn check_ages(case: Case) {
  for round in case.fellowship.rounds {
    age = at_round(case.researcher, case.fellowship, round) else continue
    expect age.days == exactly("{case.age(round)}/{model.parts_per_day}")
    expect age.rounded.count == case.rounded_age(round)
    expect age.is_eligible == case.is_eligible(round)
  }
}

test "ages match a model that walks the calendar" (seed: u64) { check_ages(crowded_case(seed)) }

test "ages match the model over many years" (seed: u64) { check_ages(long_case(seed)) }

fn check_never_older(case: Case) {
  round = case.fellowship.rounds[0]
  full = at_round(case.researcher, case.fellowship, round) else return

  var partial = copy case.researcher, previous = full.days
  while partial.leaves.pop() is not none or partial.children.pop() is not none {
    days = age_on("{round}", partial, case.fellowship).days
    expect not previous.exceeds(days)
    previous = days
  }
}

test "reporting another leave or child never makes a researcher older" (seed: u64) {
  check_never_older(crowded_case(seed))
}

test "another leave or child never makes a researcher older over many years" (seed: u64) {
  check_never_older(long_case(seed))
}

test "extensions can add up to more days than a Size holds" {
  offered =
    grounds.for_round(ines(), aurora(), date("2025-01-01")) else panic("that's after the doctorate")
  length = length_of("4294967295 years")
  days = length.days_from(offered.doctorate)
  extensions = List.filled_by(50_000, at => Extension { child: "child {at}", length, days })

  var fellowship = aurora()
  fellowship.child_extension.adds_to_leave = true
  expect on_grounds(Grounds { ..offered, extensions }, fellowship).days.is_zero()
}

import ./cases { crowded_case, long_case }
import ./model { Case }
import ./samples { aurora, child, date, ines }

fn with_rounds(dates: [Str]) -> Fellowship { Fellowship { ..aurora(), rounds: dates.map(date) } }

test "the last eligible round is found among rounds in any order" {
  outlook = assess(ines(), with_rounds(["2025-10-01", "2024-10-01", "2019-10-01", "2023-10-01"]))
  expect outlook.rounds.map(round => round.is_eligible()) == [false, true, true, false]
  expect outlook.last_eligible?.date == date("2024-10-01")
}

test "there may be no eligible round" {
  expect assess(ines(), with_rounds(["2019-10-01", "9999-12-31"])).last_eligible is none
}

test "a birth can reopen a window that had closed" {
  researcher = ines(children: [child("Ada", "2025-02-15")])
  outlook = assess(researcher, with_rounds(["2025-01-01", "2025-02-01", "2025-03-01"]))
  expect outlook.rounds.map(round => round.is_eligible()) == [true, false, true]
  expect outlook.last_eligible?.date == date("2025-03-01")
}

fn check_last_round(case: Case) {
  expect assess(case.researcher, case.fellowship).last_eligible?.date
    == case.fellowship.rounds.filter(round => case.is_eligible(round)).max()
}

test "the last eligible round is the model's" (seed: u64) { check_last_round(crowded_case(seed)) }

test "the last eligible round is the model's over many years" (seed: u64) {
  check_last_round(long_case(seed))
}

// These tests read the printed report back, as a person with a calculator would.
import time
import ./career
import ./cases { case_of_many_jobs, crowded_case, long_case, with_close_round, with_marks }
import ./history { Job }
import ./model { Case, parts_in, parts_per_day }
import ./samples { aurora, date, ines }
import ./statement

pub fn printed(researcher: Researcher, fellowship: Fellowship) -> Text {
  text(researcher, fellowship, career.assess(researcher, fellowship))
}

// The columns of each line in the paragraph that begins with `title`, or none if there isn't one.
fn paragraph(report: Str, title: Str) -> List<List<Text>>? {
  found = try report.split_text("\n\n").first_where(each => each.trim().starts_with(title))
  found.lines().map(
    line => line.split_text("  ").filter(cell => not cell.is_blank()).map(cell => "{cell.trim()}")
  )
}

// Reads a number such as "41 2/3", in parts of a day.
fn amount(mixed: Str) -> Int { mixed.words().map(word => parts_in(word)).sum() }

fn between(line: Str, opening: Str, closing: Str) -> Str {
  (line.cut_text(opening).1 else panic("the line has that")).cut_text(closing).0
}

// What one day takes off, going by the words that are printed for it.
fn daily_amount(cause: Str) -> Int {
  var on_leave = 0, worked = 0
  for entry in cause.split_text(" and ") {
    if entry.ends_with(" time") {
      worked += parts_in(between(entry, " at ", " time").replace("full", "1"))
    } else {
      expect worked == 0  // Leaves come before jobs.
      (share, rest) = entry.cut_text("-time ")
      on_leave = max(on_leave, if rest is none { parts_per_day } else { parts_in(share) })
    }
  }

  if worked == 0 { return on_leave }

  // Jobs are only named if they take something off.
  expect on_leave < parts_per_day and worked < parts_per_day
  min(on_leave + parts_per_day - worked, parts_per_day)
}

fn check_workings(case: Case) {
  report = printed(case.researcher, case.fellowship)
  round = case.fellowship.rounds.filter(each => case.is_eligible(each)).max() else {
    expect report.ends_with("\nNo listed round is eligible.\n")
    return
  }

  rows = paragraph(report, "Last eligible round: {round}") else panic("that round is reported")
  check_sum(rows[1..], case, round)
}

fn check_sum(rows: [List<Text>], case: Case, round: Date) {
  calendar = amount(rows[0][0])
  expect calendar == time.days_between(case.researcher.doctorate, round) * parts_per_day

  var taken_off = 0, first_unused_day = case.researcher.doctorate.day_number()
  for row in rows[1..rows.size - 1] {
    if row[0].starts_with("but no more than") {
      cap = amount(between(row[0], "(", " days)"))
      expect cap < taken_off
      taken_off = cap
    } else if row[0] == "an age is never below zero" {
      expect calendar <= taken_off
      taken_off = calendar
    } else {
      days = amount(row[0].strip_prefix("-") else panic("it's taken off"))
      taken_off += days
      if row[1].starts_with("extension of") { continue }

      // A span is worth what its dates and its cause say, and shares no day with another.
      from = date(row[1].cut(' ').0).day_number()
      to = date(between(row[1], " to ", ",")).day_number()
      expect first_unused_day <= from <= to < round.day_number()
      expect days == (to - from + 1) * daily_amount(between(row[1], ", ", "\n"))
      first_unused_day = to + 1
    }
  }

  total = amount(rows[rows.size - 1][0].trim_prefix("="))
  expect total == calendar - taken_off
  expect total == case.age(round)
}

test "the printed workings add up to the printed age" (seed: u64) {
  check_workings(crowded_case(seed))
}

test "the printed workings add up over many years" (seed: u64) { check_workings(long_case(seed)) }

fn check_statement(case: Case, spare: Int) {
  round = case.fellowship.rounds[0]
  if not case.is_eligible(round) { return }

  found = statement.prepare(case.researcher, case.fellowship, round, spare)
  first_line = "{time.days_between(case.researcher.doctorate, round)}  days since"
  rows = paragraph(found.text, first_line) else panic("every statement has workings")
  sum = rows.filter(row => not row.join("").ends_with("takes nothing off"))
  check_sum(sum, case.as_stated(round, spare), round)

  claimed = found.age.claimed
  for leave in claimed.leaves { expect is_named(leave.description(), sum) }
  for extension in claimed.extensions { expect is_named(extension.description(), sum) }

  // Each job that the sum doesn't name has a line, after the sum's dated ones.
  days = claimed.doctorate.through(round).filter(day => day < round)
  unnamed = claimed.jobs.filter(job => not is_named(job.description(), sum))
  own_lines = unnamed.sorted_by(job => job.from).map(job => own_line(job, days))
  after_dated = 1 + sum.count(row => row.join("").contains(" to "))
  expect rows == sum[..after_dated] + own_lines + sum[after_dated..]
}

fn is_named(entry: Str, rows: [List<Text>]) -> Bool {
  rows.any(row => row.join("").contains(entry))
}

fn own_line(job: Job, days: [Date]) -> List<Text> {
  held = days.filter(day => job.from <= day <= (job.to else day))
  ["0", "{held[0]} to {held[held.size - 1]}, {job.description()}, which takes nothing off"]
}

test "a statement's workings add up to the age of its entries alone" (seed: u64, spare: u8) {
  check_statement(with_close_round(crowded_case(seed), seed), spare)
}

test "a statement's workings name each of the overlapping jobs that it claims" (
  seed: u64,
  spare: u8,
) {
  check_statement(case_of_many_jobs(seed), spare)
}

test "a job's own line has just its days on the clock, even if another job reads the same" {
  researcher = ines(
    [
      Job { ..samples.job("2025-01-01", "2025-01-01", "1", "Lecturer"), to: none },
      samples.job("2022-02-01", "2022-02-10", "1/4", "Tutor"),
      samples.job("2019-06-01", "2025-12-31", "1/2"),
      samples.job("2019-01-01", "2020-01-31", "1/2"),
    ],
    [samples.leave(:caregiving, "2022-01-01", "2022-12-31")],
  )
  fellowship = Fellowship { ..aurora(), rounds: [date("2025-06-01")] }
  found = statement.prepare(researcher, fellowship, date("2025-06-01"), 3650)
  expect found.text.lines()[10..13].map(line => "{line.trim()}") == [
    "0  2020-01-01 to 2020-01-31, Postdoc at 1/2 time, which takes nothing off",
    "0  2022-02-01 to 2022-02-10, Tutor at 1/4 time, which takes nothing off",
    "0  2025-01-01 to 2025-05-31, Lecturer at full time, which takes nothing off",
  ]
}

fn check_table(case: Case) {
  rows = paragraph(printed(case.researcher, case.fellowship), "Round")
    else panic("every report has a table")
  expect rows[1..].map(row => date(row[0])) == case.fellowship.rounds.sorted()

  for row in rows[1..] {
    round = date(row[0])
    if round < case.researcher.doctorate {
      expect row[1..] == ["-", "-", "no, before the doctorate"]
      continue
    }

    expect row[1].starts_with("{case.rounded_age(round)} {case.fellowship.rounding.unit.singular}")
    expect amount(row[2]) == case.age(round)
    expect row[3] == if case.is_eligible(round) { "yes" } else { "no" }
  }
}

test "the printed table has the model's ages" (seed: u64) { check_table(crowded_case(seed)) }

test "the printed table has the model's ages over many years" (seed: u64) {
  check_table(long_case(seed))
}

test "every document is printed, in order" (seed: u64) {
  case = crowded_case(seed)
  rows = paragraph(printed(case.researcher, case.fellowship), "Documents needed") else return
  names = career.assess(case.researcher, case.fellowship).evidence.flat_map(item => item.documents)
  if names.is_empty() {
    expect rows[1..].map(row => row[0]) == ["none that the policy lists"]
  } else {
    expect rows[1..].map(row => "{between(row[0], "- ", " (")}") == names
  }
}

test "marking entries changes nothing in a report" (seed: u64) {
  var repeated = with_close_round(crowded_case(seed), seed)
  repeated.researcher.leaves += copy repeated.researcher.leaves
  for case in [crowded_case(seed), long_case(seed), case_of_many_jobs(seed), repeated] {
    marked = with_marks(case, seed)
    expect printed(marked.researcher, marked.fellowship)
      == printed(case.researcher, case.fellowship)
  }
}

test "the heading names rounding to the nearest unit" {
  var fellowship = aurora()
  fellowship.rounding.direction = :nearest
  expect heading(ines(), fellowship)[1].ends_with("with ages rounded to the nearest day.")
}

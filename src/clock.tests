import random
import ./samples { date, job, leave }

fn january(jobs: [Job], leaves: [Leave]) -> Timeline {
  run(jobs, leaves, date("2021-01-01").day_number(), date("2021-02-01").day_number())
}

fn days_away(jobs: [Job], leaves: [Leave]) -> Text { "{january(jobs, leaves).days_away}" }

test "full-time work, and days with nothing on record, count in full" {
  expect days_away([job("2021-01-10", "2021-01-20", "1")], []) == "0"
}

test "a leave takes off its first and last days, and none outside the clock's run" {
  expect days_away([], [leave(:illness, "2021-01-10", "2021-01-10")]) == "1"
  expect days_away([], [leave(:illness, "2020-06-01", "2021-01-02")]) == "2"
  expect days_away([], [leave(:illness, "2021-01-30", "9999-12-31")]) == "2"
}

test "part-time days stay exact" {
  expect days_away([job("2021-01-01", "2021-01-10", "2/3")], []) == "10/3"
  expect days_away([Job { ..job("2021-01-30", "2021-01-30", "0.8"), to: none }], []) == "2/5"
}

test "jobs held together add up, as far as full time" {
  half = job("2021-01-01", "2021-01-10", "1/2")
  expect days_away([half, job("2021-01-01", "2021-01-10", "1/3")], []) == "5/3"
  expect days_away([half, half, half], []) == "0"
}

test "overlapping interruptions take each day off once" {
  timeline = january(
    [job("2021-01-01", "2021-01-31", "1/2")],
    [leave(:caregiving, "2021-01-15", "2021-01-25"), leave(:illness, "2021-01-11", "2021-01-20")],
  )
  expect timeline.spans.map(
    span => "{span.first_day().day}-{span.last_day().day}: {span.days_away()}"
  ) == ["1-10: 5", "11-14: 4", "15-20: 6", "21-25: 5", "26-31: 3"]
  expect "{timeline.days_away}" == "23"
}

// A clock that looks through every entry for each span takes minutes over these.
test "the clock keeps up with a huge history, of any entries and in any order" {
  entries = 100_000
  start = date("2000-01-01").day_number()
  var days = List.filled_by(entries, at => Date.from_day_number(start + 2 * at))
  var rng = random.new(1)
  if each(false, true) { rng.shuffle(edit days) }

  half_time = job("2000-01-01", "2000-01-01", "1/2")
  job_count = each(0, entries / 2, entries)
  jobs = days[..job_count].map(day => Job { ..half_time, from: day, to: day })
  leaves = days[job_count..].map(day => Leave { kind: :illness, from: day, to: day, child: none })

  timeline = run(jobs, leaves, start, start + 2 * entries)
  expect timeline.spans.size == 2 * entries
  expect timeline.days_away == Fraction.whole(entries - job_count / 2)
}

// The career clock. It cuts a stretch of the calendar into spans in which nothing starts or ends,
// and runs through each at one speed. A day is in just one span, so it can't be taken off twice.
import time { Date, DayNumber }
import ./fraction { Fraction, Grain }
import ./history { Job, Leave }

part proofs/clock

// The days from `start` up to but not including `end`, and the entries that cover all of them.
pub data Span { start: DayNumber, end: DayNumber, jobs: List<Job>, leaves: List<Leave> }
  where start < end

pub data Timeline { spans: List<Span>, days_away: Fraction }

pub fn Span.first_day(self) -> Date { Date.from_day_number(@start) }
pub fn Span.last_day(self) -> Date { Date.from_day_number(@end - 1) }

// The part of each day that doesn't count. Jobs held together add up, as far as full time. A day
// with nothing on record counts in full, so a hole in a history earns nothing.
pub fn Span.share_away(self) -> Fraction {
  claim result.top() <= result.bottom()
  claim if not @leaves.is_empty() { result.equals(1, 1) }
  claim every grain: Grain {
    if suits(grain, @jobs) { result.is_exactly(daily_parts(self, grain), grain) }
  }

  if not @leaves.is_empty() { return Fraction.one() }
  if @jobs.is_empty() { return Fraction.zero() }

  var workload = Fraction.zero()
  for at, job in @jobs {
    invariant every grain: Grain {
      if suits(grain, @jobs) { workload.is_exactly(worked(@jobs[..at], grain), grain) }
    }

    workload = workload.plus(job.fraction)
  }

  Fraction.one().excess_over(workload)
}

pub fn Span.days_away(self) -> Fraction {
  claim result.is_at_most(@end - @start) by {
    fraction.share_is_at_most_all(result, @share_away(), @end - @start)
  }

  claim every grain: Grain {
    if suits(grain, @jobs) { result.is_exactly(@parts_away(grain), grain) }
  }

  @share_away().times(@end - @start)
}

// Runs the clock from `start` up to but not including `end`. Every job and leave given is counted.
pub fn run(jobs: [Job], leaves: [Leave], start: DayNumber, end: DayNumber) -> Timeline {
  require start <= end

  // Whatever overlaps, no more days are taken off than have passed.
  claim result.days_away.is_at_most(end - start)
  claim tiles(result.spans, start, end)
  claim every span in result.spans { is_accurate(span, jobs, leaves) }
  claim every span in result.spans { span.leaves.all(leave => leaves.has(leave)) }

  // The total is exactly that of the days, taken one at a time, and also that of the spans.
  claim every grain: Grain {
    if suits(grain, jobs) {
      result.days_away.is_exactly(away_between(start, end, jobs, leaves, grain), grain)
        and result.adds_up(grain)
    }
  }

  var spans = List<Span>(), days_away = Fraction.zero(), day = start
  while day < end {
    // The spans so far cover the days so far, and have taken off no more than those days.
    invariant tiles(spans, start, day) and days_away.is_at_most(day - start)
    invariant every grain: Grain {
      if suits(grain, jobs) {
        days_away.is_exactly(away_between(start, day, jobs, leaves, grain), grain)
          and days_away.parts(grain) == spans.sum(each => each.parts_away(grain))
          and spans.all(each => suits(grain, each.jobs))
      }
    }

    span = span_from(day, jobs, leaves, end)
    prove every grain: Grain {
      away_between(start, span.end, jobs, leaves, grain)
        == away_between(start, day, jobs, leaves, grain) + span.parts_away(grain)
    } by {
      span_is_its_days(span, start, span.end, jobs, leaves, grain)
    }

    prove every grain: Grain {
      if suits(grain, jobs) { suits(grain, span.jobs) }
    }

    in_span = span.days_away()
    spec before = days_away
    days_away = days_away.plus(in_span)
    proof fraction.bounds_add(days_away, before, day - start, in_span, span.end - day)
    day = span.end
    spans.push(span)
  }

  Timeline { spans, days_away }
}

// The span that begins on `start`, and lasts until an entry starts or ends, or until `limit`.
fn span_from(start: DayNumber, jobs: [Job], leaves: [Leave], limit: DayNumber) -> Span {
  require start < limit
  claim result.start == start and result.end <= limit
  claim is_accurate(result, jobs, leaves)
  claim result.leaves.all(leave => leaves.has(leave)), result.jobs.all(job => jobs.has(job))

  var end = limit
  for job in jobs { end = cut_short(start, end, job.from, job.to) }
  for leave in leaves { end = cut_short(start, end, leave.from, leave.to) }

  prove every job in jobs {
    every day in start..end { job.covers(day) == job.covers(start) }
  }

  prove every leave in leaves {
    every day in start..end { leave.covers(day) == leave.covers(start) }
  }

  span = Span {
    start,
    end,
    jobs: jobs.filter(job => job.covers(start)),
    leaves: leaves.filter(leave => leave.covers(start)),
  }

  prove every day in start..end { is_accurate_on(day, span, jobs, leaves) } by {
    filter_same(jobs, job => job.covers(start), job => job.covers(day))
    filter_same(leaves, leave => leave.covers(start), leave => leave.covers(day))
  }

  span
}

// Where a span has to end for the entry `from` .. `to` to cover all of it or none of it.
fn cut_short(start: DayNumber, end: DayNumber, from: Date, to: Date?) -> DayNumber {
  if start < from.day_number() { return min(end, from.day_number()) }
  if to is some(last) and start <= last.day_number() { return min(end, last.day_number() + 1) }
  end
}

// The spans follow one another from `start` to `end`, with no gap and no overlap.
pub spec fn tiles(spans: [Span], start: Int, end: Int) -> Bool {
  if spans.is_empty() { return start == end }
  spans[0].start == start
    and spans[spans.size - 1].end == end
    and every at in 1..spans.size { spans[at].start == spans[at - 1].end }
}

// On each of its days, a span has exactly the entries that cover that day.
pub spec fn is_accurate(span: Span, jobs: [Job], leaves: [Leave]) -> Bool {
  every day in span.start..span.end { is_accurate_on(day, span, jobs, leaves) }
}

pub spec fn is_accurate_on(day: DayNumber, span: Span, jobs: [Job], leaves: [Leave]) -> Bool {
  opaque

  span.jobs == jobs.filter(job => job.covers(day))
    and span.leaves == leaves.filter(leave => leave.covers(day))
}

// Whether each job's fraction is a whole number of this grain's parts.
pub spec fn suits(grain: Grain, jobs: [Job]) -> Bool {
  every job in jobs { job.fraction.fits(grain) }
}

// What's taken off from `start` up to but not including `end`, a day at a time.
pub spec fn away_between(
  start: DayNumber,
  end: DayNumber,
  jobs: [Job],
  leaves: [Leave],
  grain: Grain,
) -> Int {
  decreases end - start

  if end <= start { return 0 }
  away_between(start, end - 1, jobs, leaves, grain) + away_on(end - 1, jobs, leaves, grain)
}

// A day of leave is taken off whole, and any other by as much as its jobs fall short of full time.
pub spec fn away_on(day: DayNumber, jobs: [Job], leaves: [Leave], grain: Grain) -> Int {
  claim 0 <= result <= grain.per_day

  if is_on_leave(day, leaves) { return grain.per_day }
  shortfall_on(day, jobs, grain)
}

pub spec fn shortfall_on(day: DayNumber, jobs: [Job], grain: Grain) -> Int {
  opaque

  claim 0 <= result <= grain.per_day, if jobs.is_empty() { result == 0 }

  shortfall(jobs.filter(job => job.covers(day)), grain)
}

pub spec fn is_on_leave(day: DayNumber, leaves: [Leave]) -> Bool {
  any leave in leaves { leave.covers(day) }
}

pub spec fn shortfall(held: [Job], grain: Grain) -> Int {
  claim 0 <= result <= grain.per_day

  if held.is_empty() { 0 } else { max(grain.per_day - worked(held, grain), 0) }
}

spec fn worked(held: [Job], grain: Grain) -> Int { held.sum(job => job.fraction.parts(grain)) }

spec fn daily_parts(span: Span, grain: Grain) -> Int {
  if span.leaves.is_empty() { shortfall(span.jobs, grain) } else { grain.per_day }
}

pub spec fn Span.parts_away(self, grain: Grain) -> Int {
  daily_parts(self, grain) * (@end - @start)
}

pub spec fn Timeline.adds_up(self, grain: Grain) -> Bool {
  @spans.all(span => suits(grain, span.jobs))
    and @days_away.is_exactly(@spans.sum(span => span.parts_away(grain)), grain)
}

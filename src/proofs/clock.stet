part of clock

// So a claim about every grain that suits the jobs is never about nothing.
pub proof fn some_grain_suits(jobs: [Job]) {
  claim suits(grain_for(jobs), jobs)

  prove every job in jobs { job.fraction.fits(grain_for(jobs)) } by {
    fraction.has_parts(job.fraction, job.fraction.top() * other_bottoms(jobs, job), grain_for(jobs))
  }
}

pub spec fn grain_for(jobs: [Job]) -> Grain { Grain { per_day: all_bottoms(jobs) } }

spec fn all_bottoms(jobs: [Job]) -> Int {
  claim result > 0

  if jobs.is_empty() { 1 } else { jobs[0].fraction.bottom() * all_bottoms(jobs[1..]) }
}

spec fn other_bottoms(jobs: [Job], job: Job) -> Int {
  claim if jobs.has(job) { result * job.fraction.bottom() == all_bottoms(jobs) }

  if jobs.is_empty() { return 1 }
  if jobs[0] == job { return all_bottoms(jobs[1..]) }
  jobs[0].fraction.bottom() * other_bottoms(jobs[1..], job)
}

proof fn span_is_its_days(
  span: Span,
  start: DayNumber,
  end: DayNumber,
  jobs: [Job],
  leaves: [Leave],
  grain: Grain,
) {
  require is_accurate(span, jobs, leaves), start <= span.start <= end <= span.end
  decreases end - start
  claim away_between(start, end, jobs, leaves, grain)
    == away_between(start, span.start, jobs, leaves, grain)
      + daily_parts(span, grain) * (end - span.start)

  if span.start < end {
    span_is_its_days(span, start, end - 1, jobs, leaves, grain)
    prove is_accurate_on(end - 1, span, jobs, leaves)
    prove span.leaves.is_empty() == not is_on_leave(end - 1, leaves)
    prove away_on(end - 1, jobs, leaves, grain) == daily_parts(span, grain)
  }
}

// The span that has this day.
pub spec fn span_with(day: DayNumber, spans: [Span], start: Int, end: Int) -> Span {
  require tiles(spans, start, end), start <= day < end
  decreases spans.size
  claim spans.has(result), result.start <= day < result.end

  if day < spans[0].end { spans[0] } else { span_with(day, spans[1..], spans[0].end, end) }
}

pub proof fn order_of_jobs_is_ignored(day: DayNumber, a: [Job], b: [Job], grain: Grain) {
  require is_permutation(a.filter(job => job.covers(day)), b.filter(job => job.covers(day)))
  claim shortfall_on(day, a, grain) == shortfall_on(day, b, grain)

  unfold shortfall_on(day, a, grain)
  unfold shortfall_on(day, b, grain)
}

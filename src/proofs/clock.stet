part of clock

// So a claim about every grain that suits the jobs is never about nothing.
pub proof fn some_grain_suits(jobs: [Job]) {
  claim suits(grain_for(jobs), jobs)

  prove every job in jobs { job.fraction.fits(grain_for(jobs)) } by {
    fraction.has_parts(job.fraction, job.fraction.top() * other_bottoms(jobs, job), grain_for(jobs))
  }
}

pub spec fn grain_for(jobs: [Job]) -> Grain { Grain { per_day: all_bottoms(jobs) } }

spec fn all_bottoms(jobs: [Job]) -> Int {
  claim result > 0

  if jobs.is_empty() { 1 } else { jobs[0].fraction.bottom() * all_bottoms(jobs[1..]) }
}

spec fn other_bottoms(jobs: [Job], job: Job) -> Int {
  claim if jobs.has(job) { result * job.fraction.bottom() == all_bottoms(jobs) }

  if jobs.is_empty() { return 1 }
  if jobs[0] == job { return all_bottoms(jobs[1..]) }
  jobs[0].fraction.bottom() * other_bottoms(jobs[1..], job)
}

proof fn span_is_its_days(
  span: Span,
  start: DayNumber,
  end: DayNumber,
  jobs: [Job],
  leaves: [Leave],
  grain: Grain,
) {
  require is_accurate(span, jobs, leaves), start <= span.start <= end <= span.end
  decreases end - start
  claim away_between(start, end, jobs, leaves, grain)
    == away_between(start, span.start, jobs, leaves, grain)
      + daily_parts(span, grain) * (end - span.start)

  if span.start < end {
    span_is_its_days(span, start, end - 1, jobs, leaves, grain)
    prove is_accurate_on(end - 1, span, jobs, leaves)
    unfold is_accurate_on(end - 1, span, jobs, leaves)
    prove span.leaves.is_empty() == not is_on_leave(end - 1, leaves)
    prove away_on(end - 1, jobs, leaves, grain) == daily_parts(span, grain)
  }
}

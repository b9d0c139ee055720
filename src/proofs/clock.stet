part of clock

pub proof fn some_grain_suits(jobs: [Job], leaves: [Leave]) {
  claim suits(grain_for(jobs, leaves), jobs, leaves)

  grain = grain_for(jobs, leaves)
  shares = shares_of(jobs, leaves)
  prove every share in shares { share.fits(grain) } by {
    fraction.has_parts(share, share.top() * other_bottoms(shares, share), grain)
  }
}

pub spec fn grain_for(jobs: [Job], leaves: [Leave]) -> Grain {
  Grain { per_day: all_bottoms(shares_of(jobs, leaves)) }
}

spec fn shares_of(jobs: [Job], leaves: [Leave]) -> [Workload] {
  jobs.map(job => job.fraction) + leaves.filter_map(leave => leave.fraction)
}

spec fn all_bottoms(shares: [Workload]) -> Int {
  claim result > 0

  if shares.is_empty() { 1 } else { shares[0].bottom() * all_bottoms(shares[1..]) }
}

spec fn other_bottoms(shares: [Workload], share: Workload) -> Int {
  claim if shares.has(share) { result * share.bottom() == all_bottoms(shares) }

  if shares.is_empty() { return 1 }
  if shares[0] == share { return all_bottoms(shares[1..]) }
  shares[0].bottom() * other_bottoms(shares[1..], share)
}

spec fn day_after(spans: [Span], start: DayNumber) -> DayNumber {
  if spans.is_empty() { start } else { spans[spans.size - 1].end }
}

spec fn lies_in(span: Span, start: Int, end: Int, jobs: [Job], leaves: [Leave]) -> Bool {
  start <= span.start
    and span.end <= end
    and is_accurate(span, jobs, leaves)
    and span.jobs.all(job => jobs.has(job))
    and span.leaves.all(leave => leaves.has(leave))
}

spec fn cover_all(jobs: [Job], leaves: [Leave], start: Int, end: Int) -> Bool {
  (every job in jobs { job.covers(start) and job.covers(end - 1) })
    and (every leave in leaves { leave.covers(start) and leave.covers(end - 1) })
}

// On these days, `held` and `taken` can stand in for all the jobs and leaves.
spec fn has_same_days(
  held: [Job],
  taken: [Leave],
  jobs: [Job],
  leaves: [Leave],
  start: DayNumber,
  end: DayNumber,
) -> Bool {
  held.all(job => jobs.has(job))
    and taken.all(leave => leaves.has(leave))
    and every day in start..end { has_same_day(day, held, taken, jobs, leaves) }
}

spec fn has_same_day(
  day: DayNumber,
  held: [Job],
  taken: [Leave],
  jobs: [Job],
  leaves: [Leave],
) -> Bool {
  opaque

  held.filter(job => job.covers(day)) == jobs.filter(job => job.covers(day))
    and taken.filter(leave => leave.covers(day)) == leaves.filter(leave => leave.covers(day))
}

proof fn only_the_entries_in_reach_matter(
  jobs: [Job],
  leaves: [Leave],
  start: DayNumber,
  end: DayNumber,
) {
  spec held = jobs.filter(job => reaches(job.from, job.to, start, end))
  spec taken = leaves.filter(leave => reaches(leave.from, leave.to, start, end))

  claim every day in start..end { has_same_day(day, held, taken, jobs, leaves) } by {
    wider_filter_is_idle(jobs, job => reaches(job.from, job.to, start, end), job => job.covers(day))
    wider_filter_is_idle(
      leaves,
      leave => reaches(leave.from, leave.to, start, end),
      leave => leave.covers(day),
    )
  }
}

proof fn wider_filter_is_idle<T: Exact>(items: [T], wide: fn(T) -> Bool, narrow: fn(T) -> Bool) {
  require every item in items { wide(item) or not narrow(item) }
  decreases items.size
  claim identical(items.filter(wide).filter(narrow), items.filter(narrow))

  if not items.is_empty() { wider_filter_is_idle(items[..items.size - 1], wide, narrow) }
}

proof fn is_one_span(span: Span, jobs: [Job], leaves: [Leave]) {
  require has_same_days(span.jobs, span.leaves, jobs, leaves, span.start, span.end)
  require cover_all(span.jobs, span.leaves, span.start, span.end)
  claim every day in span.start..span.end { is_accurate_on(day, span, jobs, leaves) } by {
    filter_all(span.jobs, job => job.covers(day))
    filter_all(span.leaves, leave => leave.covers(day))
  }
}

proof fn parts_join(
  earlier: [Span],
  later: [Span],
  held: [Job],
  taken: [Leave],
  jobs: [Job],
  leaves: [Leave],
  start: DayNumber,
  middle: DayNumber,
  end: DayNumber,
) {
  require start < middle < end, has_same_days(held, taken, jobs, leaves, start, end)
  require tiles(earlier, start, middle), tiles(later, middle, end)
  require every span in earlier { lies_in(span, start, middle, held, taken) }
  require every span in later { lies_in(span, middle, end, held, taken) }
  claim tiles(earlier + later, start, end)
  claim every span in earlier + later { lies_in(span, start, end, jobs, leaves) } by {
    prove lies_in(span, start, end, held, taken)
  }
}

proof fn span_is_its_days(
  span: Span,
  start: DayNumber,
  end: DayNumber,
  jobs: [Job],
  leaves: [Leave],
  grain: Grain,
) {
  require is_accurate(span, jobs, leaves), start <= span.start <= end <= span.end
  decreases end - start
  claim away_between(start, end, jobs, leaves, grain)
    == away_between(start, span.start, jobs, leaves, grain)
      + daily_parts(span, grain) * (end - span.start)

  if span.start < end {
    span_is_its_days(span, start, end - 1, jobs, leaves, grain)
    prove is_accurate_on(end - 1, span, jobs, leaves)
    prove away_on(end - 1, jobs, leaves, grain) == daily_parts(span, grain)
  }
}

// The span that has this day.
pub spec fn span_with(day: DayNumber, spans: [Span], start: Int, end: Int) -> Span {
  require tiles(spans, start, end), start <= day < end
  decreases spans.size
  claim spans.has(result), result.start <= day < result.end

  if day < spans[0].end { spans[0] } else { span_with(day, spans[1..], spans[0].end, end) }
}

pub proof fn lies_between(span: Span, spans: [Span], start: Int, end: Int) {
  require tiles(spans, start, end), spans.has(span)
  decreases spans.size
  claim start <= span.start, span.end <= end

  if spans.size > 1 {
    lies_between(if span == spans[0] { spans[1] } else { span }, spans[1..], spans[0].end, end)
  }
}

pub proof fn order_of_jobs_is_ignored(day: DayNumber, a: [Job], b: [Job], grain: Grain) {
  require is_permutation(a.filter(job => job.covers(day)), b.filter(job => job.covers(day)))
  claim shortfall_on(day, a, grain) == shortfall_on(day, b, grain)

  unfold shortfall_on(day, a, grain)
  unfold shortfall_on(day, b, grain)
}

pub proof fn fewer_jobs_fall_shorter(
  held: [Job],
  fewer: fn(Job) -> Bool,
  more: fn(Job) -> Bool,
  grain: Grain,
) {
  require every job in held { more(job) or not fewer(job) }
  decreases held.size
  claim worked(held.filter(fewer), grain) <= worked(held.filter(more), grain)
  claim held.filter(fewer).is_empty()
    or shortfall(held.filter(more), grain) <= shortfall(held.filter(fewer), grain)

  if not held.is_empty() {
    fewer_jobs_fall_shorter(held[..held.size - 1], fewer, more, grain)
  }
}

// Whether some jobs show less work than others doesn't depend on the grain that it's counted in.
pub proof fn shortfalls_compare_alike(
  day: DayNumber,
  a: [Job],
  b: [Job],
  one: Grain,
  other: Grain,
) {
  require suits(one, a, []), suits(one, b, []), suits(other, a, []), suits(other, b, [])
  require shortfall_on(day, a, one) <= shortfall_on(day, b, one)
  claim shortfall_on(day, a, other) <= shortfall_on(day, b, other)

  // Both sides scale by the same factor.
  shortfall_scales(day, a, one, other)
  shortfall_scales(day, b, one, other)
}

proof fn shortfall_scales(day: DayNumber, jobs: [Job], one: Grain, other: Grain) {
  require suits(one, jobs, []), suits(other, jobs, [])
  claim shortfall_on(day, jobs, one) * other.per_day == shortfall_on(day, jobs, other) * one.per_day

  unfold shortfall_on(day, jobs, one)
  unfold shortfall_on(day, jobs, other)
  work_scales(jobs.filter(job => job.covers(day)), one, other)
}

proof fn work_scales(held: [Job], one: Grain, other: Grain) {
  require suits(one, held, []), suits(other, held, [])
  decreases held.size
  claim worked(held, one) * other.per_day == worked(held, other) * one.per_day

  last = held.last() else return
  work_scales(held[..held.size - 1], one, other)
  fraction.parts_scale(last.fraction, one, other)
}

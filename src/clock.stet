// The career clock. It cuts a stretch of the calendar into spans in which nothing starts or ends,
// and runs through each at one speed. A day is in just one span, so it can't be taken off twice.
import time { Date, DayNumber }
import ./fraction { Fraction, Grain }
import ./history { Job, Leave, Workload }

part proofs/clock

// The days from `start` up to but not including `end`, and the entries that cover all of them.
pub data Span { start: DayNumber, end: DayNumber, jobs: List<Job>, leaves: List<Leave> }
  where start < end

pub data Timeline { spans: List<Span>, days_away: Fraction }

pub fn Span.first_day(self) -> Date { Date.from_day_number(@start) }
pub fn Span.last_day(self) -> Date { Date.from_day_number(@end - 1) }

// The part of each day that doesn't count. Leave and the jobs' shortfall add up, as far as a day.
pub fn Span.share_away(self) -> Fraction {
  claim result.top() <= result.bottom()
  claim if @has_whole_leave() { result.equals(1, 1) }
  claim every grain: Grain {
    if @fits(grain) { result.is_exactly(daily_parts(self, grain), grain) }
  }

  if @leaves.is_empty() { return @shortfall() }
  if @has_whole_leave() { return Fraction.one() }

  total = @leave_share().plus(@shortfall())
  if total.exceeds(Fraction.one()) { Fraction.one() } else { total }
}

pub fn Span.has_whole_leave(self) -> Bool { @leaves.any(leave => not leave.is_part_time()) }

// Leaves that overlap may be the same hours, as for twins, so only the largest counts.
fn Span.leave_share(self) -> Fraction {
  claim every grain: Grain {
    if @fits(grain) { result.is_exactly(largest_share(@leaves, grain), grain) }
  }

  var largest = Fraction.zero()
  for leave in @leaves {
    share = leave.share()
    if share.exceeds(largest) { largest = share }
  }

  largest
}

// How far the jobs, added up, fall short of full time. A day with no job on record counts in full,
// so a hole in a history earns nothing.
pub fn Span.shortfall(self) -> Fraction {
  claim result.top() <= result.bottom()
  claim every grain: Grain {
    if @fits(grain) { result.is_exactly(shortfall(@jobs, grain), grain) }
  }

  if @jobs.is_empty() { return Fraction.zero() }

  var workload = Fraction.zero()
  for at, job in @jobs {
    invariant every grain: Grain {
      if @fits(grain) { workload.is_exactly(worked(@jobs[..at], grain), grain) }
    }

    workload = workload.plus(job.fraction)
  }

  Fraction.one().excess_over(workload)
}

pub fn Span.days_away(self) -> Fraction {
  claim result.is_at_most(@end - @start) by {
    fraction.share_is_at_most_all(result, @share_away(), @end - @start)
  }

  claim every grain: Grain {
    if @fits(grain) { result.is_exactly(@parts_away(grain), grain) }
  }

  @share_away().times(@end - @start)
}

// Runs the clock from `start` up to but not including `end`. Every job and leave given is counted.
pub fn run(jobs: [Job], leaves: [Leave], start: DayNumber, end: DayNumber) -> Timeline {
  require start <= end

  // Whatever overlaps, no more days are taken off than have passed.
  claim result.days_away.is_at_most(end - start)
  claim tiles(result.spans, start, end)
  claim every span in result.spans { is_accurate(span, jobs, leaves) }
  claim every span in result.spans { span.leaves.all(leave => leaves.has(leave)) }

  // The total is exactly that of the days, taken one at a time, and also that of the spans.
  claim every grain: Grain {
    if suits(grain, jobs, leaves) {
      result.days_away.is_exactly(away_between(start, end, jobs, leaves, grain), grain)
        and result.adds_up(grain)
    }
  }

  spans = if start < end { spans_between(start, end, jobs, leaves) } else { List<Span>() }
  var days_away = Fraction.zero()
  for at, span in spans {
    // The spans so far have taken off no more than their days.
    invariant days_away.is_at_most(day_after(spans[..at], start) - start)
    invariant every grain: Grain {
      if suits(grain, jobs, leaves) {
        days_away.is_exactly(
          away_between(start, day_after(spans[..at], start), jobs, leaves, grain),
          grain,
        ) and days_away.parts(grain) == spans[..at].sum(each => each.parts_away(grain))
      }
    }

    prove span.start == day_after(spans[..at], start), span.end == day_after(spans[..at + 1], start)
    prove every grain: Grain {
      away_between(start, span.end, jobs, leaves, grain)
        == away_between(start, span.start, jobs, leaves, grain) + span.parts_away(grain)
    } by {
      span_is_its_days(span, start, span.end, jobs, leaves, grain)
    }

    prove every grain: Grain {
      if suits(grain, jobs, leaves) { span.fits(grain) }
    }

    in_span = span.days_away()
    spec before = days_away
    days_away = days_away.plus(in_span)
    proof fraction.bounds_add(days_away, before, span.start - start, in_span, span.end - span.start)
  }

  Timeline { spans, days_away }
}

// Cuts the days in two where an entry starts or ends, and gives each part just the entries that
// reach into it, so that a long history isn't searched again for every span.
fn spans_between(start: DayNumber, end: DayNumber, jobs: [Job], leaves: [Leave]) -> List<Span> {
  require start < end
  decreases end - start
  claim tiles(result, start, end)
  claim every span in result { lies_in(span, start, end, jobs, leaves) }

  held = jobs.filter(job => reaches(job.from, job.to, start, end))
  taken = leaves.filter(leave => reaches(leave.from, leave.to, start, end))
  prove has_same_days(held, taken, jobs, leaves, start, end) by {
    only_the_entries_in_reach_matter(jobs, leaves, start, end)
  }

  changes = days_of_change(held, taken, start, end).sorted()
  if changes.is_empty() {
    span = Span { start, end, jobs: held, leaves: taken }
    proof is_one_span(span, jobs, leaves)
    return [span]
  }

  middle = changes[changes.size / 2]
  earlier = spans_between(start, middle, held, taken)
  later = spans_between(middle, end, held, taken)
  proof parts_join(earlier, later, held, taken, jobs, leaves, start, middle, end)
  earlier + later
}

// Whether the entry `from` .. `to` covers any of the days from `start` up to `end`.
fn reaches(from: Date, to: Date?, start: DayNumber, end: DayNumber) -> Bool {
  from.day_number() < end and (to is not some(last) or start <= last.day_number())
}

// The days after `start` and before `end` on which one of these entries begins, or has just ended.
fn days_of_change(
  jobs: [Job],
  leaves: [Leave],
  start: DayNumber,
  end: DayNumber,
) -> List<DayNumber> {
  require start < end
  proved require jobs.all(job => reaches(job.from, job.to, start, end))
  proved require leaves.all(leave => reaches(leave.from, leave.to, start, end))
  claim every day in result { start < day < end }
  claim if result.is_empty() { cover_all(jobs, leaves, start, end) }

  var days = List<DayNumber>()
  for at, job in jobs {
    invariant if days.is_empty() { cover_all(jobs[..at], [], start, end) }

    add_changes(edit days, job.from, job.to, start, end)
  }

  for at, leave in leaves {
    invariant if days.is_empty() { cover_all(jobs, leaves[..at], start, end) }

    add_changes(edit days, leave.from, leave.to, start, end)
  }

  days
}

fn add_changes(
  edit days: List<DayNumber>,
  from: Date,
  to: Date?,
  start: DayNumber,
  end: DayNumber,
) {
  if start < from.day_number() { days.push(from.day_number()) }
  if to is some(last) and last.day_number() + 1 < end { days.push(last.day_number() + 1) }
}

// The spans follow one another from `start` to `end`, with no gap and no overlap.
pub spec fn tiles(spans: [Span], start: Int, end: Int) -> Bool {
  if spans.is_empty() { return start == end }
  spans[0].start == start
    and spans[spans.size - 1].end == end
    and every at in 1..spans.size { spans[at].start == spans[at - 1].end }
}

// On each of its days, a span has exactly the entries that cover that day.
pub spec fn is_accurate(span: Span, jobs: [Job], leaves: [Leave]) -> Bool {
  every day in span.start..span.end { is_accurate_on(day, span, jobs, leaves) }
}

pub spec fn is_accurate_on(day: DayNumber, span: Span, jobs: [Job], leaves: [Leave]) -> Bool {
  opaque

  span.jobs == jobs.filter(job => job.covers(day))
    and span.leaves == leaves.filter(leave => leave.covers(day))
}

// Whether each entry's fraction is a whole number of this grain's parts.
pub spec fn suits(grain: Grain, jobs: [Job], leaves: [Leave]) -> Bool {
  (every job in jobs { job.fraction.fits(grain) }) and every leave in leaves { leave.fits(grain) }
}

pub spec fn Span.fits(self, grain: Grain) -> Bool { suits(grain, @jobs, @leaves) }

// What's taken off from `start` up to but not including `end`, a day at a time.
pub spec fn away_between(
  start: DayNumber,
  end: DayNumber,
  jobs: [Job],
  leaves: [Leave],
  grain: Grain,
) -> Int {
  decreases end - start

  if end <= start { return 0 }
  away_between(start, end - 1, jobs, leaves, grain) + away_on(end - 1, jobs, leaves, grain)
}

// A day loses its largest share of leave and its jobs' shortfall, as far as the whole day.
pub spec fn away_on(day: DayNumber, jobs: [Job], leaves: [Leave], grain: Grain) -> Int {
  claim 0 <= result <= grain.per_day

  min(leave_on(day, leaves, grain) + shortfall_on(day, jobs, grain), grain.per_day)
}

pub spec fn shortfall_on(day: DayNumber, jobs: [Job], grain: Grain) -> Int {
  opaque

  claim 0 <= result <= grain.per_day, if jobs.is_empty() { result == 0 }

  shortfall(jobs.filter(job => job.covers(day)), grain)
}

pub spec fn leave_on(day: DayNumber, leaves: [Leave], grain: Grain) -> Int {
  opaque

  claim result >= 0
  claim every leave in leaves {
    if leave.covers(day) { leave.parts(grain) <= result }
  }

  claim result == 0 or any leave in leaves { leave.covers(day) and leave.parts(grain) == result }

  largest_share(leaves.filter(leave => leave.covers(day)), grain)
}

spec fn largest_share(taken: [Leave], grain: Grain) -> Int {
  claim result >= 0, every leave in taken { leave.parts(grain) <= result }
  claim result == 0 or any leave in taken { leave.parts(grain) == result }

  last = taken.last() else return 0
  max(largest_share(taken[..taken.size - 1], grain), last.parts(grain))
}

pub spec fn shortfall(held: [Job], grain: Grain) -> Int {
  claim 0 <= result <= grain.per_day

  if held.is_empty() { 0 } else { max(grain.per_day - worked(held, grain), 0) }
}

spec fn worked(held: [Job], grain: Grain) -> Int { held.sum(job => job.fraction.parts(grain)) }

spec fn daily_parts(span: Span, grain: Grain) -> Int {
  min(largest_share(span.leaves, grain) + shortfall(span.jobs, grain), grain.per_day)
}

pub spec fn Span.parts_away(self, grain: Grain) -> Int {
  daily_parts(self, grain) * (@end - @start)
}

pub spec fn Timeline.adds_up(self, grain: Grain) -> Bool {
  @spans.all(span => span.fits(grain))
    and @days_away.is_exactly(@spans.sum(span => span.parts_away(grain)), grain)
}

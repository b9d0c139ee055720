// Why `leaving_out` hides no work, and leaves out no job that could stay.
part of grounds

spec fn shows_all_work(span: Span, left_out: [Job], grain: Grain) -> Bool {
  shown = span.jobs.filter(job => not left_out.has(job))
  if not span.leaves.is_empty() or not span.fits(grain) { return true }
  clock.shortfall(shown, grain) <= clock.shortfall(span.jobs, grain)
}

proof fn no_work_is_hidden(left_out: [Job], kept: Grounds, spans: [Span], grain: Grain) {
  spec start = kept.doctorate.day_number()
  spec end = kept.round.day_number()
  spec jobs = kept.jobs.filter(job => not left_out.has(job))

  require clock.tiles(spans, start, end), kept.fits(grain)
  require every span in spans { clock.is_accurate(span, kept.jobs, []) }
  require every span in spans { shows_all_work(span, left_out, grain) }

  claim every day in start..end {
    clock.shortfall_on(day, jobs, grain) <= clock.shortfall_on(day, kept.jobs, grain)
  } by {
    span = clock.span_with(day, spans, start, end)
    prove clock.is_accurate_on(day, span, kept.jobs, [])
    unfold clock.is_accurate_on(day, span, kept.jobs, [])
    unfold clock.shortfall_on(day, jobs, grain)
    unfold clock.shortfall_on(day, kept.jobs, grain)
    filters_commute(kept.jobs, job => not left_out.has(job), job => job.covers(day))
    prove shows_all_work(span, left_out, grain), span.fits(grain)
  }
}

proof fn filters_commute<T: Exact>(items: [T], f: fn(T) -> Bool, g: fn(T) -> Bool) {
  decreases items.size
  claim identical(items.filter(f).filter(g), items.filter(g).filter(f))

  if not items.is_empty() { filters_commute(items[..items.size - 1], f, g) }
}

spec fn Selection.avoids(self, jobs: [Job]) -> Bool {
  every job in jobs { not @jobs.has(job) }
}

// A selection that has none of `jobs`, and hides no work, has none of those that are `left_out`.
spec fn are_forced_out(left_out: [Job], jobs: [Job], kept: Grounds) -> Bool {
  every selection: Selection {
    if selection.hides_no_work(kept) and selection.avoids(jobs) { selection.avoids(left_out) }
  }
}

spec fn is_a_span_of_jobs(span: Span, kept: Grounds) -> Bool {
  kept.doctorate.day_number() <= span.start < kept.round.day_number()
    and span.jobs == kept.jobs.filter(job => job.covers(span.start))
    and span.leaves.is_empty()
    and span.fits(kept.grain())
}

// If the jobs that are left hide some of a span's work, so do any of them but none.
proof fn a_span_is_forced_out(span: Span, left_out: [Job], jobs: [Job], kept: Grounds) {
  spec grain = kept.grain()
  spec day = span.start

  require are_forced_out(left_out, jobs, kept), not shows_all_work(span, left_out, grain)
  require is_a_span_of_jobs(span, kept)

  claim every selection: Selection {
    if selection.hides_no_work(kept) and selection.avoids(jobs) { selection.avoids(span.jobs) }
  } by {
    unfold clock.shortfall_on(day, selected(kept, selection).jobs, grain)
    unfold clock.shortfall_on(day, kept.jobs, grain)
    filters_commute(kept.jobs, job => selection.jobs.has(job), job => job.covers(day))
    clock.fewer_jobs_fall_shorter(
      span.jobs,
      job => selection.jobs.has(job),
      job => not left_out.has(job),
      grain,
    )
  }
}

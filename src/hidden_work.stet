// Leaving jobs out without hiding work. Jobs that are held together add up, so a side job that's
// shown without the main one would look like time away.
part of grounds

// Any set of jobs that a funder might be shown.
pub spec data Selection { jobs: List<Job> }

pub spec fn selected(offered: Grounds, selection: Selection) -> Grounds {
  Grounds { ..offered, jobs: offered.jobs.filter(job => selection.jobs.has(job)) }
}

// Whether these jobs never show less work than was done.
pub spec fn Selection.hides_no_work(self, offered: Grounds) -> Bool {
  opaque

  selected(offered, self).is_within(offered, offered.grain())
}

// Leaves out `jobs`, and any other that would then make the workload look smaller than it was.
pub fn leaving_out(kept: Grounds, jobs: [Job]) -> Grounds {
  claim result == Grounds { ..kept, jobs: kept.jobs.filter(job => result.jobs.has(job)) }
  claim every each in result.jobs { kept.jobs.has(each) and not jobs.has(each) }
  claim every grain: Grain {
    if kept.fits(grain) { result.is_within(kept, grain) }
  }

  claim every selection: Selection {
    if selection.hides_no_work(kept) and selection.avoids(jobs) {
      every job in kept.jobs { result.jobs.has(job) or not selection.jobs.has(job) }
    }
  }

  spans = clock.run(kept.jobs, [], kept.doctorate.day_number(), kept.round.day_number()).spans
  var left_out = copy jobs
  prove every span in spans { is_a_span_of_jobs(span, kept) } by {
    prove clock.is_accurate_on(span.start, span, kept.jobs, [])
    clock.lies_between(span, spans, kept.doctorate.day_number(), kept.round.day_number())
  }

  // A span that's been mended has no jobs left to show, so each pass settles at least one for good.
  while spans.any(span => hides_work(span, left_out)) {
    invariant are_forced_out(left_out, jobs, kept)  // No job goes that could honestly stay.

    // Going both ways follows a chain of overlapping jobs to its ends in one pass.
    for span in spans + spans.reversed() {
      prove is_a_span_of_jobs(span, kept)
      if hides_work(span, left_out) {
        proof a_span_is_forced_out(span, left_out, jobs, kept)
        left_out.extend(span.jobs)
      }
    }
  }

  fewer = Grounds { ..kept, jobs: kept.jobs.filter(each => not left_out.has(each)) }
  prove every grain: Grain {
    if kept.fits(grain) { fewer.is_within(kept, grain) }
  } by {
    no_work_is_hidden(left_out, kept, spans, grain)
  }

  fewer
}

// A day with no job shown counts in full, so only a span that keeps some of its jobs can hide work.
fn hides_work(span: Span, left_out: [Job]) -> Bool {
  claim every grain: Grain {
    if span.leaves.is_empty() and span.fits(grain) {
      result == not shows_all_work(span, left_out, grain)
    }
  }

  shown = Span { ..span, jobs: span.jobs.filter(job => not left_out.has(job)) }
  shown.share_away().exceeds(span.share_away())
}

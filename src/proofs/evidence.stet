// Why one pass leaves just enough. A ground that was needed when it was tried is still needed once
// others have gone, by `age.qualifies_on_more`.
part of evidence

spec fn is_tried(
  before: Grounds,
  trial: Grounds,
  after: Grounds,
  fellowship: Fellowship,
  grain: Grain,
) -> Bool {
  after == if qualifies(trial, fellowship, grain) { trial } else { before }
}

spec fn has_illness_last(leaves: [Leave]) -> Bool {
  every later in 0..leaves.size {
    every earlier in 0..later {
      leaves[later].kind is :illness or leaves[earlier].kind is not :illness
    }
  }
}

// Only leave has been dropped, and the leaves from `at` on have been found to be needed.
spec fn has_leaves_settled(
  kept: Grounds,
  at: Int,
  offered: Grounds,
  fellowship: Fellowship,
  grain: Grain,
) -> Bool {
  0 <= at <= kept.leaves.size
    and kept == Grounds { ..offered, leaves: kept.leaves }
    and qualifies(kept, fellowship, grain)
    and (every leave in kept.leaves { offered.leaves.has(leave) })
    and (every leave in kept.leaves[at..] {
      not qualifies(without_leave(kept, leave), fellowship, grain)
    })
    and not (has_illness(kept.leaves[at..])
      and qualifies(without_illness(offered), fellowship, grain))
}

proof fn a_leave_is_settled(
  before: Grounds,
  after: Grounds,
  at: Int,
  sorted: [Leave],
  offered: Grounds,
  fellowship: Fellowship,
  grain: Grain,
) {
  spec trial = Grounds { ..before, leaves: before.leaves.without(at) }

  require 0 <= at < sorted.size, has_leaves_settled(before, at + 1, offered, fellowship, grain)
  require before.leaves[..at + 1] == sorted[..at + 1], has_illness_last(sorted)
  require every leave in offered.leaves { sorted.has(leave) }
  require is_tried(before, trial, after, fellowship, grain)

  claim has_leaves_settled(after, at, offered, fellowship, grain),
    after.leaves[..at] == sorted[..at]

  if qualifies(trial, fellowship, grain) {
    still_needed(trial, before, fellowship, grain)
    return
  }

  tried = before.leaves[at]
  age.qualifies_on_more(without_leave(before, tried), trial, fellowship, grain)

  // No other kind of leave has been tried yet, so the trial had all of those.
  if tried.kind is :illness {
    prove sorted[at] == tried
    prove every leave in sorted { leave.kind is :illness or sorted[..at + 1].has(leave) }
    age.qualifies_on_more(without_illness(offered), trial, fellowship, grain)
  }
}

// Only extensions have been dropped, and those from `at` on have been found to be needed.
spec fn has_extensions_settled(
  kept: Grounds,
  at: Int,
  start: Grounds,
  fellowship: Fellowship,
  grain: Grain,
) -> Bool {
  0 <= at <= kept.extensions.size
    and kept == Grounds { ..start, extensions: kept.extensions }
    and qualifies(kept, fellowship, grain)
    and kept.is_within(start, grain)
    and every each in kept.extensions[at..] {
      not qualifies(without_extension(kept, each), fellowship, grain)
    }
}

proof fn an_extension_is_settled(
  before: Grounds,
  after: Grounds,
  at: Int,
  start: Grounds,
  fellowship: Fellowship,
  grain: Grain,
) {
  spec trial = Grounds { ..before, extensions: before.extensions.without(at) }

  require 0 <= at, has_extensions_settled(before, at + 1, start, fellowship, grain)
  require is_tried(before, trial, after, fellowship, grain)

  claim has_extensions_settled(after, at, start, fellowship, grain)

  tried = before.extensions[at]

  if qualifies(trial, fellowship, grain) {
    still_needed(trial, before, fellowship, grain)
  } else {
    age.qualifies_on_more(without_extension(before, tried), trial, fellowship, grain)
  }
}

proof fn still_needed(less: Grounds, more: Grounds, fellowship: Fellowship, grain: Grain) {
  require less.is_within(more, grain)
  claim if qualifies(without_jobs(less), fellowship, grain) {
    qualifies(without_jobs(more), fellowship, grain)
  }

  claim every leave: Leave {
    if qualifies(without_leave(less, leave), fellowship, grain) {
      qualifies(without_leave(more, leave), fellowship, grain)
    }
  } by {
    prove every each in more.leaves { each == leave or without_leave(more, leave).leaves.has(each) }
    age.qualifies_on_more(without_leave(less, leave), without_leave(more, leave), fellowship, grain)
  }

  claim every each: Extension {
    if qualifies(without_extension(less, each), fellowship, grain) {
      qualifies(without_extension(more, each), fellowship, grain)
    }
  } by {
    age.qualifies_on_more(
      without_extension(less, each),
      without_extension(more, each),
      fellowship,
      grain,
    )
  }
}

proof fn all_is_settled(
  offered: Grounds,
  after_leaves: Grounds,
  after_jobs: Grounds,
  kept: Grounds,
  fellowship: Fellowship,
  grain: Grain,
) {
  require has_leaves_settled(after_leaves, 0, offered, fellowship, grain)
  require is_tried(after_leaves, without_jobs(after_leaves), after_jobs, fellowship, grain)
  require has_extensions_settled(kept, 0, after_jobs, fellowship, grain)
  claim is_just_enough(kept, offered, fellowship, grain)

  still_needed(kept, after_leaves, fellowship, grain)
}

spec fn lists(
  evidence: [Evidence],
  leaves: [Leave],
  jobs: [Job],
  extensions: [Extension],
  fellowship: Fellowship,
) -> Bool {
  evidence.first()?.subject == :application
    and (every item in evidence { item.has_its_documents(fellowship) })
    and evidence.filter_map(item => item.leave()) == leaves
    and evidence.filter_map(item => item.job()) == jobs
    and evidence.filter_map(item => item.extension()) == extensions
}

proof fn can_stand_in(
  shown: Grounds,
  kept: Grounds,
  offered: Grounds,
  fellowship: Fellowship,
  grain: Grain,
) {
  require is_just_enough(kept, offered, fellowship, grain)
  require shown == Grounds { ..kept, leaves: shown.leaves, jobs: shown.jobs }
  require is_permutation(shown.leaves, kept.leaves)
  require shows_same_work(shown.jobs, kept, grain), every job in shown.jobs { kept.jobs.has(job) }
  claim is_just_enough(shown, offered, fellowship, grain)

  age.qualifies_on_more(kept, shown, fellowship, grain)
  still_needed(shown, kept, fellowship, grain)
  if not shown.jobs.is_empty() { prove kept.jobs.has(shown.jobs[0]) }
}

// Any choice does without a child's leave or their extension, so one of the two would be spare.
proof fn no_child_is_shown_twice(
  shown: Grounds,
  offered: Grounds,
  fellowship: Fellowship,
  grain: Grain,
) {
  require is_just_enough(shown, offered, fellowship, grain)
  claim fellowship.child_extension.adds_to_leave or children.never_both(shown)

  if fellowship.child_extension.adds_to_leave { return }
  prove every extension in shown.extensions {
    every leave in shown.leaves { leave.child != extension.child }
  } by {
    one_is_spare(shown, leave, extension, fellowship, grain)
  }
}

proof fn one_is_spare(
  shown: Grounds,
  leave: Leave,
  extension: Extension,
  fellowship: Fellowship,
  grain: Grain,
) {
  spec is_one_spare = qualifies(without_leave(shown, leave), fellowship, grain)
    or qualifies(without_extension(shown, extension), fellowship, grain)

  require qualifies(shown, fellowship, grain), leave.child == extension.child
  require not fellowship.child_extension.adds_to_leave

  claim is_one_spare

  prove every choice: Choice {
    if age.meets_limit(age.allowed(shown, choice, fellowship), fellowship, grain) { is_one_spare }
  } by {
    claimed = age.allowed(shown, choice, fellowship)
    age.a_choice_is_fair(shown, choice, shown, fellowship, grain)
    if claimed.extensions.has(extension) {
      prove not claimed.leaves.has(leave)
      prove every each in shown.leaves {
        each == leave or without_leave(shown, leave).leaves.has(each)
      }

      age.qualifies_by(claimed, without_leave(shown, leave), fellowship, grain)
    } else {
      age.qualifies_by(claimed, without_extension(shown, extension), fellowship, grain)
    }
  }
}

spec fn shows_same_work(jobs: [Job], kept: Grounds, grain: Grain) -> Bool {
  every day in kept.doctorate.day_number()..kept.round.day_number() {
    clock.shortfall_on(day, jobs, grain) == clock.shortfall_on(day, kept.jobs, grain)
  }
}

spec fn with_part_time(spans: [Span]) -> List<Span> {
  spans.filter(span => span.jobs.any(job => not job.fraction.is_at_least(1)))
}

spec fn held_in(spans: [Span], jobs: [Job]) -> List<Job> {
  jobs.filter(job => is_held_in(spans, job))
}

spec fn is_held_in(spans: [Span], job: Job) -> Bool { spans.any(span => job.covers(span.start)) }

proof fn work_is_unchanged(jobs: [Job], kept: Grounds, spans: [Span], grain: Grain) {
  spec start = kept.doctorate.day_number()
  spec end = kept.round.day_number()

  require clock.tiles(spans, start, end), clock.suits(grain, kept.jobs)
  require every span in spans { clock.is_accurate(span, kept.jobs, kept.leaves) }
  require is_permutation(jobs, held_in(with_part_time(spans), kept.jobs))

  claim shows_same_work(jobs, kept, grain)

  prove every job in jobs { kept.jobs.has(job) }
  prove every day in start..end {
    clock.shortfall_on(day, jobs, grain) == clock.shortfall_on(day, kept.jobs, grain)
  } by {
    span = clock.span_with(day, spans, start, end)
    same_jobs_all_span(day, span, kept)
    if span.jobs.any(job => not job.fraction.is_at_least(1)) {
      all_are_held(day, with_part_time(spans), kept.jobs)
      clock.order_of_jobs_is_ignored(day, jobs, kept.jobs, grain)
    } else {
      clock.full_time_takes_nothing_off(day, kept.jobs, grain)
      clock.full_time_takes_nothing_off(day, jobs, grain)
    }
  }
}

proof fn same_jobs_all_span(day: DayNumber, span: Span, kept: Grounds) {
  require clock.is_accurate(span, kept.jobs, kept.leaves), span.start <= day < span.end
  claim every job in kept.jobs {
    if job.covers(day) { span.jobs.has(job) and job.covers(span.start) }
  }

  prove clock.is_accurate_on(day, span, kept.jobs, kept.leaves)
  prove clock.is_accurate_on(span.start, span, kept.jobs, kept.leaves)
}

proof fn all_are_held(day: DayNumber, spans: [Span], jobs: [Job]) {
  require every job in jobs {
    if job.covers(day) { is_held_in(spans, job) }
  }

  claim held_in(spans, jobs).filter(job => job.covers(day)) == jobs.filter(job => job.covers(day))
}

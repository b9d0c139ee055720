// Why trying each entry once leaves just enough. One that was needed when it was tried is still
// needed once others have gone, by `age.qualifies_on_more`.
part of claiming

spec fn is_tried(
  before: Grounds,
  trial: Grounds,
  after: Grounds,
  fellowship: Fellowship,
  spare: Int,
  grain: Grain,
) -> Bool {
  after == if qualifies(trial, fellowship, spare, grain) { trial } else { before }
}

spec fn has_illness_last(leaves: [Leave]) -> Bool {
  every later in 0..leaves.size {
    every earlier in 0..later {
      leaves[later].kind is :illness or leaves[earlier].kind is not :illness
    }
  }
}

// Only leave has been dropped, and the leaves from `at` on have been found to be needed.
spec fn has_leaves_settled(
  kept: Grounds,
  at: Int,
  offered: Grounds,
  fellowship: Fellowship,
  spare: Int,
  grain: Grain,
) -> Bool {
  0 <= at <= kept.leaves.size
    and kept == Grounds { ..offered, leaves: kept.leaves }
    and qualifies(kept, fellowship, spare, grain)
    and (every leave in kept.leaves { offered.leaves.has(leave) })
    and (every leave in kept.leaves[at..] {
      not qualifies(without_leave(kept, leave), fellowship, spare, grain)
    })
    and not (has_illness(kept.leaves[at..])
      and qualifies(without_illness(offered), fellowship, spare, grain))
}

proof fn a_leave_is_settled(
  before: Grounds,
  after: Grounds,
  at: Int,
  sorted: [Leave],
  offered: Grounds,
  fellowship: Fellowship,
  spare: Int,
  grain: Grain,
) {
  spec trial = Grounds { ..before, leaves: before.leaves.without(at) }

  require 0 <= at < sorted.size,
    has_leaves_settled(before, at + 1, offered, fellowship, spare, grain)
  require before.leaves[..at + 1] == sorted[..at + 1], has_illness_last(sorted)
  require every leave in offered.leaves { sorted.has(leave) }
  require is_tried(before, trial, after, fellowship, spare, grain)

  claim has_leaves_settled(after, at, offered, fellowship, spare, grain),
    after.leaves[..at] == sorted[..at]

  if qualifies(trial, fellowship, spare, grain) {
    still_needed(trial, before, fellowship, spare, grain)
    return
  }

  tried = before.leaves[at]
  age.qualifies_on_more(without_leave(before, tried), trial, fellowship, spare, grain)

  // No other kind of leave has been tried yet, so the trial had all of those.
  if tried.kind is :illness {
    prove sorted[at] == tried
    prove every leave in sorted { leave.kind is :illness or sorted[..at + 1].has(leave) }
    age.qualifies_on_more(without_illness(offered), trial, fellowship, spare, grain)
  }
}

spec fn has_illnesses_settled(
  kept: [Leave],
  at: Int,
  offered: Grounds,
  fellowship: Fellowship,
  spare: Int,
  grain: Grain,
) -> Bool {
  0 <= at <= kept.size and every leave in kept[at..] {
    not is_needless_illness(leave, kept, offered, fellowship, spare, grain)
  }
}

proof fn an_illness_is_settled(
  before: Grounds,
  after: Grounds,
  at: Int,
  sorted: [Leave],
  offered: Grounds,
  fellowship: Fellowship,
  spare: Int,
  grain: Grain,
) {
  spec trial = Grounds { ..before, leaves: before.leaves.without(at) }

  require 0 <= at < sorted.size, before == Grounds { ..offered, leaves: before.leaves }
  require has_illnesses_settled(before.leaves, at + 1, offered, fellowship, spare, grain)
  require before.leaves[..at + 1] == sorted[..at + 1], has_illness_last(sorted)
  require every leave in offered.leaves { sorted.has(leave) }
  require is_tried(before, trial, after, fellowship, spare, grain)

  claim has_illnesses_settled(after.leaves, at, offered, fellowship, spare, grain)

  if qualifies(trial, fellowship, spare, grain) {
    illness_is_still_needed(trial.leaves, before.leaves, offered, fellowship, spare, grain)
    return
  }

  // No other kind of leave has been tried yet, so the trial had all of those.
  tried = before.leaves[at]
  if tried.kind is :illness {
    rest = without_leave(with_illnesses(before.leaves, offered), tried)
    prove every leave in rest.leaves { before.leaves.has(leave) and leave != tried }
    age.qualifies_on_more(rest, trial, fellowship, spare, grain)
  }
}

pub proof fn illness_is_still_needed(
  fewer: [Leave],
  more: [Leave],
  offered: Grounds,
  fellowship: Fellowship,
  spare: Int,
  grain: Grain,
) {
  require every leave in fewer { leave.kind is not :illness or more.has(leave) }
  claim every leave: Leave {
    if is_needless_illness(leave, fewer, offered, fellowship, spare, grain) {
      is_needless_illness(leave, more, offered, fellowship, spare, grain)
    }
  } by {
    on_fewer = without_leave(with_illnesses(fewer, offered), leave)
    on_more = without_leave(with_illnesses(more, offered), leave)
    age.qualifies_on_more(on_fewer, on_more, fellowship, spare, grain)
  }
}

// Only jobs have been dropped, and if the round can do without any, so has each that was `tried`.
spec fn has_jobs_settled(
  kept: Grounds,
  tried: [Job],
  start: Grounds,
  fellowship: Fellowship,
  spare: Int,
  grain: Grain,
) -> Bool {
  kept == Grounds { ..start, jobs: kept.jobs }
    and qualifies(kept, fellowship, spare, grain)
    and kept.is_within(start, grain)
    and every job in kept.jobs {
      start.jobs.has(job)
        and not (tried.has(job) and qualifies(without_jobs(start), fellowship, spare, grain))
    }
}

proof fn a_job_is_settled(
  before: Grounds,
  trial: Grounds,
  after: Grounds,
  tried: [Job],
  start: Grounds,
  fellowship: Fellowship,
  spare: Int,
  grain: Grain,
) {
  spec last = tried.size - 1

  require 0 <= last, has_jobs_settled(before, tried[..last], start, fellowship, spare, grain)
  require trial == Grounds { ..before, jobs: trial.jobs }, trial.is_within(before, grain)
  require every job in trial.jobs { before.jobs.has(job) and job != tried[last] }
  require is_tried(before, trial, after, fellowship, spare, grain)

  claim has_jobs_settled(after, tried, start, fellowship, spare, grain)

  age.qualifies_on_more(without_jobs(start), trial, fellowship, spare, grain)
}

// Only extensions have been dropped, and those from `at` on have been found to be needed.
spec fn has_extensions_settled(
  kept: Grounds,
  at: Int,
  start: Grounds,
  fellowship: Fellowship,
  spare: Int,
  grain: Grain,
) -> Bool {
  0 <= at <= kept.extensions.size
    and kept == Grounds { ..start, extensions: kept.extensions }
    and qualifies(kept, fellowship, spare, grain)
    and kept.is_within(start, grain)
    and every each in kept.extensions[at..] {
      not qualifies(without_extension(kept, each), fellowship, spare, grain)
    }
}

proof fn an_extension_is_settled(
  before: Grounds,
  after: Grounds,
  at: Int,
  start: Grounds,
  fellowship: Fellowship,
  spare: Int,
  grain: Grain,
) {
  spec trial = Grounds { ..before, extensions: before.extensions.without(at) }

  require 0 <= at, has_extensions_settled(before, at + 1, start, fellowship, spare, grain)
  require is_tried(before, trial, after, fellowship, spare, grain)

  claim has_extensions_settled(after, at, start, fellowship, spare, grain)

  tried = before.extensions[at]

  if qualifies(trial, fellowship, spare, grain) {
    still_needed(trial, before, fellowship, spare, grain)
  } else {
    age.qualifies_on_more(without_extension(before, tried), trial, fellowship, spare, grain)
  }
}

proof fn still_needed(
  less: Grounds,
  more: Grounds,
  fellowship: Fellowship,
  spare: Int,
  grain: Grain,
) {
  require less.is_within(more, grain)
  claim if qualifies(without_jobs(less), fellowship, spare, grain) {
    qualifies(without_jobs(more), fellowship, spare, grain)
  }

  claim every leave: Leave {
    if qualifies(without_leave(less, leave), fellowship, spare, grain) {
      qualifies(without_leave(more, leave), fellowship, spare, grain)
    }
  } by {
    prove every each in more.leaves { each == leave or without_leave(more, leave).leaves.has(each) }
    age.qualifies_on_more(
      without_leave(less, leave),
      without_leave(more, leave),
      fellowship,
      spare,
      grain,
    )
  }

  claim every each: Extension {
    if qualifies(without_extension(less, each), fellowship, spare, grain) {
      qualifies(without_extension(more, each), fellowship, spare, grain)
    }
  } by {
    age.qualifies_on_more(
      without_extension(less, each),
      without_extension(more, each),
      fellowship,
      spare,
      grain,
    )
  }
}

proof fn all_is_settled(
  offered: Grounds,
  after_leaves: Grounds,
  after_jobs: Grounds,
  kept: Grounds,
  fellowship: Fellowship,
  spare: Int,
  grain: Grain,
) {
  require has_leaves_settled(after_leaves, 0, offered, fellowship, spare, grain)
  require has_jobs_settled(after_jobs, after_leaves.jobs, after_leaves, fellowship, spare, grain)
  require has_extensions_settled(kept, 0, after_jobs, fellowship, spare, grain)
  claim is_just_enough(kept, offered, fellowship, spare, grain)

  still_needed(kept, after_leaves, fellowship, spare, grain)
}

proof fn illness_has_no_fraction(leaves: [Leave], named: [Leave]) {
  decreases leaves.size
  claim leaves
      .filter(leave => leave.kind is not :illness or named.has(leave))
      .filter_map(leave => leave.fraction)
    == leaves.filter_map(leave => leave.fraction)

  if not leaves.is_empty() { illness_has_no_fraction(leaves[..leaves.size - 1], named) }
}

// What's just enough of some illnesses and everything else is just enough of all that's offered.
proof fn other_illnesses_are_ignored(
  kept: Grounds,
  named: [Leave],
  offered: Grounds,
  fellowship: Fellowship,
  spare: Int,
) {
  spec grain = offered.grain()
  spec start = with_illnesses(named, offered)

  require is_just_enough(kept, start, fellowship, spare, grain)

  claim is_just_enough(kept, offered, fellowship, spare, grain)
  claim every leave: Leave {
    if is_needless_illness(leave, kept.leaves, offered, fellowship, spare, grain) {
      is_needless_illness(leave, kept.leaves, start, fellowship, spare, grain)
    }
  } by {
    on_offered = without_leave(with_illnesses(kept.leaves, offered), leave)
    on_start = without_leave(with_illnesses(kept.leaves, start), leave)
    prove every each in on_offered.leaves { start.leaves.has(each) }
    prove every each in on_offered.leaves { with_illnesses(kept.leaves, start).leaves.has(each) }
    prove every each in on_offered.leaves { on_start.leaves.has(each) }
    age.qualifies_on_more(on_offered, on_start, fellowship, spare, grain)
  }

  age.qualifies_on_more(without_illness(offered), without_illness(start), fellowship, spare, grain)
}

pub proof fn can_stand_in(
  shown: Grounds,
  kept: Grounds,
  offered: Grounds,
  fellowship: Fellowship,
  spare: Int,
  grain: Grain,
) {
  require is_just_enough(kept, offered, fellowship, spare, grain)
  require shown == Grounds { ..kept, leaves: shown.leaves, jobs: shown.jobs }
  require is_permutation(shown.leaves, kept.leaves), is_permutation(shown.jobs, kept.jobs)
  claim is_just_enough(shown, offered, fellowship, spare, grain)

  prove every day in kept.doctorate.day_number()..kept.round.day_number() {
    clock.shortfall_on(day, shown.jobs, grain) == clock.shortfall_on(day, kept.jobs, grain)
  } by {
    clock.order_of_jobs_is_ignored(day, shown.jobs, kept.jobs, grain)
  }

  age.qualifies_on_more(kept, shown, fellowship, spare, grain)
  still_needed(shown, kept, fellowship, spare, grain)
}

// Any choice does without a child's leave or their extension, so one of the two would be needless.
pub proof fn no_child_is_shown_twice(
  shown: Grounds,
  offered: Grounds,
  fellowship: Fellowship,
  spare: Int,
  grain: Grain,
) {
  require is_just_enough(shown, offered, fellowship, spare, grain)
  claim fellowship.child_extension.adds_to_leave or children.never_both(shown)

  if fellowship.child_extension.adds_to_leave { return }
  prove every extension in shown.extensions {
    every leave in shown.leaves { leave.child != extension.child }
  } by {
    one_is_needless(shown, leave, extension, fellowship, spare, grain)
  }
}

proof fn one_is_needless(
  shown: Grounds,
  leave: Leave,
  extension: Extension,
  fellowship: Fellowship,
  spare: Int,
  grain: Grain,
) {
  spec is_one_needless = qualifies(without_leave(shown, leave), fellowship, spare, grain)
    or qualifies(without_extension(shown, extension), fellowship, spare, grain)

  require qualifies(shown, fellowship, spare, grain), leave.child == extension.child
  require not fellowship.child_extension.adds_to_leave

  claim is_one_needless

  prove every choice: Choice {
    if age.meets_limit(age.allowed(shown, choice, fellowship), fellowship, spare, grain) {
      is_one_needless
    }
  } by {
    claimed = age.allowed(shown, choice, fellowship)
    age.a_choice_is_fair(shown, choice, shown, fellowship, grain)
    if claimed.extensions.has(extension) {
      prove not claimed.leaves.has(leave)
      prove every each in shown.leaves {
        each == leave or without_leave(shown, leave).leaves.has(each)
      }

      age.qualifies_by(claimed, without_leave(shown, leave), fellowship, spare, grain)
    } else {
      age.qualifies_by(claimed, without_extension(shown, extension), fellowship, spare, grain)
    }
  }
}

// A second trimming, for room, names no needless illness: it only has those that the first needed.
proof fn the_start_will_do(for_winning: Grounds, offered: Grounds, fellowship: Fellowship) {
  spec grain = offered.grain()
  spec start = with_illnesses(for_winning.leaves, offered)

  require is_just_enough(for_winning, offered, fellowship, 0, grain)

  claim qualifies(start, fellowship, 0, grain)

  age.qualifies_on_more(for_winning, start, fellowship, 0, grain)
}

proof fn room_is_well_chosen(
  kept: Grounds,
  for_winning: Grounds,
  offered: Grounds,
  fellowship: Fellowship,
  spare: Int,
  room: Int,
) {
  spec grain = offered.grain()
  spec start = with_illnesses(for_winning.leaves, offered)

  require every leave in for_winning.leaves {
    not is_needless_illness(leave, for_winning.leaves, offered, fellowship, 0, grain)
  }

  require 0 <= room <= spare, room == spare or not qualifies(start, fellowship, room + 1, grain)
  require is_just_enough(kept, start, fellowship, room, grain)

  claim is_well_chosen(kept, offered, fellowship, spare, room)

  illness_is_still_needed(kept.leaves, for_winning.leaves, offered, fellowship, 0, grain)
  no_child_is_shown_twice(kept, start, fellowship, room, grain)
  age.qualifies_on_more(with_illnesses(kept.leaves, offered), start, fellowship, room + 1, grain)
  other_illnesses_are_ignored(kept, for_winning.leaves, offered, fellowship, room)
}

// Why one pass leaves just enough. A ground that was needed when it was tried is still needed once
// others have gone, by `age.qualifies_on_more`.
part of evidence

spec fn is_tried(
  before: Grounds,
  trial: Grounds,
  after: Grounds,
  fellowship: Fellowship,
  grain: Grain,
) -> Bool {
  after == if qualifies(trial, fellowship, grain) { trial } else { before }
}

spec fn has_illness_last(leaves: [Leave]) -> Bool {
  every later in 0..leaves.size {
    every earlier in 0..later {
      leaves[later].kind is :illness or leaves[earlier].kind is not :illness
    }
  }
}

// Only leave has been dropped, and the leaves from `at` on have been found to be needed.
spec fn has_leaves_settled(
  kept: Grounds,
  at: Int,
  offered: Grounds,
  fellowship: Fellowship,
  grain: Grain,
) -> Bool {
  0 <= at <= kept.leaves.size
    and kept == Grounds { ..offered, leaves: kept.leaves }
    and qualifies(kept, fellowship, grain)
    and (every leave in kept.leaves { offered.leaves.has(leave) })
    and (every leave in kept.leaves[at..] {
      not qualifies(without_leave(kept, leave), fellowship, grain)
    })
    and not (has_illness(kept.leaves[at..])
      and qualifies(without_illness(offered), fellowship, grain))
}

proof fn a_leave_is_settled(
  before: Grounds,
  after: Grounds,
  at: Int,
  sorted: [Leave],
  offered: Grounds,
  fellowship: Fellowship,
  grain: Grain,
) {
  spec trial = Grounds { ..before, leaves: before.leaves.without(at) }

  require 0 <= at < sorted.size, has_leaves_settled(before, at + 1, offered, fellowship, grain)
  require before.leaves[..at + 1] == sorted[..at + 1], has_illness_last(sorted)
  require every leave in offered.leaves { sorted.has(leave) }
  require is_tried(before, trial, after, fellowship, grain)

  claim has_leaves_settled(after, at, offered, fellowship, grain),
    after.leaves[..at] == sorted[..at]

  if qualifies(trial, fellowship, grain) {
    prove trial.leaves[at..] == before.leaves[at + 1..]
    prove every leave in trial.leaves { before.leaves.has(leave) }
    still_needed(trial, before, fellowship, grain)
    return
  }

  tried = before.leaves[at]
  prove every leave in before.leaves { leave == tried or trial.leaves.has(leave) }
  age.qualifies_on_more(without_leave(before, tried), trial, fellowship, grain)

  // No other kind of leave has been tried yet, so the trial had all of those.
  if tried.kind is :illness {
    prove sorted[at] == tried
    prove every leave in sorted { leave.kind is :illness or sorted[..at + 1].has(leave) }
    age.qualifies_on_more(without_illness(offered), trial, fellowship, grain)
  }
}

// Only extensions have been dropped, and those from `at` on have been found to be needed.
spec fn has_extensions_settled(
  kept: Grounds,
  at: Int,
  start: Grounds,
  fellowship: Fellowship,
  grain: Grain,
) -> Bool {
  0 <= at <= kept.extensions.size
    and kept == Grounds { ..start, extensions: kept.extensions }
    and qualifies(kept, fellowship, grain)
    and kept.is_within(start, grain)
    and every each in kept.extensions[at..] {
      not qualifies(without_extension(kept, each), fellowship, grain)
    }
}

proof fn an_extension_is_settled(
  before: Grounds,
  after: Grounds,
  at: Int,
  start: Grounds,
  fellowship: Fellowship,
  grain: Grain,
) {
  spec trial = Grounds { ..before, extensions: before.extensions.without(at) }

  require 0 <= at, has_extensions_settled(before, at + 1, start, fellowship, grain)
  require is_tried(before, trial, after, fellowship, grain)

  claim has_extensions_settled(after, at, start, fellowship, grain)

  tried = before.extensions[at]
  prove every each: Extension {
    trial.extensions.count_of(each) == before.extensions.count_of(each) - Int(each == tried)
  }

  if qualifies(trial, fellowship, grain) {
    prove trial.extensions[at..] == before.extensions[at + 1..]
    still_needed(trial, before, fellowship, grain)
  } else {
    counts_without(before, tried)
    age.qualifies_on_more(without_extension(before, tried), trial, fellowship, grain)
  }
}

proof fn counts_without(shown: Grounds, gone: Extension) {
  claim every each: Extension {
    without_extension(shown, gone).extensions.count_of(each)
      == if each == gone { 0 } else { shown.extensions.count_of(each) }
  }
}

proof fn still_needed(less: Grounds, more: Grounds, fellowship: Fellowship, grain: Grain) {
  require less.is_within(more, grain)
  claim if qualifies(without_jobs(less), fellowship, grain) {
    qualifies(without_jobs(more), fellowship, grain)
  } by {
    age.qualifies_on_more(without_jobs(less), without_jobs(more), fellowship, grain)
  }

  claim every leave: Leave {
    if qualifies(without_leave(less, leave), fellowship, grain) {
      qualifies(without_leave(more, leave), fellowship, grain)
    }
  } by {
    prove every each in without_leave(less, leave).leaves {
      each != leave and more.leaves.has(each)
    }

    prove every each in more.leaves { each == leave or without_leave(more, leave).leaves.has(each) }
    age.qualifies_on_more(without_leave(less, leave), without_leave(more, leave), fellowship, grain)
  }

  claim every each: Extension {
    if qualifies(without_extension(less, each), fellowship, grain) {
      qualifies(without_extension(more, each), fellowship, grain)
    }
  } by {
    counts_without(less, each)
    counts_without(more, each)
    age.qualifies_on_more(
      without_extension(less, each),
      without_extension(more, each),
      fellowship,
      grain,
    )
  }
}

proof fn all_is_settled(
  offered: Grounds,
  after_leaves: Grounds,
  after_jobs: Grounds,
  kept: Grounds,
  fellowship: Fellowship,
  grain: Grain,
) {
  require has_leaves_settled(after_leaves, 0, offered, fellowship, grain)
  require is_tried(after_leaves, without_jobs(after_leaves), after_jobs, fellowship, grain)
  require has_extensions_settled(kept, 0, after_jobs, fellowship, grain)
  claim is_just_enough(kept, offered, fellowship, grain)

  still_needed(kept, after_leaves, fellowship, grain)
}

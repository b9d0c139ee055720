// Chooses the entries to claim, so that nobody has to chase paper, or disclose an illness, for time
// that they don't need. `to_win` and `to_win_with_room` each settle which illnesses may be named,
// and then have `trimmed` drop every entry that the round can do without.
import time
import ./age { qualifies }
import ./children { Choice }
import ./clock
import ./fraction { Grain }
import ./grounds { Extension, Grounds }
import ./history { Job, Leave }
import ./policy { Fellowship }

part proofs/claiming

// Just enough to win the round, with only one illness if one will do.
pub fn to_win(offered: Grounds, fellowship: Fellowship) -> Grounds {
  spec grain = offered.grain()
  proved require qualifies(offered, fellowship, 0, grain)
  claim is_just_enough(result, offered, fellowship, 0, grain)
  claim every leave in result.leaves {
    not is_needless_illness(leave, result.leaves, offered, fellowship, 0, grain)
  }

  claim names_one_if_one_will_do(result.leaves, offered, fellowship)

  sole = sole_illness(offered, fellowship) else return trimmed(offered, fellowship, 0)

  // `trimmed` drops that illness too, if none is needed.
  named = [sole]
  kept = trimmed(disclosing(named, offered), fellowship, 0)
  proof other_illnesses_are_ignored(kept, named, offered, fellowship, 0)
  kept
}

// Just enough to win with `spare` days to spare, or with as many as `to_win`'s illnesses allow.
pub fn to_win_with_room(offered: Grounds, fellowship: Fellowship, spare: Size) -> Grounds {
  spec grain = offered.grain()
  proved require qualifies(offered, fellowship, 0, grain)
  claim any room: Int { is_well_chosen(result, offered, fellowship, spare, room) }
  claim names_one_if_one_will_do(result.leaves, offered, fellowship)

  for_winning = to_win(offered, fellowship)
  if spare == 0 {
    proof no_child_is_shown_twice(for_winning, offered, fellowship, 0, grain)
    return for_winning
  }

  // Room is never bought with an illness. The round needs each of these, so none is left out later.
  start = disclosing(for_winning.leaves, offered)
  proof the_start_will_do(for_winning, offered, fellowship)
  prove start.fits(grain)  // Shortens the search.
  fullest = age.on_grounds(start, fellowship)
  room = min(spare, fullest.margin(fellowship))
  proof age.wins_if_qualified(fullest, start, fellowship, room + 1, grain)
  kept = trimmed(start, fellowship, room)
  proof room_is_well_chosen(kept, for_winning, offered, fellowship, spare, room)
  kept
}

// The longest illness that wins the round with no other, and the first listed in a tie. Each has to
// be tried, as a long one may be worth less than a short one, where other entries share its days.
fn sole_illness(offered: Grounds, fellowship: Fellowship) -> Leave? {
  claim every leave in offered.leaves {
    if wins_alone(leave, offered, fellowship) {
      result is some(sole) and offered.days_covered_by(leave) <= offered.days_covered_by(sole)
    }
  }

  var longest: Leave? = none
  for leave in offered.leaves {
    if leave.kind is not :illness { continue }
    if longest is some(sole) and offered.length_of(leave) <= offered.length_of(sole) { continue }
    if can_win_with([leave], offered, fellowship) { longest = leave }
  }

  longest
}

// Drops each entry if the round is won with `spare` days to spare without it, starting with the
// most private. Each is only tried once, since dropping an entry never makes another one less
// needed.
fn trimmed(offered: Grounds, fellowship: Fellowship, spare: Size) -> Grounds {
  spec grain = offered.grain()
  proved require offered.fits(grain), qualifies(offered, fellowship, spare, grain)
  claim is_just_enough(result, offered, fellowship, spare, grain)
  claim every leave in result.leaves {
    not is_needless_illness(leave, result.leaves, offered, fellowship, spare, grain)
  }

  after_leaves = with_fewer_leaves(offered, fellowship, spare, proof_only(grain))
  after_jobs = with_fewer_jobs(after_leaves, fellowship, spare, proof_only(grain))
  kept = with_fewer_extensions(after_jobs, fellowship, spare, proof_only(grain))
  proof all_is_settled(offered, after_leaves, after_jobs, kept, fellowship, spare, grain)
  kept
}

// Illness goes first, and then short leave before long.
fn with_fewer_leaves(
  start: Grounds,
  fellowship: Fellowship,
  spare: Size,
  grain: ProofOnly<Grain>,
) -> Grounds {
  proved require start.fits(grain), qualifies(start, fellowship, spare, grain)
  claim result.fits(grain), has_leaves_settled(result, 0, start, fellowship, spare, grain)
  claim has_illnesses_settled(result.leaves, 0, start, fellowship, spare, grain)

  var kept = copy start
  kept.leaves.sort_by(leave => (leave.kind is :illness, -compared_length(leave, start)))
  spec sorted = kept.leaves
  prove has_illness_last(sorted)  // The loop runs backward, so it starts with those.
  proof age.qualifies_on_more(start, kept, fellowship, spare, grain)
  for at in reverse 0..kept.leaves.size {
    invariant has_leaves_settled(kept, at, start, fellowship, spare, grain)

    // Each illness is tried while everything else is still there.
    invariant has_illnesses_settled(kept.leaves, at, start, fellowship, spare, grain)

    spec before = kept
    var trial = copy kept
    _ = trial.leaves.remove(at)
    prove trial.fits(grain)
    if is_enough(trial, fellowship, spare) { kept = trial }
    proof a_leave_is_settled(before, kept, at, sorted, start, fellowship, spare, grain)
    proof an_illness_is_settled(before, kept, at, sorted, start, fellowship, spare, grain)
  }

  kept
}

fn compared_length(leave: Leave, offered: Grounds) -> Int {
  if leave.kind is :illness { return offered.length_of(leave) }
  time.days_between(leave.from, leave.to) + 1
}

// Short jobs go before long ones, each with any others that would hide its work.
fn with_fewer_jobs(
  start: Grounds,
  fellowship: Fellowship,
  spare: Size,
  grain: ProofOnly<Grain>,
) -> Grounds {
  proved require start.fits(grain), qualifies(start, fellowship, spare, grain)
  claim result.fits(grain), has_jobs_settled(result, start.jobs, start, fellowship, spare, grain)

  var kept = copy start
  jobs = start.jobs.sorted_by(job => time.days_between(job.from, job.to else start.round))
  for at, job in jobs {
    invariant has_jobs_settled(kept, jobs[..at], start, fellowship, spare, grain)

    spec before = kept
    trial = grounds.leaving_out(kept, [job])
    spec fewer = trial
    prove trial.fits(grain)
    if is_enough(trial, fellowship, spare) { kept = trial }
    proof a_job_is_settled(before, fewer, kept, jobs[..at + 1], start, fellowship, spare, grain)
  }

  kept
}

// The youngest child's goes first.
fn with_fewer_extensions(
  start: Grounds,
  fellowship: Fellowship,
  spare: Size,
  grain: ProofOnly<Grain>,
) -> Grounds {
  proved require start.fits(grain), qualifies(start, fellowship, spare, grain)
  claim has_extensions_settled(result, 0, start, fellowship, spare, grain)

  var kept = copy start
  for at in reverse 0..kept.extensions.size {
    // Each extension that's been tried and kept is needed.
    invariant has_extensions_settled(kept, at, start, fellowship, spare, grain)

    spec before = kept
    var trial = copy kept
    _ = trial.extensions.remove(at)
    if is_enough(trial, fellowship, spare) { kept = trial }
    proof an_extension_is_settled(before, kept, at, start, fellowship, spare, grain)
  }

  kept
}

pub fn is_enough(offered: Grounds, fellowship: Fellowship, spare: Size) -> Bool {
  claim every grain: Grain {
    if offered.fits(grain) { result == qualifies(offered, fellowship, spare, grain) }
  }

  found = age.on_grounds(offered, fellowship)
  found.is_eligible and (spare == 0 or spare <= found.margin(fellowship))
}

// Leaves out every illness but those in `named`.
fn disclosing(named: [Leave], offered: Grounds) -> Grounds {
  claim result == with_illnesses(named, offered)
  claim result.grain() == offered.grain() by { illness_has_no_fraction(offered.leaves, named) }

  Grounds {
    ..offered,
    leaves: offered.leaves.filter(leave => leave.kind is not :illness or named.has(leave)),
  }
}

// Whether the round can be won with no other illnesses than these.
pub fn can_win_with(illnesses: [Leave], offered: Grounds, fellowship: Fellowship) -> Bool {
  spec grain = offered.grain()
  claim result == qualifies(with_illnesses(illnesses, offered), fellowship, 0, grain)
  claim if illnesses.is_empty() {
    result == qualifies(without_illness(offered), fellowship, 0, grain)
  }

  prove if illnesses.is_empty() {
    with_illnesses(illnesses, offered).leaves == without_illness(offered).leaves
  }

  is_enough(disclosing(illnesses, offered), fellowship, 0)
}

// Whether `shown` honestly wins the round with `spare` days to spare, and needs all that it has.
pub spec fn is_just_enough(
  shown: Grounds,
  offered: Grounds,
  fellowship: Fellowship,
  spare: Int,
  grain: Grain,
) -> Bool {
  qualifies(shown, fellowship, spare, grain)
    and shown.is_within(offered, grain)
    and (every job in shown.jobs { offered.jobs.has(job) })
    and (every leave in shown.leaves {
      not qualifies(without_leave(shown, leave), fellowship, spare, grain)
    })
    and (shown.jobs.is_empty() or not qualifies(without_jobs(shown), fellowship, spare, grain))
    and (every each in shown.extensions {
      not qualifies(without_extension(shown, each), fellowship, spare, grain)
    })
    and not (has_illness(shown.leaves)
      and qualifies(without_illness(offered), fellowship, spare, grain))
}

spec fn without_jobs(shown: Grounds) -> Grounds { Grounds { ..shown, jobs: [] } }

pub spec fn without_leave(shown: Grounds, leave: Leave) -> Grounds {
  Grounds { ..shown, leaves: shown.leaves.filter(each => each != leave) }
}

spec fn without_extension(shown: Grounds, extension: Extension) -> Grounds {
  Grounds { ..shown, extensions: shown.extensions.filter(each => each != extension) }
}

pub spec fn without_illness(offered: Grounds) -> Grounds {
  Grounds { ..offered, leaves: offered.leaves.filter(leave => leave.kind is not :illness) }
}

// The illnesses in `named`, and everything else that's offered.
pub spec fn with_illnesses(named: [Leave], offered: Grounds) -> Grounds {
  Grounds {
    ..offered,
    leaves: offered.leaves.filter(leave => leave.kind is not :illness or named.has(leave)),
  }
}

// Whether this is an illness that the others in `named`, and everything else, can do without.
pub spec fn is_needless_illness(
  leave: Leave,
  named: [Leave],
  offered: Grounds,
  fellowship: Fellowship,
  spare: Int,
  grain: Grain,
) -> Bool {
  opaque

  leave.kind is :illness
    and qualifies(without_leave(with_illnesses(named, offered), leave), fellowship, spare, grain)
}

// If some illness wins with no other, then at most one is named, and it's no shorter than that.
pub spec fn names_one_if_one_will_do(
  named: [Leave],
  offered: Grounds,
  fellowship: Fellowship,
) -> Bool {
  opaque

  every sole in offered.leaves {
    every leave in named {
      if leave.kind is :illness and wins_alone(sole, offered, fellowship) {
        offered.days_covered_by(sole) <= offered.days_covered_by(leave)
          and every other in named { other.kind is not :illness or other == leave }
      }
    }
  }
}

spec fn wins_alone(leave: Leave, offered: Grounds, fellowship: Fellowship) -> Bool {
  leave.kind is :illness
    and qualifies(with_illnesses([leave], offered), fellowship, 0, offered.grain())
}

pub spec fn has_illness(leaves: [Leave]) -> Bool {
  any leave in leaves { leave.kind is :illness }
}

// These entries are just enough for `room` days to spare. That's `spare`, unless so many
// would take another illness. Each of their illnesses is needed to win the round at all.
pub spec fn is_well_chosen(
  claimed: Grounds,
  offered: Grounds,
  fellowship: Fellowship,
  spare: Int,
  room: Int,
) -> Bool {
  opaque

  grain = offered.grain()
  fullest = with_illnesses(claimed.leaves, offered)
  0 <= room <= spare
    and is_just_enough(claimed, offered, fellowship, room, grain)
    and (fellowship.child_extension.adds_to_leave or children.never_both(claimed))
    and (room == spare or not qualifies(fullest, fellowship, room + 1, grain))
    and every leave in claimed.leaves {
      not is_needless_illness(leave, claimed.leaves, offered, fellowship, 0, grain)
    }
}

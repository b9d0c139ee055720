// Chooses between the fixed extension and the actual leave, for each child.
//
// A leave is only worth the days that nothing else takes off, so its length alone doesn't decide.
// An illness or a part-time job may cover some of them, and so may the leave for a brother or a
// sister, which makes one child's choice depend on another's.
import time { DayNumber }
import ./clock
import ./fraction { Fraction, Grain }
import ./grounds { Extension, Grounds }
import ./history { Leave }

part proofs/children

// The children who give up their extension for their leave, and all the days that this earns.
type Plan { on_leave: List<Text>, earned: Fraction }

// The children who give up their extension for their leave.
pub spec data Choice { on_leave: List<Text> }

pub spec fn never_both(claimed: Grounds) -> Bool {
  every extension in claimed.extensions {
    every leave in claimed.leaves { leave.child != extension.child }
  }
}

// Each child who's offered an extension has either that or all of their leave, and nothing else is
// added or lost.
pub spec fn is_choice(claimed: Grounds, offered: Grounds) -> Bool {
  any choice: Choice { claimed == under(offered, choice.on_leave) }
}

// No choice for the children earns more.
pub spec fn is_best(claimed: Grounds, offered: Grounds) -> Bool {
  every grain: Grain {
    every choice: Choice {
      if offered.fits(grain) {
        worth(offered, choice.on_leave, grain) <= claimed.earned(grain)
      }
    }
  }
}

pub spec fn worth(offered: Grounds, on_leave: [Text], grain: Grain) -> Int {
  opaque

  under(offered, on_leave).earned(grain)
}

pub spec fn under(offered: Grounds, on_leave: [Text]) -> Grounds {
  Grounds {
    ..offered,
    leaves: offered.leaves.filter(leave => not is_forgone(leave, offered, on_leave)),
    extensions: offered.extensions.filter(extension => not on_leave.has(extension.child)),
  }
}

pub spec fn is_forgone(leave: Leave, offered: Grounds, on_leave: [Text]) -> Bool {
  leave.child is some(name) and has_extension(name, offered.extensions) and not on_leave.has(name)
}

pub spec fn has_extension(name: Text, extensions: [Extension]) -> Bool {
  any extension in extensions { extension.child == name }
}

// Keeps the extension or the leave for each child, whichever way earns the most days in all.
pub fn choose(offered: Grounds) -> Grounds {
  claim never_both(result), is_choice(result, offered), is_best(result, offered)

  with_choice(offered, best_plan(offered).on_leave)
}

fn with_choice(offered: Grounds, on_leave: [Text]) -> Grounds {
  claim result == under(offered, on_leave)

  extensions = offered.extensions.filter(extension => not on_leave.has(extension.child))
  leaves = offered.leaves.filter(leave => not is_for_any(leave, extensions))
  Grounds { ..offered, leaves, extensions }
}

// Starts with every child on their extension, and tries the leave for one child at a time.
fn best_plan(offered: Grounds) -> Plan {
  claim is_best(under(offered, result.on_leave), offered)

  var plans: List<Plan> = [plan_for(offered, [])]
  proof every_choice_is_open(plans, offered)

  for at, extension in offered.extensions {
    // Whatever choice is best, one of the plans can still match it.
    invariant are_sound(plans, offered) and can_match_all(plans, offered, offered.extensions[at..])
    invariant at < offered.extensions.size or plans.size <= 1

    candidates = branches(plans, offered, extension.child)
    proof branches_can_match(plans, candidates, offered, offered.extensions[at..])
    plans = contenders(candidates, offered, offered.extensions[at + 1..])
  }

  // With no child left undecided, there's just one contender.
  proof if not plans.is_empty() { last_plan_is_best(plans, offered) }
  plans[0]
}

// Each plan as it is, and also with this child on leave, if that earns more.
fn branches(plans: [Plan], offered: Grounds, child: Text) -> List<Plan> {
  proved require are_sound(plans, offered)
  claim are_sound(result, offered)
  claim every plan in plans { is_branched(plan, result, offered, child) }

  var candidates = List<Plan>()
  for plan in plans {
    candidates.push(plan)

    // If the leave doesn't win now, it won't once later children's leave covers more of it.
    switched = plan_for(offered, plan.on_leave + [child])
    if switched.earned.exceeds(plan.earned) {
      proof a_winner_has_leave(plan, switched, offered, child)
      candidates.push(switched)
    }
  }

  candidates
}

fn plan_for(offered: Grounds, take on_leave: List<Text>) -> Plan {
  claim result.on_leave == on_leave, is_priced(result, offered)

  claimed = with_choice(offered, on_leave)
  Plan { on_leave, earned: claimed.timeline().days_away.plus(claimed.extension_days()) }
}

// Two plans have the same prospects if they only differ in leave that overlaps no undecided
// child's. Keeping just the better of those is what stops the number of plans from doubling with
// each child.
fn contenders(plans: [Plan], offered: Grounds, undecided: [Extension]) -> List<Plan> {
  proved require are_sound(plans, offered), can_match_all(plans, offered, undecided)
  claim are_sound(result, offered), can_match_all(result, offered, undecided)
  claim if undecided.is_empty() { result.size <= 1 }

  undecided_leaves = offered.leaves.filter(leave => is_for_any(leave, undecided))
  overlapping = offered.leaves.filter(leave => undecided_leaves.any(other => leave.overlaps(other)))
  prove has_every_overlap(overlapping, offered, undecided)
  prove if undecided.is_empty() { overlapping.is_empty() }

  var best = Map<List<Text>, Plan>()
  for at, plan in plans {
    invariant every key, kept in best { plans.has(kept) and key == prospects_of(kept, overlapping) }
    invariant every done in plans[..at] {
      best.get(prospects_of(done, overlapping)) is some(kept)
        and is_no_worse(kept.on_leave, done.on_leave, offered)
    }

    prospects = plan.on_leave.filter(name => overlapping.any(leave => leave.is_for(name)))
    prove prospects == prospects_of(plan, overlapping)
    edit rival = best.get_or_insert(prospects, plan)
    if plan.earned.exceeds(rival.earned) { rival = plan }
  }

  prove if undecided.is_empty() {
    every key, _ in best { key.is_empty() }
  }

  prove if undecided.is_empty() and best.size > 1 {
    best.entry_list()[0].key == best.entry_list()[1].key
  }

  kept = best.values()
  proof rivals_can_match(plans, kept, offered, undecided, overlapping)
  kept
}

fn is_for_any(leave: Leave, extensions: [Extension]) -> Bool {
  extensions.any(extension => leave.is_for(extension.child))
}

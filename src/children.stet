// Chooses between the fixed extension and the actual leave, for each child.
//
// A leave is only worth the days that nothing else takes off, so its length alone doesn't decide.
// An illness or a part-time job may cover some of them, and so may the leave for a brother or a
// sister, which makes one child's choice depend on another's.
import ./fraction { Fraction }
import ./grounds { Extension, Grounds }
import ./history { Leave }

// The children who give up their extension for their leave, and all the days that this earns.
type Plan { on_leave: List<Text>, earned: Fraction }

// The children who give up their extension for their leave.
pub spec data Choice { on_leave: List<Text> }

// Each child who's offered an extension has either that or all of their leave, and nothing else is
// added or lost.
pub spec fn is_choice(claimed: Grounds, offered: Grounds) -> Bool {
  any choice: Choice { claimed == under(offered, choice.on_leave) }
}

pub spec fn under(offered: Grounds, on_leave: [Text]) -> Grounds {
  Grounds {
    ..offered,
    leaves: offered.leaves.filter(leave => not is_forgone(leave, offered, on_leave)),
    extensions: offered.extensions.filter(extension => not on_leave.has(extension.child)),
  }
}

pub spec fn is_forgone(leave: Leave, offered: Grounds, on_leave: [Text]) -> Bool {
  leave.child is some(name) and has_extension(name, offered.extensions) and not on_leave.has(name)
}

pub spec fn has_extension(name: Text, extensions: [Extension]) -> Bool {
  any extension in extensions { extension.child == name }
}

// Keeps the extension or the leave for each child, whichever way earns the most days in all.
pub fn choose(offered: Grounds) -> Grounds {
  claim every extension in result.extensions {
    every leave in result.leaves { leave.child != extension.child }
  }

  claim is_choice(result, offered)

  with_choice(offered, best_plan(offered).on_leave)
}

fn with_choice(offered: Grounds, on_leave: [Text]) -> Grounds {
  claim result == under(offered, on_leave)

  extensions = offered.extensions.filter(extension => not on_leave.has(extension.child))
  leaves = offered.leaves.filter(leave => not is_for_any(leave, extensions))
  Grounds { ..offered, leaves, extensions }
}

// Starts with every child on their extension, and tries the leave for one child at a time.
fn best_plan(offered: Grounds) -> Plan {
  var plans: List<Plan> = [plan_for(offered, [])]
  for at, extension in offered.extensions {
    var candidates = List<Plan>()
    for plan in plans {
      candidates.push(plan)

      // If the leave doesn't win now, it won't once later children's leave covers more of it.
      switched = plan_for(offered, plan.on_leave + [extension.child])
      if switched.earned.exceeds(plan.earned) { candidates.push(switched) }
    }

    plans = contenders(candidates, offered, offered.extensions[at + 1..])
  }

  // With no child left undecided, there's just one contender.
  plans[0]
}

fn plan_for(offered: Grounds, take on_leave: List<Text>) -> Plan {
  claimed = with_choice(offered, on_leave)
  Plan { on_leave, earned: claimed.timeline().days_away.plus(claimed.extension_days()) }
}

// Two plans have the same prospects if they only differ in leave that overlaps no undecided
// child's. Keeping just the better of those is what stops the number of plans from doubling with
// each child.
fn contenders(plans: [Plan], offered: Grounds, undecided: [Extension]) -> List<Plan> {
  undecided_leaves = offered.leaves.filter(leave => is_for_any(leave, undecided))
  overlapping = offered.leaves.filter(leave => undecided_leaves.any(other => leave.overlaps(other)))

  var best = Map<List<Text>, Plan>()
  for plan in plans {
    prospects = plan.on_leave.filter(name => overlapping.any(leave => leave.is_for(name)))
    edit rival = best.get_or_insert(prospects, plan)
    if plan.earned.exceeds(rival.earned) { rival = plan }
  }

  best.values()
}

fn is_for_any(leave: Leave, extensions: [Extension]) -> Bool {
  extensions.any(extension => leave.is_for(extension.child))
}

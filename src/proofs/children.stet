// Why the search finds the best choice. It throws a plan away in two places, and both rest on
// `gains_no_more`.
part of children

spec fn is_priced(plan: Plan, offered: Grounds) -> Bool {
  every grain: Grain {
    if offered.fits(grain) {
      plan.earned.is_exactly(worth(offered, plan.on_leave, grain), grain)
    }
  }
}

spec fn has_leave(name: Text, leaves: [Leave]) -> Bool {
  any leave in leaves { leave.child == name }
}

spec fn is_sound(plan: Plan, offered: Grounds) -> Bool {
  is_priced(plan, offered) and every name in plan.on_leave { has_leave(name, offered.leaves) }
}

spec fn are_sound(plans: [Plan], offered: Grounds) -> Bool {
  every plan in plans { is_sound(plan, offered) }
}

spec fn is_no_worse(on_leave: [Text], other: [Text], offered: Grounds) -> Bool {
  every grain: Grain {
    if offered.fits(grain) {
      worth(offered, other, grain) <= worth(offered, on_leave, grain)
    }
  }
}

spec fn is_branched(plan: Plan, candidates: [Plan], offered: Grounds, child: Text) -> Bool {
  candidates.has(plan)
    and (is_no_worse(plan.on_leave, plan.on_leave + [child], offered)
      or any switched in candidates { switched.on_leave == plan.on_leave + [child] })
}

spec fn prospects_of(plan: Plan, overlapping: [Leave]) -> List<Text> {
  plan.on_leave.filter(name => has_leave(name, overlapping))
}

spec fn has_every_overlap(overlapping: [Leave], offered: Grounds, undecided: [Extension]) -> Bool {
  every leave in offered.leaves {
    every other in offered.leaves {
      if other.child is some(name) and has_extension(name, undecided) and leave.overlaps(other) {
        overlapping.has(leave)
      }
    }
  }
}

// The undecided children whom this choice puts on leave.
spec fn rest_of(choice: Choice, undecided: [Extension]) -> List<Text> {
  opaque

  claim every name: Text {
    result.has(name) == (choice.on_leave.has(name) and has_extension(name, undecided))
  }

  undecided.map(extension => extension.child).filter(name => choice.on_leave.has(name))
}

// Whether the plan earns as much as the choice, if it follows that for the undecided children.
spec fn can_match(
  plan: Plan,
  choice: Choice,
  offered: Grounds,
  undecided: [Extension],
  grain: Grain,
) -> Bool {
  worth(offered, choice.on_leave, grain)
    <= worth(offered, plan.on_leave + rest_of(choice, undecided), grain)
}

spec fn one_can_match(
  plans: [Plan],
  choice: Choice,
  offered: Grounds,
  undecided: [Extension],
  grain: Grain,
) -> Bool {
  any plan in plans { can_match(plan, choice, offered, undecided, grain) }
}

spec fn can_match_all(plans: [Plan], offered: Grounds, undecided: [Extension]) -> Bool {
  opaque

  every grain: Grain {
    every choice: Choice {
      if offered.fits(grain) { one_can_match(plans, choice, offered, undecided, grain) }
    }
  }
}

proof fn every_choice_is_open(plans: [Plan], offered: Grounds) {
  require plans.size == 1, plans[0].on_leave.is_empty()
  claim can_match_all(plans, offered, offered.extensions)

  prove every grain: Grain {
    every choice: Choice {
      one_can_match(plans, choice, offered, offered.extensions, grain)
    }
  } by {
    same_children_same_worth(
      offered,
      choice.on_leave,
      plans[0].on_leave + rest_of(choice, offered.extensions),
      grain,
    )
  }
}

proof fn last_plan_is_best(plans: [Plan], offered: Grounds) {
  require plans.size == 1, can_match_all(plans, offered, [])
  claim is_best(under(offered, plans[0].on_leave), offered)

  prove every grain: Grain {
    every choice: Choice {
      if offered.fits(grain) {
        worth(offered, choice.on_leave, grain) <= under(offered, plans[0].on_leave).earned(grain)
      }
    }
  } by {
    same_children_same_worth(
      offered,
      plans[0].on_leave,
      plans[0].on_leave + rest_of(choice, []),
      grain,
    )
  }
}

proof fn a_winner_has_leave(plan: Plan, switched: Plan, offered: Grounds, child: Text) {
  require is_sound(plan, offered), is_priced(switched, offered)
  require switched.on_leave == plan.on_leave + [child], switched.earned.exceeds(plan.earned)
  claim is_sound(switched, offered)

  grain = offered.grain()
  if not has_leave(child, offered.leaves) {
    no_leave_gains_nothing(offered, plan.on_leave, child, grain)
  }
}

proof fn no_leave_gains_nothing(offered: Grounds, on_leave: [Text], child: Text, grain: Grain) {
  require not has_leave(child, offered.leaves)
  claim worth(offered, on_leave + [child], grain) <= worth(offered, on_leave, grain)

  pairs_compare(offered, on_leave + [child], on_leave, on_leave, on_leave, grain)
}

proof fn branches_can_match(
  plans: [Plan],
  candidates: [Plan],
  offered: Grounds,
  undecided: [Extension],
) {
  require not undecided.is_empty(), can_match_all(plans, offered, undecided)
  require every plan in plans { is_branched(plan, candidates, offered, undecided[0].child) }
  claim can_match_all(candidates, offered, undecided[1..])

  prove every grain: Grain {
    every choice: Choice {
      if offered.fits(grain) {
        one_can_match(candidates, choice, offered, undecided[1..], grain)
      }
    }
  } by {
    if plans.first_where(each => can_match(each, choice, offered, undecided, grain)) is some(plan) {
      a_branch_can_match(plan, candidates, choice, offered, undecided, grain)
    }
  }
}

proof fn a_branch_can_match(
  plan: Plan,
  candidates: [Plan],
  choice: Choice,
  offered: Grounds,
  undecided: [Extension],
  grain: Grain,
) {
  require not undecided.is_empty(), offered.fits(grain)
  require can_match(plan, choice, offered, undecided, grain)
  require is_branched(plan, candidates, offered, undecided[0].child)
  claim one_can_match(candidates, choice, offered, undecided[1..], grain)

  child = undecided[0].child
  rest = rest_of(choice, undecided[1..])
  whole = plan.on_leave + rest_of(choice, undecided)

  if not choice.on_leave.has(child) or rest.has(child) {
    same_children_same_worth(offered, whole, plan.on_leave + rest, grain)
    return
  }

  same_children_same_worth(offered, whole, plan.on_leave + [child] + rest, grain)
  if candidates.first_where(each => each.on_leave == plan.on_leave + [child]) is some(switched) {
    // The search followed the choice. Otherwise the leave lost, and it can't gain later.
    prove can_match(switched, choice, offered, undecided[1..], grain)
  } else {
    gains_no_more(offered, plan.on_leave + [child], plan.on_leave, rest, grain)
  }
}

spec fn is_rival(rival: Plan, plan: Plan, offered: Grounds, overlapping: [Leave]) -> Bool {
  prospects_of(rival, overlapping) == prospects_of(plan, overlapping)
    and is_no_worse(rival.on_leave, plan.on_leave, offered)
}

proof fn rivals_can_match(
  plans: [Plan],
  kept: [Plan],
  offered: Grounds,
  undecided: [Extension],
  overlapping: [Leave],
) {
  require are_sound(plans, offered), can_match_all(plans, offered, undecided)
  require has_every_overlap(overlapping, offered, undecided)
  require every plan in plans {
    any rival in kept { is_rival(rival, plan, offered, overlapping) }
  }

  claim can_match_all(kept, offered, undecided)

  prove every grain: Grain {
    every choice: Choice {
      if offered.fits(grain) { one_can_match(kept, choice, offered, undecided, grain) }
    }
  } by {
    if plans.first_where(each => can_match(each, choice, offered, undecided, grain)) is some(plan)
        and kept.first_where(each => is_rival(each, plan, offered, overlapping)) is some(rival) {
      a_rival_can_match(rival, plan, choice, offered, undecided, overlapping, grain)
    }
  }
}

proof fn a_rival_can_match(
  rival: Plan,
  plan: Plan,
  choice: Choice,
  offered: Grounds,
  undecided: [Extension],
  overlapping: [Leave],
  grain: Grain,
) {
  require is_sound(plan, offered), is_rival(rival, plan, offered, overlapping)
  require has_every_overlap(overlapping, offered, undecided), offered.fits(grain)
  require can_match(plan, choice, offered, undecided, grain)
  claim can_match(rival, choice, offered, undecided, grain)

  gains_no_more(offered, plan.on_leave, rival.on_leave, rest_of(choice, undecided), grain)
}

spec fn is_among(leave: Leave, names: [Text]) -> Bool {
  leave.child is some(name) and names.has(name)
}

// Putting the `later` children on leave adds no more to `plan` than to `rival`, if every leave of
// the rival's that overlaps theirs is in the plan too.
proof fn gains_no_more(offered: Grounds, plan: [Text], rival: [Text], later: [Text], grain: Grain) {
  require every name: Text {
    if later.has(name) and plan.has(name) { rival.has(name) }
  }

  require every leave in offered.leaves {
    every other in offered.leaves {
      if is_among(leave, rival) and is_among(other, later) and leave.overlaps(other) {
        is_among(leave, plan)
      }
    }
  }

  claim worth(offered, plan + later, grain) - worth(offered, plan, grain)
    <= worth(offered, rival + later, grain) - worth(offered, rival, grain)

  prove every day: DayNumber {
    away_on(day, offered, plan + later, grain) + away_on(day, offered, rival, grain)
      <= away_on(day, offered, rival + later, grain) + away_on(day, offered, plan, grain)
  } by {
    leave_is_the_larger(day, offered, plan, later, grain)
    leave_is_the_larger(day, offered, rival, later, grain)

    // Leave that both the rival and the later children have on this day is in the plan too.
    prove min(leave_on(day, offered, rival, grain), leave_on(day, offered, later, grain))
      <= leave_on(day, offered, plan, grain)
  }

  pairs_compare(offered, plan + later, rival, rival + later, plan, grain)
}

spec fn leave_on(day: DayNumber, offered: Grounds, on_leave: [Text], grain: Grain) -> Int {
  claim every leave in offered.leaves {
    if leave.covers(day) and not is_forgone(leave, offered, on_leave) {
      leave.parts(grain) <= result
    }
  }

  claim result == 0 or any leave in offered.leaves {
    leave.covers(day) and not is_forgone(leave, offered, on_leave) and leave.parts(grain) == result
  }

  clock.leave_on(day, under(offered, on_leave).leaves, grain)
}

spec fn away_on(day: DayNumber, offered: Grounds, on_leave: [Text], grain: Grain) -> Int {
  clock.away_on(day, offered.jobs, under(offered, on_leave).leaves, grain)
}

proof fn leave_is_the_larger(day: DayNumber, offered: Grounds, a: [Text], b: [Text], grain: Grain) {
  claim leave_on(day, offered, a + b, grain)
    == max(leave_on(day, offered, a, grain), leave_on(day, offered, b, grain))
}

// Two choices together earn no more than two others, if that's so of each day and each extension.
proof fn pairs_compare(offered: Grounds, a: [Text], b: [Text], c: [Text], d: [Text], grain: Grain) {
  require every day: DayNumber {
    away_on(day, offered, a, grain) + away_on(day, offered, b, grain)
      <= away_on(day, offered, c, grain) + away_on(day, offered, d, grain)
  }

  require every each in offered.extensions {
    days_kept(each, a) + days_kept(each, b) <= days_kept(each, c) + days_kept(each, d)
  }

  claim worth(offered, a, grain) + worth(offered, b, grain)
    <= worth(offered, c, grain) + worth(offered, d, grain)

  days_compare(offered, offered.round.day_number(), a, b, c, d, grain)
  extensions_compare(offered.extensions, a, b, c, d)

  // Each of the four is worth its days and its extensions.
  worth_in_two(offered, a, grain)
  worth_in_two(offered, b, grain)
  worth_in_two(offered, c, grain)
  worth_in_two(offered, d, grain)
}

spec fn days_kept(extension: Extension, on_leave: [Text]) -> Int {
  if on_leave.has(extension.child) { 0 } else { extension.days }
}

spec fn all_kept(extensions: [Extension], on_leave: [Text]) -> Int {
  extensions.sum(extension => days_kept(extension, on_leave))
}

spec fn away_until(end: DayNumber, offered: Grounds, on_leave: [Text], grain: Grain) -> Int {
  leaves = under(offered, on_leave).leaves
  clock.away_between(offered.doctorate.day_number(), end, offered.jobs, leaves, grain)
}

proof fn worth_in_two(offered: Grounds, on_leave: [Text], grain: Grain) {
  claim worth(offered, on_leave, grain)
    == away_until(offered.round.day_number(), offered, on_leave, grain)
      + all_kept(offered.extensions, on_leave) * grain.per_day
}

proof fn extensions_compare(extensions: [Extension], a: [Text], b: [Text], c: [Text], d: [Text]) {
  require every each in extensions {
    days_kept(each, a) + days_kept(each, b) <= days_kept(each, c) + days_kept(each, d)
  }

  claim all_kept(extensions, a) + all_kept(extensions, b)
    <= all_kept(extensions, c) + all_kept(extensions, d)
}

proof fn days_compare(
  offered: Grounds,
  end: DayNumber,
  a: [Text],
  b: [Text],
  c: [Text],
  d: [Text],
  grain: Grain,
) {
  require every day: DayNumber {
    away_on(day, offered, a, grain) + away_on(day, offered, b, grain)
      <= away_on(day, offered, c, grain) + away_on(day, offered, d, grain)
  }

  decreases end - offered.doctorate.day_number()
  claim away_until(end, offered, a, grain) + away_until(end, offered, b, grain)
    <= away_until(end, offered, c, grain) + away_until(end, offered, d, grain)

  if offered.doctorate.day_number() < end { days_compare(offered, end - 1, a, b, c, d, grain) }
}

proof fn same_children_same_worth(offered: Grounds, a: [Text], b: [Text], grain: Grain) {
  require every extension in offered.extensions { a.has(extension.child) == b.has(extension.child) }
  claim worth(offered, a, grain) == worth(offered, b, grain)

  filter_same(
    offered.leaves,
    leave => not is_forgone(leave, offered, a),
    leave => not is_forgone(leave, offered, b),
  )
}

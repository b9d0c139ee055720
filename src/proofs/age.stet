part of age

proof fn rounds_alike_in_parts(
  rounding: Rounding,
  count: Size,
  days: Fraction,
  added: Int,
  start: Date,
  grain: Grain,
) {
  require days.fits(grain)
  claim rounding.gives_at_most(count, days.top() + added * days.bottom(), days.bottom(), start)
    == rounding.gives_at_most(
      count,
      days.parts(grain) + added * grain.per_day,
      grain.per_day,
      start,
    )

  here = rounding.unit.days_in(count, start) - added
  next = rounding.unit.days_in(count + 1, start) - added
  fraction.compares_in_parts(days, here, 1, grain)
  fraction.compares_in_parts(days, next, 1, grain)
  fraction.compares_in_parts(days, here + next, 2, grain)
}

pub proof fn wins_if_qualified(
  age: CareerAge,
  offered: Grounds,
  fellowship: Fellowship,
  spare: Int,
  grain: Grain,
) {
  require age.is_right(offered, fellowship), offered.fits(grain)
  claim age.wins_with(fellowship, spare) == qualifies(offered, fellowship, spare, grain)

  prove any choice: Choice { age.claimed == allowed(offered, choice, fellowship) }

  wins_if_within_limit(age, fellowship, spare, grain)
  prove every choice: Choice {
    if meets_limit(allowed(offered, choice, fellowship), fellowship, spare, grain) {
      age.wins_with(fellowship, spare)
    }
  } by {
    earns_the_most(age, offered, choice, fellowship, grain)
  }
}

proof fn wins_if_within_limit(age: CareerAge, fellowship: Fellowship, spare: Int, grain: Grain) {
  require age.adds_up(fellowship), age.claimed.fits(grain)
  claim age.wins_with(fellowship, spare) == meets_limit(age.claimed, fellowship, spare, grain)

  start = age.claimed.doctorate
  rounding = fellowship.rounding
  top = age.days.top() + spare * age.days.bottom()
  parts = exact_age(age.claimed, fellowship, grain) + spare * grain.per_day
  prove every count: Size {
    rounding.gives_at_most(count, top, age.days.bottom(), start)
      == rounding.gives_at_most(count, parts, grain.per_day, start)
  } by {
    rounds_alike_in_parts(rounding, count, age.days, spare, start, grain)
  }
}

pub proof fn eligible_if_it_wins(age: CareerAge, fellowship: Fellowship) {
  require age.adds_up(fellowship)
  claim age.is_eligible == age.wins_with(fellowship, 0)

  start = age.claimed.doctorate
  rounding = fellowship.rounding
  prove every count: Size {
    if age.rounded.count <= count {
      age.rounded.days(start) <= rounding.unit.days_in(count, start)
    }
  } by {
    length.more_units_are_longer(rounding.unit, age.rounded.count, count, start)
  }
}

proof fn earns_the_most(
  age: CareerAge,
  offered: Grounds,
  choice: Choice,
  fellowship: Fellowship,
  grain: Grain,
) {
  require age.is_right(offered, fellowship), offered.fits(grain)
  claim allowed(offered, choice, fellowship).earned(grain) <= age.claimed.earned(grain)

  unfold children.worth(offered, choice.on_leave, grain)
}

// With no child's choice left to make, no choice beats claiming everything.
pub proof fn wins_as_claimed(age: CareerAge, fellowship: Fellowship, spare: Int, grain: Grain) {
  spec claimed = age.claimed

  require age.adds_up(fellowship), claimed.fits(grain), is_fair(claimed, claimed, fellowship, grain)

  claim age.wins_with(fellowship, spare) == qualifies(claimed, fellowship, spare, grain)

  wins_if_within_limit(age, fellowship, spare, grain)
  if age.wins_with(fellowship, spare) { qualifies_by(claimed, claimed, fellowship, spare, grain) }
  prove every choice: Choice {
    if meets_limit(allowed(claimed, choice, fellowship), fellowship, spare, grain) {
      meets_limit(claimed, fellowship, spare, grain)
    }
  } by {
    chosen = allowed(claimed, choice, fellowship)
    more_is_taken_off(chosen, claimed, claimed.round.day_number(), grain)
    sum_of_fewer(chosen.extensions, claimed.extensions, extension => extension.days)
    earning_more_helps(chosen, claimed, fellowship, grain)
  }
}

proof fn earning_more_helps(less: Grounds, more: Grounds, fellowship: Fellowship, grain: Grain) {
  require less.doctorate == more.doctorate, less.round == more.round
  require less.earned(grain) <= more.earned(grain)
  claim exact_age(more, fellowship, grain) <= exact_age(less, fellowship, grain)
  claim every spare: Int {
    if meets_limit(less, fellowship, spare, grain) { meets_limit(more, fellowship, spare, grain) }
  }
}

pub proof fn qualifies_on_more(
  less: Grounds,
  more: Grounds,
  fellowship: Fellowship,
  spare: Int,
  grain: Grain,
) {
  require less.is_within(more, grain)
  claim if qualifies(less, fellowship, spare, grain) { qualifies(more, fellowship, spare, grain) }

  prove every choice: Choice {
    if meets_limit(allowed(less, choice, fellowship), fellowship, spare, grain) {
      qualifies(more, fellowship, spare, grain)
    }
  } by {
    qualifies_by(allowed(less, choice, fellowship), more, fellowship, spare, grain)
  }
}

pub proof fn qualifies_by(
  claimed: Grounds,
  offered: Grounds,
  fellowship: Fellowship,
  spare: Int,
  grain: Grain,
) {
  require is_fair(claimed, offered, fellowship, grain),
    meets_limit(claimed, fellowship, spare, grain)
  claim qualifies(offered, fellowship, spare, grain)

  can_be_matched(claimed, offered, fellowship, grain)
}

// All that's claimed is on offer, and no child earns both unless the policy grants that.
pub spec fn is_fair(
  claimed: Grounds,
  offered: Grounds,
  fellowship: Fellowship,
  grain: Grain,
) -> Bool {
  claimed.is_within(offered, grain)
    and (fellowship.child_extension.adds_to_leave or children.never_both(claimed))
}

pub proof fn a_choice_is_fair(
  less: Grounds,
  choice: Choice,
  more: Grounds,
  fellowship: Fellowship,
  grain: Grain,
) {
  require less.is_within(more, grain)
  claim is_fair(allowed(less, choice, fellowship), more, fellowship, grain)
}

// This puts every child on leave, except those who have an extension in `claimed`.
spec fn matching(claimed: Grounds, offered: Grounds) -> Choice {
  names = offered.extensions.map(extension => extension.child)
  Choice { on_leave: names.filter(name => not children.has_extension(name, claimed.extensions)) }
}

proof fn can_be_matched(claimed: Grounds, offered: Grounds, fellowship: Fellowship, grain: Grain) {
  spec matched = allowed(offered, matching(claimed, offered), fellowship)

  require is_fair(claimed, offered, fellowship, grain)

  claim claimed.earned(grain) <= matched.earned(grain)

  on_leave = matching(claimed, offered).on_leave
  prove every each in offered.extensions {
    on_leave.has(each.child) == not children.has_extension(each.child, claimed.extensions)
  }

  prove every leave in claimed.leaves { matched.leaves.has(leave) }

  more_is_taken_off(claimed, matched, claimed.round.day_number(), grain)
  sum_of_fewer(claimed.extensions, matched.extensions, extension => extension.days)
}

proof fn more_is_taken_off(less: Grounds, more: Grounds, end: DayNumber, grain: Grain) {
  spec start = less.doctorate.day_number()

  require less.is_within(more, grain), end <= less.round.day_number()
  decreases end - start

  claim clock.away_between(start, end, less.jobs, less.leaves, grain)
    <= clock.away_between(start, end, more.jobs, more.leaves, grain)

  if start < end {
    more_is_taken_off(less, more, end - 1, grain)
    prove clock.away_on(end - 1, less.jobs, less.leaves, grain)
      <= clock.away_on(end - 1, more.jobs, more.leaves, grain)
  }
}

proof fn sum_of_fewer<T: Exact + Equal>(fewer: [T], more: [T], f: fn(T) -> Int) {
  require every item in fewer { fewer.count_of(item) <= more.count_of(item) }
  require every item in more { f(item) >= 0 }
  decreases fewer.size
  claim fewer.sum(f) <= more.sum(f)

  if fewer.is_empty() { return }
  if more.find_where(item => item == fewer[0]) is some(at) {
    sum_of_fewer(fewer.without(0), more.without(at), f)
  }
}

proof fn more_is_recognized(
  before: Researcher,
  after: Researcher,
  fellowship: Fellowship,
  round: Date,
  grain: Grain,
) {
  spec less = grounds.recognized(before, fellowship, round)
  spec more = grounds.recognized(after, fellowship, round)

  require before.doctorate <= round, after.doctorate == before.doctorate, after.jobs == before.jobs
  require every leave in before.leaves { after.leaves.has(leave) }
  require every child in before.children { after.children.has(child) }

  claim less.is_within(more, grain), less.jobs == more.jobs

  unfold grounds.recognized(before, fellowship, round)
  unfold grounds.recognized(after, fellowship, round)
  prove every child in before.children { before.children.count_of(child) <= 1 } by {
    prove before.children.count_of(child)
      <= before.children.count(other => other.has_name_like(child))
  }

  rule = fellowship.child_extension
  prove every each: Extension {
    less.extensions.count_of(each) <= more.extensions.count_of(each)
  } by {
    grounds.one_extension_per_child(before, fellowship, round, each)
    grounds.one_extension_per_child(after, fellowship, round, each)
    sum_of_fewer(
      before.children,
      after.children,
      child => Int(grounds.extension_due(child, rule, before.doctorate, round) == each),
    )
  }
}

proof fn no_older_on_more(
  was: CareerAge,
  less: Grounds,
  now: CareerAge,
  more: Grounds,
  fellowship: Fellowship,
  grain: Grain,
) {
  require was.is_right(less, fellowship), now.is_right(more, fellowship)
  require less.is_within(more, grain), less.jobs == more.jobs, more.fits(grain)
  claim was.days.fits(grain), now.days.fits(grain), now.days.parts(grain) <= was.days.parts(grain)

  can_be_matched(was.claimed, more, fellowship, grain)
  earns_the_most(now, more, matching(was.claimed, more), fellowship, grain)
  earning_more_helps(was.claimed, now.claimed, fellowship, grain)
}

// No honest claim gives a lower age than everything that's offered does.
pub proof fn no_younger_on_less(
  stated: CareerAge,
  best: CareerAge,
  offered: Grounds,
  fellowship: Fellowship,
  grain: Grain,
) {
  require stated.adds_up(fellowship), is_fair(stated.claimed, offered, fellowship, grain)
  require best.is_right(offered, fellowship), offered.fits(grain), stated.claimed.fits(grain)
  claim best.days.top() * stated.days.bottom() <= stated.days.top() * best.days.bottom()
  claim best.rounded.count <= stated.rounded.count, best.is_eligible or not stated.is_eligible

  can_be_matched(stated.claimed, offered, fellowship, grain)
  earns_the_most(best, offered, matching(stated.claimed, offered), fellowship, grain)
  earning_more_helps(stated.claimed, best.claimed, fellowship, grain)
  prove best.claimed.fits(grain)
  fraction.parts_compare(best.days, stated.days, grain)
  younger_rounds_no_higher(stated, best, fellowship, grain)
}

proof fn younger_rounds_no_higher(
  was: CareerAge,
  now: CareerAge,
  fellowship: Fellowship,
  grain: Grain,
) {
  spec start = was.claimed.doctorate

  require was.adds_up(fellowship), now.adds_up(fellowship), now.claimed.doctorate == start
  require was.days.fits(grain), now.days.fits(grain), now.days.parts(grain) <= was.days.parts(grain)

  claim now.rounded.count <= was.rounded.count, now.is_eligible or not was.is_eligible

  rounds_alike_in_parts(fellowship.rounding, was.rounded.count, was.days, 0, start, grain)
  rounds_alike_in_parts(fellowship.rounding, was.rounded.count, now.days, 0, start, grain)
  length.more_units_are_longer(
    fellowship.rounding.unit, now.rounded.count, was.rounded.count, start,
  )
}

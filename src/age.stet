// A researcher's career age at one round.
import time { Date, DayNumber }
import ./children { Choice }
import ./clock { Timeline }
import ./fraction { Fraction, Grain }
import ./grounds { Extension, Grounds }
import ./history { Child, Researcher }
import ./length { Length, Rounding }
import ./policy { Fellowship }

part proofs/age

pub data CareerAge {
  claimed: Grounds,  // What's left once each child has the extension or the leave.
  timeline: Timeline,
  is_capped: Bool,  // Whether the policy's `max_discount` cut what was earned.
  days: Fraction,   // The exact age.
  rounded: Length,  // The age as the funder sees it.
  is_eligible: Bool,
}

// The most whole days that could be added to the exact age with the round still won. For a round
// that's missed, it's negative, by the fewest whole days that would have to come off.
pub fn CareerAge.margin(self, fellowship: Fellowship) -> Int {
  claim every spare: Int { (spare <= result) == @wins_with(fellowship, spare) }

  fellowship.rounding.margin(@days, fellowship.limit, @claimed.doctorate)
}

// Whether the exact age would round to within the limit, with `spare` days added to it.
pub spec fn CareerAge.wins_with(self, fellowship: Fellowship, spare: Int) -> Bool {
  opaque

  top = @days.top() + spare * @days.bottom()
  fellowship.rounding.meets(fellowship.limit, top, @days.bottom(), @claimed.doctorate)
}

// The clock never stops for the leave of a child who earned an extension.
pub spec fn CareerAge.earns_once_per_child(self) -> Bool {
  every span in @timeline.spans {
    every leave in span.leaves {
      every extension in @claimed.extensions { leave.child != extension.child }
    }
  }
}

// The calendar days, less what's earned as far as the cap, and never below zero.
pub spec fn exact_age(claimed: Grounds, fellowship: Fellowship, grain: Grain) -> Int {
  taken_off = match fellowship.max_discount {
    some(cap) => min(claimed.earned(grain), cap.days(claimed.doctorate) * grain.per_day)
    none => claimed.earned(grain)
  }

  max(time.days_between(claimed.doctorate, claimed.round) * grain.per_day - taken_off, 0)
}

// The exact age comes from the claimed grounds, and from nothing else. It's rounded once, and
// "eligible" means that the rounded age is within the limit.
pub spec fn CareerAge.adds_up(self, fellowship: Fellowship) -> Bool {
  doctorate = @claimed.doctorate
  @claimed.has_timeline(@timeline)
    and fellowship.rounding.gives(@rounded, @days, doctorate)
    and @is_eligible == (@rounded.days(doctorate) <= fellowship.limit.days(doctorate))
    and every grain: Grain {
      if @claimed.fits(grain) {
        @days.is_exactly(exact_age(@claimed, fellowship, grain), grain)
      }
    }
}

pub spec fn CareerAge.is_right(self, offered: Grounds, fellowship: Fellowship) -> Bool {
  @adds_up(fellowship)
    and if fellowship.child_extension.adds_to_leave {
      @claimed == offered
    } else {
      children.is_choice(@claimed, offered) and children.is_best(@claimed, offered)
    }
}

// Whether some choice for the children gives an age that rounds to within the limit, with `spare`
// days added to it.
pub spec fn qualifies(offered: Grounds, fellowship: Fellowship, spare: Int, grain: Grain) -> Bool {
  opaque

  any choice: Choice {
    meets_limit(allowed(offered, choice, fellowship), fellowship, spare, grain)
  }
}

pub spec fn allowed(offered: Grounds, choice: Choice, fellowship: Fellowship) -> Grounds {
  if fellowship.child_extension.adds_to_leave { return offered }
  children.under(offered, choice.on_leave)
}

pub spec fn meets_limit(
  claimed: Grounds,
  fellowship: Fellowship,
  spare: Int,
  grain: Grain,
) -> Bool {
  parts = exact_age(claimed, fellowship, grain) + spare * grain.per_day
  fellowship.rounding.meets(fellowship.limit, parts, grain.per_day, claimed.doctorate)
}

// Returns none if the round is before the doctorate.
pub fn at_round(researcher: Researcher, fellowship: Fellowship, round: Date) -> CareerAge? {
  claim (result is none) == (round.day_number() < researcher.doctorate.day_number())
  claim if result is some(age) {
    age.days.is_at_most(time.days_between(researcher.doctorate, round))
  }

  claim if result is some(age) and not fellowship.child_extension.adds_to_leave {
    age.earns_once_per_child()
  }

  claim if result is some(age) {
    age.is_right(grounds.recognized(researcher, fellowship, round), fellowship)
  }

  on_grounds(try grounds.for_round(researcher, fellowship, round), fellowship)
}

// Reporting more leave or more children, in any order, never makes a researcher older, and never
// costs them a round.
pub proof fn reporting_more_never_hurts(
  before: Researcher,
  after: Researcher,
  fellowship: Fellowship,
  round: Date,
) {
  require after.doctorate == before.doctorate, after.jobs == before.jobs
  require every leave in before.leaves { after.leaves.has(leave) }
  require every child in before.children { after.children.has(child) }
  claim if at_round(before, fellowship, round) returns some(was)
      and at_round(after, fellowship, round) returns some(now) {
    now.days.top() * was.days.bottom() <= was.days.top() * now.days.bottom()
      and now.rounded.count <= was.rounded.count
      and (now.is_eligible or not was.is_eligible)
  }

  if at_round(before, fellowship, round) returns some(was)
      and at_round(after, fellowship, round) returns some(now) {
    less = grounds.recognized(before, fellowship, round)
    more = grounds.recognized(after, fellowship, round)
    grain = more.grain()
    more_is_recognized(before, after, fellowship, round, grain)
    no_older_on_more(was, less, now, more, fellowship, grain)
    fraction.parts_compare(now.days, was.days, grain)
    younger_rounds_no_higher(was, now, fellowship, grain)
  }
}

pub fn on_grounds(offered: Grounds, fellowship: Fellowship) -> CareerAge {
  claim result.days.is_at_most(offered.calendar_days())
  claim fellowship.child_extension.adds_to_leave or result.earns_once_per_child()
  claim result.is_right(offered, fellowship)
  claim every grain: Grain {
    if offered.fits(grain) {
      result.is_eligible == qualifies(offered, fellowship, 0, grain)
    }
  } by {
    eligible_if_it_wins(result, fellowship)
    wins_if_qualified(result, offered, fellowship, 0, grain)
  }

  claim every grain: Grain {
    every spare: Int {
      if offered.fits(grain) {
        result.wins_with(fellowship, spare) == qualifies(offered, fellowship, spare, grain)
      }
    }
  }

  claimed = if fellowship.child_extension.adds_to_leave {
    offered
  } else {
    children.choose(offered)
  }

  as_claimed(claimed, fellowship)
}

// The age if all of these are claimed, so any choice for the children has to be made already.
pub fn as_claimed(take claimed: Grounds, fellowship: Fellowship) -> CareerAge {
  claim result.claimed == claimed, result.adds_up(fellowship)
  claim result.days.is_at_most(claimed.calendar_days())

  doctorate = claimed.doctorate
  timeline = claimed.timeline()
  earned = timeline.days_away.plus(claimed.extension_days())
  discount = capped(earned, fellowship.max_discount, doctorate)
  days = Fraction.whole(claimed.calendar_days()).excess_over(discount)
  rounded = fellowship.rounding.apply(days, doctorate)

  CareerAge {
    claimed,
    timeline,
    is_capped: earned.exceeds(discount),
    days,
    rounded,
    is_eligible: rounded.days_from(doctorate) <= fellowship.limit.days_from(doctorate),
  }
}

fn capped(earned: Fraction, max_discount: Length?, doctorate: Date) -> Fraction {
  cap = Fraction.whole((max_discount else return earned).days_from(doctorate))
  if earned.exceeds(cap) { cap } else { earned }
}

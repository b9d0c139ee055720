// What a researcher can put forward at one round, under one funder's policy.
//
// Grounds go by these names, here and in other modules:
// - `whole` is all of a history that the policy recognizes. A report chooses from that.
// - `on_paper` is what the marks leave of the whole. A statement chooses from that.
// - `offered` is whatever a function is given to choose from, which may be either, or less.
// - `claimed` or `kept` is what was chosen.
import time { Date }
import ./clock { Span, Timeline }
import ./fraction { Fraction, Grain }
import ./history { Child, Job, Leave, LeaveKind, Researcher }
import ./length { Length }
import ./policy { ChildExtension, Discounts, Fellowship }

part papers, hidden_work, proofs/hidden_work

pub data Extension { child: Text, length: Length, days: Size }

pub fn Extension.description(self) -> Text { "extension of {@length} for {@child}" }

// The clock runs from `doctorate` up to, but not including, the day of the round.
pub data Grounds {
  doctorate: Date,
  round: Date,
  jobs: List<Job>,
  leaves: List<Leave>,
  extensions: List<Extension>,
} where doctorate.day_number() <= round.day_number()

// The parts of a history that the policy recognizes, or none if the round is before the doctorate.
pub fn for_round(researcher: Researcher, fellowship: Fellowship, round: Date) -> Grounds? {
  claim (result is none) == (round < researcher.doctorate)
  claim if result is some(found) { found == recognized(researcher, fellowship, round) }

  doctorate = researcher.doctorate
  if round.day_number() < doctorate.day_number() { return none }

  discounts = fellowship.discounts
  Grounds {
    doctorate,
    round,
    jobs: if discounts.part_time is none { [] } else { researcher.jobs },
    leaves: researcher.leaves.filter(leave => discounts.for_leave(leave.kind) is not none),
    extensions: oldest_first(researcher.children)
      .filter_map(child => extension_for(child, fellowship.child_extension, doctorate, round)),
  }
}

fn oldest_first(children: [Child]) -> List<Child> {
  claim is_permutation(result, children)

  children.sorted_by(child => child.born)
}

fn extension_for(child: Child, rule: ChildExtension, doctorate: Date, round: Date) -> Extension? {
  claim result == extension_due(child, rule, doctorate, round)

  if child.born > round { return none }
  if child.born < doctorate and not rule.before_doctorate { return none }

  length = try rule.for_role(child.role)
  Extension { child: child.name, length, days: length.days_from(child.born) }
}

pub fn Grounds.calendar_days(self) -> Size {
  claim result == time.days_between(@doctorate, @round)

  @round.day_number() - @doctorate.day_number()
}

// The leave's days from the doctorate to the round's eve.
pub fn Grounds.length_of(self, leave: Leave) -> Size {
  claim result == @days_covered_by(leave) by {
    covers_a_run_of_days(leave, @doctorate.day_number(), @round.day_number())
  }

  start = max(leave.from.day_number(), @doctorate.day_number())
  end = min(leave.to.day_number() + 1, @round.day_number())
  max(end - start, 0)
}

pub fn Grounds.timeline(self) -> Timeline {
  claim @has_timeline(result)

  clock.run(@jobs, @leaves, @doctorate.day_number(), @round.day_number())
}

pub fn Grounds.extension_days(self) -> Fraction {
  claim every grain: Grain { result.is_exactly(@extension_parts(grain), grain) }

  // A policy's lengths have no limit but a u32's, so the total may not fit in a Size.
  var total = Fraction.zero()
  for at, extension in @extensions {
    invariant every grain: Grain {
      total.is_exactly(@extensions[..at].sum(each => each.days) * grain.per_day, grain)
    }

    total = total.plus(Fraction.whole(extension.days))
  }

  total
}

// Whether this is what the clock makes of these jobs and leaves, from the doctorate to the round.
pub spec fn Grounds.has_timeline(self, timeline: Timeline) -> Bool {
  clock.tiles(timeline.spans, @doctorate.day_number(), @round.day_number())
    and (every span in timeline.spans { clock.is_accurate(span, @jobs, @leaves) })
    and (every span in timeline.spans { span.leaves.all(leave => @leaves.has(leave)) })
    and every grain: Grain {
      if @fits(grain) {
        timeline.days_away.is_exactly(@parts_away(grain), grain) and timeline.adds_up(grain)
      }
    }
}

pub spec fn Grounds.fits(self, grain: Grain) -> Bool { clock.suits(grain, @jobs, @leaves) }

// There's always such a grain, so a claim about every one that fits is never about nothing.
pub spec fn Grounds.grain(self) -> Grain {
  opaque

  claim @fits(result) by { clock.some_grain_suits(@jobs, @leaves) }

  clock.grain_for(@jobs, @leaves)
}

pub spec fn Grounds.parts_away(self, grain: Grain) -> Int {
  clock.away_between(@doctorate.day_number(), @round.day_number(), @jobs, @leaves, grain)
}

pub spec fn Grounds.days_covered_by(self, leave: Leave) -> Int {
  opaque

  range_list(@doctorate.day_number(), @round.day_number())
    .count(day => leave.from.day_number() <= day <= leave.to.day_number())
}

pub spec fn Grounds.extension_parts(self, grain: Grain) -> Int {
  @extensions.sum(extension => extension.days) * grain.per_day
}

// What these are worth before any cap, if every one of them is claimed.
pub spec fn Grounds.earned(self, grain: Grain) -> Int {
  @parts_away(grain) + @extension_parts(grain)
}

// These have no leave or extension that `more` lacks, and on no day do they show less work.
pub spec fn Grounds.is_within(self, more: Grounds, grain: Grain) -> Bool {
  @doctorate == more.doctorate
    and @round == more.round
    and (every leave in @leaves { more.leaves.has(leave) })
    and (every each: Extension { @extensions.count_of(each) <= more.extensions.count_of(each) })
    and every day in @doctorate.day_number()..@round.day_number() {
      clock.shortfall_on(day, @jobs, grain) <= clock.shortfall_on(day, more.jobs, grain)
    }
}

// The claims about a researcher start from this, and not from `for_round`, so that they don't share
// its reading of the policy.
pub spec fn recognized(researcher: Researcher, fellowship: Fellowship, round: Date) -> Grounds {
  opaque

  require researcher.doctorate <= round
  claim result.doctorate == researcher.doctorate, result.round == round

  doctorate = researcher.doctorate
  Grounds {
    doctorate,
    round,
    jobs: if fellowship.discounts.part_time is not none { researcher.jobs } else { [] },
    leaves: researcher.leaves.filter(leave => stops_the_clock(leave.kind, fellowship.discounts)),
    extensions: oldest_first(researcher.children)
      .filter_map(child => extension_due(child, fellowship.child_extension, doctorate, round)),
  }
}

pub spec fn stops_the_clock(kind: LeaveKind, discounts: Discounts) -> Bool {
  (kind is :parental and discounts.parental is not none)
    or (kind is :illness and discounts.illness is not none)
    or (kind is :caregiving and discounts.caregiving is not none)
    or (kind is :unemployment and discounts.unemployment is not none)
}

pub spec fn extension_due(
  child: Child,
  rule: ChildExtension,
  doctorate: Date,
  round: Date,
) -> Extension? {
  length = try if child.role is :birth_parent { rule.birth_parent } else { rule.other_parent }
  is_in_time = child.born <= round and (rule.before_doctorate or doctorate <= child.born)
  if not is_in_time { return none }
  Extension { child: child.name, length, days: length.days(child.born) }
}

// Putting the children in order neither loses an extension nor repeats one.
pub proof fn one_extension_per_child(
  researcher: Researcher,
  fellowship: Fellowship,
  round: Date,
  extension: Extension,
) {
  spec rule = fellowship.child_extension
  spec doctorate = researcher.doctorate

  require doctorate <= round

  claim recognized(researcher, fellowship, round).extensions.count_of(extension)
    == researcher.children.sum(
      child => Int(extension_due(child, rule, doctorate, round) == extension)
    )

  unfold recognized(researcher, fellowship, round)
  counts_alike(oldest_first(researcher.children), rule, doctorate, round, extension)
}

proof fn counts_alike(
  children: [Child],
  rule: ChildExtension,
  doctorate: Date,
  round: Date,
  extension: Extension,
) {
  claim children
      .filter_map(child => extension_due(child, rule, doctorate, round))
      .count_of(extension)
    == children.sum(child => Int(extension_due(child, rule, doctorate, round) == extension))
}

proof fn covers_a_run_of_days(leave: Leave, start: Int, end: Int) {
  decreases end - start
  claim range_list(start, end).count(day => leave.from.day_number() <= day <= leave.to.day_number())
    == max(min(leave.to.day_number() + 1, end) - max(leave.from.day_number(), start), 0)

  if start < end { covers_a_run_of_days(leave, start, end - 1) }
}

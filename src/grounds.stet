// What a researcher can put forward at one round, under one funder's policy.
import time { Date }
import ./clock { Timeline }
import ./fraction { Fraction }
import ./history { Child, Job, Leave, Researcher }
import ./length { Length }
import ./policy { ChildExtension, Fellowship }

pub data Extension { child: Text, length: Length, days: Size }

pub fn Extension.description(self) -> Text { "extension of {@length} for {@child}" }

// The clock runs from `doctorate` up to, but not including, the day of the round.
pub data Grounds {
  doctorate: Date,
  round: Date,
  jobs: List<Job>,
  leaves: List<Leave>,
  extensions: List<Extension>,
} where doctorate.day_number() <= round.day_number()

// The parts of a history that the policy recognizes, or none if the round is before the doctorate.
pub fn offered(researcher: Researcher, fellowship: Fellowship, round: Date) -> Grounds? {
  doctorate = researcher.doctorate
  if round.day_number() < doctorate.day_number() { return none }

  discounts = fellowship.discounts
  Grounds {
    doctorate,
    round,
    jobs: if discounts.part_time is none { [] } else { researcher.jobs },
    leaves: researcher.leaves.filter(leave => discounts.for_leave(leave.kind) is not none),
    extensions: researcher.children
      .sorted_by(child => child.born)
      .filter_map(child => extension_for(child, fellowship.child_extension, doctorate, round)),
  }
}

fn extension_for(child: Child, rule: ChildExtension, doctorate: Date, round: Date) -> Extension? {
  if child.born > round { return none }
  if child.born < doctorate and not rule.before_doctorate { return none }

  length = try rule.for_role(child.role)
  Extension { child: child.name, length, days: length.days_from(child.born) }
}

pub fn Grounds.calendar_days(self) -> Size { @round.day_number() - @doctorate.day_number() }

pub fn Grounds.timeline(self) -> Timeline {
  clock.run(@jobs, @leaves, @doctorate.day_number(), @round.day_number())
}

pub fn Grounds.extension_days(self) -> Fraction {
  Fraction.whole(@extensions.sum(extension => extension.days))
}

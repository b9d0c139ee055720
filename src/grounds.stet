// What a researcher can put forward at one round, under one funder's policy.
import time { Date }
import ./clock { Timeline }
import ./history { Job, Leave, Researcher }
import ./policy { Fellowship }

// The clock runs from `doctorate` up to, but not including, the day of the round.
pub data Grounds { doctorate: Date, round: Date, jobs: List<Job>, leaves: List<Leave> }
  where doctorate.day_number() <= round.day_number()

// The parts of a history that the policy recognizes, or none if the round is before the doctorate.
pub fn offered(researcher: Researcher, fellowship: Fellowship, round: Date) -> Grounds? {
  if round.day_number() < researcher.doctorate.day_number() { return none }

  discounts = fellowship.discounts
  Grounds {
    doctorate: researcher.doctorate,
    round,
    jobs: if discounts.part_time is none { [] } else { researcher.jobs },
    leaves: researcher.leaves.filter(leave => discounts.for_leave(leave.kind) is not none),
  }
}

pub fn Grounds.calendar_days(self) -> Size { @round.day_number() - @doctorate.day_number() }

pub fn Grounds.timeline(self) -> Timeline {
  clock.run(@jobs, @leaves, @doctorate.day_number(), @round.day_number())
}

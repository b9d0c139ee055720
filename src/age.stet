// A researcher's career age at one round.
import time { Date }
import ./clock { Timeline }
import ./fraction { Fraction }
import ./grounds { Grounds }
import ./history { Researcher }
import ./length { Length }
import ./policy { Fellowship }

pub data CareerAge {
  claimed: Grounds,
  timeline: Timeline,
  is_capped: Bool,  // Whether the policy's `max_discount` cut what was earned.
  days: Fraction,   // The exact age.
  rounded: Length,  // The age as the funder sees it.
  is_eligible: Bool,
}

// Returns none if the round is before the doctorate.
pub fn at_round(researcher: Researcher, fellowship: Fellowship, round: Date) -> CareerAge? {
  claim (result is none) == (round.day_number() < researcher.doctorate.day_number())
  claim if result is some(age) {
    age.days.is_at_most(time.days_between(researcher.doctorate, round))
  }

  on_grounds(try grounds.offered(researcher, fellowship, round), fellowship)
}

pub fn on_grounds(offered: Grounds, fellowship: Fellowship) -> CareerAge {
  claim result.days.is_at_most(offered.calendar_days())

  doctorate = offered.doctorate
  timeline = offered.timeline()
  earned = timeline.days_away
  discount = capped(earned, fellowship.max_discount, doctorate)
  days = Fraction.whole(offered.calendar_days()).excess_over(discount)
  rounded = fellowship.rounding.apply(days, doctorate)

  CareerAge {
    claimed: offered,
    timeline,
    is_capped: earned.exceeds(discount),
    days,
    rounded,
    is_eligible: rounded.days_from(doctorate) <= fellowship.limit.days_from(doctorate),
  }
}

fn capped(earned: Fraction, max_discount: Length?, doctorate: Date) -> Fraction {
  cap = Fraction.whole((max_discount else return earned).days_from(doctorate))
  if earned.exceeds(cap) { cap } else { earned }
}

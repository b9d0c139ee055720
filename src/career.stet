// A researcher's career age at each round of a fellowship, the last round that they can enter, and
// the documents that it takes.
import time { Date }
import ./age { CareerAge }
import ./evidence { Evidence }
import ./grounds
import ./history { Researcher }
import ./policy { Fellowship }

// A round before the doctorate has no age.
pub data Round { date: Date, age: CareerAge? }

pub data Outlook {
  rounds: List<Round>,  // In date order.
  last_eligible: Round?,
  evidence: List<Evidence>,  // What it takes to claim that round, or empty if there's none.
}

pub fn Round.is_eligible(self) -> Bool {
  claim result == (@age?.is_eligible else false)

  @age is some(found) and found.is_eligible
}

// The age is this researcher's, under this policy, on this round's date.
pub spec fn Round.is_right(self, researcher: Researcher, fellowship: Fellowship) -> Bool {
  opaque

  found = @age else return @date < researcher.doctorate
  researcher.doctorate <= @date
    and found.is_right(grounds.recognized(researcher, fellowship, @date), fellowship)
    and found.days.is_at_most(time.days_between(researcher.doctorate, @date))
    and (fellowship.child_extension.adds_to_leave or found.earns_once_per_child())
}

pub fn assess(researcher: Researcher, fellowship: Fellowship) -> Outlook {
  claim result.rounds.map(round => round.date) == fellowship.rounds.sorted()
  claim every round in result.rounds { round.is_right(researcher, fellowship) }
  claim if result.last_eligible is some(last) { result.rounds.has(last) }
  claim (result.last_eligible is none) == result.rounds.all(round => not round.is_eligible())
  claim if result.last_eligible is some(last) {
    last.is_eligible()
      and fellowship.rounds.has(last.date)
      and result.rounds.all(round => round.date <= last.date or not round.is_eligible())
  }

  claim match result.last_eligible {
    some(last) => researcher.doctorate <= last.date
      and evidence.is_right(
        result.evidence,
        grounds.recognized(researcher, fellowship, last.date),
        fellowship,
      )
    none => result.evidence.is_empty()
  }

  // A birth can make someone eligible again, so a round that's missed doesn't end the search.
  rounds = fellowship.rounds.sorted()
    .map(date => Round { date, age: age.at_round(researcher, fellowship, date) })
  last_eligible = copy rounds.last_where(round => round.is_eligible())

  // The rounds are the listed ones, in date order, so the last in the list is the latest.
  prove every round in rounds { fellowship.rounds.has(round.date) }
  prove every later in 0..rounds.size {
    every earlier in 0..later { rounds[earlier].date <= rounds[later].date }
  }

  Outlook {
    rounds,
    evidence: if last_eligible is some(last) {
      evidence_for(researcher, fellowship, last.date)
    } else {
      []
    },
    last_eligible,
  }
}

fn evidence_for(researcher: Researcher, fellowship: Fellowship, eligible: Date) -> List<Evidence> {
  whole = grounds.for_round(researcher, fellowship, eligible) else panic("that round has an age")
  evidence.for_report(whole, fellowship)
}

// The library's way in: a researcher's career age at each round of a fellowship, the last round
// that they can enter, and the documents that it takes.
import time { Date }
import ./age { CareerAge }
import ./evidence { Evidence }
import ./grounds
import ./history { Researcher }
import ./policy { Fellowship }

// A round before the doctorate has no age.
pub data Round { date: Date, age: CareerAge? }

pub data Outlook {
  rounds: List<Round>,  // In date order.
  last_eligible: Round?,
  evidence: List<Evidence>,  // What it takes to claim that round, or empty if there's none.
}

pub fn Round.is_eligible(self) -> Bool { @age is some(found) and found.is_eligible }

pub fn assess(researcher: Researcher, fellowship: Fellowship) -> Outlook {
  claim every date in fellowship.rounds { result.rounds.any(round => round.date == date) }
  claim (result.last_eligible is none) == result.rounds.all(round => not round.is_eligible())
  claim if result.last_eligible is some(last) {
    last.is_eligible()
      and fellowship.rounds.has(last.date)
      and result.rounds.all(round => round.date <= last.date or not round.is_eligible())
  }

  // A birth can make someone eligible again, so a round that's missed doesn't end the search.
  rounds = fellowship.rounds.sorted()
    .map(date => Round { date, age: age.at_round(researcher, fellowship, date) })
  last_eligible = copy rounds.last_where(round => round.is_eligible())
  Outlook {
    rounds,
    evidence: if last_eligible is some(last) {
      evidence_for(researcher, fellowship, last.date)
    } else {
      []
    },
    last_eligible,
  }
}

fn evidence_for(researcher: Researcher, fellowship: Fellowship, eligible: Date) -> List<Evidence> {
  offered = grounds.offered(researcher, fellowship, eligible) else panic("that round has an age")
  evidence.needed(offered, fellowship)
}

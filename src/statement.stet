// A statement of career age at one round, to send to the funder. It's worked out from just the
// entries that it claims, so it shows no trace of any other.
import time { Date }
import ./age { CareerAge }
import ./evidence { Evidence }
import ./grounds { Grounds }
import ./history { Researcher }
import ./policy { Fellowship }
import ./report

pub data Statement {
  text: Text,
  age: CareerAge,  // The claimed entries, and the exact and rounded age that they give.
  days_to_spare: Size,
  evidence: List<Evidence>,  // The application and each claimed entry, with any documents.
}

// Why there's no statement.
pub type Refusal = unlisted_round | before_doctorate | missed_by(days: Size)

pub Refusal is Shown {
  fn text(self) -> Text {
    match self {
      :unlisted_round => "that date isn't one of the fellowship's listed rounds"
      :before_doctorate => "that round is before the doctorate"
      :missed_by(days) => "that round is missed by {days} {if days == 1 { "day" } else { "days" }}"
    }
  }
}

pub fn prepare(researcher: Researcher, fellowship: Fellowship, round: Date) -> Statement {
  if not fellowship.rounds.has(round) { fail Refusal.unlisted_round }
  offered = grounds.offered(researcher, fellowship, round) else fail Refusal.before_doctorate
  margin = age.on_grounds(offered, fellowship).margin(fellowship)
  if margin < 0 { fail Refusal.missed_by(-margin) }

  kept = evidence.essential(offered, fellowship)
  found = age.as_claimed(in_listed_order(kept, offered), fellowship)
  documents = evidence.for_grounds(kept, fellowship)
  Statement {
    text: report.statement_text(researcher.name, fellowship, found, documents),
    days_to_spare: found.margin(fellowship),
    age: found,
    evidence: documents,
  }
}

// The workings name overlapping leaves in the history's order.
fn in_listed_order(kept: Grounds, offered: Grounds) -> Grounds {
  Grounds {
    ..kept,
    leaves: kept.leaves.sorted_by(
      leave => offered.leaves.find(leave) else panic("only what's offered is kept")
    ),
  }
}

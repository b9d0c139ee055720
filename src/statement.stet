// A statement of career age at one round, to send to the funder. It's worked out from just the
// entries that it claims, so it shows no trace of any other.
import time { Date }
import ./age { CareerAge }
import ./evidence { Evidence }
import ./grounds { Grounds }
import ./history { Researcher }
import ./policy { Fellowship }
import ./report

// The days to spare that can be asked for.
pub type Spare = Int where 0 <= it <= 3650

pub data Statement {
  text: Text,
  age: CareerAge,            // The claimed entries, and the exact and rounded age that they give.
  days_to_spare: Size,       // This may be fewer than were asked for.
  evidence: List<Evidence>,  // The application and each claimed entry, with any documents.
}

// Why there's no statement.
pub type Refusal = spare_out_of_range | unlisted_round | before_doctorate | missed_by(days: Size)

pub Refusal is Shown {
  fn text(self) -> Text {
    match self {
      :spare_out_of_range => "the days to spare must be from 0 to 3650"
      :unlisted_round => "that date isn't one of the fellowship's listed rounds"
      :before_doctorate => "that round is before the doctorate"
      :missed_by(days) => "that round is missed by {days} {if days == 1 { "day" } else { "days" }}"
    }
  }
}

// Leaves `spare` days to spare, or as many as it can without claiming another illness.
pub fn prepare(
  researcher: Researcher,
  fellowship: Fellowship,
  round: Date,
  spare: Int = 0,
) -> Statement {
  wanted = Spare.of(spare) else fail Refusal.spare_out_of_range
  if not fellowship.rounds.has(round) { fail Refusal.unlisted_round }
  offered = grounds.offered(researcher, fellowship, round) else fail Refusal.before_doctorate
  margin = age.on_grounds(offered, fellowship).margin(fellowship)
  if margin < 0 { fail Refusal.missed_by(-margin) }

  kept = entries_to_claim(offered, fellowship, wanted)
  found = age.as_claimed(in_listed_order(kept, offered), fellowship)
  documents = evidence.for_grounds(kept, fellowship)
  Statement {
    text: report.statement_text(researcher.name, fellowship, found, documents),
    days_to_spare: found.margin(fellowship),
    age: found,
    evidence: documents,
  }
}

fn entries_to_claim(offered: Grounds, fellowship: Fellowship, wanted: Spare) -> Grounds {
  spec grain = offered.grain()
  proved require age.qualifies(offered, fellowship, 0, grain)

  barest = evidence.essential(offered, fellowship, 0)
  if wanted == 0 { return barest }

  // Room is never bought with an illness. The round needs each of these, so none is left out later.
  start = Grounds {
    ..offered,
    leaves: offered.leaves.filter(leave => leave.kind is not :illness or barest.leaves.has(leave)),
  }

  available = age.on_grounds(start, fellowship).margin(fellowship)
  evidence.essential(start, fellowship, min(wanted, available))
}

// The workings name overlapping leaves in the history's order.
fn in_listed_order(kept: Grounds, offered: Grounds) -> Grounds {
  Grounds {
    ..kept,
    leaves: kept.leaves.sorted_by(
      leave => offered.leaves.find(leave) else panic("only what's offered is kept")
    ),
  }
}

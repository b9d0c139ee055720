// A statement of career age at one round, to send to the funder. It's worked out from just the
// entries that it claims, so it shows no trace of any other.
//
// Days are counted in three ways:
// - `spare` is how many the researcher asks to have to spare.
// - `room` is how many the entries are chosen to leave. It's `spare`, or all that can be had.
// - A `margin` is how many some entries really leave, and is negative if they miss the round. That
//   of the claimed entries is the statement's `days_to_spare`, which is at least its room.
import time { Date }
import ./age { CareerAge, qualifies }
import ./children
import ./claiming { is_well_chosen }
import ./clock
import ./evidence { Evidence }
import ./fraction { Grain }
import ./grounds { Grounds }
import ./history { Job, Leave, Researcher }
import ./policy { Fellowship }
import ./report

part proofs/statement

// The days to spare that can be asked for.
pub type Spare = Int where 0 <= it <= 3650

pub data Statement {
  text: Text,
  age: CareerAge,            // The claimed entries, and the exact and rounded age that they give.
  days_to_spare: Size,       // This may be fewer than were asked for.
  evidence: List<Evidence>,  // The application and each claimed entry, with any documents.
}

// Why there's no statement. The days are counted without the entries that have no papers.
pub type Refusal =
  | spare_out_of_range
  | unlisted_round
  | before_doctorate
  | missed_by(days: Size)
  | want_of_papers(days: Size)  // It's missed, though the report finds it eligible.
  | illness_with_job_left_out   // It takes an illness, and one of `jobs_left_out` might do instead.

pub Refusal is Shown {
  fn text(self) -> Text {
    match self {
      :spare_out_of_range => "the days to spare must be from 0 to 3650"
      :unlisted_round => "that date isn't one of the fellowship's listed rounds"
      :before_doctorate => "that round is before the doctorate"
      :missed_by(days) => "that round is missed by {days} {if days == 1 { "day" } else { "days" }}"
      :want_of_papers(days) => "{Refusal.missed_by(days)}, for want of papers"
      :illness_with_job_left_out => "an illness would be named while a job is left out"
    }
  }
}

// An unmarked job that would look like less work than was done, once the marked ones are gone. This
// is for the researcher alone, so it's no part of a Statement.
pub data LeftOut { job: Job }

pub LeftOut is Shown {
  fn text(self) -> Text {
    "{@job.description()}, from {@job.from}, is left out, "
      + "as it was held with a job that can't be claimed"
  }
}

// The age, the days to spare and the documents are those of the claimed entries alone.
pub spec fn Statement.adds_up(self, fellowship: Fellowship) -> Bool {
  @age.adds_up(fellowship)
    and @age.is_eligible
    and (every added: Int {
      (added <= @days_to_spare) == @age.wins_with(fellowship, added)
    })
    and evidence.covers(@evidence, @age.claimed, fellowship)
}

pub spec fn Statement.is_right(self, offered: Grounds, fellowship: Fellowship, spare: Int) -> Bool {
  @adds_up(fellowship)
    and is_well_chosen(@age.claimed, offered, fellowship, spare, min(spare, @days_to_spare))
    and claiming.names_one_if_one_will_do(@age.claimed.leaves, offered, fellowship)
}

// These are all in the history, and on no day do they show less work than it does.
pub spec fn is_honest(claimed: Grounds, whole: Grounds) -> Bool {
  claimed.is_within(whole, whole.grain()) and every job in claimed.jobs { whole.jobs.has(job) }
}

pub spec fn needs_an_illness(offered: Grounds, fellowship: Fellowship) -> Bool {
  not qualifies(claiming.without_illness(offered), fellowship, 0, offered.grain())
}

// Whether `days` is the fewest whole days that would have to come off the best age from these.
pub spec fn is_missed_by(days: Int, offered: Grounds, fellowship: Fellowship) -> Bool {
  opaque

  every added: Int {
    (added <= -days) == qualifies(offered, fellowship, added, offered.grain())
  }
}

// Claims only entries that have papers. Leaves `spare` days to spare, or as many as it can without
// claiming another illness.
pub fn prepare(
  researcher: Researcher,
  fellowship: Fellowship,
  round: Date,
  spare: Int = 0,
) -> Statement {
  spec is_valid =
    0 <= spare <= 3650 and fellowship.rounds.has(round) and researcher.doctorate <= round
  spec recognized = grounds.recognized(researcher, fellowship, round)

  // There's a statement for every round that can be won on paper, unless that takes an illness
  // while a job is left out. So only a mark can cost a round that the report wins.
  claim if succeeds { is_valid }
  claim if is_valid and grounds.on_paper(recognized) returns on_paper {
    can_be_won = qualifies(on_paper, fellowship, 0, on_paper.grain())
    is_withheld =
      grounds.leaves_out_a_job(on_paper, recognized) and needs_an_illness(on_paper, fellowship)
    succeeds == (can_be_won and not is_withheld)
      and (fails Refusal.illness_with_job_left_out) == (can_be_won and is_withheld)
  }

  claim if is_valid and age.at_round(researcher, fellowship, round) returns some(reported) {
    if recognized.has_all_papers() { succeeds == reported.is_eligible }
  }

  // A refusal blames papers just if the report wins the round, and counts the days missed on paper.
  claim if is_valid and age.at_round(researcher, fellowship, round) returns some(reported) {
    (fails Refusal.missed_by(_)) == not reported.is_eligible
      and (succeeds or fails Refusal.want_of_papers(_) or fails Refusal.illness_with_job_left_out)
        == reported.is_eligible
  }

  claim if is_valid and grounds.on_paper(recognized) returns on_paper {
    (if fails Refusal.missed_by(days) { is_missed_by(days, on_paper, fellowship) })
      and (if fails Refusal.want_of_papers(days) { is_missed_by(days, on_paper, fellowship) })
  }

  // A statement is chosen from just what's on paper. It never shows less work than the whole
  // history does, and is never younger than the report.
  claim if succeeds and grounds.on_paper(recognized) returns on_paper {
    result.is_right(on_paper, fellowship, spare)
  }

  claim if succeeds { is_honest(result.age.claimed, recognized) }
  claim if succeeds and age.at_round(researcher, fellowship, round) returns some(reported) {
    not reported.days.exceeds(result.age.days)
      and reported.rounded.count <= result.age.rounded.count
  }

  // It claims no marked entry, nor any copy of a marked leave.
  claim if succeeds { result.age.claimed.has_all_papers() }
  claim if succeeds {
    every leave in result.age.claimed.leaves {
      every listed in researcher.leaves { listed.papers or not listed.is_same_as(leave) }
    }
  }

  // An illness is only named if the round is lost on all of the researcher's other papers, and a
  // second only if none wins with them alone.
  claim if succeeds and claiming.has_illness(result.age.claimed.leaves) {
    unmarked = recognized.unmarked()
    needs_an_illness(unmarked, fellowship)
      and claiming.names_one_if_one_will_do(result.age.claimed.leaves, unmarked, fellowship)
  }

  if Spare.of(spare) is none { fail Refusal.spare_out_of_range }
  if not fellowship.rounds.has(round) { fail Refusal.unlisted_round }
  whole = grounds.for_round(researcher, fellowship, round) else fail Refusal.before_doctorate
  on_paper = grounds.on_paper(whole)
  best = age.on_grounds(on_paper, fellowship)
  margin = best.margin(fellowship)
  proof the_report_wins_too(best, on_paper, researcher, fellowship, round)

  if margin < 0 { fail missed(researcher, fellowship, round, -margin) }
  if must_withhold(on_paper, whole, fellowship) { fail Refusal.illness_with_job_left_out }

  statement = written(researcher.name, on_paper, fellowship, spare)
  proof holds_of_the_history(statement, on_paper, researcher, fellowship, round, spare)
  statement
}

// The refusal for a round that's missed on paper by so many days.
fn missed(researcher: Researcher, fellowship: Fellowship, round: Date, days: Size) -> Refusal {
  reported = age.at_round(researcher, fellowship, round) else panic("that round has an age")
  if reported.is_eligible { :want_of_papers(days) } else { :missed_by(days) }
}

// Whether the round takes an illness, though a job that a mark keeps out might do instead.
fn must_withhold(on_paper: Grounds, whole: Grounds, fellowship: Fellowship) -> Bool {
  claim result
    == (grounds.leaves_out_a_job(on_paper, whole) and needs_an_illness(on_paper, fellowship))

  not grounds.jobs_kept_out(on_paper, whole).is_empty()
    and not claiming.can_win_with([], on_paper, fellowship)
}

// The unmarked jobs that `prepare` can't claim because of a marked one, in the history's order.
pub fn jobs_left_out(researcher: Researcher, fellowship: Fellowship, round: Date) -> List<LeftOut> {
  claim if fellowship.rounds.has(round)
      and researcher.doctorate <= round
      and grounds.on_paper(grounds.recognized(researcher, fellowship, round)) returns on_paper {
    result
      == grounds.recognized(researcher, fellowship, round).jobs
        .filter(job => job.papers and not on_paper.jobs.has(job))
        .map(job => LeftOut { job })
  }

  if not fellowship.rounds.has(round) { return [] }
  whole = grounds.for_round(researcher, fellowship, round) else return []
  grounds.jobs_kept_out(grounds.on_paper(whole), whole).map(job => LeftOut { job })
}

fn written(name: Str, on_paper: Grounds, fellowship: Fellowship, spare: Spare) -> Statement {
  proved require qualifies(on_paper, fellowship, 0, on_paper.grain())
  claim result.is_right(on_paper, fellowship, spare)

  kept = claiming.to_win_with_room(on_paper, fellowship, spare)
  found = age.as_claimed(in_listed_order(kept, on_paper), fellowship)
  days_to_spare = found.margin(fellowship)
  documents = evidence.for_grounds(kept, fellowship)
  proof {
    age.eligible_if_it_wins(found, fellowship)
    the_choice_is_stated(found, days_to_spare, kept, on_paper, fellowship, spare)
  }

  Statement {
    text: report.statement_text(name, fellowship, found, documents),
    age: found,
    days_to_spare,
    evidence: documents,
  }
}

// The workings name overlapping leaves in the history's order.
fn in_listed_order(kept: Grounds, on_paper: Grounds) -> Grounds {
  claim is_reordered(result, kept)

  Grounds {
    ..kept,
    leaves: kept.leaves.sorted_by(
      leave => on_paper.leaves.find(leave) else panic("only what's on paper is kept")
    ),
  }
}

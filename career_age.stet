// What other Stet projects import. It works out a researcher's career age at each round of a
// fellowship, the last round that they can enter, and the documents that it takes. It also writes
// the statement that they send to the funder.
pub module

import time { Date }
import ./src/age
import ./src/career
import ./src/clock
import ./src/evidence
import ./src/fraction
import ./src/grounds
import ./src/history
import ./src/length
import ./src/policy
import ./src/statement

// The age at every listed round, the last eligible one, and the documents needed to claim it.
pub fn assess(researcher: Researcher, fellowship: Fellowship) -> Outlook {
  career.assess(researcher, fellowship)
}

// The age on any one date, or none if that's before the doctorate.
pub fn at_round(researcher: Researcher, fellowship: Fellowship, round: Date) -> CareerAge? {
  age.at_round(researcher, fellowship, round)
}

// The statement to send for a listed round. It has `spare` days to spare, from 0 to 3650, or as
// many as it can without claiming another illness. It claims no job or leave whose `papers` is
// false. Fails with a `Refusal` if there's no statement. Either way, tell the researcher of any
// `jobs_left_out`.
pub fn statement_for(
  researcher: Researcher,
  fellowship: Fellowship,
  round: Date,
  spare: Int = 0,
) -> Statement fails Refusal {
  statement.prepare(researcher, fellowship, round, spare)
}

// The unmarked jobs that a statement for this round can't claim, because of a marked one. These are
// for the researcher, and not for the funder. Each prints as a line that says why.
pub fn jobs_left_out(researcher: Researcher, fellowship: Fellowship, round: Date) -> List<LeftOut> {
  statement.jobs_left_out(researcher, fellowship, round)
}

// A history.
pub type Researcher = history.Researcher
pub type Job = history.Job
pub type Workload = history.Workload
pub type Leave = history.Leave
pub type LeaveKind = history.LeaveKind
pub type Child = history.Child
pub type Role = history.Role

// A policy.
pub type Fellowship = policy.Fellowship
pub type Discounts = policy.Discounts
pub type Discount = policy.Discount
pub type ChildExtension = policy.ChildExtension
pub type Rounding = length.Rounding
pub type Direction = length.Direction

// The answers.
pub type Outlook = career.Outlook
pub type Round = career.Round
pub type CareerAge = age.CareerAge
pub type Grounds = grounds.Grounds
pub type Extension = grounds.Extension
pub type Timeline = clock.Timeline
pub type Span = clock.Span
pub type Evidence = evidence.Evidence
pub type Subject = evidence.Subject
pub type Statement = statement.Statement
pub type Refusal = statement.Refusal
pub type LeftOut = statement.LeftOut

// Amounts.
pub type Fraction = fraction.Fraction
pub type Length = length.Length
pub type Unit = length.Unit
pub type Grain = fraction.Grain  // Only claims use this.

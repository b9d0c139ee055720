// A fellowship's rounds, and its funder's policy on career age.
import json { Json }
import time { Date }
import ./history { LeaveKind }
import ./length { Length, Rounding }

pub data Discount is Json { documents: List<Text> = [] }

// The kinds of actual time away that stop or slow the clock. One that's left out earns nothing.
pub data Discounts is Json {
  parental: Discount? = none,
  illness: Discount? = none,
  caregiving: Discount? = none,
  unemployment: Discount? = none,
  part_time: Discount? = none,
}

pub data Fellowship is Json {
  name: Text,
  limit: Length,  // The greatest career age that's still eligible, after rounding.
  rounding: Rounding,
  rounds: List<Date>,          // The day on which each competition measures career age.
  documents: List<Text> = [],  // What every applicant sends.
  discounts: Discounts = Discounts {},
  max_discount: Length? = none,  // The most that's taken off in all.
} where not rounds.is_empty(), "has no rounds"

pub fn Discounts.for_leave(self, kind: LeaveKind) -> read Discount? {
  match kind {
    :parental => @parental
    :illness => @illness
    :caregiving => @caregiving
    :unemployment => @unemployment
  }
}

// A fellowship's rounds, and its funder's policy on career age.
import json { Json }
import time { Date }
import ./history { LeaveKind, Role }
import ./length { Length, Rounding }

pub data Discount is Json { documents: List<Text> = [] }

// The kinds of actual time away that stop or slow the clock. One that's left out earns nothing.
pub data Discounts is Json {
  parental: Discount? = none,
  illness: Discount? = none,
  caregiving: Discount? = none,
  unemployment: Discount? = none,
  part_time: Discount? = none,
}

// A fixed allowance for each child. If the policy also discounts parental leave, each child earns
// one or the other, unless the extension `adds_to_leave`.
pub data ChildExtension is Json {
  birth_parent: Length? = none,
  other_parent: Length? = none,
  before_doctorate: Bool = false,  // Whether a child born before the doctorate earns it.
  adds_to_leave: Bool = false,
  documents: List<Text> = [],
}

pub data Fellowship is Json {
  name: Text,
  limit: Length,  // The greatest career age that's still eligible, after rounding.
  rounding: Rounding,
  rounds: List<Date>,          // The day on which each competition measures career age.
  documents: List<Text> = [],  // What every applicant sends.
  discounts: Discounts = Discounts {},
  child_extension: ChildExtension = ChildExtension {},
  max_discount: Length? = none,  // The most that's taken off in all.
} where not rounds.is_empty(), "has no rounds"

pub fn Discounts.for_leave(self, kind: LeaveKind) -> read Discount? {
  match kind {
    :parental => @parental
    :illness => @illness
    :caregiving => @caregiving
    :unemployment => @unemployment
  }
}

pub fn ChildExtension.for_role(self, role: Role) -> Length? {
  match role {
    :birth_parent => @birth_parent
    :other_parent => @other_parent
  }
}

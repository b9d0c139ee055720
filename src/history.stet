// A researcher's dated history of jobs, leave and children. Entries may overlap, and come in any
// order. Both `from` and `to` are included in an entry's days.
import json { Json }
import time { Date }
import ./fraction { Fraction, Grain }
import ./names

// The share of full time that a job or a parental leave takes.
pub type Workload = Fraction
  where not it.is_zero() and not it.exceeds(Fraction.one()), "must be above 0 and at most 1"

// A job with no `to` goes on through every future round.
pub data Job is Json {
  title: Text,
  from: Date,
  to: Date?,
  fraction: Workload,
  papers: Bool = true,  // Without them, the report counts it but a statement can't.
} where from <= (to else from), "ends before it starts"

pub table LeaveKind | label: Str {
  parental          | "parental leave"
  illness           | "illness"
  caregiving        | "caregiving leave"
  unemployment      | "unemployment"
}

// Time away from research. It needs an end, or it would keep someone eligible forever.
pub data Leave is Json {
  kind: LeaveKind,
  from: Date,
  to: Date,
  child: Text?,
  fraction: Workload? = none,  // The share of full time that's spent away, or none for all of it.
  papers: Bool = true,         // As for a job.
}
  where from <= to, "ends before it starts",
    (kind is :parental) == (child is not none), "must name a child if, and only if, it's parental",
    kind is :parental or fraction is none, "can only have a fraction if it's parental"

// Many funders give a longer extension to the parent who gave birth.
pub type Role = birth_parent | other_parent

// For an adopted child, `born` is the day that they joined the family.
pub data Child is Json { name: Text, born: Date, role: Role }

pub data Researcher is Json {
  name: Text,
  doctorate: Date,
  jobs: List<Job> = [],
  leaves: List<Leave> = [],
  children: List<Child> = [],
}
  where has_distinct_names(children), "has two children with the same name",
    leaves.all(leave => is_child_listed(leave, children)), "has leave for an unlisted child",
    has_distinct_jobs(jobs), "has a job entered twice, with the same title and start",
    not leaves.any(leave => is_unemployment_in_a_job(leave, jobs)), "has unemployment during a job",
    not leaves.any(leave => is_long_before_its_child(leave, children)),
    "has parental leave that starts more than 365 days before its child is born"

// An age is only given for a Researcher, so none is given for a history with one of these slips.
pub proof fn no_history_has_a_slip(researcher: Researcher) {
  spec jobs = researcher.jobs

  // No job's work is counted twice.
  claim are_entered_once(jobs)

  // Nobody is out of work on a day when they have a job.
  claim every day: Int {
    not (jobs.any(job => job.covers(day))
      and researcher.leaves.any(leave => leave.kind is :unemployment and leave.covers(day)))
  }

  // No day of leave is over 365 days before its child's birth.
  claim every leave in researcher.leaves {
    every child in researcher.children {
      if leave.child == child.name { time.days_between(leave.from, child.born) <= 365 }
    }
  }
}

spec fn are_entered_once(jobs: [Job]) -> Bool {
  every later in 0..jobs.size {
    every earlier in 0..later {
      jobs[earlier].from != jobs[later].from
        or names.key(jobs[earlier].title) != names.key(jobs[later].title)
    }
  }
}

// A child who's listed twice would earn twice, so the way that a name was typed doesn't count.
fn has_distinct_names(children: [Child]) -> Bool {
  claim result
    == every child in children { children.count(other => other.has_name_like(child)) == 1 }

  keys = children.map(child => names.key(child.name))
  keys.all(key => keys.count(other => other == key) == 1)
}

pub spec fn Child.has_name_like(self, other: Child) -> Bool {
  names.key(@name) == names.key(other.name)
}

fn is_child_listed(leave: Leave, children: [Child]) -> Bool {
  leave.child is none or children.any(child => leave.is_for(child.name))
}

fn has_distinct_jobs(jobs: [Job]) -> Bool {
  claim if result { are_entered_once(jobs) }

  var seen = Set<(Date, Text)>()
  for at, job in jobs {
    invariant are_entered_once(jobs[..at])
    invariant every done in jobs[..at] { seen.has((done.from, names.key(done.title))) }

    if not seen.add((job.from, names.key(job.title))) { return false }
  }

  true
}

fn is_unemployment_in_a_job(leave: Leave, jobs: [Job]) -> Bool {
  leave.kind is :unemployment
    and jobs.any(job => job.from <= leave.to and (job.to is not some(to) or leave.from <= to))
}

fn is_long_before_its_child(leave: Leave, children: [Child]) -> Bool {
  children.any(
    child => leave.is_for(child.name) and time.days_between(leave.from, child.born) > 365
  )
}

pub fn Leave.is_for(self, child_name: Str) -> Bool { @child is some(name) and name == child_name }

// Whether these are one leave, listed twice. A fraction of 1 is the same as none.
pub fn Leave.is_same_as(self, other: Leave) -> Bool {
  @from == other.from
    and @to == other.to
    and @kind == other.kind
    and @child == other.child
    and @share() == other.share()
}

pub fn Leave.description(self) -> Text {
  label = if @is_part_time() { "{@share()}-time {@kind.label}" } else { "{@kind.label}" }
  if @child is some(name) { "{label} for {name}" } else { label }
}

// The part of each day that's spent away.
pub fn Leave.share(self) -> Fraction {
  claim every grain: Grain {
    if @fits(grain) { result.is_exactly(@parts(grain), grain) }
  }

  @fraction else Fraction.one()
}

pub spec fn Leave.parts(self, grain: Grain) -> Int {
  if @fraction is some(share) { share.parts(grain) } else { grain.per_day }
}

pub spec fn Leave.fits(self, grain: Grain) -> Bool {
  @fraction is not some(share) or share.fits(grain)
}

pub fn Leave.is_part_time(self) -> Bool {
  claim every grain: Grain {
    if @fits(grain) { result == (@parts(grain) < grain.per_day) }
  }

  @fraction is some(share) and Fraction.one().exceeds(share)
}

pub fn Job.description(self) -> Text {
  "{@title} at {if @is_part_time() { "{@fraction}" } else { "full" }} time"
}

pub fn Job.is_part_time(self) -> Bool {
  claim result == not @fraction.is_at_least(1)

  Fraction.one().exceeds(@fraction)
}

// These take a day as its `Date.day_number`.
pub fn Job.covers(self, day: Int) -> Bool {
  claim every date: Date {
    if date.day_number() == day { result == (@from <= date and date <= (@to else date)) }
  }

  @from.day_number() <= day and (@to is not some(to) or day <= to.day_number())
}

pub fn Leave.covers(self, day: Int) -> Bool {
  claim every date: Date {
    if date.day_number() == day { result == (@from <= date and date <= @to) }
  }

  @from.day_number() <= day <= @to.day_number()
}

pub fn Leave.overlaps(self, other: Leave) -> Bool { @from <= other.to and other.from <= @to }

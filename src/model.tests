// A slow model of the rules, which walks the calendar a day at a time and tries every choice for
// the children. It calls none of the library's code. The cases that it's tried on are in
// cases.tests.
import time { Date }
import ./history { Job, Leave, Researcher }
import ./length { Unit }
import ./policy { Fellowship }

// Every fraction in a case is a whole number of these.
pub const parts_per_day = 60

pub data Case {
  researcher: Researcher,
  fellowship: Fellowship,
  unclaimed_extensions: List<Text> = [],  // The children who can only earn their leave.
}

// The exact career age, in parts of a day.
pub fn Case.age(self, round: Date) -> Int {
  var best = 0
  for choice in 0..1 << @researcher.children.size { best = max(best, @earned(round, choice)) }
  if @fellowship.max_discount is some(cap) {
    best = min(best, span_of(cap.count, cap.unit, @researcher.doctorate))
  }

  max(time.days_between(@researcher.doctorate, round) * parts_per_day - best, 0)
}

// Each bit of `choice` says whether one child takes the leave.
fn Case.earned(self, round: Date, choice: Int) -> Int {
  rule = @fellowship.child_extension
  var total = 0, on_leave = List<Text>()
  for at, child in @researcher.children {
    takes_leave = (choice >> at) % 2 == 1
    if takes_leave or rule.adds_to_leave { on_leave.push(child.name) }
    if takes_leave or @unclaimed_extensions.has(child.name) or child.born > round { continue }
    if child.born < @researcher.doctorate and not rule.before_doctorate { continue }
    extension = if child.role is :birth_parent { rule.birth_parent } else { rule.other_parent }
    if extension is some(given) { total += span_of(given.count, given.unit, child.born) }
  }

  workloads = @researcher.jobs.map(job => parts_in("{job.fraction}"))
  shares = @researcher.leaves.map(leave => if leave.fraction is some(share) {
    parts_in("{share}")
  } else {
    parts_per_day
  })

  for day in @researcher.doctorate.through(round) {
    if day < round { total += @away_on(day, on_leave, workloads, shares) }
  }

  total
}

fn Case.away_on(self, day: Date, on_leave: [Text], workloads: [Int], shares: [Int]) -> Int {
  discounts = @fellowship.discounts
  var away = 0
  for at, leave in @researcher.leaves {
    counts = match leave.kind {
      :parental => discounts.parental is not none and on_leave.any(name => leave.child == name)
      :illness => discounts.illness is not none
      :caregiving => discounts.caregiving is not none
      :unemployment => discounts.unemployment is not none
    }

    if counts and leave.from <= day <= leave.to { away = max(away, shares[at]) }
  }

  var worked = 0
  for at, job in @researcher.jobs {
    if job.from <= day <= (job.to else day) { worked += workloads[at] }
  }

  if discounts.part_time is not none and worked > 0 { away += max(parts_per_day - worked, 0) }
  min(away, parts_per_day)
}

// The parts of a day that a funder takes to have been worked, going by the jobs alone.
pub fn Case.work_on(self, day: Date) -> Int {
  held = @researcher.jobs.filter(job => job.from <= day <= (job.to else day))
  if held.is_empty() { return parts_per_day }
  min(held.sum(job => parts_in("{job.fraction}")), parts_per_day)
}

// Tries each count in turn, until it finds the one that the direction asks for.
pub fn Case.rounded_age(self, round: Date, added_days: Int = 0) -> u32 {
  age = max(@age(round) + added_days * parts_per_day, 0)
  var count: u32 = 0
  loop {
    here = span_of(count, @fellowship.rounding.unit, @researcher.doctorate)
    next = span_of(count + 1, @fellowship.rounding.unit, @researcher.doctorate)
    is_found = match @fellowship.rounding.direction {
      :down => next > age
      :up => here >= age
      :nearest => (age - here).abs() < (age - next).abs()
    }

    if is_found { return count }
    count += 1
  }
}

pub fn Case.is_eligible(self, round: Date, added_days: Int = 0) -> Bool {
  start = @researcher.doctorate
  round >= start
    and span_of(@rounded_age(round, added_days), @fellowship.rounding.unit, start)
      <= span_of(@fellowship.limit.count, @fellowship.limit.unit, start)
}

// The rest of the history, once the marked entries are gone, and any job that would hide work.
pub fn Case.on_paper(self, round: Date) -> Case {
  var rest = @honestly_without(@researcher.jobs.filter(job => not job.papers), round)
  marked = @researcher.leaves.filter(leave => not leave.papers).map(leave => identity(leave))
  rest.researcher.leaves.retain(leave => not marked.has(identity(leave)))
  rest
}

// Leaves that agree in all of this are one leave.
fn identity(leave: Leave) -> Text {
  parts = if leave.fraction is some(share) { parts_in("{share}") } else { parts_per_day }
  "{leave.kind.name} {leave.child else ""} {leave.from} {leave.to} {parts}"
}

// The unmarked jobs that the policy would count, but that aren't on paper.
pub fn Case.jobs_left_out(self, round: Date) -> List<Job> {
  if @fellowship.discounts.part_time is none { return [] }
  rest = @on_paper(round)
  @researcher.jobs.filter(job => job.papers and not rest.researcher.jobs.has(job))
}

// The case with just the entries that a statement should claim, for a round that's won.
pub fn Case.as_stated(self, round: Date, spare: Int) -> Case {
  start = @with_illnesses(@illnesses_to_name(round))
  var room = 0
  for power in reverse 0..12 {
    more = room + (1 << power)
    if more <= spare and start.is_eligible(round, more) { room = more }
  }

  start.trimmed(round, room)
}

// The case with no other illnesses than these.
pub fn Case.with_illnesses(take self, named: [Leave]) -> Case {
  @researcher.leaves.retain(leave => leave.kind is not :illness or named.has(leave))
  self
}

// None if none is needed, or else the longest that wins alone, and the first listed in a tie.
pub fn Case.illnesses_to_name(self, round: Date) -> List<Leave> {
  if @with_illnesses([]).is_eligible(round) { return [] }

  winners = @researcher.leaves.filter(leave => @with_illnesses([leave]).is_eligible(round))
  for winner in winners {
    if winners.all(other => @length_of(other, round) <= @length_of(winner, round)) {
      return [winner]
    }
  }

  @trimmed(round, 0).researcher.leaves.filter(leave => leave.kind is :illness)
}

// An illness only has its days from the doctorate to the round's eve.
fn Case.length_of(self, leave: Leave, round: Date) -> Int {
  leave.from.through(leave.to)
    .count(day => leave.kind is not :illness or @researcher.doctorate <= day < round)
}

// Leaves entries out in the order of NOTES.md, each if `room` days are to spare without it.
fn Case.trimmed(self, round: Date, room: Int) -> Case {
  var kept = copy self
  leaves = @researcher.leaves.reversed()
    .sorted_by(leave => (leave.kind is not :illness, @length_of(leave, round)))
  for leave in leaves {
    var trial = copy kept
    at = trial.researcher.leaves.find_last_where(each => each == leave) else panic("it's untried")
    _ = trial.researcher.leaves.remove(at)
    if trial.is_eligible(round, room) { kept = trial }
  }

  for job in @researcher.jobs.sorted_by(job => time.days_between(job.from, job.to else round)) {
    trial = kept.honestly_without([job], round)
    if trial.is_eligible(round, room) { kept = trial }
  }

  for child in reverse @researcher.children.sorted_by(child => child.born) {
    trial = Case { ..kept, unclaimed_extensions: kept.unclaimed_extensions + [child.name] }
    if trial.is_eligible(round, room) { kept = trial }
  }

  kept
}

// Tries every set of the other jobs, and keeps the largest that hides no work.
fn Case.honestly_without(self, jobs: [Job], round: Date) -> Case {
  days = @researcher.doctorate.through(round).filter(day => day < round)
  others = @researcher.jobs.filter(each => not jobs.has(each))
  var honest = List<Case>()
  for left_out in 0..1 << others.size {
    var fewer = copy self
    fewer.researcher.jobs = others
    for at in reverse 0..others.size {
      if (left_out >> at) % 2 == 1 { _ = fewer.researcher.jobs.remove(at) }
    }

    if days.all(day => fewer.work_on(day) >= @work_on(day)) { honest.push(fewer) }
  }

  honest.max_by(each => each.researcher.jobs.size) else panic("showing no job hides no work")
}

// A length in parts of a day.
fn span_of(count: Int, unit: Unit, from: Date) -> Int {
  // Days to spare can run past the year 9999, and the calendar was the same 400 years earlier.
  start = from.plus_months(if from.year < 9900 { 0 } else { -4800 }) else panic("that's a date")
  end = match unit {
    :days => start.plus_days(count)
    :months => start.plus_months(count)
    :years => start.plus_months(12 * count)
  }

  time.days_between(start, end else panic("a case fits in the calendar")) * parts_per_day
}

pub fn parts_in(fraction: Str) -> Int {
  (top, bottom) = fraction.cut('/')
  number(top) * parts_per_day / number(bottom else "1")
}

fn number(digits: Str) -> Int { digits.to_int() else panic("that's a number") }

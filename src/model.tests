// Random cases, and a slow model of the rules that walks the calendar a day at a time and tries
// every choice for the children. The model calls none of the library's code.
import random { Rng }
import time { Date }
import ./history { Child, Job, Leave, LeaveKind, Researcher, Role, Workload }
import ./length { Direction, Length, Rounding, Unit }
import ./policy { ChildExtension, Discount, Discounts, Fellowship }
import ./samples { date, exactly }

// Every fraction in a case is a whole number of these.
pub const parts_per_day = 60

pub data Case {
  researcher: Researcher,
  fellowship: Fellowship,
  unclaimed_extensions: List<Text> = [],  // The children who can only earn their leave.
}

// Where a case lies on the calendar, and how many times longer than a crowded one it is.
data Setting { start: Date, stretch: Int }

// This is crowded into a few months around a leap day, so that its entries often overlap.
pub fn crowded_case(seed: u64) -> Case {
  var rng = random.new(seed)
  random_case(edit rng, Setting { start: date("2020-01-20"), stretch: 1 })
}

// This takes up to ten years, and its policy is mostly in years and months. It may lie at either
// end of the calendar, or cross the turn of a century, with or without its leap day.
pub fn long_case(seed: u64) -> Case {
  var rng = random.new(seed)
  year = [0, 1896, 1996, 2020, 2023, 2096, 2396, 9988][rng.below(8)]
  start = date("{year.zero_pad(4)}-01-01")
  var case = random_case(edit rng, Setting { start, stretch: 26 })

  // The last days of January and February have no like day in some later months and years.
  case.researcher.doctorate = after(start, [30, 59, rng.below(700)][rng.below(3)])

  edit fellowship = case.fellowship
  fellowship.rounding.unit = Unit.all[rng.below(3)]
  fellowship.limit = long_length(edit rng, 6)
  if fellowship.max_discount is not none { fellowship.max_discount = long_length(edit rng, 3) }

  edit extension = fellowship.child_extension
  if extension.birth_parent is not none { extension.birth_parent = long_length(edit rng, 2) }
  if extension.other_parent is not none { extension.other_parent = long_length(edit rng, 1) }
  case
}

// This has many short jobs, which overlap in chains, and one round that needs a drawn share of all
// that can be taken off.
pub fn case_of_many_jobs(seed: u64) -> Case {
  var case = crowded_case(seed), rng = random.new(seed +% 1)
  doctorate = case.researcher.doctorate
  jobs = List.filled_by(2 + rng.below(5), number => {
    from = after(doctorate, rng.below(40) - 5)
    fraction = exactly(["1/4", "1/3", "1/2", "2/3", "1"][rng.below(5)])
    Job { title: "job {number}", from, to: after(from, rng.below(15)), fraction }
  })

  case.researcher.leaves = consistent_with(jobs, case.researcher.leaves)
  case.researcher.jobs = jobs

  calendar_days = 35
  round = after(doctorate, calendar_days)
  case.fellowship.discounts.part_time = Discount { documents: ["part-time"] }
  case.fellowship.rounding = Rounding { direction: :up, unit: :days }
  case.fellowship.rounds = [round]

  age = case.rounded_age(round)
  limit = age + rng.below((calendar_days - age) / 2 + 1)
  case.fellowship.limit = Length { count: u32(limit), unit: :days }
  case
}

// This has several illnesses, which a part-time job or either end of the clock makes worth less
// than their dates, and one round that often needs some of them.
pub fn case_of_many_illnesses(seed: u64) -> Case {
  var case = crowded_case(seed), rng = random.new(seed +% 5)
  doctorate = case.researcher.doctorate
  case.researcher.leaves.retain(leave => leave.kind is :parental)
  for _ in 0..3 + rng.below(4) {
    from = after(doctorate, rng.below(70) - 12)
    to = after(from, 6 + 2 * rng.below(5))
    case.researcher.leaves.push(Leave { kind: :illness, from, to, child: none })
  }

  case.researcher.jobs = [
    Job { title: "job 0", from: doctorate, to: after(doctorate, 30), fraction: exactly("1/2") },
  ]
  case.fellowship.discounts.illness = Discount { documents: ["illness"] }
  case.fellowship.rounding = Rounding { direction: :up, unit: :days }

  round = after(doctorate, 60)
  case.fellowship.rounds = [round]
  limit = max(Int(case.with_illnesses([]).rounded_age(round)) - rng.below(20), 0)
  case.fellowship.limit = Length { count: u32(limit), unit: :days }
  case
}

// Keeps just the last round, and moves the limit so that it needs a drawn share of all that can be
// taken off. Few rounds need anything otherwise.
pub fn Case.with_close_round(take self, seed: u64) -> Case {
  round = @fellowship.rounds.max() else panic("a fellowship has a round")
  @fellowship.rounds = [round]
  if round < @researcher.doctorate { return self }

  var rng = random.new(seed +% 2)
  age = @age(round) / parts_per_day
  limit = age + rng.below(time.days_between(@researcher.doctorate, round) - age + 1)
  @fellowship.limit = Length { count: u32(limit), unit: :days }
  self
}

// Lists each leave again: as it is, with its share spelled out, or with one thing changed.
pub fn Case.with_near_copies(take self, seed: u64) -> Case {
  var rng = random.new(seed +% 6), copies = copy @researcher.leaves
  for edit leave in copies {
    is_parental = leave.kind is :parental
    match rng.below(7) {
      0 => leave.from = leave.to
      1 => leave.to = leave.from
      2 if not is_parental => leave.kind = :illness
      3 if is_parental => leave.child = @researcher.children[0].name
      4 if is_parental => leave.fraction = random_fraction(edit rng)
      5 if is_parental => leave.fraction = leave.fraction else exactly("1")
      else => {}
    }
  }

  @researcher.leaves.append(copies)
  self
}

// Marks about a third of the jobs and leaves as having no papers.
pub fn Case.with_marks(take self, seed: u64) -> Case {
  var rng = random.new(seed +% 4)
  @researcher.jobs = @researcher.jobs.map(job => Job { ..job, papers: rng.below(3) > 0 })
  @researcher.leaves = @researcher.leaves.map(leave => Leave { ..leave, papers: rng.below(3) > 0 })
  self
}

fn random_case(edit rng: Rng, setting: Setting) -> Case {
  Case {
    researcher: random_researcher(edit rng, setting),
    fellowship: random_fellowship(edit rng, setting),
  }
}

fn random_researcher(edit rng: Rng, setting: Setting) -> Researcher {
  var jobs = List<Job>(), leaves = List<Leave>(), children = List<Child>()
  for number in 0..rng.below(4) {
    from = random_date(edit rng, setting)
    to: Date? = if rng.below(4) == 0 { none } else { after(from, rng.below(50 * setting.stretch)) }
    jobs.push(Job { title: "job {number}", from, to, fraction: random_fraction(edit rng) })
  }

  for number in 0..rng.below(5) {
    name = "child {number}"
    var child = Child { name, born: random_date(edit rng, setting), role: Role.all[rng.below(2)] }
    for _ in 0..rng.below(3) {
      leave = random_leave(edit rng, setting, :parental, name)
      child.born = min(child.born, after(leave.from, 365))  // A later birth is refused.
      leaves.push(leave)
    }

    children.push(child)
  }

  for _ in 0..rng.below(4) {
    leaves.push(random_leave(edit rng, setting, LeaveKind.all[1 + rng.below(3)], none))
  }

  rng.shuffle(edit leaves)
  Researcher {
    name: "Ines",
    doctorate: after(date("2020-01-28"), rng.below(5)),
    jobs,
    leaves: consistent_with(jobs, leaves),
    children,
  }
}

// Unemployment during a job is refused, so it becomes another kind of leave.
fn consistent_with(jobs: [Job], leaves: [Leave]) -> List<Leave> {
  leaves.map(leave => {
    has_job = jobs.any(job => job.from <= leave.to and leave.from <= (job.to else leave.from))
    kind: LeaveKind = if has_job and leave.kind is :unemployment { :caregiving } else { leave.kind }
    Leave { ..leave, kind }
  })
}

fn random_leave(edit rng: Rng, setting: Setting, kind: LeaveKind, take child: Text?) -> Leave {
  from = random_date(edit rng, setting)
  var leave = Leave { kind, from, to: after(from, rng.below(30 * setting.stretch)), child }
  if kind is :parental and rng.below(2) == 0 { leave.fraction = random_fraction(edit rng) }
  leave
}

fn random_fraction(edit rng: Rng) -> Workload {
  exactly("{1 + rng.below(parts_per_day)}/{parts_per_day}")
}

fn random_fellowship(edit rng: Rng, setting: Setting) -> Fellowship {
  Fellowship {
    name: "Aurora",
    limit: random_length(edit rng, 70),
    rounding: Rounding { direction: Direction.all[rng.below(3)], unit: Unit.all[rng.below(2)] },
    rounds: List.filled_by(
      1 + rng.below(4),
      _ => after(random_date(edit rng, setting), rng.below(50 * setting.stretch)),
    ),
    discounts: Discounts {
      parental: random_discount(edit rng, "parental"),
      illness: random_discount(edit rng, "illness"),
      caregiving: random_discount(edit rng, "caregiving"),
      unemployment: random_discount(edit rng, "unemployment"),
      part_time: random_discount(edit rng, "part-time"),
    },
    child_extension: ChildExtension {
      birth_parent: if rng.below(5) == 0 { none } else { random_length(edit rng, 15) },
      other_parent: if rng.below(5) == 0 { none } else { random_length(edit rng, 8) },
      before_doctorate: rng.below(2) == 0,
      adds_to_leave: rng.below(4) == 0,
      documents: ["child"],
    },
    max_discount: if rng.below(4) == 0 { random_length(edit rng, 60) } else { none },
  }
}

fn random_discount(edit rng: Rng, document: Str) -> Discount? {
  if rng.below(5) == 0 { none } else { Discount { documents: [document] } }
}

fn random_length(edit rng: Rng, days: Int) -> Length {
  if rng.below(8) == 0 { return Length { count: 1, unit: :months } }
  Length { count: u32(rng.below(days)), unit: :days }
}

fn long_length(edit rng: Rng, years: Int) -> Length {
  match rng.below(4) {
    0 => Length { count: u32(rng.below(366 * years)), unit: :days }
    1 => Length { count: u32(1 + rng.below(12 * years)), unit: :months }
    else => Length { count: u32(1 + rng.below(years)), unit: :years }
  }
}

fn random_date(edit rng: Rng, setting: Setting) -> Date {
  after(setting.start, rng.below(90 * setting.stretch))
}

pub fn after(start: Date, days: Int) -> Date {
  start.plus_days(days) else panic("a case fits in the calendar")
}

// The exact career age, in parts of a day.
pub fn Case.age(self, round: Date) -> Int {
  var best = 0
  for choice in 0..1 << @researcher.children.size { best = max(best, @earned(round, choice)) }
  if @fellowship.max_discount is some(cap) {
    best = min(best, span_of(cap.count, cap.unit, @researcher.doctorate))
  }

  max(time.days_between(@researcher.doctorate, round) * parts_per_day - best, 0)
}

// Each bit of `choice` says whether one child takes the leave.
fn Case.earned(self, round: Date, choice: Int) -> Int {
  rule = @fellowship.child_extension
  var total = 0, on_leave = List<Text>()
  for at, child in @researcher.children {
    takes_leave = (choice >> at) % 2 == 1
    if takes_leave or rule.adds_to_leave { on_leave.push(child.name) }
    if takes_leave or @unclaimed_extensions.has(child.name) or child.born > round { continue }
    if child.born < @researcher.doctorate and not rule.before_doctorate { continue }
    extension = if child.role is :birth_parent { rule.birth_parent } else { rule.other_parent }
    if extension is some(given) { total += span_of(given.count, given.unit, child.born) }
  }

  workloads = @researcher.jobs.map(job => parts_in("{job.fraction}"))
  shares = @researcher.leaves.map(leave => if leave.fraction is some(share) {
    parts_in("{share}")
  } else {
    parts_per_day
  })

  for day in @researcher.doctorate.through(round) {
    if day < round { total += @away_on(day, on_leave, workloads, shares) }
  }

  total
}

fn Case.away_on(self, day: Date, on_leave: [Text], workloads: [Int], shares: [Int]) -> Int {
  discounts = @fellowship.discounts
  var away = 0
  for at, leave in @researcher.leaves {
    counts = match leave.kind {
      :parental => discounts.parental is not none and on_leave.any(name => leave.child == name)
      :illness => discounts.illness is not none
      :caregiving => discounts.caregiving is not none
      :unemployment => discounts.unemployment is not none
    }

    if counts and leave.from <= day <= leave.to { away = max(away, shares[at]) }
  }

  var worked = 0
  for at, job in @researcher.jobs {
    if job.from <= day <= (job.to else day) { worked += workloads[at] }
  }

  if discounts.part_time is not none and worked > 0 { away += max(parts_per_day - worked, 0) }
  min(away, parts_per_day)
}

// The parts of a day that a funder takes to have been worked, going by the jobs alone.
pub fn Case.work_on(self, day: Date) -> Int {
  held = @researcher.jobs.filter(job => job.from <= day <= (job.to else day))
  if held.is_empty() { return parts_per_day }
  min(held.sum(job => parts_in("{job.fraction}")), parts_per_day)
}

// Tries each count in turn, until it finds the one that the direction asks for.
pub fn Case.rounded_age(self, round: Date, added_days: Int = 0) -> u32 {
  age = max(@age(round) + added_days * parts_per_day, 0)
  var count: u32 = 0
  loop {
    here = span_of(count, @fellowship.rounding.unit, @researcher.doctorate)
    next = span_of(count + 1, @fellowship.rounding.unit, @researcher.doctorate)
    is_found = match @fellowship.rounding.direction {
      :down => next > age
      :up => here >= age
      :nearest => (age - here).abs() < (age - next).abs()
    }

    if is_found { return count }
    count += 1
  }
}

pub fn Case.is_eligible(self, round: Date, added_days: Int = 0) -> Bool {
  start = @researcher.doctorate
  round >= start
    and span_of(@rounded_age(round, added_days), @fellowship.rounding.unit, start)
      <= span_of(@fellowship.limit.count, @fellowship.limit.unit, start)
}

// The rest of the history, once the marked entries are gone, and any job that would hide work.
pub fn Case.on_paper(self, round: Date) -> Case {
  var rest = @honestly_without(@researcher.jobs.filter(job => not job.papers), round)
  marked = @researcher.leaves.filter(leave => not leave.papers).map(leave => identity(leave))
  rest.researcher.leaves.retain(leave => not marked.has(identity(leave)))
  rest
}

// Leaves that agree in all of this are one leave.
fn identity(leave: Leave) -> Text {
  parts = if leave.fraction is some(share) { parts_in("{share}") } else { parts_per_day }
  "{leave.kind.name} {leave.child else ""} {leave.from} {leave.to} {parts}"
}

// The unmarked jobs that the policy would count, but that aren't on paper.
pub fn Case.jobs_left_out(self, round: Date) -> List<Job> {
  if @fellowship.discounts.part_time is none { return [] }
  rest = @on_paper(round)
  @researcher.jobs.filter(job => job.papers and not rest.researcher.jobs.has(job))
}

// The case with just the entries that a statement should claim, for a round that's won.
pub fn Case.as_stated(self, round: Date, spare: Int) -> Case {
  start = @with_illnesses(@illnesses_to_name(round))
  var room = 0
  for power in reverse 0..12 {
    more = room + (1 << power)
    if more <= spare and start.is_eligible(round, more) { room = more }
  }

  start.trimmed(round, room)
}

// The case with no other illnesses than these.
fn Case.with_illnesses(take self, named: [Leave]) -> Case {
  @researcher.leaves.retain(leave => leave.kind is not :illness or named.has(leave))
  self
}

// None if none is needed, or else the longest that wins alone, and the first listed in a tie.
pub fn Case.illnesses_to_name(self, round: Date) -> List<Leave> {
  if @with_illnesses([]).is_eligible(round) { return [] }

  winners = @researcher.leaves.filter(leave => @with_illnesses([leave]).is_eligible(round))
  for winner in winners {
    if winners.all(other => @length_of(other, round) <= @length_of(winner, round)) {
      return [winner]
    }
  }

  @trimmed(round, 0).researcher.leaves.filter(leave => leave.kind is :illness)
}

// An illness only has its days from the doctorate to the round's eve.
fn Case.length_of(self, leave: Leave, round: Date) -> Int {
  leave.from.through(leave.to)
    .count(day => leave.kind is not :illness or @researcher.doctorate <= day < round)
}

// Leaves entries out in the order of NOTES.md, each if `room` days are to spare without it.
fn Case.trimmed(self, round: Date, room: Int) -> Case {
  var kept = copy self
  leaves = @researcher.leaves.reversed()
    .sorted_by(leave => (leave.kind is not :illness, @length_of(leave, round)))
  for leave in leaves {
    var trial = copy kept
    at = trial.researcher.leaves.find_last_where(each => each == leave) else panic("it's untried")
    _ = trial.researcher.leaves.remove(at)
    if trial.is_eligible(round, room) { kept = trial }
  }

  for job in @researcher.jobs.sorted_by(job => time.days_between(job.from, job.to else round)) {
    trial = kept.honestly_without([job], round)
    if trial.is_eligible(round, room) { kept = trial }
  }

  for child in reverse @researcher.children.sorted_by(child => child.born) {
    trial = Case { ..kept, unclaimed_extensions: kept.unclaimed_extensions + [child.name] }
    if trial.is_eligible(round, room) { kept = trial }
  }

  kept
}

// Tries every set of the other jobs, and keeps the largest that hides no work.
fn Case.honestly_without(self, jobs: [Job], round: Date) -> Case {
  days = @researcher.doctorate.through(round).filter(day => day < round)
  others = @researcher.jobs.filter(each => not jobs.has(each))
  var honest = List<Case>()
  for left_out in 0..1 << others.size {
    var fewer = copy self
    fewer.researcher.jobs = others
    for at in reverse 0..others.size {
      if (left_out >> at) % 2 == 1 { _ = fewer.researcher.jobs.remove(at) }
    }

    if days.all(day => fewer.work_on(day) >= @work_on(day)) { honest.push(fewer) }
  }

  honest.max_by(each => each.researcher.jobs.size) else panic("showing no job hides no work")
}

// A length in parts of a day.
fn span_of(count: Int, unit: Unit, from: Date) -> Int {
  // Days to spare can run past the year 9999, and the calendar was the same 400 years earlier.
  start = from.plus_months(if from.year < 9900 { 0 } else { -4800 }) else panic("that's a date")
  end = match unit {
    :days => start.plus_days(count)
    :months => start.plus_months(count)
    :years => start.plus_months(12 * count)
  }

  time.days_between(start, end else panic("a case fits in the calendar")) * parts_per_day
}

pub fn parts_in(fraction: Str) -> Int {
  (top, bottom) = fraction.cut('/')
  number(top) * parts_per_day / number(bottom else "1")
}

fn number(digits: Str) -> Int { digits.to_int() else panic("that's a number") }

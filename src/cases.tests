// Histories and policies that are drawn from a seed, to try the library against the slow model.
import random { Rng }
import time { Date }
import ./history { Child, Job, Leave, LeaveKind, Researcher, Role, Workload }
import ./length { Direction, Length, Rounding, Unit }
import ./model { Case, parts_per_day }
import ./policy { ChildExtension, Discount, Discounts, Fellowship }
import ./samples { after, date, exactly }

type Draw = case | jobs | limit | spare | marks | illnesses | copies

// A test gives one seed to several draws. Each has a generator of its own, or they'd all get the
// same numbers, and which entries are marked would follow from how many there are.
fn generator(seed: u64, draw: Draw) -> Rng { random.new(seed +% u64(Int(draw))) }

// Where a case lies on the calendar, and how many times longer than a crowded one it is.
data Setting { start: Date, stretch: Int }

// This is crowded into a few months around a leap day, so that its entries often overlap.
pub fn crowded_case(seed: u64) -> Case {
  var rng = generator(seed, :case)
  random_case(edit rng, Setting { start: date("2020-01-20"), stretch: 1 })
}

// This takes up to ten years, and its policy is mostly in years and months. It may lie at either
// end of the calendar, or cross the turn of a century, with or without its leap day.
pub fn long_case(seed: u64) -> Case {
  var rng = generator(seed, :case)
  year = [0, 1896, 1996, 2020, 2023, 2096, 2396, 9988][rng.below(8)]
  start = date("{year.zero_pad(4)}-01-01")
  var case = random_case(edit rng, Setting { start, stretch: 26 })

  // The last days of January and February have no like day in some later months and years.
  case.researcher.doctorate = after(start, [30, 59, rng.below(700)][rng.below(3)])

  edit fellowship = case.fellowship
  fellowship.rounding.unit = Unit.all[rng.below(3)]
  fellowship.limit = long_length(edit rng, 6)
  if fellowship.max_discount is not none { fellowship.max_discount = long_length(edit rng, 3) }

  edit extension = fellowship.child_extension
  if extension.birth_parent is not none { extension.birth_parent = long_length(edit rng, 2) }
  if extension.other_parent is not none { extension.other_parent = long_length(edit rng, 1) }
  case
}

// This has many short jobs, which overlap in chains, and one round that needs a drawn share of all
// that can be taken off.
pub fn case_of_many_jobs(seed: u64) -> Case {
  var case = crowded_case(seed), rng = generator(seed, :jobs)
  doctorate = case.researcher.doctorate
  jobs = List.filled_by(2 + rng.below(5), number => {
    from = after(doctorate, rng.below(40) - 5)
    fraction = exactly(["1/4", "1/3", "1/2", "2/3", "1"][rng.below(5)])
    Job { title: "job {number}", from, to: after(from, rng.below(15)), fraction }
  })

  case.researcher.leaves = consistent_with(jobs, case.researcher.leaves)
  case.researcher.jobs = jobs

  calendar_days = 35
  round = after(doctorate, calendar_days)
  case.fellowship.discounts.part_time = Discount { documents: ["part-time"] }
  case.fellowship.rounding = Rounding { direction: :up, unit: :days }
  case.fellowship.rounds = [round]

  age = case.rounded_age(round)
  limit = age + rng.below((calendar_days - age) / 2 + 1)
  case.fellowship.limit = Length { count: u32(limit), unit: :days }
  case
}

// The same, with some entries marked, and a month's illness that could stand in for the jobs.
pub fn case_of_an_illness_among_jobs(seed: u64) -> Case {
  var case = with_marks(case_of_many_jobs(seed), seed)
  from = case.researcher.doctorate
  case.researcher.leaves.push(Leave { kind: :illness, from, to: after(from, 30), child: none })
  case
}

// This has several illnesses, which a part-time job or either end of the clock makes worth less
// than their dates, and one round that often needs some of them.
pub fn case_of_many_illnesses(seed: u64) -> Case {
  var case = crowded_case(seed), rng = generator(seed, :illnesses)
  doctorate = case.researcher.doctorate
  case.researcher.leaves.retain(leave => leave.kind is :parental)
  for _ in 0..3 + rng.below(4) {
    from = after(doctorate, rng.below(70) - 12)
    to = after(from, 6 + 2 * rng.below(5))
    case.researcher.leaves.push(Leave { kind: :illness, from, to, child: none })
  }

  case.researcher.jobs = [
    Job { title: "job 0", from: doctorate, to: after(doctorate, 30), fraction: exactly("1/2") },
  ]
  case.fellowship.discounts.illness = Discount { documents: ["illness"] }
  case.fellowship.rounding = Rounding { direction: :up, unit: :days }

  round = after(doctorate, 60)
  case.fellowship.rounds = [round]
  limit = max(Int(case.with_illnesses([]).rounded_age(round)) - rng.below(20), 0)
  case.fellowship.limit = Length { count: u32(limit), unit: :days }
  case
}

// Every leave that isn't parental is an illness, and each leave is listed twice.
pub fn case_of_repeated_illnesses(seed: u64) -> Case {
  var case = crowded_case(seed)
  leaves = case.researcher.leaves.map(leave => Leave {
    ..leave,
    kind: if leave.child is none { :illness } else { :parental },
  })

  case.researcher.leaves = leaves + leaves
  with_close_round(case, seed)
}

// Keeps just the last round, and moves the limit so that it needs a drawn share of all that can be
// taken off. Few rounds need anything otherwise.
pub fn with_close_round(take case: Case, seed: u64) -> Case {
  round = case.fellowship.rounds.max() else panic("a fellowship has a round")
  case.fellowship.rounds = [round]
  if round < case.researcher.doctorate { return case }

  var rng = generator(seed, :limit)
  age = case.age(round) / parts_per_day
  limit = age + rng.below(time.days_between(case.researcher.doctorate, round) - age + 1)
  case.fellowship.limit = Length { count: u32(limit), unit: :days }
  case
}

// Lists each leave again: as it is, with its share spelled out, or with one thing changed.
pub fn with_near_copies(take case: Case, seed: u64) -> Case {
  var rng = generator(seed, :copies), copies = copy case.researcher.leaves
  for edit leave in copies {
    is_parental = leave.kind is :parental
    match rng.below(7) {
      0 => leave.from = leave.to
      1 => leave.to = leave.from
      2 if not is_parental => leave.kind = :illness
      3 if is_parental => leave.child = case.researcher.children[0].name
      4 if is_parental => leave.fraction = random_fraction(edit rng)
      5 if is_parental => leave.fraction = leave.fraction else exactly("1")
      else => {}
    }
  }

  case.researcher.leaves.append(copies)
  case
}

// Marks about a third of the jobs and leaves as having no papers.
pub fn with_marks(take case: Case, seed: u64) -> Case {
  var rng = generator(seed, :marks)
  case.researcher.jobs = case.researcher.jobs.map(job => Job { ..job, papers: rng.below(3) > 0 })
  case.researcher.leaves =
    case.researcher.leaves.map(leave => Leave { ..leave, papers: rng.below(3) > 0 })
  case
}

// The days to spare to ask for: none, the most that's allowed, or fewer than `most`.
pub fn drawn_spare(seed: u64, most: Int) -> Int {
  var rng = generator(seed, :spare)
  [0, 3650, rng.below(most), rng.below(most / 4)][rng.below(4)]
}

fn random_case(edit rng: Rng, setting: Setting) -> Case {
  Case {
    researcher: random_researcher(edit rng, setting),
    fellowship: random_fellowship(edit rng, setting),
  }
}

fn random_researcher(edit rng: Rng, setting: Setting) -> Researcher {
  var jobs = List<Job>(), leaves = List<Leave>(), children = List<Child>()
  for number in 0..rng.below(4) {
    from = random_date(edit rng, setting)
    to: Date? = if rng.below(4) == 0 { none } else { after(from, rng.below(50 * setting.stretch)) }
    jobs.push(Job { title: "job {number}", from, to, fraction: random_fraction(edit rng) })
  }

  for number in 0..rng.below(5) {
    name = "child {number}"
    var child = Child { name, born: random_date(edit rng, setting), role: Role.all[rng.below(2)] }
    for _ in 0..rng.below(3) {
      leave = random_leave(edit rng, setting, :parental, name)
      child.born = min(child.born, after(leave.from, 365))  // A later birth is refused.
      leaves.push(leave)
    }

    children.push(child)
  }

  for _ in 0..rng.below(4) {
    leaves.push(random_leave(edit rng, setting, LeaveKind.all[1 + rng.below(3)], none))
  }

  rng.shuffle(edit leaves)
  Researcher {
    name: "Ines",
    doctorate: after(date("2020-01-28"), rng.below(5)),
    jobs,
    leaves: consistent_with(jobs, leaves),
    children,
  }
}

// Unemployment during a job is refused, so it becomes another kind of leave.
fn consistent_with(jobs: [Job], leaves: [Leave]) -> List<Leave> {
  leaves.map(leave => {
    has_job = jobs.any(job => job.from <= leave.to and leave.from <= (job.to else leave.from))
    kind: LeaveKind = if has_job and leave.kind is :unemployment { :caregiving } else { leave.kind }
    Leave { ..leave, kind }
  })
}

fn random_leave(edit rng: Rng, setting: Setting, kind: LeaveKind, take child: Text?) -> Leave {
  from = random_date(edit rng, setting)
  var leave = Leave { kind, from, to: after(from, rng.below(30 * setting.stretch)), child }
  if kind is :parental and rng.below(2) == 0 { leave.fraction = random_fraction(edit rng) }
  leave
}

fn random_fraction(edit rng: Rng) -> Workload {
  exactly("{1 + rng.below(parts_per_day)}/{parts_per_day}")
}

fn random_fellowship(edit rng: Rng, setting: Setting) -> Fellowship {
  Fellowship {
    name: "Aurora",
    limit: random_length(edit rng, 70),
    rounding: Rounding { direction: Direction.all[rng.below(3)], unit: Unit.all[rng.below(2)] },
    rounds: List.filled_by(
      1 + rng.below(4),
      _ => after(random_date(edit rng, setting), rng.below(50 * setting.stretch)),
    ),
    discounts: Discounts {
      parental: random_discount(edit rng, "parental"),
      illness: random_discount(edit rng, "illness"),
      caregiving: random_discount(edit rng, "caregiving"),
      unemployment: random_discount(edit rng, "unemployment"),
      part_time: random_discount(edit rng, "part-time"),
    },
    child_extension: ChildExtension {
      birth_parent: if rng.below(5) == 0 { none } else { random_length(edit rng, 15) },
      other_parent: if rng.below(5) == 0 { none } else { random_length(edit rng, 8) },
      before_doctorate: rng.below(2) == 0,
      adds_to_leave: rng.below(4) == 0,
      documents: ["child"],
    },
    max_discount: if rng.below(4) == 0 { random_length(edit rng, 60) } else { none },
  }
}

fn random_discount(edit rng: Rng, document: Str) -> Discount? {
  if rng.below(5) == 0 { none } else { Discount { documents: [document] } }
}

fn random_length(edit rng: Rng, days: Int) -> Length {
  if rng.below(8) == 0 { return Length { count: 1, unit: :months } }
  Length { count: u32(rng.below(days)), unit: :days }
}

fn long_length(edit rng: Rng, years: Int) -> Length {
  match rng.below(4) {
    0 => Length { count: u32(rng.below(366 * years)), unit: :days }
    1 => Length { count: u32(1 + rng.below(12 * years)), unit: :months }
    else => Length { count: u32(1 + rng.below(years)), unit: :years }
  }
}

fn random_date(edit rng: Rng, setting: Setting) -> Date {
  after(setting.start, rng.below(90 * setting.stretch))
}

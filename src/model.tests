// Random cases, and a slow model of the rules that walks the calendar a day at a time and tries
// every choice for the children. The model calls none of the library's code.
import random { Rng }
import time { Date }
import ./history { Child, Job, Leave, LeaveKind, Researcher, Role }
import ./length { Direction, Length, Rounding, Unit }
import ./policy { ChildExtension, Discount, Discounts, Fellowship }
import ./samples { date, exactly }

// Every fraction in a case is a whole number of these.
pub const parts_per_day = 60

pub data Case { researcher: Researcher, fellowship: Fellowship }

// A case is crowded into a few months around a leap day, so that its entries often overlap.
pub fn random_case(seed: u64) -> Case {
  var rng = random.new(seed)
  Case { researcher: random_researcher(edit rng), fellowship: random_fellowship(edit rng) }
}

fn random_researcher(edit rng: Rng) -> Researcher {
  var jobs = List<Job>(), leaves = List<Leave>(), children = List<Child>()
  for number in 0..rng.below(4) {
    from = random_date(edit rng)
    to: Date? = if rng.below(4) == 0 { none } else { after(from, rng.below(50)) }
    fraction = exactly("{1 + rng.below(parts_per_day)}/{parts_per_day}")
    jobs.push(Job { title: "job {number}", from, to, fraction })
  }

  for number in 0..rng.below(5) {
    name = "child {number}"
    children.push(Child { name, born: random_date(edit rng), role: Role.all[rng.below(2)] })
    for _ in 0..rng.below(3) { leaves.push(random_leave(edit rng, :parental, name)) }
  }

  for _ in 0..rng.below(4) {
    leaves.push(random_leave(edit rng, LeaveKind.all[1 + rng.below(3)], none))
  }

  rng.shuffle(edit leaves)
  Researcher {
    name: "Ines",
    doctorate: after(date("2020-01-28"), rng.below(5)),
    jobs,
    leaves,
    children,
  }
}

fn random_leave(edit rng: Rng, kind: LeaveKind, take child: Text?) -> Leave {
  from = random_date(edit rng)
  Leave { kind, from, to: after(from, rng.below(30)), child }
}

fn random_fellowship(edit rng: Rng) -> Fellowship {
  Fellowship {
    name: "Aurora",
    limit: random_length(edit rng, 70),
    rounding: Rounding { direction: Direction.all[rng.below(3)], unit: Unit.all[rng.below(2)] },
    rounds: List.filled_by(1 + rng.below(4), _ => after(random_date(edit rng), rng.below(50))),
    discounts: Discounts {
      parental: random_discount(edit rng, "parental"),
      illness: random_discount(edit rng, "illness"),
      caregiving: random_discount(edit rng, "caregiving"),
      unemployment: random_discount(edit rng, "unemployment"),
      part_time: random_discount(edit rng, "part-time"),
    },
    child_extension: ChildExtension {
      birth_parent: if rng.below(5) == 0 { none } else { random_length(edit rng, 15) },
      other_parent: if rng.below(5) == 0 { none } else { random_length(edit rng, 8) },
      before_doctorate: rng.below(2) == 0,
      adds_to_leave: rng.below(4) == 0,
      documents: ["child"],
    },
    max_discount: if rng.below(4) == 0 { random_length(edit rng, 60) } else { none },
  }
}

fn random_discount(edit rng: Rng, document: Str) -> Discount? {
  if rng.below(5) == 0 { none } else { Discount { documents: [document] } }
}

fn random_length(edit rng: Rng, days: Int) -> Length {
  if rng.below(8) == 0 { return Length { count: 1, unit: :months } }
  Length { count: u32(rng.below(days)), unit: :days }
}

fn random_date(edit rng: Rng) -> Date { after(date("2020-01-20"), rng.below(90)) }
fn after(start: Date, days: Int) -> Date { start.plus_days(days) else panic("that's near 2020") }

// The exact career age, in parts of a day.
pub fn Case.age(self, round: Date) -> Int {
  var best = 0
  for choice in 0..1 << @researcher.children.size { best = max(best, @earned(round, choice)) }
  if @fellowship.max_discount is some(cap) {
    best = min(best, span_of(cap.count, cap.unit, @researcher.doctorate))
  }

  max(time.days_between(@researcher.doctorate, round) * parts_per_day - best, 0)
}

// Each bit of `choice` says whether one child takes the leave.
fn Case.earned(self, round: Date, choice: Int) -> Int {
  rule = @fellowship.child_extension
  var total = 0, on_leave = List<Text>()
  for at, child in @researcher.children {
    takes_leave = (choice >> at) % 2 == 1
    if takes_leave or rule.adds_to_leave { on_leave.push(child.name) }
    if takes_leave or child.born > round { continue }
    if child.born < @researcher.doctorate and not rule.before_doctorate { continue }
    extension = if child.role is :birth_parent { rule.birth_parent } else { rule.other_parent }
    if extension is some(given) { total += span_of(given.count, given.unit, child.born) }
  }

  for day in @researcher.doctorate.through(round) {
    if day < round { total += @away_on(day, on_leave) }
  }

  total
}

fn Case.away_on(self, day: Date, on_leave: [Text]) -> Int {
  discounts = @fellowship.discounts
  for leave in @researcher.leaves {
    counts = match leave.kind {
      :parental => discounts.parental is not none and on_leave.any(name => leave.child == name)
      :illness => discounts.illness is not none
      :caregiving => discounts.caregiving is not none
      :unemployment => discounts.unemployment is not none
    }

    if counts and leave.from <= day <= leave.to { return parts_per_day }
  }

  var worked = 0
  for job in @researcher.jobs {
    if job.from <= day <= (job.to else day) { worked += parts_in("{job.fraction}") }
  }

  if discounts.part_time is none or worked == 0 { 0 } else { max(parts_per_day - worked, 0) }
}

// Tries each count in turn, until it finds the one that the direction asks for.
pub fn Case.rounded_age(self, round: Date) -> u32 {
  age = @age(round)
  var count: u32 = 0
  loop {
    here = span_of(count, @fellowship.rounding.unit, @researcher.doctorate)
    next = span_of(count + 1, @fellowship.rounding.unit, @researcher.doctorate)
    is_found = match @fellowship.rounding.direction {
      :down => next > age
      :up => here >= age
      :nearest => (age - here).abs() < (age - next).abs()
    }

    if is_found { return count }
    count += 1
  }
}

pub fn Case.is_eligible(self, round: Date) -> Bool {
  start = @researcher.doctorate
  round >= start
    and span_of(@rounded_age(round), @fellowship.rounding.unit, start)
      <= span_of(@fellowship.limit.count, @fellowship.limit.unit, start)
}

// A length in parts of a day.
fn span_of(count: Int, unit: Unit, start: Date) -> Int {
  end = match unit {
    :days => start.plus_days(count)
    :months => start.plus_months(count)
    :years => start.plus_months(12 * count)
  }

  time.days_between(start, end else panic("that's near 2020")) * parts_per_day
}

fn parts_in(fraction: Str) -> Int {
  (top, bottom) = fraction.cut('/')
  number(top) * parts_per_day / number(bottom else "1")
}

fn number(digits: Str) -> Int { digits.to_int() else panic("that's a number") }

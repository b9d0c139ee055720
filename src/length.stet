// Lengths of time as funders state them, such as "18 months", and the funder's final rounding.
//
// Months and years come from the calendar, so a length is only a number of days once it has a
// starting date. That keeps a fifth anniversary exactly five years, however many leap days it took.
import json { Json }
import time { Date }
import ./fraction { Fraction }

part proofs/length

pub table Unit | singular: Str {
  days         | "day"
  months       | "month"
  years        | "year"
}

pub data Length { count: u32, unit: Unit }

// The calendar repeats every 400 years.
const months_per_cycle = 4800
const days_per_cycle = 146_097

// Dates run from the year 0 to 9999, so no age is longer than this.
const days_in_calendar = 25 * days_per_cycle

// The days in `count` of this unit, laid out from `start`. A month that's too short for the
// starting day ends on its last day.
pub spec fn Unit.days_in(self, count: Int, start: Date) -> Int {
  opaque

  require count >= 0
  claim 0 <= result <= 12 * 31 * count by {
    later_months_end_later(start, 0, count)
    later_months_end_later(start, 0, 12 * count)
  }

  match self {
    :days => count
    :months => day_reached(start, count) - day_reached(start, 0)
    :years => day_reached(start, 12 * count) - day_reached(start, 0)
  }
}

pub spec fn Length.days(self, start: Date) -> Int { @unit.days_in(@count, start) }

// These three count from January of the year 0, in a calendar that has no end.
spec fn day_reached(start: Date, months: Int) -> Int {
  month = 12 * start.year + start.month - 1 + months
  days_before(month) + min(start.day, days_of(month))
}

spec fn days_before(month: Int) -> Int {
  if month <= 0 { 0 } else { days_before(month - 1) + days_of(month - 1) }
}

spec fn days_of(month: Int) -> Int { time.month_length(month / 12, month % 12 + 1) }

pub fn Length.days_from(self, start: Date) -> Size {
  claim if @unit is :days { result == @count }
  claim result == @days(start)

  @unit.days_from(@count, start)
}

fn Unit.days_from(self, count: Size, start: Date) -> Size {
  claim result == @days_in(count, start)

  match self {
    :days => count
    :months => days_in_months(start, count)
    :years => days_in_months(start, count * 12)
  }
}

fn Length.next(self) -> Length { Length { ..self, count: @count + 1 } }

// This counts in the calendar's first cycles, so that a length can run past the year 9999.
fn days_in_months(start: Date, months: Size) -> Size {
  claim result == day_reached(start, months) - day_reached(start, 0)

  first = Date.of(start.year % 400, start.month, start.day) else panic("the calendar repeats")
  last = first.plus_months(months % months_per_cycle) else panic("that's before the year 800")
  proof {
    matches_date_library(first, months % months_per_cycle)
    calendar_repeats(first, 0, start, 0, start.year / 400)
    cycles = start.year / 400 + months / months_per_cycle
    calendar_repeats(first, months % months_per_cycle, start, months, cycles)
  }

  months / months_per_cycle * days_per_cycle + time.days_between(first, last)
}

pub Length is Shown {
  fn text(self) -> Text {
    "{@count} {if @count == 1 { @unit.singular } else { @unit.name }}"
  }
}

pub Length is FromText {
  misfit = "must be a whole number of days, months or years, such as 18 months"

  fn read(text: Str) -> Length? {
    (digits, some(word)) = text.cut(' ') else return none
    unit = try Unit.all.first_where(unit => word == unit.name or word == unit.singular)
    Length { count: try u32.of(try digits.to_u64()), unit }
  }
}

// `nearest` takes an exact half up.
pub type Direction = down | up | nearest
pub data Rounding is Json { direction: Direction, unit: Unit }

// Whether top / bottom days round to no more than `count` units.
pub spec fn Rounding.gives_at_most(self, count: Size, top: Int, bottom: Int, start: Date) -> Bool {
  here = @unit.days_in(count, start)
  next = @unit.days_in(count + 1, start)
  match @direction {
    :down => top < next * bottom
    :up => top <= here * bottom
    :nearest => 2 * top < here * bottom + next * bottom
  }
}

// Just one length is `rounded`, in each of the three directions.
pub spec fn Rounding.gives(self, rounded: Length, days: Fraction, start: Date) -> Bool {
  rounded.unit == @unit and every count: Size {
    (rounded.count <= count) == @gives_at_most(count, days.top(), days.bottom(), start)
  }
}

// Whether top / bottom days round to within `limit`.
pub spec fn Rounding.meets(self, limit: Length, top: Int, bottom: Int, start: Date) -> Bool {
  opaque

  any count: Size {
    @gives_at_most(count, top, bottom, start) and @unit.days_in(count, start) <= limit.days(start)
  }
}

// Lays `days` out on the calendar from `start`, and rounds them to whole units.
pub fn Rounding.apply(self, days: Fraction, start: Date) -> Length {
  require not days.exceeds(Fraction.whole(days_in_calendar))
  claim @gives(result, days, start)

  whole_days = days.floor() else panic("an age fits in the calendar")
  below = Length { count: u32(whole_units(whole_days, @unit, start)), unit: @unit }
  above = below.next()
  rounds_up = match @direction {
    :down => false
    :up => days.exceeds(Fraction.whole(below.days_from(start)))
    :nearest => {
      twice_the_midpoint = Fraction.whole(below.days_from(start) + above.days_from(start))
      not twice_the_midpoint.exceeds(days.times(2))
    }
  }

  prove rounds_up == not @gives_at_most(below.count, days.top(), days.bottom(), start)
  prove every count: Size {
    count == below.count
      or (below.count < count) == @gives_at_most(count, days.top(), days.bottom(), start)
  } by {
    rounds_to_a_neighbor(self, days, start, below.count, count)
  }

  if rounds_up { above } else { below }
}

// The most whole days that could be added to `days`, and still round to within `limit`. If they're
// already over, it's negative, by the fewest whole days that would have to come off.
pub fn Rounding.margin(self, days: Fraction, limit: Length, start: Date) -> Int {
  require not days.exceeds(Fraction.whole(days_in_calendar))
  claim every added: Int {
    (added <= result) == @meets(limit, days.top() + added * days.bottom(), days.bottom(), start)
  }

  count = whole_units(limit.days_from(start), @unit, start)
  prove every added: Int {
    @meets(limit, days.top() + added * days.bottom(), days.bottom(), start)
      == @gives_at_most(count, days.top() + added * days.bottom(), days.bottom(), start)
  } by {
    the_last_count_decides(
      self,
      limit,
      count,
      days.top() + added * days.bottom(),
      days.bottom(),
      start,
    )
  }

  @margin_to(count, days, start)
}

// The same, for rounding to no more than `count` units.
fn Rounding.margin_to(self, count: Size, days: Fraction, start: Date) -> Int {
  claim every added: Int {
    (added <= result)
      == @gives_at_most(count, days.top() + added * days.bottom(), days.bottom(), start)
  }

  here = @unit.days_from(count, start)
  next = @unit.days_from(count + 1, start)
  whole_days = days.floor() else panic("an age fits in the calendar")
  match @direction {
    :down => next - 1 - whole_days
    :up => here - whole_days - Int(days.exceeds(Fraction.whole(whole_days)))
    :nearest => {
      half_days = days.times(2).floor() else panic("an age fits in the calendar")
      prove half_days * days.bottom() <= 2 * days.top() < (half_days + 1) * days.bottom()
      prove every added: Int {
        (2 * days.top() < (here + next - 2 * added) * days.bottom())
          == (half_days < here + next - 2 * added)
      }

      (here + next - 1 - half_days).floor_div(2)
    }
  }
}

// How many of this unit fit in `days`. It searches by halves, as a limit may be billions of years.
fn whole_units(days: Size, unit: Unit, start: Date) -> Size {
  claim unit.days_in(result, start) <= days < unit.days_in(result + 1, start)

  if unit is :days { return days }

  var fitting: Size = 0, too_many: Size = days + 1
  proof more_units_are_longer(unit, 0, too_many, start)
  while fitting + 1 < too_many {
    middle = (fitting + too_many) / 2
    if unit.days_from(middle, start) <= days { fitting = middle } else { too_many = middle }
  }

  fitting
}

part of length

// A length in months or years ends on the day that the date library says it does.
pub proof fn ends_on_the_calendar(start: Date, count: u32) {
  claim if start.plus_months(count) is some(end) {
    Unit.months.days_in(count, start) == time.days_between(start, end)
  }

  claim if start.plus_months(12 * count) is some(end) {
    Unit.years.days_in(count, start) == time.days_between(start, end)
  }

  matches_date_library(start, count)
}

pub proof fn more_units_are_longer(unit: Unit, fewer: Int, more: Int, start: Date) {
  require 0 <= fewer <= more
  claim unit.days_in(more, start) - unit.days_in(fewer, start) >= more - fewer

  later_months_end_later(start, fewer, more)
  later_months_end_later(start, 12 * fewer, 12 * more)
}

proof fn later_months_end_later(start: Date, fewer: Int, more: Int) {
  require 0 <= fewer <= more
  decreases more
  claim more - fewer <= day_reached(start, more) - day_reached(start, fewer) <= 31 * (more - fewer)

  if fewer < more { later_months_end_later(start, fewer, more - 1) }
}

proof fn rounds_to_a_neighbor(
  rounding: Rounding,
  days: Fraction,
  start: Date,
  below: u32,
  count: Size,
) {
  spec unit = rounding.unit

  require days.is_at_least(unit.days_in(below, start))
  require not days.is_at_least(unit.days_in(below + 1, start))

  claim count == below
    or (below < count) == rounding.gives_at_most(count, days.top(), days.bottom(), start)

  more_units_are_longer(unit, count, count + 1, start)
  if count < below { more_units_are_longer(unit, count + 1, below, start) }

  if below < count { more_units_are_longer(unit, below + 1, count, start) }
}

proof fn the_last_count_decides(
  rounding: Rounding,
  limit: Length,
  last: Size,
  top: Int,
  bottom: Int,
  start: Date,
) {
  spec unit = rounding.unit

  require bottom > 0, unit.days_in(last, start) <= limit.days(start) < unit.days_in(last + 1, start)

  claim rounding.meets(limit, top, bottom, start)
    == rounding.gives_at_most(last, top, bottom, start)

  prove every count: Size {
    if rounding.gives_at_most(count, top, bottom, start)
        and unit.days_in(count, start) <= limit.days(start) {
      rounding.gives_at_most(last, top, bottom, start)
    }
  } by {
    if count <= last {
      more_units_are_longer(unit, count, last, start)
      more_units_are_longer(unit, count + 1, last + 1, start)
    } else {
      more_units_are_longer(unit, last + 1, count, start)
    }
  }
}

proof fn matches_date_library(start: Date, months: Size) {
  claim if start.plus_months(months) is some(end) {
    day_reached(start, months) - day_reached(start, 0) == time.days_between(start, end)
  }

  is_numbered_alike(start)
}

// The date library counts from the first day of 1970.
proof fn is_numbered_alike(date: Date) {
  claim day_reached(date, 0) == time.epoch_day(date) + 719_529

  days_before_by_formula(date.year, date.month - 1)
}

proof fn calendar_repeats(
  early: Date,
  early_months: Int,
  late: Date,
  late_months: Int,
  cycles: Int,
) {
  require early.month == late.month, early.day == late.day, early_months >= 0, cycles >= 0
  require 12 * late.year + late_months == 12 * early.year + early_months + cycles * months_per_cycle
  claim day_reached(late, late_months) == day_reached(early, early_months) + cycles * days_per_cycle

  months_repeat(12 * early.year + early.month - 1 + early_months, cycles)
}

proof fn months_repeat(month: Int, cycles: Int) {
  require month >= 0, cycles >= 0
  claim days_of(month + cycles * months_per_cycle) == days_of(month)
  claim days_before(month + cycles * months_per_cycle)
    == days_before(month) + cycles * days_per_cycle

  days_before_by_formula(month / 12 + 400 * cycles, month % 12)
}

proof fn days_before_by_formula(year: Int, months: Int) {
  require year >= 0, 0 <= months <= 12
  decreases (year, months)
  claim days_before(12 * year + months) == in_whole_years(year) + in_first_months(year, months)

  if months > 0 {
    days_before_by_formula(year, months - 1)
  } else if year > 0 {
    days_before_by_formula(year - 1, 12)
  }
}

spec fn in_whole_years(years: Int) -> Int {
  365 * years + (years + 3) / 4 - (years + 99) / 100 + (years + 399) / 400
}

// The quotient is right for a February of 30 days.
spec fn in_first_months(year: Int, months: Int) -> Int {
  (367 * months + 5) / 12 - if months < 2 { 0 } else { 30 - time.month_length(year, 2) }
}

import ./samples { date, exactly, length_of }

fn rounded(days: Str, direction: Direction, unit: Unit) -> Text {
  "{Rounding { direction, unit }.apply(exactly(days), date("2020-01-01"))}"
}

test "a length is a count and a unit" {
  text = each("1 day", "0 days", "18 months", "1 year")
  expect "{length_of(text)}" == text
  expect Length.read(each("5", "five years", "-1 days", "1.5 years", "2 weeks")) is none
}

test "months and years are as long as the calendar makes them" {
  expect length_of("5 years").days_from(date("2019-03-01")) == 1827
  expect length_of("5 years").days_from(date("2020-03-01")) == 1826
  expect length_of("1 year").days_from(date("2020-02-29")) == 365
  expect length_of("1 month").days_from(date("2021-01-31")) == 28
  expect length_of("801 years").days_from(date("9999-12-31")) == 2 * 146_097 + 366
}

test "a length in months ends where the date library says" (start: Date, months: u16) {
  end = start.plus_months(Int(months)) else return
  expect Length { count: months, unit: :months }.days_from(start) == time.days_between(start, end)
}

test "a whole number of units isn't moved" {
  direction = each(Direction.all)
  expect rounded("366", direction, :days) == "366 days"
  expect rounded("366", direction, :months) == "12 months"
  expect rounded("366", direction, :years) == "1 year"
  expect rounded("0", direction, :years) == "0 years"
}

test "the smallest part of a day decides a rounding" {
  expect rounded("366.000000000000000000001", :up, :years) == "2 years"
  expect rounded("365.999999999999999999999", :down, :years) == "0 years"
  expect rounded("15.499999999999999999999", :nearest, :months) == "0 months"
  expect rounded("15.5", :nearest, :months) == "1 month"
  expect rounded("45.5", :nearest, :months) == "2 months"
  expect rounded("1/3", :up, :days) == "1 day"
}

test "rounding gives the units on either side" (start: Date, thirds: u16, unit: Unit) {
  days = exactly("{thirds}/3")
  below = Rounding { direction: :down, unit }.apply(days, start)
  above = Rounding { direction: :up, unit }.apply(days, start)
  is_whole = 3 * below.days_from(start) == thirds
  expect 3 * below.days_from(start) <= thirds <= 3 * above.days_from(start)
  expect above.count == below.count + if is_whole { 0 } else { 1 }
}

fn margin_of(days: Str, direction: Direction, unit: Unit, limit: Str) -> Int {
  Rounding { direction, unit }.margin(exactly(days), length_of(limit), date("2020-01-01"))
}

test "a margin runs to the last whole day that rounds to within the limit" {
  expect margin_of("360", :up, :months, "1 year") == 6
  expect margin_of("360.1", :up, :months, "1 year") == 5
  expect margin_of("360.9", :down, :months, "1 year") == 36
  expect margin_of("360.4", :nearest, :months, "1 year") == 21
  expect margin_of("360.5", :nearest, :months, "1 year") == 20
  expect margin_of("360", :up, :years, "18 months") == 6
}

test "a margin is negative by the whole days that would have to come off" {
  expect margin_of("366.1", :up, :days, "1 year") == -1
  expect margin_of("397", :down, :months, "1 year") == -1
  expect margin_of("382.5", :nearest, :months, "1 year") == -2
  expect margin_of("1/2", :up, :years, "0 days") == -1
}

test "the longest limit has an exact margin" {
  limit = "4294967295 years"
  expect margin_of("10", :up, each(Unit.all), limit)
    == length_of(limit).days_from(date("2020-01-01")) - 10
}

test "days can be added as far as the margin, and no further" (
  start: Date,
  sixths: u16,
  rounding: Rounding,
  count: u8,
  unit: Unit,
) {
  limit = Length { count, unit }
  margin = rounding.margin(exactly("{sixths}/6"), limit, start)
  for added in [margin, margin + 1] {
    moved = rounding.apply(exactly("{max(Int(sixths) + 6 * added, 0)}/6"), start)
    expect (moved.days_from(start) <= limit.days_from(start)) == (added == margin)
  }
}

import ./samples { date, exactly, length_of }

fn rounded(days: Str, direction: Direction, unit: Unit) -> Text {
  "{Rounding { direction, unit }.apply(exactly(days), date("2020-01-01"))}"
}

test "a length is a count and a unit" {
  text = each("1 day", "0 days", "18 months", "1 year")
  expect "{length_of(text)}" == text
  expect Length.read(each("5", "five years", "-1 days", "1.5 years", "2 weeks")) is none
}

test "months and years are as long as the calendar makes them" {
  expect length_of("5 years").days_from(date("2019-03-01")) == 1827
  expect length_of("5 years").days_from(date("2020-03-01")) == 1826
  expect length_of("1 year").days_from(date("2020-02-29")) == 365
  expect length_of("1 month").days_from(date("2021-01-31")) == 28
  expect length_of("801 years").days_from(date("9999-12-31")) == 2 * 146_097 + 366
}

test "a length in months ends where the date library says" (start: Date, months: u16) {
  end = start.plus_months(Int(months)) else return
  expect Length { count: months, unit: :months }.days_from(start) == time.days_between(start, end)
}

test "a whole number of units isn't moved" {
  direction = each(Direction.all)
  expect rounded("366", direction, :days) == "366 days"
  expect rounded("366", direction, :months) == "12 months"
  expect rounded("366", direction, :years) == "1 year"
  expect rounded("0", direction, :years) == "0 years"
}

test "the smallest part of a day decides a rounding" {
  expect rounded("366.000000000000000000001", :up, :years) == "2 years"
  expect rounded("365.999999999999999999999", :down, :years) == "0 years"
  expect rounded("15.499999999999999999999", :nearest, :months) == "0 months"
  expect rounded("15.5", :nearest, :months) == "1 month"
  expect rounded("45.5", :nearest, :months) == "2 months"
  expect rounded("1/3", :up, :days) == "1 day"
}

test "rounding gives the units on either side" (start: Date, thirds: u16, unit: Unit) {
  days = exactly("{thirds}/3")
  below = Rounding { direction: :down, unit }.apply(days, start)
  above = Rounding { direction: :up, unit }.apply(days, start)
  is_whole = 3 * below.days_from(start) == thirds
  expect 3 * below.days_from(start) <= thirds <= 3 * above.days_from(start)
  expect above.count == below.count + if is_whole { 0 } else { 1 }
}

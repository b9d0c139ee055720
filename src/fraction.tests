import ./samples { exactly }

type Top = Int where 0 <= it <= 1000
type Bottom = Int where 1 <= it <= 1000

fn hundredths(count: Int) -> Text { "{count / 100}.{(count % 100).zero_pad(2)}" }

test "a fraction can be written in four ways" {
  expect "{exactly(each("0.6", "60%", "3/5", "22.5/37.5"))}" == "3/5"
}

test "a decimal is read exactly, in each form" (a: Top, b: Bottom) {
  expect exactly(hundredths(a)) == exactly("{a}/100")
  expect exactly("{hundredths(a)}%") == exactly("{a}/10000")
  expect exactly("{hundredths(a)}/{hundredths(b)}0") == exactly("{a}/{b}")
}

test "anything else is refused" {
  expect Fraction.read(each("", ".", "%", "1/0", "-1", "1/2/3", "1/2%", "0.5.1", " 1", "1e3"))
    is none
}

test "thirds add up exactly" {
  third = exactly("1/3")
  expect third.plus(third).plus(third) == Fraction.one()
  expect third.times(3) == Fraction.one()
  expect exactly("0.333333333333333333333333").times(3) != Fraction.one()
}

test "a mixed number has only the parts that it needs" {
  expect ["37/3", "1/3", "12", "0"].map(text => exactly(text).mixed_text())
    == ["12 1/3", "1/3", "12", "0"]
}

test "arithmetic agrees with integers" (a: Top, b: Bottom, c: Top, d: Bottom) {
  left = exactly("{a}/{b}")
  right = exactly("{c}/{d}")
  expect left.plus(right) == exactly("{a * d + c * b}/{b * d}")
  expect left.excess_over(right) == exactly("{max(a * d - c * b, 0)}/{b * d}")
  expect left.exceeds(right) == (a * d > c * b)
  expect exactly("{left}") == left
}

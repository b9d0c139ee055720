type Top = Int where 0 <= it <= 1000
type Bottom = Int where 1 <= it <= 1000

fn parse(text: Str) -> Fraction { Fraction.read(text) else panic("that's a fraction") }

fn hundredths(count: Int) -> Text { "{count / 100}.{(count % 100).zero_pad(2)}" }

test "a fraction can be written in four ways" {
  expect "{parse(each("0.6", "60%", "3/5", "22.5/37.5"))}" == "3/5"
}

test "a decimal is read exactly, in each form" (a: Top, b: Bottom) {
  expect parse(hundredths(a)) == parse("{a}/100")
  expect parse("{hundredths(a)}%") == parse("{a}/10000")
  expect parse("{hundredths(a)}/{hundredths(b)}0") == parse("{a}/{b}")
}

test "anything else is refused" {
  expect Fraction.read(each("", ".", "%", "1/0", "-1", "1/2/3", "1/2%", "0.5.1", " 1", "1e3"))
    is none
}

test "thirds add up exactly" {
  third = parse("1/3")
  expect third.plus(third).plus(third) == Fraction.one()
  expect third.times(3) == Fraction.one()
  expect parse("0.333333333333333333333333").times(3) != Fraction.one()
}

test "a mixed number has only the parts that it needs" {
  expect ["37/3", "1/3", "12", "0"].map(text => parse(text).mixed_text())
    == ["12 1/3", "1/3", "12", "0"]
}

test "arithmetic agrees with integers" (a: Top, b: Bottom, c: Top, d: Bottom) {
  left = parse("{a}/{b}")
  right = parse("{c}/{d}")
  expect left.plus(right) == parse("{a * d + c * b}/{b * d}")
  expect left.excess_over(right) == parse("{max(a * d - c * b, 0)}/{b * d}")
  expect left.exceeds(right) == (a * d > c * b)
  expect parse("{left}") == left
}

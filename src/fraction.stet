// Exact fractions, zero or more, of any size. Job fractions and part-time days are kept in these,
// so that three days at a third add up to exactly one.
import big { Nat }

part proofs/fraction

// Always in lowest terms, so `==` compares values.
pub type Fraction { numerator: Nat, denominator: Nat } where not denominator.is_zero()

pub spec fn Fraction.top(self) -> Int { @numerator.value() }
pub spec fn Fraction.bottom(self) -> Int { @denominator.value() }

// Whether this has exactly the value top / bottom.
pub spec fn Fraction.equals(self, top: Int, bottom: Int) -> Bool {
  @top() * bottom == top * @bottom()
}

pub spec fn Fraction.is_at_most(self, whole: Int) -> Bool { @top() <= whole * @bottom() }

pub spec fn Fraction.is_at_least(self, whole: Int) -> Bool { @top() >= whole * @bottom() }

// A day that's cut into equal parts. Claims have only integers, so they count days in the parts of
// any grain that's fine enough: in a grain of 6, a half and a third add up to 5.
pub spec data Grain { per_day: Int } where per_day > 0

pub spec fn Fraction.parts(self, grain: Grain) -> Int {
  opaque

  claim result >= 0

  @top() * grain.per_day / @bottom()
}

// Whether `parts` leaves nothing over.
pub spec fn Fraction.fits(self, grain: Grain) -> Bool {
  opaque

  @equals(@parts(grain), grain.per_day)
}

pub spec fn Fraction.is_exactly(self, parts: Int, grain: Grain) -> Bool {
  @fits(grain) and @parts(grain) == parts
}

pub fn Fraction.whole(count: Size) -> Fraction {
  claim result.top() == count and result.bottom() == 1
  claim every grain: Grain { result.is_exactly(count * grain.per_day, grain) }

  Fraction { numerator: Nat.from_u64(u64(count)), denominator: Nat.from_u64(1) }
}

pub fn Fraction.zero() -> Fraction { Fraction.whole(0) }
pub fn Fraction.one() -> Fraction { Fraction.whole(1) }

fn in_lowest_terms(numerator: Nat, denominator: Nat) -> Fraction {
  require not denominator.is_zero()
  claim result.equals(numerator.value(), denominator.value())

  divisor = numerator.gcd(denominator)
  Fraction {
    numerator: divide_exactly(numerator, divisor),
    denominator: divide_exactly(denominator, divisor),
  }
}

// The library's gcd isn't proved, so its answer is checked here.
fn divide_exactly(number: Nat, divisor: Nat) -> Nat {
  claim divisor.value() > 0 and result.value() * divisor.value() == number.value()

  division = number.div_rem(divisor) else panic("a gcd with a denominator isn't zero")
  if not division.remainder.is_zero() { panic("a gcd divides both numbers") }
  division.quotient
}

pub spec fn Fraction.is_sum(self, a: Fraction, b: Fraction) -> Bool {
  @equals(a.top() * b.bottom() + b.top() * a.bottom(), a.bottom() * b.bottom())
}

pub fn Fraction.plus(self, other: Fraction) -> Fraction {
  claim result.is_sum(self, other)
  claim every grain: Grain {
    if @fits(grain) and other.fits(grain) {
      result.is_exactly(@parts(grain) + other.parts(grain), grain)
    }
  } by {
    parts_add(result, self, other, grain)
  }

  sum = @numerator.mul(other.denominator).add(other.numerator.mul(@denominator))
  in_lowest_terms(sum, @denominator.mul(other.denominator))
}

pub proof fn bounds_add(sum: Fraction, a: Fraction, a_bound: Int, b: Fraction, b_bound: Int) {
  require sum.is_sum(a, b), a.is_at_most(a_bound), b.is_at_most(b_bound)
  claim sum.is_at_most(a_bound + b_bound)

  mul_monotonic(a.top(), a_bound * a.bottom(), b.bottom() * sum.bottom())
  prove sum.top() * (a.bottom() * b.bottom())
    <= (a_bound + b_bound) * sum.bottom() * (a.bottom() * b.bottom())
}

// How much larger this is than `other`, which is zero if it's no larger.
pub fn Fraction.excess_over(self, other: Fraction) -> Fraction {
  claim result.equals(
    max(@top() * other.bottom() - other.top() * @bottom(), 0),
    @bottom() * other.bottom(),
  )
  claim result.top() * @bottom() <= @top() * result.bottom()
  claim every grain: Grain {
    if @fits(grain) and other.fits(grain) {
      result.is_exactly(max(@parts(grain) - other.parts(grain), 0), grain)
    }
  } by {
    parts_subtract(result, self, other, grain)
  }

  difference = @numerator.mul(other.denominator).checked_sub(other.numerator.mul(@denominator))
    else return Fraction.zero()
  in_lowest_terms(difference, @denominator.mul(other.denominator))
}

pub fn Fraction.times(self, count: Size) -> Fraction {
  claim result.equals(@top() * count, @bottom())
  claim every grain: Grain {
    if @fits(grain) { result.is_exactly(@parts(grain) * count, grain) }
  } by {
    parts_multiply(result, self, count, grain)
  }

  in_lowest_terms(@numerator.mul(Nat.from_u64(u64(count))), @denominator)
}

pub fn Fraction.exceeds(self, other: Fraction) -> Bool {
  claim result == (@top() * other.bottom() > other.top() * @bottom())
  claim every grain: Grain {
    if @fits(grain) and other.fits(grain) { result == (@parts(grain) > other.parts(grain)) }
  } by {
    parts_compare(self, other, grain)
  }

  @numerator.mul(other.denominator).compare(other.numerator.mul(@denominator)) > 0
}

pub fn Fraction.is_zero(self) -> Bool { @numerator.is_zero() }

// The whole number at or below this one, or none if that's too large.
pub fn Fraction.floor(self) -> Size? {
  claim if result is some(whole) { whole * @bottom() <= @top() < (whole + 1) * @bottom() }

  division = @numerator.div_rem(@denominator) else panic("a denominator isn't zero")
  Size.of(try division.quotient.to_u64())
}

// Writes a whole number as "12", and any other as "37/3".
pub Fraction is Shown {
  fn text(self) -> Text {
    if @denominator.to_u64() == 1 { "{@numerator}" } else { "{@numerator}/{@denominator}" }
  }
}

// Writes 37/3 as "12 1/3", which is easier for a person to size up.
pub fn Fraction.mixed_text(self) -> Text {
  division = @numerator.div_rem(@denominator) else panic("a denominator isn't zero")
  if division.quotient.is_zero() or division.remainder.is_zero() { return "{self}" }
  "{division.quotient} {division.remainder}/{@denominator}"
}

// Reads "0.6", "60%", "3/5", or hours out of a full week, as in "22.5/37.5".
pub Fraction is FromText {
  is_number = true
  misfit = "must be a fraction such as 0.6, 3/5 or 60%"

  fn read(text: Str) -> Fraction? {
    if text.strip_suffix("%") is some(percent) { return read_ratio(percent, "100") }
    (top, bottom) = text.cut('/')
    read_ratio(top, bottom else "1")
  }
}

fn read_ratio(top_text: Str, bottom_text: Str) -> Fraction? {
  top = try read_decimal(top_text)
  bottom = try read_decimal(bottom_text)
  if bottom.is_zero() { return none }
  in_lowest_terms(top.numerator.mul(bottom.denominator), top.denominator.mul(bottom.numerator))
}

fn read_decimal(text: Str) -> Fraction? {
  (units, after_point) = text.cut('.')
  places = after_point else ""
  digits = try Nat.parse_decimal("{units}{places}")
  in_lowest_terms(digits, Nat.from_u64(10).pow(places.size))
}

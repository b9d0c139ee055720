// Arithmetic on fractions is arithmetic on their parts.
part of fraction

pub proof fn has_parts(value: Fraction, parts: Int, grain: Grain) {
  require value.equals(parts, grain.per_day)
  claim value.is_exactly(parts, grain)
}

proof fn ratio_has_parts(value: Fraction, top: Int, bottom: Int, parts: Int, grain: Grain) {
  require value.equals(top, bottom), bottom > 0, top * grain.per_day == parts * bottom
  claim value.is_exactly(parts, grain)
}

proof fn keeps_order(a: Int, b: Int, factor: Int) {
  require factor > 0
  claim (a * factor < b * factor) == (a < b), (a * factor > b * factor) == (a > b)
}

proof fn cross_multiplied(a: Fraction, b: Fraction, grain: Grain) {
  require a.fits(grain), b.fits(grain)
  claim a.top() * b.bottom() * grain.per_day == a.parts(grain) * (a.bottom() * b.bottom())
  claim b.top() * a.bottom() * grain.per_day == b.parts(grain) * (a.bottom() * b.bottom())

  unfold a.fits(grain)
}

proof fn parts_add(sum: Fraction, a: Fraction, b: Fraction, grain: Grain) {
  require sum.is_sum(a, b), a.fits(grain), b.fits(grain)
  claim sum.is_exactly(a.parts(grain) + b.parts(grain), grain)

  cross_multiplied(a, b, grain)
  top = a.top() * b.bottom() + b.top() * a.bottom()
  ratio_has_parts(sum, top, a.bottom() * b.bottom(), a.parts(grain) + b.parts(grain), grain)
}

proof fn parts_subtract(excess: Fraction, a: Fraction, b: Fraction, grain: Grain) {
  spec top = max(a.top() * b.bottom() - b.top() * a.bottom(), 0)
  spec parts = max(a.parts(grain) - b.parts(grain), 0)

  require excess.equals(top, a.bottom() * b.bottom()), a.fits(grain), b.fits(grain)

  claim excess.is_exactly(parts, grain)

  cross_multiplied(a, b, grain)
  ratio_has_parts(excess, top, a.bottom() * b.bottom(), parts, grain)
}

proof fn parts_multiply(product: Fraction, a: Fraction, count: Int, grain: Grain) {
  require product.equals(a.top() * count, a.bottom()), a.fits(grain)
  claim product.is_exactly(a.parts(grain) * count, grain)

  ratio_has_parts(product, a.top() * count, a.bottom(), a.parts(grain) * count, grain)
}

pub proof fn parts_compare(a: Fraction, b: Fraction, grain: Grain) {
  require a.fits(grain), b.fits(grain)
  claim (a.top() * b.bottom() > b.top() * a.bottom()) == (a.parts(grain) > b.parts(grain))

  cross_multiplied(a, b, grain)
  keeps_order(a.top() * b.bottom(), b.top() * a.bottom(), grain.per_day)
}

pub proof fn parts_scale(a: Fraction, one: Grain, other: Grain) {
  require a.fits(one), a.fits(other)
  claim a.parts(one) * other.per_day == a.parts(other) * one.per_day
}

pub proof fn compares_in_parts(a: Fraction, top: Int, bottom: Int, grain: Grain) {
  require a.fits(grain)
  claim (bottom * a.top() < top * a.bottom()) == (bottom * a.parts(grain) < top * grain.per_day)
  claim (bottom * a.top() > top * a.bottom()) == (bottom * a.parts(grain) > top * grain.per_day)
}

pub proof fn share_is_at_most_all(product: Fraction, share: Fraction, count: Size) {
  require product.equals(share.top() * count, share.bottom()), share.top() <= share.bottom()
  claim product.is_at_most(count)
}

// Lemmas for the claim that equal changes climb equally.
part of scale

// Each pair is a rate, and its position.
proof fn equal_changes_round_alike(
  scale: Scale,
  a: (Fraction, Pixels),
  b: (Fraction, Pixels),
  c: (Fraction, Pixels),
  d: (Fraction, Pixels),
) {
  require scale.rounds_to(a.0.numerator(), a.0.denominator(), a.1)
  require scale.rounds_to(b.0.numerator(), b.0.denominator(), b.1)
  require scale.rounds_to(c.0.numerator(), c.0.denominator(), c.1)
  require scale.rounds_to(d.0.numerator(), d.0.denominator(), d.1)
  require b.0.exact().minus(a.0.exact()).equals(d.0.exact().minus(c.0.exact()))
  claim -1 <= (a.1.units - b.1.units) - (c.1.units - d.1.units) <= 1

  // Put the four rates over one denominator.
  (p, q, r, s) = (a.0.denominator(), b.0.denominator(), c.0.denominator(), d.0.denominator())
  still_rounds(scale, a.0.numerator(), p, a.1, q * r * s)
  still_rounds(scale, b.0.numerator(), q, b.1, p * r * s)
  still_rounds(scale, c.0.numerator(), r, c.1, p * q * s)
  still_rounds(scale, d.0.numerator(), s, d.1, p * q * r)
  equal_differences_round_alike(
    scale,
    p * q * r * s,
    (a.0.numerator() * (q * r * s), a.1),
    (b.0.numerator() * (p * r * s), b.1),
    (c.0.numerator() * (p * q * s), c.1),
    (d.0.numerator() * (p * q * r), d.1),
  )
}

proof fn still_rounds(scale: Scale, share: Int, whole: Int, y: Pixels, factor: Int) {
  require factor > 0, scale.rounds_to(share, whole, y)
  claim scale.rounds_to(share * factor, whole * factor, y)
}

// Each pair is a share of `whole`, and its position.
proof fn equal_differences_round_alike(
  scale: Scale,
  whole: Int,
  a: (Int, Pixels),
  b: (Int, Pixels),
  c: (Int, Pixels),
  d: (Int, Pixels),
) {
  require whole > 0, b.0 - a.0 == d.0 - c.0
  require scale.rounds_to(a.0, whole, a.1), scale.rounds_to(b.0, whole, b.1)
  require scale.rounds_to(c.0, whole, c.1), scale.rounds_to(d.0, whole, d.1)
  claim -1 <= (a.1.units - b.1.units) - (c.1.units - d.1.units) <= 1
}

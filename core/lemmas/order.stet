// Fractions are in order as the numbers that they stand for are.

part of marks

// If a/x <= b/y <= c/z then a/x <= c/z, and it's less if either step is.
pub proof fn ratios_chain(a: Int, x: Int, b: Int, y: Int, c: Int, z: Int) {
  require x > 0 and y > 0 and z > 0
  claim if a * y <= b * x and b * z <= c * y {
    a * z <= c * x and if a * y < b * x or b * z < c * y { a * z < c * x }
  }
}

pub proof fn order_chains(a: Fraction, b: Fraction, c: Fraction) {
  claim if a.is_at_most(b) and b.is_at_most(c) { a.is_at_most(c) }
}

pub proof fn order_is_by_value(a: Fraction, b: Fraction) {
  claim a.is_at_most(b) == (a.numerator() * b.parts <= b.numerator() * a.parts)
}

// What's beyond one of two fractions, on the side away from the other, is beyond both.
pub proof fn beyond_both(a: Fraction, b: Fraction, u: Int, scale: Int) {
  claim if scale > 0 and a.is_at_most(b) {
    (if b.is_left_of(u, scale) { a.is_left_of(u, scale) })
      and if a.is_right_of(u, scale) { b.is_right_of(u, scale) }
  }
}

// A fraction is on the same side of u + 1/2 as its whole part is of u.
pub proof fn middle_is_apart(a: Fraction, u: Int) {
  claim if a.whole < u { a.is_left_of(2 * u + 1, 2) }
  claim if a.whole > u { a.is_right_of(2 * u + 1, 2) }
}

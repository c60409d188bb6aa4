// The mark's position, which has to be a whole number of this many parts.
pub fn counted_in(parts: Int, mark: Mark) -> Int {
  expect mark.times(parts) == -mark.negated().times(parts)
  Int(mark.times(parts))
}

type Numerator = Int where -40 <= it <= 40
type Denominator = Int where 1 <= it <= 6

test "marks compare and measure as fractions do, in any terms" (
  a: (Numerator, Denominator),
  b: (Numerator, Denominator),
) {
  factor = each(1, 100_000_000_000_000_000)
  (from, to) =
    (Mark.of(i128(a.0) * factor, a.1 * factor), Mark.of(i128(b.0) * factor, b.1 * factor))
  expect counted_in(a.1, from) == a.0
  expect from.is_before(to) == (a.0 * b.1 < b.0 * a.1)
  expect from.room_to(to) == (b.0 * a.1 - a.0 * b.1).floor_div(a.1 * b.1)
}

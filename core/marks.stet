// Exact positions along a row. A slanted side can end a span at any fraction, and rounding that
// would lose a unit that fits exactly. Lengths stay whole.

part lemmas/order

// The position `whole + part / parts`. The fraction may not be in its lowest terms, so compare
// marks with `is_before` and not with `==`.
pub type Mark { pub readonly whole: Int, part: Int, parts: Int }
  claim 0 <= @part < @parts

pub fn Mark.new(whole: Int) -> Mark { Mark { whole, part: 0, parts: 1 } }

pub fn Mark.of(numerator: i128, denominator: Int) -> Mark {
  require denominator > 0
  claim result.exact().numerator() == numerator and result.exact().parts == denominator

  whole = Int(numerator.floor_div(denominator))
  Mark { whole, part: Int(numerator - i128(whole) * denominator), parts: denominator }
}

pub fn Mark.plus(self, length: Int) -> Mark { Mark { ..self, whole: @whole + length } }

pub fn Mark.negated(self) -> Mark {
  claim result.exact().numerator() == -@exact().numerator()
  claim result.exact().parts == @exact().parts

  if @part == 0 { return Mark { ..self, whole: -@whole } }
  Mark { ..self, whole: -@whole - 1, part: @parts - @part }
}

// The product, rounded down.
pub fn Mark.times(self, factor: Int) -> i128 {
  claim result == (@exact().numerator() * factor).floor_div(@exact().parts)

  i128(@whole) * factor + (i128(@part) * factor).floor_div(@parts)
}

pub fn Mark.is_before(self, other: Mark) -> Bool {
  claim result == not other.exact().is_at_most(@exact())

  if @whole == other.whole { @has_smaller_part(other) } else { @whole < other.whole }
}

// The longest whole length that fits between the two. It's negative if `end` comes first.
pub fn Mark.room_to(self, end: Mark) -> Int {
  claim @exact().plus(result).is_at_most(end.exact())
  claim not @exact().plus(result + 1).is_at_most(end.exact())

  end.whole - @whole - Int(end.has_smaller_part(self))
}

fn Mark.has_smaller_part(self, other: Mark) -> Bool {
  i128(@part) * other.parts < i128(other.part) * @parts
}

pub fn earlier(a: Mark, b: Mark) -> Mark {
  if b.is_before(a) { b } else { a }
}

pub fn later(a: Mark, b: Mark) -> Mark {
  if a.is_before(b) { b } else { a }
}

// A mark as the claims see it, with no limit on its numbers.
pub spec data Fraction { whole: Int, part: Int, parts: Int } where 0 <= part < parts

pub spec fn Mark.exact(self) -> Fraction { Fraction { whole: @whole, part: @part, parts: @parts } }

pub spec fn Fraction.numerator(self) -> Int { @whole * @parts + @part }

pub spec fn Fraction.plus(self, length: Int) -> Fraction {
  Fraction { ..self, whole: @whole + length }
}

pub spec fn Fraction.is_at_most(self, other: Fraction) -> Bool {
  @whole < other.whole or (@whole == other.whole and @part * other.parts <= other.part * @parts)
}

// These compare it with u / scale, for a positive scale.
pub spec fn Fraction.is_left_of(self, u: Int, scale: Int) -> Bool {
  @numerator() * scale < u * @parts
}

pub spec fn Fraction.is_right_of(self, u: Int, scale: Int) -> Bool {
  @numerator() * scale > u * @parts
}

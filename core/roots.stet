// Exact square roots of numbers that are too large for Int.isqrt, such as a squared length.

pub fn floor_sqrt(square: i128) -> Int {
  require square >= 0
  claim result >= 0 and result * result <= square < (result + 1) * (result + 1)

  // A float's root is only a few steps from the true one.
  var root = F64(square).sqrt().to_int() else panic("the root of a squared length fits an Int")
  while i128(root) * root > square { root -= 1 }
  while i128(root + 1) * (root + 1) <= square { root += 1 }
  root
}

// The length of the vector (x, y), rounded up.
pub fn ceil_length(x: Int, y: Int) -> Int {
  claim result >= 0 and x * x + y * y <= result * result

  square = i128(x) * x + i128(y) * y
  root = floor_sqrt(square)
  if i128(root) * root == square { root } else { root + 1 }
}

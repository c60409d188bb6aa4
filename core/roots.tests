type Root = Int where 1 <= it <= 1 << 60

test "a root is exact on both sides of a perfect square" (root: Root) {
  square = i128(root) * root
  expect floor_sqrt(square) == root and floor_sqrt(square - 1) == root - 1
  expect ceil_length(-root, 0) == root and ceil_length(root, 1) == root + 1
}

expect ceil_length(0, 0) == 0
expect ceil_length(3 << 50, -4 << 50) == 5 << 50

// Facts about floats that the other proofs share.
part of flight

proof fn sums_keep_order(low: F32, high: F32, more: F32) {
  require low <= high, more.is_finite()
  claim low + more <= high + more
}

proof fn differences_keep_order(from: F32, low: F32, high: F32) {
  require low <= high, from.is_finite()
  claim from - low >= from - high
}

proof fn squares_keep_order(near: F32, far: F32) {
  require 0.0 <= near <= far <= 1000.0 or 0.0 >= near >= far >= -1000.0
  claim near * near <= far * far
}

proof fn roots_keep_order(low: F32, high: F32) {
  require 0.0 <= low <= high
  claim low.sqrt() <= high.sqrt()
}

proof fn root_of_larger(a: F32, b: F32) {
  require a >= 0.0, b >= 0.0
  claim identical(larger(a, b).sqrt(), larger(a.sqrt(), b.sqrt()))

  if a > b { roots_keep_order(b, a) } else { roots_keep_order(a, b) }
}

// Equal floats can only differ in the sign of a zero.
proof fn zeros_add_alike(value: F32, a: F32, b: F32) {
  require a == b, value.abs() <= 1000.0, not identical(value, -0.0)
  claim identical(value + a, value + b), identical(value - a, value - b)
}

proof fn products_keep_order(factor: F32, low: F32, high: F32) {
  require 0.0 < factor <= 1e9, low <= high
  claim factor * low <= factor * high
}

proof fn share_is_no_larger(whole: F32, share: F32) {
  require 0.0 <= share <= 1.0, 0.0 <= whole <= 600.0
  claim 0.0 <= whole * share <= whole
}

// A vector that's no longer than 1, give or take rounding.
spec fn is_direction(x: F32, y: F32) -> Bool {
  x.abs() <= 1.1 and y.abs() <= 1.1 and x * x + y * y <= 1.00001
}

// Two forces together are no greater than their sizes added up.
proof fn triangle(a: F32, a_x: F32, a_y: F32, b: F32, b_x: F32, b_y: F32) {
  require 0.0 <= a <= 2e11, 0.0 <= b <= 2e11, is_direction(a_x, a_y), is_direction(b_x, b_y)

  spec x = b * b_x + a * a_x
  spec y = a * a_y + b * b_y
  claim x * x + y * y <= 1.00003 * ((a + b) * (a + b)) + 1e-32
}

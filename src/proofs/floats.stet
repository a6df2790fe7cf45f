// Facts about floats that the other proofs share.
part of flight

proof fn roots_keep_order(low: F32, high: F32) {
  require 0.0 <= low <= high
  claim low.sqrt() <= high.sqrt()
}

proof fn root_of_larger(a: F32, b: F32) {
  require a >= 0.0, b >= 0.0
  claim identical(larger(a, b).sqrt(), larger(a.sqrt(), b.sqrt()))

  if a > b {
    roots_keep_order(b, a)
    roots_keep_order(1e-45, a)
    prove a.sqrt() > 0.0
  } else {
    roots_keep_order(a, b)
  }
}

// Equal floats can only differ in the sign of a zero.
proof fn zeros_add_alike(value: F32, a: F32, b: F32) {
  require a == b, value.abs() <= 1000.0, not identical(value, -0.0)
  claim identical(value + a, value + b), identical(value - a, value - b)

  if a == 0.0 {
    prove identical(a, 0.0) or identical(a, -0.0)
    prove identical(b, 0.0) or identical(b, -0.0)
    if value == 0.0 {
      prove identical(value, 0.0)
    } else {
      prove value - a == value - b == value and value + a == value + b == value
    }
  }
}

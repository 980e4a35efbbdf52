// The arithmetic that the proofs need. Nothing outside this module relies on it.
part of percent

proof fn equal_fractions_are_as_near(a: Int, b: Int, c: Int, d: Int, time: Int, total: Int) {
  require b > 0, d > 0, a * d == c * b

  claim if is_near(c, d, time, total) { is_near(a, b, time, total) }
  claim if is_within_8ms(c, d, time, total) { is_within_8ms(a, b, time, total) }
}

proof fn rounding_keeps_order(total: Int, decimals: Int) {
  require total > 0

  claim every a: Int {
    every b: Int {
      a > b or rounded(a, total, decimals) <= rounded(b, total, decimals)
    }
  }
}

// Two times keep their order when they're rounded to different decimals, if each of those would
// tell them apart.
proof fn mixed_decimals_keep_order(earlier: Int, i: Int, later: Int, j: Int, total: Int) {
  require total > 0
  require rounded(earlier, total, i) < rounded(later, total, i)
  require rounded(earlier, total, j) < rounded(later, total, j)

  claim rounded(earlier, total, i) * 10.power(j) < rounded(later, total, j) * 10.power(i)

  (p, q) = (10.power(i), 10.power(j))
  (low, high) = (rounded(earlier, total, i), rounded(later, total, j))

  // Each time is within half a unit of its own rounding.
  prove (2 * low - 1) * total * q <= 200 * earlier * p * q
  prove 200 * later * p * q < (2 * high + 1) * total * p

  // And it's at least half a unit from the other's.
  prove (2 * low + 1) * total * q <= 200 * later * p * q
  prove 200 * earlier * p * q < (2 * high - 1) * total * p
}

proof fn text_keeps_order(first: [u8], a: Int, i: Int, second: [u8], b: Int, j: Int) {
  require reads_as(first, a, i), reads_as(second, b, j), a * 10.power(j) < b * 10.power(i)

  claim is_less(first, second)
}

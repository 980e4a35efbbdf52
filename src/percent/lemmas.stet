// The arithmetic that the proofs need. Nothing outside this module relies on it.
part of percent

// Printing a rounded time drops its trailing zeros, which moves it no further.
proof fn text_is_as_close_as_its_rounding(text: [u8], time: Duration, total: Total) {
  claim every decimals: Int {
    units = rounded(time.micros(), total.micros(), decimals)
    (share, printed) = (share_of(units, decimals), share_in(text))
    if reads_as(text, units, decimals) {
      (if share.is_within_8ms(time, total) { printed.is_within_8ms(time, total) })
        and (if tell_microseconds_apart(decimals, total) { printed.keeps_microsecond(time, total) })
    }
  } by {
    spec rounding = share_of(rounded(time.micros(), total.micros(), decimals), decimals)

    // Rounding moves a time by at most half a part.
    prove 2 * rounding.distance(time, total) <= total.micros()
    equal_shares_are_as_close(share_in(text), rounding, time, total)
  }
}

proof fn equal_shares_are_as_close(a: Share, b: Share, time: Duration, total: Duration) {
  require a.whole > 0, b.whole > 0, a.part * b.whole == b.part * a.whole

  claim if b.keeps_microsecond(time, total) { a.keeps_microsecond(time, total) }
  claim if b.is_within_8ms(time, total) { a.is_within_8ms(time, total) }

  // The two distances are equal, once they're in the same units.
  prove a.distance(time, total) * b.whole == b.distance(time, total) * a.whole
}

proof fn rounding_keeps_order(total: Int, decimals: Int) {
  require total > 0

  claim every a: Int {
    every b: Int {
      a > b or rounded(a, total, decimals) <= rounded(b, total, decimals)
    }
  }
}

// Two times keep their order when they're rounded to different decimals, if each of those would
// tell them apart.
proof fn mixed_decimals_keep_order(earlier: Int, i: Int, later: Int, j: Int, total: Int) {
  require total > 0
  require rounded(earlier, total, i) < rounded(later, total, i)
  require rounded(earlier, total, j) < rounded(later, total, j)

  claim rounded(earlier, total, i) * 10.power(j) < rounded(later, total, j) * 10.power(i)

  (p, q) = (10.power(i), 10.power(j))
  (low, high) = (rounded(earlier, total, i), rounded(later, total, j))

  // Each time is within half a unit of its own rounding.
  prove (2 * low - 1) * total * q <= 200 * earlier * p * q
  prove 200 * later * p * q < (2 * high + 1) * total * p

  // And it's at least half a unit from the other's.
  prove (2 * low + 1) * total * q <= 200 * later * p * q
  prove 200 * earlier * p * q < (2 * high - 1) * total * p
}

proof fn text_keeps_order(first: [u8], a: Int, i: Int, second: [u8], b: Int, j: Int) {
  require reads_as(first, a, i), reads_as(second, b, j), a * 10.power(j) < b * 10.power(i)

  claim is_less(first, second)
}

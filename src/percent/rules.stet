// What a user can rely on, of any percentages that a scale prints.
part of percent

pub proof fn later_times_get_larger_percentages(
  first: [u8],
  earlier: Duration,
  second: [u8],
  later: Duration,
  scale: Scale,
) {
  require marks(first, earlier, scale), marks(second, later, scale), earlier < later

  claim is_less(first, second) and first != second

  total = scale.total.micros()
  prove every i: Int {
    every j: Int {
      if scale.needs(i, earlier)
          and reads_as(first, rounded(earlier.micros(), total, i), i)
          and scale.needs(j, later)
          and reads_as(second, rounded(later.micros(), total, j), j) {
        is_less(first, second)
      }
    }
  } by {
    prove rounded(earlier.micros(), total, i) < rounded(later.micros(), total, i)
    prove rounded(earlier.micros(), total, j) < rounded(later.micros(), total, j)
    mixed_decimals_keep_order(earlier.micros(), i, later.micros(), j, total)

    // The printed numbers have those values, so they're in that order too.
    text_keeps_order(
      first,
      rounded(earlier.micros(), total, i),
      i,
      second,
      rounded(later.micros(), total, j),
      j,
    )
  }
}

pub proof fn no_percentage_marks_two_times(text: [u8], a: Duration, b: Duration, scale: Scale) {
  require marks(text, a, scale), marks(text, b, scale)

  claim a == b

  if a != b {
    later_times_get_larger_percentages(text, min(a, b), text, max(a, b), scale)
  }
}

// So what starts together still does, in any two tracks.
pub proof fn no_time_has_two_percentages(first: [u8], second: [u8], time: Duration, scale: Scale) {
  require marks(first, time, scale), marks(second, time, scale)

  claim not is_less(first, second) and not is_less(second, first)
}

pub proof fn both_ends_are_exact(text: [u8], time: Duration, scale: Scale) {
  require marks(text, time, scale)

  claim if time == 0s { reads_as(text, 0, decimals: 0) }
  claim if time == scale.total { reads_as(text, 100, decimals: 0) }
}

// However it's shortened, the time that a percentage stands for is within 8 ms of its stop's.
pub proof fn no_stop_strays_from_its_time(text: [u8], time: Duration, scale: Scale) {
  require marks(text, time, scale)

  claim share_in(text).is_within_8ms(time, scale.total)

  text_is_as_close_as_its_rounding(text, time, scale.total)
}

// Unless it's shortened, a percentage is closer to its time than to any other microsecond.
pub proof fn a_full_percentage_keeps_its_microsecond(text: [u8], time: Duration, scale: Scale) {
  require marks(text, time, scale)
  require if scale.wanted is some(wanted) { tell_microseconds_apart(wanted, scale.total) }

  claim share_in(text).keeps_microsecond(time, scale.total)

  text_is_as_close_as_its_rounding(text, time, scale.total)
}

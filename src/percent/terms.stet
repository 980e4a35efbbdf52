// The terms that the claims about percentages are written in.
part of percent

// A time's exact percentage of a total, in units of the last of some decimals. A half goes up.
spec fn rounded(time: Int, total: Int, decimals: Int) -> Int {
  require total > 0

  (2 * time * 100 * 10.power(decimals) + total).floor_div(2 * total)
}

spec fn tell_microseconds_apart(decimals: Int, total: Duration) -> Bool {
  100 * 10.power(decimals) >= total.micros()
}

spec fn Grid.is_finest_within(self, most_decimals: Int?) -> Bool {
  (tell_microseconds_apart(@decimals, @total) or most_decimals == @decimals)
    and (if most_decimals is some(most) { @decimals <= most } else { true })
    and every fewer in 0..@decimals { not tell_microseconds_apart(fewer, @total) }
}

// Whether this is the scale for a sheet with stops at just these times.
pub spec fn Scale.is_for(self, total: Duration, wanted: Int?, times: [Duration]) -> Bool {
  @total == total
    and @wanted == wanted
    and (wanted is none
      or ((every time in times { @times.has(time) }) and every time in @times { times.has(time) }))
}

// Whether a time is one of those that this scale tells apart.
pub spec fn Scale.covers(self, time: Duration) -> Bool {
  0s <= time <= @total and (@wanted is none or @times.has(time))
}

// Whether some decimals tell every microsecond apart, or else are at least those that were asked
// for, keep a time within 8 ms, and tell it from all the others.
spec fn Scale.are_enough(self, decimals: Int, time: Duration) -> Bool {
  total = @total.micros()
  units = rounded(time.micros(), total, decimals)
  tell_microseconds_apart(decimals, @total)
    or (@wanted is some(wanted)
      and decimals >= wanted
      and is_within_8ms(units, 100 * 10.power(decimals), time.micros(), total)
      and every other in @times {
        other == time or rounded(other.micros(), total, decimals) != units
      })
}

spec fn Scale.needs(self, decimals: Int, time: Duration) -> Bool {
  decimals >= 0
    and @are_enough(decimals, time)
    and every fewer in 0..decimals { not @are_enough(fewer, time) }
}

// Whether a printed percentage is a time's, rounded to the fewest decimals that are enough for it.
pub spec fn marks(text: [u8], time: Duration, scale: Scale) -> Bool {
  opaque

  scale.covers(time) and any decimals: Int {
    scale.needs(decimals, time)
      and reads_as(text, rounded(time.micros(), scale.total.micros(), decimals), decimals)
  }
}

// Whether text is a percentage whose value is units / 10^decimals.
spec fn reads_as(text: [u8], units: Int, decimals: Int) -> Bool {
  number = number_in(text)
  text.last() == '%'
    and is_numeral(number)
    and numerator(number) * 10.power(decimals) == units * denominator(number)
}

spec fn is_near(part: Int, whole: Int, time: Int, total: Int) -> Bool {
  2 * (part * total - time * whole).abs() < whole
    and (time != 0 or part == 0)
    and (time != total or part == whole)
}

// Whether part / whole of a total is within 8 ms of a time. Both are in microseconds.
spec fn is_within_8ms(part: Int, whole: Int, time: Int, total: Int) -> Bool {
  (part * total - time * whole).abs() <= 8000 * whole
}

// Whether one printed percentage is a smaller number than another.
pub spec fn is_less(first: [u8], second: [u8]) -> Bool {
  opaque

  (a, b) = (number_in(first), number_in(second))
  numerator(a) * denominator(b) < numerator(b) * denominator(a)
}

spec fn number_in(percentage: [u8]) -> [u8] { percentage[..max(percentage.size - 1, 0)] }

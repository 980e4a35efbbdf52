// The terms that the claims about percentages are written in.
part of percent

// A time's exact percentage of a total, in units of the last of some decimals. A half goes up.
spec fn rounded(time: Int, total: Int, decimals: Int) -> Int {
  require total > 0

  (2 * time * 100 * 10.power(decimals) + total).floor_div(2 * total)
}

spec fn tell_microseconds_apart(decimals: Int, total: Duration) -> Bool {
  100 * 10.power(decimals) >= total.micros()
}

spec fn Grid.is_coarsest_for(self, wanted: Int?) -> Bool {
  (tell_microseconds_apart(@decimals, @total) or wanted == @decimals)
    and (if wanted is some(asked) { @decimals <= asked } else { true })
    and every fewer in 0..@decimals { not tell_microseconds_apart(fewer, @total) }
}

// Whether this is the scale for a sheet with stops at just these times.
pub spec fn Scale.is_for(self, total: Duration, wanted: Int?, times: [Duration]) -> Bool {
  @total == total
    and @wanted == wanted
    and (wanted is none
      or ((every time in times { @times.has(time) }) and every time in @times { times.has(time) }))
}

// Whether a time is one of those that this scale tells apart.
pub spec fn Scale.covers(self, time: Duration) -> Bool {
  0s <= time <= @total and (@wanted is none or @times.has(time))
}

// Whether some decimals tell every microsecond apart, or else are at least those that were asked
// for, keep a time within 8 ms, and tell it from all the others.
spec fn Scale.are_enough(self, decimals: Int, time: Duration) -> Bool {
  total = @total.micros()
  units = rounded(time.micros(), total, decimals)
  tell_microseconds_apart(decimals, @total)
    or (@wanted is some(wanted)
      and decimals >= wanted
      and share_of(units, decimals).is_within_8ms(time, @total)
      and every other in @times {
        other == time or rounded(other.micros(), total, decimals) != units
      })
}

// Whether some decimals are the fewest that are enough for a time.
spec fn Scale.needs(self, decimals: Int, time: Duration) -> Bool {
  decimals >= 0
    and @are_enough(decimals, time)
    and every fewer in 0..decimals { not @are_enough(fewer, time) }
}

// Whether a printed percentage is a time's, rounded to the fewest decimals that are enough for it.
pub spec fn marks(text: [u8], time: Duration, scale: Scale) -> Bool {
  opaque

  scale.covers(time) and any decimals: Int {
    scale.needs(decimals, time)
      and reads_as(text, rounded(time.micros(), scale.total.micros(), decimals), decimals)
  }
}

// Whether text is a percentage whose value is units / 10^decimals.
spec fn reads_as(text: [u8], units: Int, decimals: Int) -> Bool {
  number = number_in(text)
  text.last() == '%'
    and is_numeral(number)
    and numerator(number) * 10.power(decimals) == units * denominator(number)
}

// The fraction part / whole of a total, which is what a percentage stands for.
spec data Share { part: Int, whole: Int }

spec fn share_of(units: Int, decimals: Int) -> Share {
  Share { part: units, whole: 100 * 10.power(decimals) }
}

spec fn share_in(percentage: [u8]) -> Share {
  number = number_in(percentage)
  Share { part: numerator(number), whole: 100 * denominator(number) }
}

// How far this share of a total is from a time, in microseconds times `whole`.
spec fn Share.distance(self, time: Duration, total: Duration) -> Int {
  (@part * total.micros() - time.micros() * @whole).abs()
}

spec fn Share.is_within_8ms(self, time: Duration, total: Duration) -> Bool {
  @distance(time, total) <= 8000 * @whole
}

// Whether this share of a total is less than half a microsecond from a time.
spec fn Share.keeps_microsecond(self, time: Duration, total: Duration) -> Bool {
  2 * @distance(time, total) < @whole
}

// Whether one printed percentage is a smaller number than another.
pub spec fn is_less(first: [u8], second: [u8]) -> Bool {
  opaque

  (a, b) = (number_in(first), number_in(second))
  numerator(a) * denominator(b) < numerator(b) * denominator(a)
}

spec fn number_in(percentage: [u8]) -> [u8] { percentage[..max(percentage.size - 1, 0)] }

// Turns times into percentages of a total duration.
import ./numeral { denominator, is_numeral, numerator }

// The finest scale that fits in an Int has 10^18 parts, and each microsecond needs one of them.
// That's over 31,000 years.
const most_parts = 1_000_000_000_000_000_000
pub const longest_total: Duration = most_parts * 1us

// The most that rounding may move a stop, which is about half a frame.
const largest_shift = 8ms

pub type Total = Duration where 0s < it <= longest_total

// Divides a total into a power of ten of equal parts, so that a number of parts is exactly a
// decimal percentage.
type Grid { total: Total, parts: Int, decimals: Int }
  claim 0 <= @decimals <= 16 and @parts == 100 * 10.power(@decimals)

// Returns the finest grid for a total, or one with fewer decimals if there's a limit.
fn Grid.new(total: Total, most_decimals: Int?) -> Grid {
  proved require (most_decimals else 0) >= 0

  claim result.total == total and result.is_finest_within(most_decimals)

  var grid = Grid { total, parts: 100, decimals: 0 }
  while not grid.is_finest() and most_decimals != grid.decimals { grid = grid.finer() }
  grid
}

// Whether no part is longer than a microsecond, which is the least that two times can differ by.
fn Grid.is_finest(self) -> Bool { @parts >= @total.micros() }

fn Grid.finer(self) -> Grid {
  proved require not @is_finest()

  Grid { total: @total, parts: @parts * 10, decimals: @decimals + 1 }
}

// Returns how many parts have passed at a time, to the nearest one.
fn Grid.position(self, time: Duration) -> Int {
  require 0s <= time <= @total

  claim result == rounded(time.micros(), @total.micros(), @decimals)

  @parts.mul_div(time.micros(), @total.micros(), :half_up)
    else panic("a share fits as its whole does")
}

// Whether a time has the same position as a different one.
fn Grid.confuses(self, time: Duration, others: [Duration]) -> Bool {
  proved require 0s <= time <= @total, every other in others { 0s <= other <= @total }

  others.any(other => other != time and @position(other) == @position(time))
}

// Whether a time's position is too far from it.
fn Grid.misplaces(self, time: Duration) -> Bool {
  proved require 0s <= time <= @total

  // These are microseconds times the number of parts, so that nothing is rounded.
  parts = i128(@parts)
  exact = parts * time.micros()
  printed = i128(@position(time)) * @total.micros()
  max(printed - exact, exact - printed) > parts * largest_shift.micros()
}

// Gives each time in a sheet its percentage.
pub type Scale {
  pub readonly total: Total,
  wanted: Int?,           // The decimals that were asked for.
  times: List<Duration>,  // The times that have to be told apart, in order.
  coarsest: Grid,
}
  claim @coarsest.total == @total and @coarsest.is_finest_within(@wanted)
  claim every time in @times { 0s <= time <= @total }
  claim every j, later in @times {
    every earlier in @times[..j] { earlier < later }
  }

// Returns a scale that tells all of a total's microseconds apart.
pub fn Scale.new(total: Total) -> Scale {
  claim result.is_for(total, none, [])

  Scale { total, wanted: none, times: [], coarsest: Grid.new(total, most_decimals: none) }
}

// Returns a scale that only goes beyond some decimals where it has to, to keep these times apart
// and near their places.
pub fn Scale.shortened(total: Total, decimals: Int, take times: List<Duration>) -> Scale {
  require decimals >= 0
  proved require every time in times { 0s <= time <= total }

  claim result.is_for(total, decimals, old times)

  times.sort_by_int(time => time.micros())
  times.dedup()
  Scale { total, wanted: decimals, times, coarsest: Grid.new(total, most_decimals: decimals) }
}

// Returns the percentage at a time, such as "37.5%".
pub fn Scale.percentage(self, time: Duration) -> Text {
  require 0s <= time <= @total

  claim if @covers(time) { marks(result, time, self) }

  grid = @grid_for(time)
  "{numeral.write(grid.position(time), grid.decimals)}%"
}

// Returns the coarsest grid on which a time has a position to itself, and near enough to it.
fn Scale.grid_for(self, time: Duration) -> Grid {
  require 0s <= time <= @total

  claim result.total == @total
  claim if @covers(time) { @needs(result.decimals, time) }

  index = @times.partition_point(other => other < time)
  nearest = @times[max(index - 1, 0)..min(index + 2, @times.size)]

  var grid = @coarsest
  while not grid.is_finest() and (grid.misplaces(time) or grid.confuses(time, nearest)) {
    invariant grid.total == @total and grid.decimals >= @coarsest.decimals
    invariant every fewer in 0..grid.decimals { not @are_enough(fewer, time) }

    grid = grid.finer()
  }

  // If a time's neighbors round away from it, so does every time beyond them.
  proof rounding_keeps_order(@total.micros(), grid.decimals)
  grid
}

// The claims above are written in these terms.

// A time's exact percentage of a total, in units of the last of some decimals. A half goes up.
spec fn rounded(time: Int, total: Int, decimals: Int) -> Int {
  require total > 0

  (2 * time * 100 * 10.power(decimals) + total).floor_div(2 * total)
}

spec fn tell_microseconds_apart(decimals: Int, total: Duration) -> Bool {
  100 * 10.power(decimals) >= total.micros()
}

spec fn Grid.is_finest_within(self, most_decimals: Int?) -> Bool {
  (tell_microseconds_apart(@decimals, @total) or most_decimals == @decimals)
    and (if most_decimals is some(most) { @decimals <= most } else { true })
    and every fewer in 0..@decimals { not tell_microseconds_apart(fewer, @total) }
}

// Whether this is the scale for a sheet with stops at just these times.
pub spec fn Scale.is_for(self, total: Duration, wanted: Int?, times: [Duration]) -> Bool {
  @total == total
    and @wanted == wanted
    and (wanted is none
      or ((every time in times { @times.has(time) }) and every time in @times { times.has(time) }))
}

// Whether a time is one of those that this scale tells apart.
pub spec fn Scale.covers(self, time: Duration) -> Bool {
  0s <= time <= @total and (@wanted is none or @times.has(time))
}

// Whether some decimals tell every microsecond apart, or else are at least those that were asked
// for, keep a time within 8 ms, and tell it from all the others.
spec fn Scale.are_enough(self, decimals: Int, time: Duration) -> Bool {
  total = @total.micros()
  units = rounded(time.micros(), total, decimals)
  tell_microseconds_apart(decimals, @total)
    or (@wanted is some(wanted)
      and decimals >= wanted
      and is_within_8ms(units, 100 * 10.power(decimals), time.micros(), total)
      and every other in @times {
        other == time or rounded(other.micros(), total, decimals) != units
      })
}

spec fn Scale.needs(self, decimals: Int, time: Duration) -> Bool {
  decimals >= 0
    and @are_enough(decimals, time)
    and every fewer in 0..decimals { not @are_enough(fewer, time) }
}

// Whether a printed percentage is a time's, rounded to the fewest decimals that are enough for it.
pub spec fn marks(text: [u8], time: Duration, scale: Scale) -> Bool {
  opaque

  scale.covers(time) and any decimals: Int {
    scale.needs(decimals, time)
      and reads_as(text, rounded(time.micros(), scale.total.micros(), decimals), decimals)
  }
}

// Whether text is a percentage whose value is units / 10^decimals.
spec fn reads_as(text: [u8], units: Int, decimals: Int) -> Bool {
  number = number_in(text)
  text.last() == '%'
    and is_numeral(number)
    and numerator(number) * 10.power(decimals) == units * denominator(number)
}

spec fn is_near(part: Int, whole: Int, time: Int, total: Int) -> Bool {
  2 * (part * total - time * whole).abs() < whole
    and (time != 0 or part == 0)
    and (time != total or part == whole)
}

// Whether part / whole of a total is within 8 ms of a time. Both are in microseconds.
spec fn is_within_8ms(part: Int, whole: Int, time: Int, total: Int) -> Bool {
  (part * total - time * whole).abs() <= 8000 * whole
}

// Whether one printed percentage is a smaller number than another.
pub spec fn is_less(first: [u8], second: [u8]) -> Bool {
  opaque

  (a, b) = (number_in(first), number_in(second))
  numerator(a) * denominator(b) < numerator(b) * denominator(a)
}

spec fn number_in(percentage: [u8]) -> [u8] { percentage[..max(percentage.size - 1, 0)] }

pub proof fn later_times_get_larger_percentages(
  first: [u8],
  earlier: Duration,
  second: [u8],
  later: Duration,
  scale: Scale,
) {
  require marks(first, earlier, scale), marks(second, later, scale), earlier < later

  claim is_less(first, second) and first != second

  total = scale.total.micros()
  prove every i: Int {
    every j: Int {
      if scale.needs(i, earlier)
          and reads_as(first, rounded(earlier.micros(), total, i), i)
          and scale.needs(j, later)
          and reads_as(second, rounded(later.micros(), total, j), j) {
        is_less(first, second)
      }
    }
  } by {
    prove rounded(earlier.micros(), total, i) < rounded(later.micros(), total, i)
    prove rounded(earlier.micros(), total, j) < rounded(later.micros(), total, j)
    mixed_decimals_keep_order(earlier.micros(), i, later.micros(), j, total)

    // The printed numbers have those values, so they're in that order too.
    text_keeps_order(
      first,
      rounded(earlier.micros(), total, i),
      i,
      second,
      rounded(later.micros(), total, j),
      j,
    )
  }
}

pub proof fn no_percentage_marks_two_times(text: [u8], a: Duration, b: Duration, scale: Scale) {
  require marks(text, a, scale), marks(text, b, scale)

  claim a == b

  if a != b {
    later_times_get_larger_percentages(text, min(a, b), text, max(a, b), scale)
  }
}

// So what starts together still does, in any two tracks.
pub proof fn no_time_has_two_percentages(first: [u8], second: [u8], time: Duration, scale: Scale) {
  require marks(first, time, scale), marks(second, time, scale)

  claim not is_less(first, second) and not is_less(second, first)
}

pub proof fn both_ends_are_exact(text: [u8], time: Duration, scale: Scale) {
  require marks(text, time, scale)

  claim if time == 0s { reads_as(text, 0, decimals: 0) }
  claim if time == scale.total { reads_as(text, 100, decimals: 0) }
}

// However it's shortened, the time that a percentage stands for is within 8 ms of its stop's.
pub proof fn no_stop_strays_from_its_time(text: [u8], time: Duration, scale: Scale) {
  require marks(text, time, scale)

  spec number = number_in(text)

  claim is_within_8ms(
    numerator(number),
    100 * denominator(number),
    time.micros(),
    scale.total.micros(),
  )

  total = scale.total.micros()
  prove every decimals: Int {
    if scale.needs(decimals, time)
        and reads_as(text, rounded(time.micros(), total, decimals), decimals) {
      is_within_8ms(numerator(number), 100 * denominator(number), time.micros(), total)
    }
  } by {
    equal_fractions_are_as_near(
      numerator(number),
      100 * denominator(number),
      rounded(time.micros(), total, decimals),
      100 * 10.power(decimals),
      time.micros(),
      total,
    )
  }
}

// Unless it's shortened, a percentage is nearer to its time than to any other microsecond.
pub proof fn a_full_percentage_keeps_its_microsecond(text: [u8], time: Duration, scale: Scale) {
  require marks(text, time, scale)
  require if scale.wanted is some(wanted) { tell_microseconds_apart(wanted, scale.total) }

  spec number = number_in(text)

  claim is_near(numerator(number), 100 * denominator(number), time.micros(), scale.total.micros())

  total = scale.total.micros()
  prove every decimals: Int {
    if tell_microseconds_apart(decimals, scale.total)
        and reads_as(text, rounded(time.micros(), total, decimals), decimals) {
      is_near(numerator(number), 100 * denominator(number), time.micros(), total)
    }
  } by {
    // Rounding moves a time by at most half a part, and no part is longer than a microsecond.
    prove is_near(
      rounded(time.micros(), total, decimals),
      100 * 10.power(decimals),
      time.micros(),
      total,
    )
    equal_fractions_are_as_near(
      numerator(number),
      100 * denominator(number),
      rounded(time.micros(), total, decimals),
      100 * 10.power(decimals),
      time.micros(),
      total,
    )
  }
}

proof fn equal_fractions_are_as_near(a: Int, b: Int, c: Int, d: Int, time: Int, total: Int) {
  require b > 0, d > 0, a * d == c * b

  claim if is_near(c, d, time, total) { is_near(a, b, time, total) }
  claim if is_within_8ms(c, d, time, total) { is_within_8ms(a, b, time, total) }
}

proof fn rounding_keeps_order(total: Int, decimals: Int) {
  require total > 0

  claim every a: Int {
    every b: Int {
      a > b or rounded(a, total, decimals) <= rounded(b, total, decimals)
    }
  }
}

// Two times keep their order when they're rounded to different decimals, if each of those would
// tell them apart.
proof fn mixed_decimals_keep_order(earlier: Int, i: Int, later: Int, j: Int, total: Int) {
  require total > 0
  require rounded(earlier, total, i) < rounded(later, total, i)
  require rounded(earlier, total, j) < rounded(later, total, j)

  claim rounded(earlier, total, i) * 10.power(j) < rounded(later, total, j) * 10.power(i)

  (p, q) = (10.power(i), 10.power(j))
  (low, high) = (rounded(earlier, total, i), rounded(later, total, j))

  // Each time is within half a unit of its own rounding.
  prove (2 * low - 1) * total * q <= 200 * earlier * p * q
  prove 200 * later * p * q < (2 * high + 1) * total * p

  // And it's at least half a unit from the other's.
  prove (2 * low + 1) * total * q <= 200 * later * p * q
  prove 200 * earlier * p * q < (2 * high - 1) * total * p
}

proof fn text_keeps_order(first: [u8], a: Int, i: Int, second: [u8], b: Int, j: Int) {
  require reads_as(first, a, i), reads_as(second, b, j), a * 10.power(j) < b * 10.power(i)

  claim is_less(first, second)
}

// Turns times into percentages of a total duration.
import ./numeral { denominator, is_numeral, numerator }

// The finest scale that fits in an Int has 10^18 parts, and each microsecond needs one of them.
// That's over 31,000 years.
const most_parts = 1_000_000_000_000_000_000
pub const longest_total: Duration = most_parts * 1us

pub type Total = Duration where 0s < it <= longest_total

// Divides a total into a power of ten of equal parts, so that a number of parts is exactly a
// decimal percentage.
type Grid { total: Total, parts: Int, decimals: Int }
  claim @decimals >= 0 and @parts == 100 * 10.power(@decimals)

// Returns the finest grid for a total, or one with fewer decimals if there's a limit.
fn Grid.new(total: Total, most_decimals: Int?) -> Grid {
  var grid = Grid { total, parts: 100, decimals: 0 }
  while not grid.is_finest() and most_decimals != grid.decimals { grid = grid.finer() }
  grid
}

// Whether no part is longer than a microsecond, which is the least that two times can differ by.
fn Grid.is_finest(self) -> Bool { @parts >= @total.micros() }

fn Grid.finer(self) -> Grid {
  proved require not @is_finest()

  Grid { total: @total, parts: @parts * 10, decimals: @decimals + 1 }
}

// Returns how many parts have passed at a time, to the nearest one.
fn Grid.position(self, time: Duration) -> Int {
  require 0s <= time <= @total

  @parts.mul_div(time.micros(), @total.micros(), :half_up)
    else panic("a share fits as its whole does")
}

// Whether a time has the same position as a different one.
fn Grid.confuses(self, time: Duration, others: [Duration]) -> Bool {
  proved require 0s <= time <= @total, every other in others { 0s <= other <= @total }

  others.any(other => other != time and @position(other) == @position(time))
}

// Gives each time in a sheet its percentage.
pub type Scale {
  pub readonly total: Total,
  coarsest: Grid,
  times: List<Duration>,  // The times that have to be told apart, in order.
}

// Returns a scale that tells all of a total's microseconds apart.
pub fn Scale.new(total: Total) -> Scale {
  claim result.total == total

  Scale { total, coarsest: Grid.new(total, most_decimals: none), times: [] }
}

// Returns a scale that only goes beyond some decimals where it has to, to tell these times apart.
pub fn Scale.shortened(total: Total, decimals: Int, take times: List<Duration>) -> Scale {
  require decimals >= 0
  proved require every time in times { 0s <= time <= total }

  claim result.total == total

  times.sort_by_int(time => time.micros())
  times.dedup()
  Scale { total, coarsest: Grid.new(total, most_decimals: decimals), times }
}

// Returns the percentage at a time, such as "37.5%".
pub fn Scale.percentage(self, time: Duration) -> Text {
  require 0s <= time <= @total

  claim marks(result, time, @total)

  grid = @grid_for(time)
  "{numeral.write(grid.position(time), grid.decimals)}%"
}

// Returns the coarsest grid on which a time has a position to itself.
fn Scale.grid_for(self, time: Duration) -> Grid {
  require 0s <= time <= @total

  index = @times.partition_point(other => other < time)
  nearest = @times[max(index - 1, 0)..min(index + 2, @times.size)]

  var grid = @coarsest
  while not grid.is_finest() and grid.confuses(time, nearest) { grid = grid.finer() }
  grid
}

// Whether a printed percentage of a total is nearer to a time than to any other microsecond, and
// is exact at both ends.
pub spec fn marks(text: [u8], time: Duration, total: Duration) -> Bool {
  opaque

  number = number_in(text)
  text.last() == '%'
    and is_numeral(number)
    and is_near(numerator(number), 100 * denominator(number), time.micros(), total.micros())
}

spec fn is_near(part: Int, whole: Int, time: Int, total: Int) -> Bool {
  2 * (part * total - time * whole).abs() < whole
    and (time != 0 or part == 0)
    and (time != total or part == whole)
}

// Whether one printed percentage is a smaller number than another.
pub spec fn is_less(first: [u8], second: [u8]) -> Bool {
  opaque

  (a, b) = (number_in(first), number_in(second))
  numerator(a) * denominator(b) < numerator(b) * denominator(a)
}

spec fn number_in(percentage: [u8]) -> [u8] { percentage[..max(percentage.size - 1, 0)] }

pub proof fn later_times_get_larger_percentages(
  first: [u8],
  earlier: Duration,
  second: [u8],
  later: Duration,
  total: Total,
) {
  require marks(first, earlier, total), marks(second, later, total), earlier < later

  claim is_less(first, second) and first != second

  (a, b) = (number_in(first), number_in(second))
  near_fractions_keep_their_order(
    numerator(a),
    100 * denominator(a),
    earlier.micros(),
    numerator(b),
    100 * denominator(b),
    later.micros(),
    total.micros(),
  )
}

proof fn equal_fractions_are_as_near(a: Int, b: Int, c: Int, d: Int, time: Int, total: Int) {
  require b > 0, d > 0, a * d == c * b, is_near(c, d, time, total)

  claim is_near(a, b, time, total)
}

proof fn near_fractions_keep_their_order(
  a: Int,
  b: Int,
  earlier: Int,
  c: Int,
  d: Int,
  later: Int,
  total: Int,
) {
  require total > 0, earlier < later, is_near(a, b, earlier, total), is_near(c, d, later, total)

  claim a * d < c * b

  // The midpoint after the earlier time is no later than the one before the later time.
  prove (2 * earlier + 1) * b * d <= (2 * later - 1) * b * d
}

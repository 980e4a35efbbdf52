// Turns times into percentages of a total duration. The code claims that each percentage `marks`
// its time, and percent/rules.stet says what follows from that.
import ./numeral { denominator, is_numeral, numerator }

part percent/rules, percent/terms, percent/lemmas

// The finest scale that fits in an Int has 10^18 parts, and each microsecond needs one of them.
// That's over 31,000 years.
const most_parts = 1_000_000_000_000_000_000
pub const longest_total: Duration = most_parts * 1us

// The most that rounding may move a stop, which is about half a frame.
const largest_shift = 8ms

pub type Total = Duration where 0s < it <= longest_total

// Divides a total into a power of ten of equal parts, so that a number of parts is exactly a
// decimal percentage.
type Grid { total: Total, parts: Int, decimals: Int }
  claim 0 <= @decimals <= 16 and @parts == 100 * 10.power(@decimals)

// Returns the grid that every time is tried on first. It has the decimals that were asked for, or
// is the finest grid if that has fewer, or if none were asked for.
fn Grid.coarsest(total: Total, wanted: Int?) -> Grid {
  proved require (wanted else 0) >= 0

  claim result.total == total and result.is_coarsest_for(wanted)

  var grid = Grid { total, parts: 100, decimals: 0 }
  while not grid.is_finest() and wanted != grid.decimals { grid = grid.finer() }
  grid
}

// Whether no part is longer than a microsecond, which is the least that two times can differ by.
fn Grid.is_finest(self) -> Bool { @parts >= @total.micros() }

fn Grid.finer(self) -> Grid {
  proved require not @is_finest()

  Grid { total: @total, parts: @parts * 10, decimals: @decimals + 1 }
}

// Returns how many parts have passed at a time, to the nearest one.
fn Grid.position(self, time: Duration) -> Int {
  require 0s <= time <= @total

  claim result == rounded(time.micros(), @total.micros(), @decimals)

  @parts.mul_div(time.micros(), @total.micros(), :half_up)
    else panic("a share fits as its whole does")
}

// Whether a time has the same position as a different one.
fn Grid.confuses(self, time: Duration, others: [Duration]) -> Bool {
  proved require 0s <= time <= @total, every other in others { 0s <= other <= @total }

  others.any(other => other != time and @position(other) == @position(time))
}

// Whether a time's position is more than 8 ms from it.
fn Grid.misplaces(self, time: Duration) -> Bool {
  proved require 0s <= time <= @total

  // These are microseconds times the number of parts, so that nothing is rounded.
  parts = i128(@parts)
  exact = parts * time.micros()
  printed = i128(@position(time)) * @total.micros()
  max(printed - exact, exact - printed) > parts * largest_shift.micros()
}

// Gives each time in a sheet its percentage.
pub type Scale {
  pub readonly total: Total,
  wanted: Int?,           // The decimals that were asked for.
  times: List<Duration>,  // The times that have to be told apart, in order.
  coarsest: Grid,
}
  claim @coarsest.total == @total and @coarsest.is_coarsest_for(@wanted)
  claim every time in @times { 0s <= time <= @total }
  claim every j, later in @times {
    every earlier in @times[..j] { earlier < later }
  }

// Returns a scale that tells all of a total's microseconds apart.
pub fn Scale.new(total: Total) -> Scale {
  claim result.is_for(total, none, [])

  Scale { total, wanted: none, times: [], coarsest: Grid.coarsest(total, wanted: none) }
}

// Returns a scale that only goes beyond some decimals where it has to, to keep these times apart
// and within 8 ms of their places.
pub fn Scale.shortened(total: Total, decimals: Int, take times: List<Duration>) -> Scale {
  require decimals >= 0
  proved require every time in times { 0s <= time <= total }

  claim result.is_for(total, decimals, old times)

  times.sort_by_int(time => time.micros())
  times.dedup()
  Scale { total, wanted: decimals, times, coarsest: Grid.coarsest(total, wanted: decimals) }
}

// Returns the percentage at a time, such as "37.5%".
pub fn Scale.percentage(self, time: Duration) -> Text {
  require 0s <= time <= @total

  claim if @covers(time) { marks(result, time, self) }

  grid = @grid_for(time)
  "{numeral.write(grid.position(time), grid.decimals)}%"
}

// Returns the coarsest grid on which a time has a position to itself, and moves by at most 8 ms.
fn Scale.grid_for(self, time: Duration) -> Grid {
  require 0s <= time <= @total

  claim result.total == @total
  claim if @covers(time) { @needs(result.decimals, time) }

  index = @times.partition_point(other => other < time)
  nearest = @times[max(index - 1, 0)..min(index + 2, @times.size)]

  var grid = @coarsest
  while not grid.is_finest() and (grid.misplaces(time) or grid.confuses(time, nearest)) {
    invariant grid.total == @total and grid.decimals >= @coarsest.decimals
    invariant every fewer in 0..grid.decimals { not @are_enough(fewer, time) }

    grid = grid.finer()
  }

  // If a time's neighbors round away from it, so does every time beyond them.
  proof rounding_keeps_order(@total.micros(), grid.decimals)
  grid
}

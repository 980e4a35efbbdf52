// Turns times into percentages of a total duration.

// The finest scale that fits in an Int has 10^18 parts, and each microsecond needs one of them.
// That's over 31,000 years.
const most_parts = 1_000_000_000_000_000_000
pub const longest_total: Duration = most_parts * 1us

pub type Total = Duration where 0s < it <= longest_total

// Divides a total into a power of ten of equal parts, so that a number of parts is exactly a
// decimal percentage. No part is longer than a microsecond, which is the least that two times can
// differ by.
pub type Scale { total: Total, parts: Int, decimals: Int }
  claim @parts >= @total.micros()
  claim @decimals >= 0 and @parts == 100 * 10.power(@decimals)

pub fn Scale.new(total: Total) -> Scale {
  claim result.total == total

  var parts = 100, decimals = 0
  while parts < total.micros() {
    parts *= 10
    decimals += 1
  }

  Scale { total, parts, decimals }
}

// Returns the percentage at a time, such as "37.5%".
pub fn Scale.percentage(self, time: Duration) -> Text {
  position = @position(time)
  one_percent = @parts / 100
  number = "{position / one_percent}.{(position % one_percent).zero_pad(@decimals)}"
  "{number.without_trailing_zeros()}%"
}

// Returns how many parts have passed at a time, to the nearest one.
fn Scale.position(self, time: Duration) -> Int {
  require 0s <= time <= @total

  claim 2 * (result * @total.micros() - time.micros() * @parts).abs() <= @total.micros()
  claim if time == 0s { result == 0 }
  claim if time == @total { result == @parts }

  @parts.mul_div(time.micros(), @total.micros(), :half_up)
    else panic("a share fits as its whole does")
}

pub proof fn later_times_get_larger_percentages(scale: Scale, earlier: Duration, later: Duration) {
  require 0s <= earlier < later <= scale.total

  claim scale.position(earlier) < scale.position(later)
}

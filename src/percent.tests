import decimal

expect Scale.new(2s).percentage(0s) == "0%"
expect Scale.new(2s).percentage(750ms) == "37.5%"
expect Scale.new(2s).percentage(2s) == "100%"
expect Scale.new(900ms).percentage(600ms) == "66.6667%"
expect Scale.new(1us).percentage(1us) == "100%"
expect Scale.new(1h).percentage(1us) == "0.00000003%"
expect Scale.new(longest_total).percentage(longest_total - 1us) == "99.9999999999999999%"

// Reads a percentage as its whole part and its decimals, which compare as the number does.
fn read_percentage(text: Str) -> (Int, Text) {
  (whole, decimals) = text.trim_suffix("%").cut('.')
  (whole.to_int() else panic("not a percentage"), (decimals else "").pad_end(16, '0'))
}

test "each microsecond of a short total prints as a larger percentage than the last" {
  for micros in 1..=300 {
    scale = Scale.new(micros * 1us)
    for at in 0..micros {
      earlier = scale.percentage(at * 1us)
      expect read_percentage(earlier) < read_percentage(scale.percentage((at + 1) * 1us))
    }
  }
}

test "neighboring microseconds print apart in any total" (total: Total, pick: Duration) {
  scale = Scale.new(total)
  time = pick.abs() % total
  expect read_percentage(scale.percentage(time)) < read_percentage(scale.percentage(time + 1us))
}

test "shortened percentages keep their order and their times, however their lengths differ" (
  total: Total,
  start: Duration,
  gaps: List<(u8, u8)>,
  decimals: decimal.Places,
) {
  // The gaps are of every size, so that neighbors need different numbers of decimals.
  var time = start.abs() % total
  var times: List<Duration> = [total, time, 0s]
  for (digits, exponent) in gaps {
    time = (time + Int(digits) * 10.pow(exponent % 16) * 1us) % total
    times.push(time)
  }

  scale = Scale.shortened(total, decimals, times)
  printed = Set.of(times).keys().sorted().map(at => read_percentage(scale.percentage(at)))
  for i in 1..printed.size { expect printed[i - 1] < printed[i] }

  for at in times {
    units = decimal.read(scale.percentage(at).trim_suffix("%"), 16) else panic("not a percentage")
    error = i128(units) * i128(total.micros()) - i128(at.micros()) * i128(10.pow(18))
    expect max(error, -error) <= 8000 * i128(10.pow(18))
  }
}

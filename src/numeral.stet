// Writes exact decimal numbers.

// Returns units / 10^places with no trailing zeros, so 1250 with three places is "1.25".
pub fn write(units: Int, places: Size) -> Text {
  require units >= 0

  claim is_numeral(result)
  claim numerator(result) * 10.power(places) == units * denominator(result)

  var kept = units, decimals = places
  while decimals > 0 and kept % 10 == 0 {
    // Dropping a trailing zero leaves the value as it was.
    invariant kept * 10.power(places) == units * 10.power(decimals)

    kept /= 10
    decimals -= 1
  }

  with_point(kept, decimals)
}

fn with_point(units: Int, places: Size) -> Text {
  require units >= 0

  claim is_numeral(result)
  claim numerator(result) == units and denominator(result) == 10.power(places)

  digits = units.zero_pad(places + 1)
  proof number_reads_back(units, places + 1)
  if places == 0 { return digits }

  point = digits.size - places
  "{digits[..point]}.{digits[point..]}"
}

// These read a numeral as a browser does, and share nothing with the code that writes it.

// Whether text is some digits, which may be followed by a point and some more.
pub spec fn is_numeral(text: [u8]) -> Bool {
  opaque

  are_digits(whole_part(text)) and (not text.has('.') or are_digits(fraction(text)))
}

// A numeral's value is its numerator over its denominator, as "1.25" is 125 over 100.
pub spec fn numerator(text: [u8]) -> Int {
  opaque

  value_of_digits(whole_part(text) + fraction(text), 10)
}

pub spec fn denominator(text: [u8]) -> Int {
  opaque

  claim result >= 1

  10.power(fraction(text).size)
}

spec fn whole_part(text: [u8]) -> [u8] { text.cut('.').0 }

spec fn fraction(text: [u8]) -> [u8] { text.cut('.').1 else [] }

spec fn are_digits(text: [u8]) -> Bool {
  text.size > 0 and every byte in text { '0' <= byte <= '9' }
}

// Time is counted in whole ticks, so that tuplets line up exactly.

// This is divisible by every number up to 16, and by 64.
pub const ticks_per_beat = 2_882_880

// Whether a whole number, a decimal or a fraction of beats is exactly this many ticks.
pub spec fn spells_length(text: [u8], ticks: Int) -> Bool {
  if text.cut('/') is (above, some(below)) {
    return is_fraction(ticks, value_of_digits(above, 10), value_of_digits(below, 10))
  }

  (whole, point) = text.cut('.')
  places = point else []
  is_fraction(ticks, value_of_digits(whole + places, 10), Int(10).power(places.size))
}

spec fn is_fraction(ticks: Int, numerator: Int, denominator: Int) -> Bool {
  ticks > 0 and denominator > 0 and ticks * denominator == numerator * ticks_per_beat
}

// Reads a number of beats, such as "2", "1.5" or "2/3", and returns its ticks. It's none unless
// that's a whole number above zero.
pub fn parse_length(text: Str) -> Size? {
  claim if result is some(ticks) { spells_length(text, ticks) }

  (numerator, denominator) = try parse_fraction(text)
  scaled = try numerator.checked_mul(ticks_per_beat)
  if numerator == 0 or denominator == 0 or scaled % denominator != 0 { return none }
  Size.of(scaled / denominator)
}

fn parse_fraction(text: Str) -> (Int, Int)? {
  if text.cut('/') is (above, some(below)) {
    return (try parse_whole(above), try parse_whole(below))
  }

  if text.cut('.') is (whole, some(places)) {
    return (try parse_whole(whole + places), try Int(10).checked_pow(places.size))
  }

  (try parse_whole(text), 1)
}

pub fn parse_whole(digits: Str) -> Size? { Size.of(try digits.parse_digits(10)) }

// Writes ticks as beats, such as "2", "1/3" or "2+1/2".
pub fn beats_text(ticks: Int) -> Text {
  whole = ticks / ticks_per_beat
  rest = ticks % ticks_per_beat
  if rest == 0 { return "{whole}" }
  common = rest.gcd(ticks_per_beat)
  fraction = "{rest / common}/{ticks_per_beat / common}"
  if whole == 0 { fraction } else { "{whole}+{fraction}" }
}

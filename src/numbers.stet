// The forms of the numbers that the options and the log share. Ranges are for the callers to check.
import ./grammar

// Reads 1 to `max_digits` decimal digits. Leading zeros count as digits.
pub fn parse_whole(text: [u8], max_digits: Int) -> Int? {
  require max_digits <= 18  // Any more might not fit in an Int.
  claim (result is not none) == grammar.is_whole(text, max_digits)
  claim if result is some(number) { number == grammar.whole(text) }

  if text.size > max_digits { return none }
  text.parse_digits(10)
}

// Reads the temperature form, such as `-1.25`, as hundredths of °C.
pub fn parse_hundredths(text: [u8]) -> Int? {
  claim (result is not none) == grammar.is_temperature(text)
  claim if result is some(number) { number == grammar.hundredths(text) }

  if text.strip_prefix("-") is some(digits) { return -(try parse_unsigned_hundredths(digits)) }
  parse_unsigned_hundredths(text)
}

fn parse_unsigned_hundredths(text: [u8]) -> Int? {
  (whole, after_point) = text.cut('.')
  degrees = try parse_whole(whole, 3)
  decimals = after_point else return degrees * 100
  fraction = try parse_whole(decimals, 2)
  degrees * 100 + if decimals.size == 1 { fraction * 10 } else { fraction }
}

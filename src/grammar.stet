// What the text of an option or a log means, for the claims on the code that reads it. Like
// terms.stet, it's written from the spec's words, limits included, and calls none of the code.

// 1 to `max_digits` digits.
pub spec fn is_whole(text: [u8], max_digits: Int) -> Bool {
  1 <= text.size <= max_digits and every byte in text { '0' <= byte <= '9' }
}

pub spec fn whole(digits: [u8]) -> Int { value_of_digits(digits, 10) }

spec fn without_sign(text: [u8]) -> [u8] {
  if text.size > 0 and text[0] == '-' { text[1..] } else { text }
}

// An optional `-`, 1 to 3 digits, then optionally `.` and 1 or 2 digits.
pub spec fn is_temperature(text: [u8]) -> Bool {
  (degrees, after_point) = without_sign(text).cut('.')
  is_whole(degrees, 3) and if after_point is some(decimals) { is_whole(decimals, 2) }
}

// A temperature's value in hundredths of °C.
pub spec fn hundredths(text: [u8]) -> Int {
  (degrees, after_point) = without_sign(text).cut('.')
  decimals = after_point else []
  magnitude = 100 * whole(degrees)
    + (if decimals.size > 0 { 10 * (decimals[0] - '0') } else { 0 })
    + (if decimals.size > 1 { decimals[1] - '0' } else { 0 })
  if text.size > 0 and text[0] == '-' { -magnitude } else { magnitude }
}

// A line's text, which is what's left once one CR at its end is dropped.
pub spec fn text_of(line: [u8]) -> [u8] {
  if line.size > 0 and line[line.size - 1] == '\r' { line[..line.size - 1] } else { line }
}

pub spec fn is_ignored(text: [u8]) -> Bool { text.size == 0 or text[0] == '#' }

// `MINUTE,TEMPERATURE`, where the temperature may be empty.
pub spec fn is_well_formed(text: [u8]) -> Bool {
  text.cut(',') is (minute, some(temperature))
    and is_whole(minute, 7)
    and (temperature.size == 0 or is_temperature(temperature))
}

pub spec fn minute_in(text: [u8]) -> Int { whole(text.cut(',').0) }

// It's none for a missed reading.
pub spec fn temperature_in(text: [u8]) -> Int? {
  field = text.cut(',').1 else []
  if field.size == 0 { none } else { hundredths(field) }
}

pub spec fn is_in_range(text: [u8]) -> Bool {
  minute_in(text) <= 1_000_000
    and if temperature_in(text) is some(temperature) { -5000 <= temperature <= 12_000 }
}

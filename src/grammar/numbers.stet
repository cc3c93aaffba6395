// The forms of the numbers that the options and the log share.
part of grammar

// 1 to `max_digits` digits.
pub spec fn is_whole(text: [u8], max_digits: Int) -> Bool {
  1 <= text.size <= max_digits and every byte in text { '0' <= byte <= '9' }
}

pub spec fn whole(digits: [u8]) -> Int { value_of_digits(digits, 10) }

spec fn without_sign(text: [u8]) -> [u8] {
  if text.size > 0 and text[0] == '-' { text[1..] } else { text }
}

// An optional `-`, 1 to 3 digits, then optionally `.` and 1 or 2 digits.
pub spec fn is_temperature(text: [u8]) -> Bool {
  (degrees, after_point) = without_sign(text).cut('.')
  is_whole(degrees, 3) and if after_point is some(decimals) { is_whole(decimals, 2) }
}

// A temperature's value in hundredths of °C.
pub spec fn hundredths(text: [u8]) -> Int {
  (degrees, after_point) = without_sign(text).cut('.')
  decimals = after_point else []
  magnitude = 100 * whole(degrees)
    + (if decimals.size > 0 { 10 * (decimals[0] - '0') } else { 0 })
    + (if decimals.size > 1 { decimals[1] - '0' } else { 0 })
  if text.size > 0 and text[0] == '-' { -magnitude } else { magnitude }
}

// The terms in which SPEC.md states its promises, for the claims on `maturity.assess`. They're
// written from the spec's words and call none of the code, so that one slip can't change both.
//
// Interval i joins readings i and i + 1.
import ./maturity { Reading }

pub spec fn length(readings: [Reading], i: Int) -> Int {
  require 0 <= i < readings.size - 1

  readings[i + 1].minute - readings[i].minute
}

// R3, in units a minute.
pub spec fn rate(readings: [Reading], datum: Int, i: Int) -> Int {
  require 0 <= i < readings.size - 1

  max(0, readings[i].temperature + readings[i + 1].temperature - 2 * datum)
}

// The sum of rate × length over the intervals before reading n.
pub spec fn maturity_at_reading(readings: [Reading], datum: Int, n: Int) -> Int {
  require 0 <= n < readings.size
  decreases n

  if n == 0 { return 0 }
  maturity_at_reading(readings, datum, n - 1)
    + rate(readings, datum, n - 1) * length(readings, n - 1)
}

// No interval before reading n is longer than allowed.
pub spec fn is_unbroken_to(readings: [Reading], max_gap: Int, n: Int) -> Bool {
  require 0 <= n < readings.size

  every i in 0..n { length(readings, i) <= max_gap }
}

// Interval i is the first that's longer than allowed.
pub spec fn is_first_gap(readings: [Reading], max_gap: Int, i: Int) -> Bool {
  require 0 <= i < readings.size - 1

  length(readings, i) > max_gap and is_unbroken_to(readings, max_gap, i)
}

// R8: the maturity at `minute`, had the last reading's temperature held since it was taken.
pub spec fn projected_maturity(readings: [Reading], datum: Int, minute: Int) -> Int {
  require readings.size > 0

  last = readings[readings.size - 1]
  maturity_at_reading(readings, datum, readings.size - 1)
    + held_rate(readings, datum) * (minute - last.minute)
}

// R8's r, in units a minute.
pub spec fn held_rate(readings: [Reading], datum: Int) -> Int {
  require readings.size > 0

  2 * (readings[readings.size - 1].temperature - datum)
}

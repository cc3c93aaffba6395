// The terms in which SPEC.md states its promises, for the claims on assessing a sensor or a pour.
// They're written from the spec's words and call none of the code, so one slip can't change both.
//
// Interval i joins readings i and i + 1.
import ./grammar { ended_lines, is_ignored, minute_in, readings_in, text_of }
import ./maturity { Assessment, Log, Reading, Status }

pub spec fn length(readings: [Reading], i: Int) -> Int {
  require 0 <= i < readings.size - 1

  readings[i + 1].minute - readings[i].minute
}

// R3, in units a minute.
pub spec fn rate(readings: [Reading], datum: Int, i: Int) -> Int {
  require 0 <= i < readings.size - 1

  max(0, readings[i].temperature + readings[i + 1].temperature - 2 * datum)
}

// The sum of rate × length over the intervals before reading n.
pub spec fn maturity_at_reading(readings: [Reading], datum: Int, n: Int) -> Int {
  require 0 <= n < readings.size
  decreases n

  if n == 0 { return 0 }
  maturity_at_reading(readings, datum, n - 1)
    + rate(readings, datum, n - 1) * length(readings, n - 1)
}

// No interval before reading n is longer than allowed.
pub spec fn is_unbroken_to(readings: [Reading], max_gap: Int, n: Int) -> Bool {
  require 0 <= n < readings.size

  every i in 0..n { length(readings, i) <= max_gap }
}

// Interval i is the first that's longer than allowed.
pub spec fn is_first_gap(readings: [Reading], max_gap: Int, i: Int) -> Bool {
  require 0 <= i < readings.size - 1

  length(readings, i) > max_gap and is_unbroken_to(readings, max_gap, i)
}

// R8: the intervals run out, with none too long and the target not reached.
pub spec fn runs_out(readings: [Reading], target: Int, datum: Int, max_gap: Int) -> Bool {
  require readings.size > 0

  is_unbroken_to(readings, max_gap, readings.size - 1)
    and maturity_at_reading(readings, datum, readings.size - 1) < target
}

// R10: the minutes from the last remaining reading to the last of all, which may be a missed one.
pub spec fn silence(readings: [Reading], last_minute: Int) -> Int {
  require readings.size > 0

  last_minute - readings[readings.size - 1].minute
}

// R8: the maturity at `minute`, had the concrete stayed at the last reading's temperature.
pub spec fn projected_maturity(readings: [Reading], datum: Int, minute: Int) -> Int {
  require readings.size > 0

  last = readings[readings.size - 1]
  maturity_at_reading(readings, datum, readings.size - 1)
    + projected_rate(readings, datum) * (minute - last.minute)
}

// R8's r, in units a minute.
pub spec fn projected_rate(readings: [Reading], datum: Int) -> Int {
  require readings.size > 0

  2 * (readings[readings.size - 1].temperature - datum)
}

// The rate from `minute` to the next. Outside every interval it's 0 (R4).
pub spec fn rate_during(readings: [Reading], datum: Int, minute: Int) -> Int {
  claim result >= 0

  rate_among_first(readings, datum, readings.size - 1, minute)
}

// Looks for the interval that holds `minute` among the first n.
spec fn rate_among_first(readings: [Reading], datum: Int, n: Int, minute: Int) -> Int {
  require n < readings.size
  decreases n
  claim result >= 0

  if n <= 0 { return 0 }
  if readings[n - 1].minute <= minute < readings[n].minute { return rate(readings, datum, n - 1) }
  rate_among_first(readings, datum, n - 1, minute)
}

// P2's maturity, summed minute by minute from placement.
pub spec fn maturity_at_minute(readings: [Reading], datum: Int, minute: Int) -> Int {
  decreases minute

  if minute <= 0 { return 0 }
  maturity_at_minute(readings, datum, minute - 1) + rate_during(readings, datum, minute - 1)
}

// P8: some line is dated more than `max_gap` minutes after all of a sensor's real readings.
pub spec fn shows_dead_sensor(log: [u8], probes: [Int], max_gap: Int) -> Bool {
  lines = ended_lines(log)
  any line in lines {
    not is_ignored(text_of(line)) and every reading in readings_in(lines, probes) {
      minute_in(text_of(line)) - reading.0 > max_gap
    }
  }
}

// P9: the target is reached by `minute`, and there was no gap before it was.
pub spec fn is_ready_by(
  readings: [Reading],
  target: Int,
  datum: Int,
  max_gap: Int,
  minute: Int,
) -> Bool {
  maturity_at_minute(readings, datum, minute) >= target and every i in 0..readings.size - 1 {
    if length(readings, i) > max_gap { maturity_at_reading(readings, datum, i) >= target }
  }
}

// P9 holds of a sensor's readings both with and without any spikes.
pub spec fn is_sensor_ready_by(
  readings: [Reading],
  target: Int,
  datum: Int,
  max_gap: Int,
  max_spike: Int?,
  minute: Int,
) -> Bool {
  is_ready_by(readings, target, datum, max_gap, minute)
    and if max_spike is some(limit) {
      is_ready_by(kept_among_first(readings, limit, readings.size), target, datum, max_gap, minute)
    }
}

// R14: sensor `at` governs the pour. Of two that tie, the first does.
pub spec fn governs(sensors: [Assessment], at: Int) -> Bool {
  0 <= at < sensors.size and every i, other in sensors {
    match sensors[at].status {
      :refused(start, _) => if other.status is :refused(other_start, _) {
        start < other_start or (start == other_start and at <= i)
      }
      :pending(estimate) => other.status is not :refused(_, _)
        and if other.status is :pending(other_estimate) {
          is_later(estimate, other_estimate) or (estimate == other_estimate and at <= i)
        }
      :certified(strike) => other.status is :certified(other_strike)
        and (strike > other_strike or (strike == other_strike and at <= i))
    }
  }
}

// `none` is later than any minute.
spec fn is_later(estimate: Int?, other: Int?) -> Bool {
  other is some(other_minute) and if estimate is some(minute) { minute > other_minute }
}

// R15.
pub spec fn is_pours_assessment(sensors: [Assessment], governing: Int, pour: Assessment) -> Bool {
  require 0 <= governing < sensors.size

  if sensors[governing].status is :certified(_) { return pour == sensors[governing] }
  is_least_maturity(sensors, pour.maturity)
    and is_pours_status(sensors, sensors[governing].status, pour.status)
}

spec fn is_least_maturity(sensors: [Assessment], least: Int) -> Bool {
  (every sensor in sensors { least <= sensor.maturity })
    and any sensor in sensors { least == sensor.maturity }
}

// It's the governing sensor's, except that an estimate gives way to the latest strike minute that
// comes after it.
spec fn is_pours_status(sensors: [Assessment], governing: Status, pour: Status) -> Bool {
  :pending(some(own)) = governing else return pour == governing
  pour is :pending(some(estimate))
    and estimate >= own
    and (every sensor in sensors {
      if sensor.status is :certified(strike) { strike <= estimate }
    })
    and (estimate == own
      or any sensor in sensors { sensor.status is :certified(strike) and strike == estimate })
}

// R16: reading i is more than S warmer than both the one before it and the one after it.
pub spec fn is_spike(readings: [Reading], max_spike: Int, i: Int) -> Bool {
  0 < i < readings.size - 1
    and readings[i].temperature > readings[i - 1].temperature + max_spike
    and readings[i].temperature > readings[i + 1].temperature + max_spike
}

// R17: those of the first n readings that aren't spikes, in order.
pub spec fn kept_among_first(readings: [Reading], max_spike: Int, n: Int) -> [Reading] {
  require n <= readings.size
  decreases n

  if n <= 0 { return [] }
  earlier = kept_among_first(readings, max_spike, n - 1)
  if is_spike(readings, max_spike, n - 1) { earlier } else { earlier + [readings[n - 1]] }
}

// R18: the last real reading is held, since one more reading could make it a spike.
pub spec fn is_last_held(log: Log, max_spike: Int) -> Bool {
  last = log.readings.size - 1
  last > 0
    and log.readings[last].temperature > log.readings[last - 1].temperature + max_spike
    and log.last_minute < 1_000_000
}

// How many real readings aren't held.
pub spec fn settled_count(log: Log, max_spike: Int) -> Int {
  if is_last_held(log, max_spike) { log.readings.size - 1 } else { log.readings.size }
}

// R17 and R18: the readings that are neither spikes nor held.
pub spec fn readings_that_count(log: Log, max_spike: Int) -> [Reading] {
  kept_among_first(log.readings, max_spike, settled_count(log, max_spike))
}

// R19: R10 is set aside, since there's a held reading with no gap on either side of it.
pub spec fn is_silence_excused(log: Log, max_gap: Int, max_spike: Int) -> Bool {
  is_last_held(log, max_spike)
    and length(log.readings, log.readings.size - 2) <= max_gap
    and silence(log.readings, log.last_minute) <= max_gap
}

spec fn is_rising(readings: [Reading]) -> Bool {
  every i in 1..readings.size { readings[i - 1].minute < readings[i].minute }
}

// Summing minute by minute agrees with summing whole intervals, and then part of interval i.
pub proof fn sums_agree(readings: [Reading], datum: Int, i: Int, minute: Int) {
  require is_rising(readings), 0 <= i < readings.size - 1
  require readings[i].minute <= minute <= readings[i + 1].minute
  decreases i + minute
  claim maturity_at_minute(readings, datum, minute)
    == maturity_at_reading(readings, datum, i)
      + rate(readings, datum, i) * (minute - readings[i].minute)

  if minute > readings[i].minute {
    sums_agree(readings, datum, i, minute - 1)
  } else if i > 0 {
    sums_agree(readings, datum, i - 1, minute)
  } else {
    starts_at_zero(readings, datum, minute)
  }
}

pub proof fn starts_at_zero(readings: [Reading], datum: Int, minute: Int) {
  require is_rising(readings), readings.size > 0, minute <= readings[0].minute
  claim maturity_at_minute(readings, datum, minute) == 0
}

pub proof fn never_falls(readings: [Reading], datum: Int, until: Int) {
  claim every minute in 0..=until {
    maturity_at_minute(readings, datum, minute) <= maturity_at_minute(readings, datum, until)
  }
}

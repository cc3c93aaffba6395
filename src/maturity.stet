// Sums Nurse-Saul maturity over a log's readings, and decides whether the formwork may be struck.
import ./terms {
  is_first_gap, is_unbroken_to, length, maturity_at_minute, maturity_at_reading, projected_maturity,
  projected_rate, runs_out, silence,
}

// Maturity is counted in units of 1/12000 °C·h. That's what one minute adds for each hundredth of a
// degree in the sum of an interval's two temperatures, so averaging them needs no division.
pub const units_per_degree_hour = 12_000

// These are the spec's Limits.
pub const max_minute = 1_000_000
pub type Target = Int where units_per_degree_hour <= it <= 100_000 * units_per_degree_hour
pub type Datum = Int where -2000 <= it <= 2000  // hundredths of °C
pub type MaxGap = Int where 1 <= it <= 1440     // minutes
pub type Minute = Int where 0 <= it <= max_minute
pub type Temperature = Int where -5000 <= it <= 12_000  // hundredths of °C

pub data Reading { minute: Minute, temperature: Temperature }

pub type Readings = List<Reading>
  where it.size > 0, every i in 1..it.size { it[i - 1].minute < it[i].minute }

// The remaining readings, and the minute of the log's last reading, which may be a missed one.
pub data Log { readings: Readings, last_minute: Minute }

pub type Status =
  | certified(strike: Minute)
  | pending(estimate: Int?)
  | refused(start: Minute, end: Minute)

// `maturity` is in units, at the strike minute, the last reading or the start of the gap.
pub data Assessment { status: Status, maturity: Size }

// The units that a minute adds between two temperatures. Averaging comes before the clamp (R3).
fn gain_per_minute(a: Temperature, b: Temperature, datum: Datum) -> Int {
  max(0, a + b - 2 * datum)
}

// The minute by which `remaining` more units would be gained at the last temperature (R8).
fn estimate_from(last: Reading, datum: Datum, remaining: Size) -> Int? {
  gain = gain_per_minute(last.temperature, last.temperature, datum)
  if gain == 0 { return none }
  last.minute + remaining.ceil_div(gain)
}

pub fn assess(
  target: Target,
  datum: Datum,
  max_gap: MaxGap,
  readings: Readings,
  last_minute: Minute,
) -> Assessment {
  // P1: it certifies exactly when the target is reached by the end of an unbroken run of intervals.
  claim (result.status is :certified(_)) == any i in 0..readings.size - 1 {
    is_unbroken_to(readings, max_gap, i + 1)
      and maturity_at_reading(readings, datum, i + 1) >= target
  }

  // P2: the strike minute is the first at which the target is reached.
  claim if result.status is :certified(strike) {
    result.maturity == maturity_at_minute(readings, datum, strike)
      and result.maturity >= target
      and every minute in 0..strike { maturity_at_minute(readings, datum, minute) < target }
  }

  // P3: it refuses exactly when the first gap starts short of the target, and it names that gap.
  // Too long a silence after the last remaining reading is a gap too.
  spec ends_in_gap =
    runs_out(readings, target, datum, max_gap) and silence(readings, last_minute) > max_gap
  claim (result.status is :refused(_, _))
    == (ends_in_gap or any i in 0..readings.size - 1 {
      is_first_gap(readings, max_gap, i) and maturity_at_reading(readings, datum, i) < target
    })

  claim if result.status is :refused(start, end) {
    if ends_in_gap {
      start == readings[readings.size - 1].minute
        and end == last_minute
        and result.maturity == maturity_at_reading(readings, datum, readings.size - 1)
    } else {
      any i in 0..readings.size - 1 {
        is_first_gap(readings, max_gap, i)
          and start == readings[i].minute
          and end == readings[i + 1].minute
          and result.maturity == maturity_at_reading(readings, datum, i)
      }
    }
  }

  // P4: it's pending exactly when the intervals run out and the sensor hasn't been silent too long.
  // The estimate is the first later minute at which the last temperature would reach the target.
  claim (result.status is :pending(_))
    == (runs_out(readings, target, datum, max_gap) and silence(readings, last_minute) <= max_gap)

  claim if result.status is :pending(estimate) {
    result.maturity == maturity_at_reading(readings, datum, readings.size - 1)
      and (estimate is none) == (projected_rate(readings, datum) <= 0)
  }

  claim if result.status is :pending(some(estimate)) {
    estimate > readings[readings.size - 1].minute
      and projected_maturity(readings, datum, estimate) >= target
      and every minute in readings[readings.size - 1].minute..estimate {
        projected_maturity(readings, datum, minute) < target
      }
  }

  // The harm: no gap starts before the strike minute, and that minute is one that the log covers.
  claim if result.status is :certified(strike) {
    readings[0].minute < strike <= readings[readings.size - 1].minute
      and every i in 0..readings.size - 1 {
        if readings[i].minute < strike { length(readings, i) <= max_gap }
      }
  }

  var maturity = 0
  for i in 0..readings.size - 1 {
    // The loop only gets to reading i if there was no gap before it, and the target wasn't reached.
    invariant is_unbroken_to(readings, max_gap, i)
    invariant maturity == maturity_at_reading(readings, datum, i) and maturity < target

    start = readings[i]
    end = readings[i + 1]
    minutes = end.minute - start.minute
    if minutes > max_gap {
      return Assessment { status: :refused(start.minute, end.minute), maturity }
    }

    gain = gain_per_minute(start.temperature, end.temperature, datum)
    if maturity + gain * minutes >= target {
      wait = (target - maturity).ceil_div(gain)
      strike = start.minute + wait

      // The target is reached at `strike` and not a minute sooner.
      proof terms.sums_agree(readings, datum, i, strike)
      proof terms.sums_agree(readings, datum, i, strike - 1)

      // Maturity never falls, so no earlier minute reaches the target either.
      proof terms.never_falls(readings, datum, strike - 1)
      return Assessment { status: :certified(strike), maturity: maturity + gain * wait }
    }

    maturity += gain * minutes
  }

  // After so long a silence, the next reading could only end a gap (R10).
  last = readings[readings.size - 1]
  if last_minute - last.minute > max_gap {
    return Assessment { status: :refused(last.minute, last_minute), maturity }
  }

  Assessment { status: :pending(estimate_from(last, datum, target - maturity)), maturity }
}

// Gives a pour one verdict, from the assessments of its sensors.
import ./maturity { Assessment, Datum, Log, MaxGap, Status, Target }
import ./proofs/certified_means_ready { sensor_is_ready }
import ./spikes { MaxSpike }
import ./terms { governs, is_pours_assessment, is_sensor_ready_by }

// `governing` is a position in `sensors`, which are in the order of their logs.
pub data Verdict { overall: Assessment, governing: Size, sensors: List<Assessment> }
  where governing < sensors.size

pub fn assess(
  target: Target,
  datum: Datum,
  max_gap: MaxGap,
  max_spike: MaxSpike?,
  logs: [Log],
) -> Verdict {
  require logs.size > 0

  // R13: each sensor is assessed on its own.
  claim result.sensors.size == logs.size
  claim every i, log in logs {
    result.sensors[i] == spikes.assess(target, datum, max_gap, max_spike, log)
  }

  // R14 and R15.
  claim governs(result.sensors, result.governing)
  claim is_pours_assessment(result.sensors, result.governing, result.overall)

  // The harm (P9): at the strike minute no sensor is short of the target, and none had a gap before
  // it got there.
  claim every log in logs {
    if result.overall.status is :certified(strike) {
      is_sensor_ready_by(log.readings, target, datum, max_gap, max_spike, strike)
    }
  } by {
    sensor_is_ready(target, datum, max_gap, max_spike, log)
  }

  // The harm (P15): until it's certified, a pour never looks more mature than any of its sensors.
  claim if result.overall.status is not :certified(_) {
    every sensor in result.sensors { result.overall.maturity <= sensor.maturity }
  }

  combine(logs.map(log => spikes.assess(target, datum, max_gap, max_spike, log)))
}

fn combine(take sensors: List<Assessment>) -> Verdict {
  require sensors.size > 0
  claim result.sensors == old sensors
  claim governs(result.sensors, result.governing)
  claim is_pours_assessment(result.sensors, result.governing, result.overall)

  // The harm: nobody is told to expect a minute at which some sensor won't be ready.
  claim if result.overall.status is :pending(some(estimate)) {
    every sensor in result.sensors {
      sensor.status is :certified(strike) and strike <= estimate
        or sensor.status is :pending(some(own)) and own <= estimate
    }
  }

  governing = sensors.find_max_by(sensor => severity(sensor.status)) else panic("no sensors")
  var overall = sensors[governing]
  if overall.status is not :certified(_) {
    least_mature = sensors.min_by(sensor => sensor.maturity) else panic("no sensors")
    overall.maturity = least_mature.maturity
  }

  if overall.status is :pending(some(estimate)) {
    overall.status = :pending(no_earlier_than_strikes(estimate, sensors))
  }

  Verdict { overall, governing, sensors }
}

// The first sensor for which this is greatest governs the pour (R14).
fn severity(status: Status) -> (Int, Int) {
  match status {
    :certified(strike) => (0, strike)
    :pending(some(estimate)) => (1, estimate)
    :pending(none) => (2, 0)
    :refused(start, _) => (3, -start)
  }
}

// An estimate starts from its sensor's last real reading, so it can come before another sensor's
// strike minute (R15).
fn no_earlier_than_strikes(estimate: Int, sensors: [Assessment]) -> Int {
  var latest = estimate
  for sensor in sensors {
    if sensor.status is :certified(strike) { latest = max(latest, strike) }
  }

  latest
}

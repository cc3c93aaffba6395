// Proves P9 for one sensor: from its strike minute on, it's ready.
import ../maturity { Datum, Log, MaxGap, Minute, Readings, Target, max_minute }
import ../spikes { MaxSpike }
import ../terms { is_ready_by, is_sensor_ready_by }
import ./max_spike_is_never_sooner { sensor_is_never_sooner }

pub proof fn sensor_is_ready(
  target: Target,
  datum: Datum,
  max_gap: MaxGap,
  max_spike: MaxSpike?,
  log: Log,
) {
  claim if spikes.assess(target, datum, max_gap, max_spike, log).status is :certified(strike) {
    every minute in strike..=max_minute {
      is_sensor_ready_by(log.readings, target, datum, max_gap, max_spike, minute)
    }
  }

  readings_are_ready(target, datum, max_gap, log.readings, log.last_minute)
  if max_spike is some(limit) {
    sensor_is_never_sooner(target, datum, max_gap, limit, log)
    kept = spikes.without_spikes(log.readings, limit)

    // The certificate is that of the readings without their spikes, so those are ready too.
    readings_are_ready(target, datum, max_gap, kept, log.last_minute)
  }
}

proof fn readings_are_ready(
  target: Target,
  datum: Datum,
  max_gap: MaxGap,
  readings: Readings,
  last_minute: Minute,
) {
  spec assessment = maturity.assess(target, datum, max_gap, readings, last_minute)
  claim if assessment.status is :certified(strike) {
    every minute in strike..=max_minute { is_ready_by(readings, target, datum, max_gap, minute) }
  }
}

// Leaves a probe's one-off hot readings out of its sensor's assessment.
import ./maturity { Assessment, Datum, Log, MaxGap, Reading, Readings, Target, max_minute }
import ./terms {
  is_silence_excused, is_unbroken_to, kept_among_first, readings_that_count, silence,
}

pub type MaxSpike = Int where 100 <= it <= 10_000  // hundredths of °C

fn is_far_warmer(reading: Reading, neighbour: Reading, max_spike: MaxSpike) -> Bool {
  reading.temperature - neighbour.temperature > max_spike
}

// Neighbours come from `readings` and not from `kept`, so one spike never makes another (R16).
pub fn without_spikes(readings: Readings, max_spike: MaxSpike) -> Readings {
  claim result == kept_among_first(readings, max_spike, readings.size)
  claim result[result.size - 1] == readings[readings.size - 1]
  claim if readings.size > 1 { result.size > 1 }

  var kept = List<Reading>()
  for i, reading in readings {
    is_spike = 0 < i < readings.size - 1
      and is_far_warmer(reading, readings[i - 1], max_spike)
      and is_far_warmer(reading, readings[i + 1], max_spike)
    if not is_spike { kept.push(reading) }
  }

  kept
}

// The last real reading, if it's held: it isn't a spike, but a later one could make it one (R18).
fn held_reading(log: Log, max_spike: MaxSpike) -> Reading? {
  last = log.readings.size - 1
  is_held = last > 0
    and log.last_minute < max_minute
    and is_far_warmer(log.readings[last], log.readings[last - 1], max_spike)
  if is_held { log.readings[last] } else { none }
}

// Spikes and a held reading count as missed (R17, R18).
pub fn counted_readings(log: Log, max_spike: MaxSpike) -> Readings {
  claim result == readings_that_count(log, max_spike)

  var counted = without_spikes(log.readings, max_spike)
  if held_reading(log, max_spike) is not none { _ = counted.pop() }
  counted
}

// Without `max_spike`, every reading counts.
pub fn assess(
  target: Target,
  datum: Datum,
  max_gap: MaxGap,
  max_spike: MaxSpike?,
  log: Log,
) -> Assessment {
  claim if max_spike is none {
    result == maturity.assess(target, datum, max_gap, log.readings, log.last_minute)
  }

  // R17 to R19.
  claim if max_spike is some(limit) {
    counted = counted_readings(log, limit)
    is_excused = is_silence_excused(log, max_gap, limit)
    end = if is_excused { counted[counted.size - 1].minute } else { log.last_minute }
    result == maturity.assess(target, datum, max_gap, counted, end)
  }

  // The harm (P8): leaving readings out never hides a dead sensor.
  claim if result.status is :pending(_) { silence(log.readings, log.last_minute) <= max_gap }

  // The harm (P14): nobody is told to give up on a log that has no gap if its held reading stands.
  claim if result.status is :refused(_, _) and max_spike is some(limit) {
    kept = without_spikes(log.readings, limit)
    not is_unbroken_to(kept, max_gap, kept.size - 1)
      or silence(log.readings, log.last_minute) > max_gap
  }

  limit =
    max_spike else return maturity.assess(target, datum, max_gap, log.readings, log.last_minute)
  counted = counted_readings(log, limit)
  last_counted = counted[counted.size - 1]

  // A held reading with no gap on either side excuses the silence (R19). The log is then taken to
  // end at its last counted reading, so that R10 can't refuse it.
  is_excused = held_reading(log, limit) is some(held)
    and held.minute - last_counted.minute <= max_gap
    and log.last_minute - held.minute <= max_gap
  end = if is_excused { last_counted.minute } else { log.last_minute }
  maturity.assess(target, datum, max_gap, counted, end)
}

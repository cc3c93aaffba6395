// Leaves a probe's one-off hot readings out of its sensor's assessment.
import ./maturity { Assessment, Datum, Log, MaxGap, Reading, Readings, Target, max_minute }
import ./terms { is_unbroken_to, kept_among_first, length, may_become_spike, silence }

pub type MaxSpike = Int where 100 <= it <= 10_000  // hundredths of °C

fn is_far_warmer(reading: Reading, neighbour: Reading, max_spike: MaxSpike) -> Bool {
  reading.temperature - neighbour.temperature > max_spike
}

// Neighbours come from `readings` and not from `kept`, so one spike never makes another (R16).
pub fn without_spikes(readings: Readings, max_spike: MaxSpike) -> Readings {
  claim result == kept_among_first(readings, max_spike, readings.size)
  claim result[result.size - 1] == readings[readings.size - 1]
  claim if readings.size > 1 { result.size > 1 }

  var kept = List<Reading>()
  for i, reading in readings {
    is_spike = 0 < i < readings.size - 1
      and is_far_warmer(reading, readings[i - 1], max_spike)
      and is_far_warmer(reading, readings[i + 1], max_spike)
    if not is_spike { kept.push(reading) }
  }

  kept
}

// The last real reading is held: it isn't a spike, but a later one could make it one (R18).
fn may_end_in_spike(log: Log, max_spike: MaxSpike) -> Bool {
  last = log.readings.size - 1
  last > 0
    and log.last_minute < max_minute
    and is_far_warmer(log.readings[last], log.readings[last - 1], max_spike)
}

// Without `max_spike`, every reading counts.
pub fn assess(
  target: Target,
  datum: Datum,
  max_gap: MaxGap,
  max_spike: MaxSpike?,
  log: Log,
) -> Assessment {
  claim if max_spike is none {
    result == maturity.assess(target, datum, max_gap, log.readings, log.last_minute)
  }

  // R17 to R19. R10 can't refuse a log that ends at its last remaining reading.
  claim if max_spike is some(limit) {
    kept = without_spikes(log.readings, limit)
    if may_become_spike(log.readings, limit, log.last_minute) {
      previous = log.readings.size - 2
      is_excused = length(log.readings, previous) <= max_gap
        and silence(log.readings, log.last_minute) <= max_gap
      end = if is_excused { log.readings[previous].minute } else { log.last_minute }
      result == maturity.assess(target, datum, max_gap, kept[..kept.size - 1], end)
    } else {
      result == maturity.assess(target, datum, max_gap, kept, log.last_minute)
    }
  }

  // The harm (P8): leaving readings out never hides a dead sensor.
  claim if result.status is :pending(_) { silence(log.readings, log.last_minute) <= max_gap }

  // The harm (P14): nobody is told to give up on a log that has no gap if its held reading stands.
  claim if result.status is :refused(_, _) and max_spike is some(limit) {
    kept = without_spikes(log.readings, limit)
    not is_unbroken_to(kept, max_gap, kept.size - 1)
      or silence(log.readings, log.last_minute) > max_gap
  }

  limit =
    max_spike else return maturity.assess(target, datum, max_gap, log.readings, log.last_minute)
  var kept = without_spikes(log.readings, limit)
  var end = log.last_minute
  if may_end_in_spike(log, limit) {
    held = kept.pop() else panic("no readings")
    previous = kept[kept.size - 1]

    // If the held reading stands there's no gap, so R10 doesn't count the time after it (R19).
    if held.minute - previous.minute <= max_gap and end - held.minute <= max_gap {
      end = held.minute
    }
  }

  maturity.assess(target, datum, max_gap, kept, end)
}

// Leaves a probe's one-off hot readings out of its sensor's assessment.
import ./maturity { Reading, Readings }

pub type MaxSpike = Int where 100 <= it <= 10_000  // hundredths of °C

fn is_far_warmer(reading: Reading, neighbour: Reading, max_spike: MaxSpike) -> Bool {
  reading.temperature - neighbour.temperature > max_spike
}

// Neighbours come from `readings` and not from `kept`, so one spike never makes another (R16).
pub fn without_spikes(readings: Readings, max_spike: MaxSpike) -> Readings {
  var kept = List<Reading>()
  for i, reading in readings {
    is_spike = 0 < i < readings.size - 1
      and is_far_warmer(reading, readings[i - 1], max_spike)
      and is_far_warmer(reading, readings[i + 1], max_spike)
    if not is_spike { kept.push(reading) }
  }

  kept
}

// Proves P7, which compares two runs: one on a log, and one on what's left of it after a cut.
import ./grammar { ended_lines, readings_in, reads_as }
import ./layout { Layout }
import ./maturity { Datum, Log, MaxGap, Reading, Readings, Target, assess }
import ./pour
import ./spikes { MaxSpike }
import ./terms { maturity_at_minute, maturity_at_reading }

// The harm: if what's left is accepted and certified, the whole log gets that same certificate,
// with the same governing sensor and the same line for each sensor.
pub proof fn earns_no_other_certificate(
  target: Target,
  datum: Datum,
  max_gap: MaxGap,
  max_spike: MaxSpike?,
  layout: Layout,
  kept: [u8],
  lost: [u8],
  part: [Log],
  whole: [Log],
) {
  require reads_as(kept, layout, part), reads_as(kept + lost, layout, whole)

  spec of_part = pour.assess(target, datum, max_gap, max_spike, part)
  spec of_whole = pour.assess(target, datum, max_gap, max_spike, whole)
  claim if of_part.overall.status is :certified(_) { of_part == of_whole }

  ended_lines_stay(kept, lost)

  // So the cut only takes away each sensor's later readings.
  prove every i, sensor in layout.sensors { is_start_of(part[i].readings, whole[i].readings) } by {
    readings_stay(ended_lines(kept), ended_lines(kept + lost), sensor.probes)
  }

  prove every i in 0..part.size {
    if of_part.sensors[i].status is :certified(_) { of_part.sensors[i] == of_whole.sensors[i] }
  } by {
    certificate_stays(target, datum, max_gap, part[i], whole[i])
  }
}

// Later readings add nothing to any earlier maturity.
proof fn certificate_stays(target: Target, datum: Datum, max_gap: MaxGap, part: Log, whole: Log) {
  require is_start_of(part.readings, whole.readings)

  spec of_part = assess(target, datum, max_gap, part.readings, part.last_minute)
  spec of_whole = assess(target, datum, max_gap, whole.readings, whole.last_minute)
  claim if of_part.status is :certified(_) { of_part == of_whole }

  reading_sums_stay(part.readings, whole.readings, datum)
  minute_sums_stay(part.readings, whole.readings, datum)
}

spec fn is_start_of<T: Exact>(start: [T], all: [T]) -> Bool {
  start.size <= all.size and all[..start.size] == start
}

proof fn ended_lines_stay(kept: [u8], lost: [u8]) {
  decreases kept.size
  claim is_start_of(ended_lines(kept), ended_lines(kept + lost))

  if kept.cut('\n') is (first, some(rest)) { ended_lines_stay(rest, lost) }
}

proof fn readings_stay(start: [List<u8>], lines: [List<u8>], probes: [Int]) {
  require is_start_of(start, lines)
  decreases lines.size
  claim is_start_of(readings_in(start, probes), readings_in(lines, probes))

  if start.size < lines.size { readings_stay(start, lines[..lines.size - 1], probes) }
}

proof fn reading_sums_stay(start: [Reading], readings: [Reading], datum: Int) {
  require is_start_of(start, readings)
  claim every n in 0..start.size {
    maturity_at_reading(start, datum, n) == maturity_at_reading(readings, datum, n)
  }
}

proof fn minute_sums_stay(start: Readings, readings: Readings, datum: Int) {
  require is_start_of(start, readings)
  claim every minute in 0..=start[start.size - 1].minute {
    maturity_at_minute(start, datum, minute) == maturity_at_minute(readings, datum, minute)
  }
}

// Proves P7, which compares two runs: one on a log, and one on what's left of it after a cut.
import ../grammar { ended_lines, latest_minute, readings_in, reads_as }
import ../layout { Layout }
import ../maturity { Datum, Log, MaxGap, Target }
import ../pour
import ../spikes { MaxSpike }
import ./certificates_are_final { certificate_is_final, is_start_of }

// The harm: if what's left is accepted and certified, the whole log gets that same certificate,
// with the same governing sensor and the same line for each sensor.
pub proof fn earns_no_other_certificate(
  target: Target,
  datum: Datum,
  max_gap: MaxGap,
  max_spike: MaxSpike?,
  layout: Layout,
  kept: [u8],
  lost: [u8],
  part: [Log],
  whole: [Log],
) {
  require reads_as(kept, layout, part), reads_as(kept + lost, layout, whole)

  spec of_part = pour.assess(target, datum, max_gap, max_spike, part)
  spec of_whole = pour.assess(target, datum, max_gap, max_spike, whole)
  claim if of_part.overall.status is :certified(_) { of_part == of_whole }

  ended_lines_stay(kept, lost)

  // So the cut only takes away each sensor's later readings.
  prove every i, sensor in layout.sensors { is_start_of(part[i].readings, whole[i].readings) } by {
    readings_stay(ended_lines(kept), ended_lines(kept + lost), sensor.probes)
  }

  prove every i in 0..part.size {
    if of_part.sensors[i].status is :certified(_) { of_part.sensors[i] == of_whole.sensors[i] }
  } by {
    minutes_rise(
      ended_lines(kept),
      ended_lines(kept + lost),
      layout.columns,
      layout.sensors[i].probes,
    )
    certificate_is_final(target, datum, max_gap, max_spike, part[i], whole[i])
  }
}

proof fn ended_lines_stay(kept: [u8], lost: [u8]) {
  decreases kept.size
  claim is_start_of(ended_lines(kept), ended_lines(kept + lost))

  if kept.cut('\n') is (first, some(rest)) { ended_lines_stay(rest, lost) }
}

proof fn readings_stay(start: [List<u8>], lines: [List<u8>], probes: [Int]) {
  require is_start_of(start, lines)
  decreases lines.size
  claim is_start_of(readings_in(start, probes), readings_in(lines, probes))

  if start.size < lines.size { readings_stay(start, lines[..lines.size - 1], probes) }
}

// A valid log's minutes rise, so any later reading is dated after the cut.
proof fn minutes_rise(start: [List<u8>], lines: [List<u8>], columns: Int, probes: [Int]) {
  require is_start_of(start, lines), grammar.first_fault(lines, columns) is none
  decreases lines.size
  claim if latest_minute(start) is some(cut) {
    latest_minute(lines) is some(last)
      and cut <= last
      and if readings_in(start, probes).size < readings_in(lines, probes).size { cut < last }
  }

  if start.size < lines.size {
    minutes_rise(start, lines[..lines.size - 1], columns, probes)
  }
}

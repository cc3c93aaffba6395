// Proves P10, which compares two runs: one on a pour's log, and one on a log of one of its sensors.
import ../grammar {
  ended_lines, is_ignored, latest_minute, minute_in, readings_in, reads_as, text_of,
}
import ../layout { Layout }
import ../maturity { Datum, Log, MaxGap, Target }
import ../pour
import ../spikes { MaxSpike }

// `alone` is a plain log of the sensor that has these probes. Its lines have the pour's minutes and
// that sensor's temperatures, and nothing is asked of the pour's other columns.
spec fn is_log_of(probes: [Int], lines: [List<u8>], alone: [List<u8>]) -> Bool {
  alone.size == lines.size
    and every i in 0..lines.size { is_line_of(probes, text_of(lines[i]), text_of(alone[i])) }
}

spec fn is_line_of(probes: [Int], text: [u8], alone: [u8]) -> Bool {
  if is_ignored(text) { return is_ignored(alone) }
  not is_ignored(alone)
    and minute_in(alone) == minute_in(text)
    and grammar.temperature_at(alone, 0) == grammar.temperature_in(text, probes)
}

// If both logs are accepted, the sensor's assessment in the pour is the plain run's.
pub proof fn is_assessed_as_if_alone(
  target: Target,
  datum: Datum,
  max_gap: MaxGap,
  max_spike: MaxSpike?,
  layout: Layout,
  sensor: Size,
  log: [u8],
  lone_log: [u8],
  together: [Log],
  alone: [Log],
) {
  require sensor < layout.sensors.size
  require is_log_of(layout.sensors[sensor].probes, ended_lines(log), ended_lines(lone_log))
  require reads_as(log, layout, together), reads_as(lone_log, Layout.plain(), alone)
  claim pour.assess(target, datum, max_gap, max_spike, together).sensors[sensor]
    == pour.assess(target, datum, max_gap, max_spike, alone).overall

  readings_agree(layout.sensors[sensor].probes, ended_lines(log), ended_lines(lone_log))
  prove together[sensor].readings == alone[0].readings
}

proof fn readings_agree(probes: [Int], lines: [List<u8>], alone: [List<u8>]) {
  require is_log_of(probes, lines, alone)
  decreases lines.size
  claim readings_in(alone, [0]) == readings_in(lines, probes)
  claim latest_minute(alone) == latest_minute(lines)

  if lines.size > 0 {
    readings_agree(probes, lines[..lines.size - 1], alone[..alone.size - 1])
  }
}

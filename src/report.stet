// Words a verdict as the lines of standard output.
import ./grammar
import ./layout { Layout }
import ./maturity { Assessment, Status, units_per_degree_hour }
import ./pour { Verdict }

const units_per_tenth = units_per_degree_hour / 10

// °C·h with one decimal, rounded down.
fn maturity_text(units: Size) -> Text {
  // The harm: read back, it's never more than the real maturity. Nor is it a tenth less.
  claim grammar.units_shown(result) is some(shown) and shown <= units < shown + 1200

  tenths = units / units_per_tenth
  proof number_reads_back(tenths / 10, 0)
  "{tenths / 10}.{tenths % 10}"
}

// A status's word, and the text of its third line.
fn status_words(status: Status) -> (Str, Text) {
  match status {
    :certified(strike) => ("certified", "strike {strike}")
    :pending(some(estimate)) => ("pending", "estimate {estimate}")
    :pending(none) => ("pending", "estimate none")
    :refused(start, end) => ("refused", "gap {start} {end}")
  }
}

fn three_lines(assessment: Assessment) -> Text {
  claim result == grammar.three_lines(assessment)

  (status, detail) = status_words(assessment.status)
  "status {status}\nmaturity {maturity_text(assessment.maturity)}\n{detail}\n"
}

fn sensor_line(name: Str, assessment: Assessment) -> Text {
  claim result == grammar.sensor_line(name, assessment)

  (status, detail) = status_words(assessment.status)
  "sensor {name} {status} {maturity_text(assessment.maturity)} {detail}\n"
}

// All of the output. A plain log's sensor has no name, so it only gets the three lines.
pub fn report(layout: Layout, verdict: Verdict) -> Text {
  require verdict.sensors.size == layout.sensors.size
  claim grammar.is_report_of(layout, verdict, result)

  var output = three_lines(verdict.overall)
  governing = layout.sensors[verdict.governing].name else return output
  output.add("governs {governing}\n")
  for i, sensor in layout.sensors {
    if sensor.name is some(name) { output.add(sensor_line(name, verdict.sensors[i])) }
  }

  output
}

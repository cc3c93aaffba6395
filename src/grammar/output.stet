// The lines and the exit code that a verdict has to get.
part of grammar

// A °C·h is 12000 units, and a tenth 1200 (R1).
spec fn degree_hours(units: Int) -> Text { "{units / 12_000}.{units % 12_000 / 1200}" }

pub spec fn three_lines(assessment: Assessment) -> [u8] {
  maturity = "maturity {degree_hours(assessment.maturity)}"
  match assessment.status {
    :certified(strike) => "status certified\n{maturity}\nstrike {strike}\n"
    :pending(some(estimate)) => "status pending\n{maturity}\nestimate {estimate}\n"
    :pending(none) => "status pending\n{maturity}\nestimate none\n"
    :refused(start, end) => "status refused\n{maturity}\ngap {start} {end}\n"
  }
}

pub spec fn sensor_line(name: Str, assessment: Assessment) -> [u8] {
  maturity = degree_hours(assessment.maturity)
  match assessment.status {
    :certified(strike) => "sensor {name} certified {maturity} strike {strike}\n"
    :pending(some(estimate)) => "sensor {name} pending {maturity} estimate {estimate}\n"
    :pending(none) => "sensor {name} pending {maturity} estimate none\n"
    :refused(start, end) => "sensor {name} refused {maturity} gap {start} {end}\n"
  }
}

// The lines of the first n sensors.
pub spec fn sensor_lines(layout: Layout, verdict: Verdict, n: Int) -> [u8] {
  require n <= layout.sensors.size, n <= verdict.sensors.size
  decreases n

  if n <= 0 { return [] }
  earlier = sensor_lines(layout, verdict, n - 1)
  name = layout.sensors[n - 1].name else return earlier
  earlier + sensor_line(name, verdict.sensors[n - 1])
}

// `output` is the pour's three lines. If its sensors have names, `governs` and their lines follow.
pub spec fn is_report_of(layout: Layout, verdict: Verdict, output: [u8]) -> Bool {
  if verdict.sensors.size != layout.sensors.size { return false }
  name = layout.sensors[verdict.governing].name else return output == three_lines(verdict.overall)
  output
    == three_lines(verdict.overall)
      + "governs {name}\n"
      + sensor_lines(layout, verdict, layout.sensors.size)
}

// The units that someone would take a printed maturity, such as `20.5`, to stand for.
pub spec fn units_shown(text: [u8]) -> Int? {
  (degree_hours, some(tenth)) = text.cut('.') else return none
  if not (is_whole(degree_hours, 19) and is_whole(tenth, 1)) { return none }
  12_000 * whole(degree_hours) + 1200 * whole(tenth)
}

pub spec fn exit_code_of(assessment: Assessment) -> Int {
  match assessment.status {
    :certified(_) => 0
    :pending(_) => 1
    :refused(_, _) => 3
  }
}

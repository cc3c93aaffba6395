// What the text of an option, a log or the output means, for the claims on the code that reads and
// writes them. Like terms.stet, it's written from the spec's words, limits included, and calls none
// of the code.
import ./failure { Failure }
import ./layout { Layout, Sensor }
import ./maturity { Assessment, Log, Reading }
import ./pour { Verdict }

// 1 to `max_digits` digits.
pub spec fn is_whole(text: [u8], max_digits: Int) -> Bool {
  1 <= text.size <= max_digits and every byte in text { '0' <= byte <= '9' }
}

pub spec fn whole(digits: [u8]) -> Int { value_of_digits(digits, 10) }

spec fn without_sign(text: [u8]) -> [u8] {
  if text.size > 0 and text[0] == '-' { text[1..] } else { text }
}

// An optional `-`, 1 to 3 digits, then optionally `.` and 1 or 2 digits.
pub spec fn is_temperature(text: [u8]) -> Bool {
  (degrees, after_point) = without_sign(text).cut('.')
  is_whole(degrees, 3) and if after_point is some(decimals) { is_whole(decimals, 2) }
}

// A temperature's value in hundredths of °C.
pub spec fn hundredths(text: [u8]) -> Int {
  (degrees, after_point) = without_sign(text).cut('.')
  decimals = after_point else []
  magnitude = 100 * whole(degrees)
    + (if decimals.size > 0 { 10 * (decimals[0] - '0') } else { 0 })
    + (if decimals.size > 1 { decimals[1] - '0' } else { 0 })
  if text.size > 0 and text[0] == '-' { -magnitude } else { magnitude }
}

// The options' values, or none for the wrong form or range. The target is in units (R1).
pub spec fn target_in(text: [u8]) -> Int? {
  if is_whole(text, 6) and 1 <= whole(text) <= 100_000 { 12_000 * whole(text) } else { none }
}

pub spec fn datum_in(text: [u8]) -> Int? {
  if is_temperature(text) and -2000 <= hundredths(text) <= 2000 { hundredths(text) } else { none }
}

pub spec fn max_gap_in(text: [u8]) -> Int? {
  if is_whole(text, 4) and 1 <= whole(text) <= 1440 { whole(text) } else { none }
}

pub spec fn max_spike_in(text: [u8]) -> Int? {
  if is_temperature(text) and 100 <= hundredths(text) <= 10_000 { hundredths(text) } else { none }
}

// 1 to 16 ASCII letters, digits or hyphens, of which the first isn't a hyphen.
pub spec fn is_name(text: [u8]) -> Bool {
  1 <= text.size <= 16
    and text[0] != '-'
    and every byte in text { byte is 'a'..='z' | 'A'..='Z' | '0'..='9' | '-' }
}

// 1 to 16 entries, each `-` or a name, and at least one a name.
pub spec fn is_sensor_list(list: [u8]) -> Bool {
  entries = list.parts(',')
  entries.size <= 16
    and (every entry in entries { entry == "-" or is_name(entry) })
    and any entry in entries { is_name(entry) }
}

// The names among the entries, once each, in order of first appearance.
pub spec fn names_in(entries: [List<u8>]) -> List<List<u8>> {
  entry = entries.last() else return []
  earlier = entries[..entries.size - 1]
  if entry == "-" or earlier.has(entry) { names_in(earlier) } else { names_in(earlier) + [entry] }
}

// LIST is valid, and there's a column for each of its entries, and a sensor for each of its names.
pub spec fn is_layout_of(list: [u8], layout: Layout) -> Bool {
  entries = list.parts(',')
  is_sensor_list(list)
    and layout.columns == entries.size
    and are_sensors_of(entries, names_in(entries), layout.sensors)
}

// The sensors have these names, and their probes are just the columns that have them (R11, R12).
pub spec fn are_sensors_of(entries: [List<u8>], names: [List<u8>], sensors: [Sensor]) -> Bool {
  sensors.size == names.size and every i, sensor in sensors {
    sensor.name is some(name)
      and name == names[i]
      and are_columns_named(entries, name, sensor.probes)
  }
}

spec fn are_columns_named(entries: [List<u8>], name: [u8], probes: [Int]) -> Bool {
  (every probe in probes { 0 <= probe < entries.size and entries[probe] == name })
    and every column, entry in entries {
      if entry == name { probes.has(column) }
    }
}

// Without `--sensors` there's one column, which is that of one sensor with no name.
pub spec fn is_plain(layout: Layout) -> Bool {
  layout.columns == 1
    and layout.sensors.size == 1
    and layout.sensors[0].name is none
    and layout.sensors[0].probes == [0]
}

// A line's text, which is what's left once one CR at its end is dropped.
pub spec fn text_of(line: [u8]) -> [u8] {
  if line.size > 0 and line[line.size - 1] == '\r' { line[..line.size - 1] } else { line }
}

pub spec fn is_ignored(text: [u8]) -> Bool { text.size == 0 or text[0] == '#' }

// The fields that follow the minute.
pub spec fn fields_in(text: [u8]) -> List<List<u8>> { (text.cut(',').1 else []).parts(',') }

pub spec fn is_field(field: [u8]) -> Bool { field.size == 0 or is_temperature(field) }

// MINUTE and then a temperature for each column, each after a comma. Any of those may be empty.
pub spec fn is_well_formed(text: [u8], columns: Int) -> Bool {
  text.cut(',') is (minute, some(_))
    and is_whole(minute, 7)
    and fields_in(text).size == columns
    and every field in fields_in(text) { is_field(field) }
}

pub spec fn minute_in(text: [u8]) -> Int { whole(text.cut(',').0) }

// It's none for an empty field.
pub spec fn temperature_at(text: [u8], column: Int) -> Int? {
  field = fields_in(text).get(column) else return none
  if field.size == 0 { none } else { hundredths(field) }
}

// The temperature of the sensor that has these probes. It's none for a missed reading.
pub spec fn temperature_in(text: [u8], probes: [Int]) -> Int? {
  // R12: it's the coldest of the sensor's fields that aren't empty.
  claim if result is some(coldest) {
    any probe in probes { temperature_at(text, probe) == coldest }
  }

  claim every probe in probes {
    if temperature_at(text, probe) is some(one) { result is some(coldest) and coldest <= one }
  }

  probe = probes.last() else return none
  earlier = temperature_in(text, probes[..probes.size - 1])
  last = temperature_at(text, probe) else return earlier
  if earlier is some(coldest) and coldest < last { coldest } else { last }
}

pub spec fn is_field_in_range(field: [u8]) -> Bool {
  field.size == 0 or -5000 <= hundredths(field) <= 12_000
}

pub spec fn is_in_range(text: [u8]) -> Bool {
  minute_in(text) <= 1_000_000 and every field in fields_in(text) { is_field_in_range(field) }
}

// The lines that an LF has ended.
pub spec fn ended_lines(log: [u8]) -> List<List<u8>> {
  lines = log.parts('\n')
  lines[..lines.size - 1]
}

// The line after those, which has no LF. It's empty if the log ends in LF.
pub spec fn open_line(log: [u8]) -> [u8] {
  lines = log.parts('\n')
  lines[lines.size - 1]
}

pub spec fn is_unfinished(log: [u8]) -> Bool { not is_ignored(text_of(open_line(log))) }

// The minute of the last line that isn't ignored, missed readings included (R9).
pub spec fn latest_minute(lines: [List<u8>]) -> Int? {
  line = lines.last() else return none
  text = text_of(line)
  if is_ignored(text) { latest_minute(lines[..lines.size - 1]) } else { minute_in(text) }
}

pub type Fault = malformed | range | order

// What's wrong with the line that comes after `earlier`: its form, then its range, then its order.
pub spec fn fault_of(earlier: [List<u8>], line: [u8], columns: Int) -> Fault? {
  text = text_of(line)
  if is_ignored(text) { return none }
  if not is_well_formed(text, columns) { return :malformed }
  if not is_in_range(text) { return :range }
  if latest_minute(earlier) is some(latest) and minute_in(text) <= latest { return :order }
  none
}

// The fault that's nearest the top, and its line's number, counting every line from 1.
pub spec fn first_fault(lines: [List<u8>], columns: Int) -> (Fault, Int)? {
  // Without a fault, minutes rise, so no line is dated after the last.
  claim if result is none {
    every one in lines {
      is_ignored(text_of(one))
        or (latest_minute(lines) is some(latest) and minute_in(text_of(one)) <= latest)
    }
  }

  line = lines.last() else return none
  earlier = lines[..lines.size - 1]
  if first_fault(earlier, columns) is some(found) { return found }
  if fault_of(earlier, line, columns) is some(fault) { (fault, lines.size) } else { none }
}

// The minute and temperature of each line that's neither ignored nor a missed reading for the
// sensor that has these probes, in order (R2).
pub spec fn readings_in(lines: [List<u8>], probes: [Int]) -> List<(Int, Int)> {
  line = lines.last() else return []
  text = text_of(line)
  earlier = readings_in(lines[..lines.size - 1], probes)
  if is_ignored(text) { return earlier }
  temperature = temperature_in(text, probes) else return earlier
  earlier + [(minute_in(text), temperature)]
}

// These are that sensor's readings, with none lost, added, changed or moved.
pub spec fn are_readings_in(lines: [List<u8>], probes: [Int], readings: [Reading]) -> Bool {
  expected = readings_in(lines, probes)
  readings.size == expected.size and every i, reading in readings {
    reading.minute == expected[i].0 and reading.temperature == expected[i].1
  }
}

// `failure` names the lines' first fault and its line.
pub spec fn is_first_fault(lines: [List<u8>], columns: Int, failure: Failure) -> Bool {
  (fault, line_number) = first_fault(lines, columns) else return false
  match fault {
    :malformed => failure is :malformed(reported) and reported == line_number
    :range => failure is :range(reported) and reported == line_number
    :order => failure is :order(reported) and reported == line_number
  }
}

// The log is valid, and `parsed` has each sensor's readings, and the log's last minute.
pub spec fn reads_as(log: [u8], layout: Layout, parsed: [Log]) -> Bool {
  lines = ended_lines(log)
  first_fault(lines, layout.columns) is none
    and not is_unfinished(log)
    and parsed.size == layout.sensors.size
    and every i, sensor in layout.sensors {
      are_readings_in(lines, sensor.probes, parsed[i].readings)
        and latest_minute(lines) == parsed[i].last_minute
    }
}

// The log has to be rejected with this failure. An ended line's fault comes first, then
// `unfinished`, then `empty` for the first sensor that has no readings.
pub spec fn fails_as(log: [u8], layout: Layout, failure: Failure) -> Bool {
  lines = ended_lines(log)
  if first_fault(lines, layout.columns) is not none {
    return is_first_fault(lines, layout.columns, failure)
  }

  if is_unfinished(log) {
    return failure is :unfinished(reported) and reported == lines.size + 1
  }

  failure is :empty(name) and any i, sensor in layout.sensors {
    name == sensor.name
      and readings_in(lines, sensor.probes).size == 0
      and every before in 0..i { readings_in(lines, layout.sensors[before].probes).size > 0 }
  }
}

// Some line of the log is dated more than `max_gap` minutes after all of a sensor's real readings.
pub spec fn shows_dead_sensor(log: [u8], probes: [Int], max_gap: Int) -> Bool {
  lines = ended_lines(log)
  any line in lines {
    not is_ignored(text_of(line)) and every reading in readings_in(lines, probes) {
      minute_in(text_of(line)) - reading.0 > max_gap
    }
  }
}

// A °C·h is 12000 units, and a tenth 1200 (R1).
spec fn degree_hours(units: Int) -> Text { "{units / 12_000}.{units % 12_000 / 1200}" }

pub spec fn three_lines(assessment: Assessment) -> [u8] {
  maturity = "maturity {degree_hours(assessment.maturity)}"
  match assessment.status {
    :certified(strike) => "status certified\n{maturity}\nstrike {strike}\n"
    :pending(some(estimate)) => "status pending\n{maturity}\nestimate {estimate}\n"
    :pending(none) => "status pending\n{maturity}\nestimate none\n"
    :refused(start, end) => "status refused\n{maturity}\ngap {start} {end}\n"
  }
}

pub spec fn sensor_line(name: Str, assessment: Assessment) -> [u8] {
  maturity = degree_hours(assessment.maturity)
  match assessment.status {
    :certified(strike) => "sensor {name} certified {maturity} strike {strike}\n"
    :pending(some(estimate)) => "sensor {name} pending {maturity} estimate {estimate}\n"
    :pending(none) => "sensor {name} pending {maturity} estimate none\n"
    :refused(start, end) => "sensor {name} refused {maturity} gap {start} {end}\n"
  }
}

// The lines of the first n sensors.
pub spec fn sensor_lines(layout: Layout, verdict: Verdict, n: Int) -> [u8] {
  require n <= layout.sensors.size, n <= verdict.sensors.size
  decreases n

  if n <= 0 { return [] }
  earlier = sensor_lines(layout, verdict, n - 1)
  name = layout.sensors[n - 1].name else return earlier
  earlier + sensor_line(name, verdict.sensors[n - 1])
}

// `output` is the pour's three lines. If its sensors have names, `governs` and their lines follow.
pub spec fn is_report_of(layout: Layout, verdict: Verdict, output: [u8]) -> Bool {
  if verdict.sensors.size != layout.sensors.size { return false }
  name = layout.sensors[verdict.governing].name else return output == three_lines(verdict.overall)
  output
    == three_lines(verdict.overall)
      + "governs {name}\n"
      + sensor_lines(layout, verdict, layout.sensors.size)
}

// The units that someone would take a printed maturity, such as `20.5`, to stand for.
pub spec fn units_shown(text: [u8]) -> Int? {
  (degree_hours, some(tenth)) = text.cut('.') else return none
  if not (is_whole(degree_hours, 19) and is_whole(tenth, 1)) { return none }
  12_000 * whole(degree_hours) + 1200 * whole(tenth)
}

pub spec fn exit_code_of(assessment: Assessment) -> Int {
  match assessment.status {
    :certified(_) => 0
    :pending(_) => 1
    :refused(_, _) => 3
  }
}

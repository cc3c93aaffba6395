// What a log's bytes mean: its lines, its first fault, and each sensor's readings.
part of grammar

// A line's text, which is what's left once one CR at its end is dropped.
pub spec fn text_of(line: [u8]) -> [u8] {
  if line.size > 0 and line[line.size - 1] == '\r' { line[..line.size - 1] } else { line }
}

pub spec fn is_ignored(text: [u8]) -> Bool { text.size == 0 or text[0] == '#' }

// The fields that follow the minute.
pub spec fn fields_in(text: [u8]) -> List<List<u8>> { (text.cut(',').1 else []).parts(',') }

pub spec fn is_field(field: [u8]) -> Bool { field.size == 0 or is_temperature(field) }

// MINUTE and then a temperature for each column, each after a comma. Any of those may be empty.
pub spec fn is_well_formed(text: [u8], columns: Int) -> Bool {
  text.cut(',') is (minute, some(_))
    and is_whole(minute, 7)
    and fields_in(text).size == columns
    and every field in fields_in(text) { is_field(field) }
}

pub spec fn minute_in(text: [u8]) -> Int { whole(text.cut(',').0) }

// It's none for an empty field.
pub spec fn temperature_at(text: [u8], column: Int) -> Int? {
  field = fields_in(text).get(column) else return none
  if field.size == 0 { none } else { hundredths(field) }
}

// The temperature of the sensor that has these probes. It's none for a missed reading.
pub spec fn temperature_in(text: [u8], probes: [Int]) -> Int? {
  // R12: it's the coldest of the sensor's fields that aren't empty.
  claim if result is some(coldest) {
    any probe in probes { temperature_at(text, probe) == coldest }
  }

  claim every probe in probes {
    if temperature_at(text, probe) is some(one) { result is some(coldest) and coldest <= one }
  }

  probe = probes.last() else return none
  earlier = temperature_in(text, probes[..probes.size - 1])
  last = temperature_at(text, probe) else return earlier
  if earlier is some(coldest) and coldest < last { coldest } else { last }
}

pub spec fn is_field_in_range(field: [u8]) -> Bool {
  field.size == 0 or -5000 <= hundredths(field) <= 12_000
}

pub spec fn is_in_range(text: [u8]) -> Bool {
  minute_in(text) <= 1_000_000 and every field in fields_in(text) { is_field_in_range(field) }
}

// The lines that an LF has ended.
pub spec fn ended_lines(log: [u8]) -> List<List<u8>> {
  lines = log.parts('\n')
  lines[..lines.size - 1]
}

// The line after those, which has no LF. It's empty if the log ends in LF.
pub spec fn open_line(log: [u8]) -> [u8] {
  lines = log.parts('\n')
  lines[lines.size - 1]
}

pub spec fn is_unfinished(log: [u8]) -> Bool { not is_ignored(text_of(open_line(log))) }

// The minute of the last line that isn't ignored, missed readings included (R9).
pub spec fn latest_minute(lines: [List<u8>]) -> Int? {
  line = lines.last() else return none
  text = text_of(line)
  if is_ignored(text) { latest_minute(lines[..lines.size - 1]) } else { minute_in(text) }
}

pub type Fault = malformed | range | order

// What's wrong with the line that comes after `earlier`: its form, then its range, then its order.
pub spec fn fault_of(earlier: [List<u8>], line: [u8], columns: Int) -> Fault? {
  text = text_of(line)
  if is_ignored(text) { return none }
  if not is_well_formed(text, columns) { return :malformed }
  if not is_in_range(text) { return :range }
  if latest_minute(earlier) is some(latest) and minute_in(text) <= latest { return :order }
  none
}

// The fault that's nearest the top, and its line's number, counting every line from 1.
pub spec fn first_fault(lines: [List<u8>], columns: Int) -> (Fault, Int)? {
  // Without a fault, minutes rise, so no line is dated after the last.
  claim if result is none {
    every one in lines {
      is_ignored(text_of(one))
        or (latest_minute(lines) is some(latest) and minute_in(text_of(one)) <= latest)
    }
  }

  line = lines.last() else return none
  earlier = lines[..lines.size - 1]
  if first_fault(earlier, columns) is some(found) { return found }
  if fault_of(earlier, line, columns) is some(fault) { (fault, lines.size) } else { none }
}

// The minute and temperature of each line that's neither ignored nor a missed reading for the
// sensor that has these probes, in order (R2).
pub spec fn readings_in(lines: [List<u8>], probes: [Int]) -> List<(Int, Int)> {
  line = lines.last() else return []
  text = text_of(line)
  earlier = readings_in(lines[..lines.size - 1], probes)
  if is_ignored(text) { return earlier }
  temperature = temperature_in(text, probes) else return earlier
  earlier + [(minute_in(text), temperature)]
}

// These are that sensor's readings, with none lost, added, changed or moved.
pub spec fn are_readings_in(lines: [List<u8>], probes: [Int], readings: [Reading]) -> Bool {
  expected = readings_in(lines, probes)
  readings.size == expected.size and every i, reading in readings {
    reading.minute == expected[i].0 and reading.temperature == expected[i].1
  }
}

// `failure` names the lines' first fault and its line.
pub spec fn is_first_fault(lines: [List<u8>], columns: Int, failure: Failure) -> Bool {
  (fault, line_number) = first_fault(lines, columns) else return false
  match fault {
    :malformed => failure is :malformed(reported) and reported == line_number
    :range => failure is :range(reported) and reported == line_number
    :order => failure is :order(reported) and reported == line_number
  }
}

// The log is valid, and `parsed` has each sensor's readings, and the log's last minute.
pub spec fn reads_as(log: [u8], layout: Layout, parsed: [Log]) -> Bool {
  lines = ended_lines(log)
  first_fault(lines, layout.columns) is none
    and not is_unfinished(log)
    and parsed.size == layout.sensors.size
    and every i, sensor in layout.sensors {
      are_readings_in(lines, sensor.probes, parsed[i].readings)
        and latest_minute(lines) == parsed[i].last_minute
    }
}

// The log has to be rejected with this failure. An ended line's fault comes first, then
// `unfinished`, then `empty` for the first sensor that has no readings.
pub spec fn fails_as(log: [u8], layout: Layout, failure: Failure) -> Bool {
  lines = ended_lines(log)
  if first_fault(lines, layout.columns) is not none {
    return is_first_fault(lines, layout.columns, failure)
  }

  if is_unfinished(log) {
    return failure is :unfinished(reported) and reported == lines.size + 1
  }

  failure is :empty(name) and any i, sensor in layout.sensors {
    name == sensor.name
      and readings_in(lines, sensor.probes).size == 0
      and every before in 0..i { readings_in(lines, layout.sensors[before].probes).size > 0 }
  }
}

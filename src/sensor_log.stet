// Checks a temperature log, a piece at a time, and collects each sensor's readings. Minutes have to
// rise and are limited, so its memory is bounded however long the log or any line in it is.
import ./failure { Failure }
import ./grammar { ended_lines, open_line }
import ./layout { Column, ColumnCount, Layout, max_columns }
import ./maturity { Log, Minute, Reading, Temperature }
import ./numbers

// One byte more than any reading takes. That much of a longer line is still either a comment or
// faulty, as the whole line is, so the rest needn't be kept.
const max_kept_bytes = "0000000\r".size + max_columns * ",-000.00".size + 1

// A line's temperatures, by column. It's none for an empty field, and past the last.
type Row = [Temperature?; max_columns]

// What has been found in the lines that have ended. It's a record of its own because no method of
// the Parser can be called halfway through a line, when the Parser's claims don't hold.
type Findings {
  readings: List<List<Reading>>,  // A list for each of the layout's sensors.
  latest_minute: Minute? = none,  // A missed reading counts here too (R9).
  line_number: Int = 1,           // That of the next line.
  first_fault: Failure? = none,
}

pub type Parser {
  pub readonly layout: Layout,
  found: Findings,
  line: List<u8> = [],  // The start of the line that hasn't ended yet.
  pub readonly fed: ProofOnly<List<u8>> = proof_only([]),  // All of the log so far.
}
  claim @found.readings.size == @layout.sensors.size
  claim every readings in @found.readings { rise_to(readings, @found.latest_minute) }
  claim @line.size <= max_kept_bytes

  // It holds what the spec says of the lines that have ended, however they were cut into pieces.
  claim if @found.first_fault is some(fault) {
    grammar.is_first_fault(ended_lines(@fed), @layout.columns, fault)
  } else {
    grammar.first_fault(ended_lines(@fed), @layout.columns) is none
      and are_each_sensors(ended_lines(@fed), @layout, @found.readings)
      and @found.latest_minute == grammar.latest_minute(ended_lines(@fed))
      and @found.line_number == ended_lines(@fed).size + 1
      and @line == kept_part(open_line(@fed))
  }

pub fn Parser.new(layout: Layout) -> Parser {
  claim result.fed == [] and result.layout == layout

  readings = List.filled(layout.sensors.size, List<Reading>())
  Parser { layout, found: Findings { readings } }
}

// Takes the log's next bytes, which may end anywhere in a line. A fault is held for `finish`, since
// input that turns out to be unreadable has to be reported first.
pub fn Parser.feed(edit self, bytes: [u8]) {
  claim @fed == old @fed + bytes and @layout == old @layout

  var rest = bytes
  while not rest.is_empty() {
    // Each byte is fed once, in order.
    invariant @fed + rest == old @fed + bytes

    if rest[0] == '\n' {
      @end_line()
      rest = rest[1..]
    } else {
      piece = rest.cut('\n').0
      if @line.is_empty() and piece.size < rest.size {
        @add_whole_line(piece)
        rest = rest[piece.size + 1..]
      } else {
        @extend_line(piece)
        rest = rest[piece.size..]
      }
    }
  }
}

// Ends the log and returns each sensor's part of it, or fails with its first fault.
pub fn Parser.finish(take self) -> List<Log> {
  claim if succeeds { grammar.reads_as(old @fed, old @layout, result) }
  claim if fails failure { grammar.fails_as(old @fed, old @layout, failure) }

  if @found.first_fault is some(fault) { fail fault }

  // The part that was kept shows whether the last line is ignored.
  proof kept_part_is_enough(open_line(@fed), @layout.columns)

  // Only its LF shows that a reading is whole: `60,-1` may be the start of `60,-15`.
  if text_unless_ignored(@line) is not none { fail Failure.unfinished(@found.line_number) }

  Parser { layout, found, .. } = take self
  Findings { readings: by_sensor, latest_minute, .. } = take found
  var logs = List<Log>()
  for i, readings in take by_sensor {
    if readings.is_empty() { fail Failure.empty(layout.sensors[i].name) }
    last_minute = latest_minute else panic("a reading has a minute")

    // allow(slow-guard): it's one pass over the readings, once in a run.
    logs.push(Log { readings, last_minute })
  }

  logs
}

// Most lines arrive in one piece, and it's faster to read those where they are than to copy them.
fn Parser.add_whole_line(edit self, line: [u8]) {
  proved require @line.is_empty() and not line.has('\n')
  claim @fed == old @fed + line + ['\n']

  proof line_extends(@fed, line)
  proof line_ends(@fed + line)
  @fed = proof_only(@fed + line + ['\n'])
  if @found.first_fault is not none { return }
  @found.add_line(line, @layout)
}

fn Parser.extend_line(edit self, piece: [u8]) {
  proved require not piece.has('\n')
  claim @fed == old @fed + piece

  proof line_extends(@fed, piece)
  @fed = proof_only(@fed + piece)
  @line.extend(piece.first_items(max_kept_bytes - @line.size))
}

fn Parser.end_line(edit self) {
  claim @fed == old @fed + ['\n']

  // The open line joins the ended ones.
  proof line_ends(@fed)

  // The part of it that was kept can stand for it.
  proof kept_part_is_enough(open_line(@fed), @layout.columns)
  @fed = proof_only(@fed + ['\n'])
  if @found.first_fault is not none { return }
  @found.add_line(@line, @layout)
  @line.clear()
}

// Counts a line, and records its readings or its fault. This and `accept_line` are inline so that
// an ignored line doesn't cost a call.
inline fn Findings.add_line(edit self, line: [u8], layout: Layout) {
  proved require @first_fault is none  // Later lines are skipped faster if the caller tests this.
  proved require @readings.size == layout.sensors.size

  @accept_line(line, layout) catch fault { @first_fault = fault }
  @line_number += 1
}

inline fn Findings.accept_line(edit self, line: [u8], layout: Layout) {
  proved require @readings.size == layout.sensors.size
  claim @readings.size == (old @readings).size

  text = text_unless_ignored(line) else return
  (minute, row) = parse_line(text, layout.columns, @line_number)
  if @latest_minute is some(latest) and minute <= latest { fail Failure.order(@line_number) }
  @latest_minute = minute
  add_row(layout, minute, row, edit @readings)
}

// Adds a reading for each sensor that has a temperature in this row.
fn add_row(layout: Layout, minute: Minute, row: Row, edit readings: List<List<Reading>>) {
  proved require readings.size == layout.sensors.size
  claim readings.size == (old readings).size
  claim every i, sensor in layout.sensors {
    readings[i] == with_reading((old readings)[i], minute, coldest_of(row, sensor.probes))
  }

  for i, sensor in layout.sensors {
    if coldest_of(row, sensor.probes) is some(temperature) {
      readings[i].push(Reading { minute, temperature })
    }
  }
}

spec fn with_reading(readings: [Reading], minute: Minute, measured: Temperature?) -> [Reading] {
  temperature = measured else return readings
  readings + [Reading { minute, temperature }]
}

// The line without one CR at its end, or none if it's then empty or a comment.
fn text_unless_ignored(line: [u8]) -> [u8]? {
  text = line.strip_suffix("\r") else line
  if text.is_empty() or text.starts_with("#") { none } else { text }
}

// Reads MINUTE and a field for each column. The form of them all is checked before any range.
fn parse_line(line: [u8], columns: ColumnCount, line_number: Int) -> (Minute, Row) {
  claim if not grammar.is_well_formed(line, columns) {
    fails Failure.malformed(line_number)
  } else if not grammar.is_in_range(line) {
    fails Failure.range(line_number)
  } else {
    succeeds and result.0 == grammar.minute_in(line) and is_row_of(line, result.1)
  }

  (minute_field, some(fields)) = line.cut(',') else fail Failure.malformed(line_number)
  number = numbers.parse_whole(minute_field, 7) else fail Failure.malformed(line_number)

  var row: Row = [none; max_columns], column = 0, are_in_range = true
  for field in fields.split(',') {
    invariant 0 <= column <= columns and column <= grammar.fields_in(line).size
    invariant _rest.remaining() == grammar.fields_in(line)[column..]
    invariant every i in 0..column { grammar.is_field(grammar.fields_in(line)[i]) }
    invariant are_in_range
      == every i in 0..column { grammar.is_field_in_range(grammar.fields_in(line)[i]) }
    invariant if are_in_range {
      every i in 0..column { row[i] == grammar.temperature_at(line, i) }
    }

    invariant every i in column..max_columns { row[i] is none }

    if column == columns { fail Failure.malformed(line_number) }
    if not field.is_empty() {
      hundredths = numbers.parse_hundredths(field) else fail Failure.malformed(line_number)
      if Temperature.of(hundredths) is some(temperature) {
        row[column] = temperature
      } else {
        are_in_range = false
      }
    }

    column += 1
  }

  if column < columns { fail Failure.malformed(line_number) }
  if not are_in_range { fail Failure.range(line_number) }
  (Minute.of(number) else fail Failure.range(line_number), row)
}

// A sensor's temperature is the coldest that any of its probes gave (R12).
fn coldest_of(row: Row, probes: [Column]) -> Temperature? {
  claim every line: List<u8> {
    if is_row_of(line, row) { result == grammar.temperature_in(line, probes) }
  }

  var coldest: Temperature? = none
  for probe in probes {
    temperature = row[probe] else continue
    coldest = min(coldest else temperature, temperature)
  }

  coldest
}

spec fn is_row_of(line: [u8], row: Row) -> Bool {
  every column in 0..max_columns { row[column] == grammar.temperature_at(line, column) }
}

// The minutes rise, and none is after `latest_minute`.
spec fn rise_to(readings: [Reading], latest_minute: Int?) -> Bool {
  (every i in 1..readings.size { readings[i - 1].minute < readings[i].minute })
    and if readings.last() is some(last) { latest_minute is some(latest) and last.minute <= latest }
}

spec fn are_each_sensors(lines: [List<u8>], layout: Layout, readings: [List<Reading>]) -> Bool {
  readings.size == layout.sensors.size and every i, sensor in layout.sensors {
    grammar.are_readings_in(lines, sensor.probes, readings[i])
  }
}

spec fn kept_part(line: [u8]) -> [u8] { line[..min(line.size, max_kept_bytes)] }

// An LF ends the open line.
proof fn line_ends(log: [u8]) {
  claim ended_lines(log + ['\n']) == ended_lines(log) + [open_line(log)]
  claim open_line(log + ['\n']) == []
}

// Any other bytes extend it.
proof fn line_extends(log: [u8], piece: [u8]) {
  require not piece.has('\n')
  decreases log.size
  claim ended_lines(log + piece) == ended_lines(log)
  claim open_line(log + piece) == open_line(log) + piece

  if log.cut('\n') is (first, some(rest)) {
    line_extends(rest, piece)
    parts_join(first, '\n', rest + piece)
  }
}

// A line that's cut short means what the whole line does.
proof fn kept_part_is_enough(line: [u8], columns: ColumnCount) {
  spec whole = grammar.text_of(line)
  spec kept = grammar.text_of(kept_part(line))
  claim grammar.is_ignored(kept) == grammar.is_ignored(whole)
  claim kept == whole
    or not (grammar.is_well_formed(kept, columns) or grammar.is_well_formed(whole, columns))

  // A reading has at most 16 fields, so it's never cut.
  fields_are_short(whole.cut(',').1 else [])
}

// A field and its comma take at most 8 bytes.
proof fn fields_are_short(fields: [u8]) {
  decreases fields.size
  claim if every field in fields.parts(',') { grammar.is_field(field) } {
    fields.size < 8 * fields.parts(',').size
  }

  if fields.cut(',') is (first, some(rest)) { fields_are_short(rest) }
}

// Checks a temperature log, a piece at a time, and collects its readings. Minutes have to rise and
// are limited, so its memory is bounded however long the log or any line in it is.
import ./failure { Failure }
import ./grammar
import ./maturity { Minute, Reading, Readings, Temperature }
import ./numbers

// One byte more than any reading takes. That much of a longer line is still either a comment or
// malformed, as the whole line is, so the rest needn't be kept.
const max_kept_bytes = "0000000,-000.00\r".size + 1

pub type Parser {
  readings: List<Reading> = [],
  latest_minute: Minute? = none,  // A missed reading counts here too (R9).
  line: List<u8> = [],            // The start of the line that hasn't ended yet.
  line_number: Int = 1,
  first_fault: Failure? = none,
}
  claim every i in 1..@readings.size { @readings[i - 1].minute < @readings[i].minute }
  claim if @readings.last() is some(last) {
    @latest_minute is some(latest) and last.minute <= latest
  }

pub fn Parser.new() -> Parser { Parser {} }

// Takes the log's next bytes, which may end anywhere in a line. A fault is held for `finish`, since
// input that turns out to be unreadable has to be reported first.
pub fn Parser.feed(edit self, bytes: [u8]) {
  for byte in bytes {
    if byte == '\n' { @end_line() } else if @line.size < max_kept_bytes { @line.push(byte) }
  }
}

// Ends the log, and returns its readings without the missed ones, or fails with its first fault.
pub fn Parser.finish(take self) -> Readings {
  @end_line()
  if @first_fault is some(fault) { fail fault }
  if @readings.is_empty() { fail Failure.empty }

  // allow(slow-guard): it's one pass over the readings, once in a run.
  @readings
}

fn Parser.end_line(edit self) {
  if @first_fault is not none { return }
  @accept_line() catch fault { @first_fault = fault }
  @line.clear()
  @line_number += 1
}

fn Parser.accept_line(edit self) {
  line = @line.strip_suffix("\r") else @line[..]
  if line.is_empty() or line.starts_with("#") { return }

  (minute, measured) = parse_line(line, @line_number)
  if @latest_minute is some(latest) and minute <= latest { fail Failure.order(@line_number) }
  @latest_minute = minute
  if measured is some(temperature) { @readings.push(Reading { minute, temperature }) }
}

// Reads `MINUTE,TEMPERATURE`. The form of both fields is checked before the range of either.
fn parse_line(line: [u8], line_number: Int) -> (Minute, Temperature?) {
  claim if not grammar.is_well_formed(line) {
    fails Failure.malformed(line_number)
  } else if not grammar.is_in_range(line) {
    fails Failure.range(line_number)
  } else {
    succeeds and result.0 == grammar.minute_in(line) and result.1 == grammar.temperature_in(line)
  }

  (minute_field, some(temperature_field)) = line.cut(',') else fail Failure.malformed(line_number)
  number = numbers.parse_whole(minute_field, 7) else fail Failure.malformed(line_number)
  hundredths = numbers.parse_hundredths(temperature_field)
  if hundredths is none and not temperature_field.is_empty() { fail Failure.malformed(line_number) }

  minute = Minute.of(number) else fail Failure.range(line_number)
  measured = hundredths else return (minute, none)
  (minute, Temperature.of(measured) else fail Failure.range(line_number))
}

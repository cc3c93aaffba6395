// What a run should print, worked out slowly from the spec. It calls none of the program's code.
import server/scenarios { CommandResult }

pub fn certified(degree_hours: Str, strike: Int) -> CommandResult {
  CommandResult { stdout: "status certified\nmaturity {degree_hours}\nstrike {strike}\n" }
}

pub fn pending(degree_hours: Str, estimate: Str) -> CommandResult {
  CommandResult {
    exit_code: 1,
    stdout: "status pending\nmaturity {degree_hours}\nestimate {estimate}\n",
  }
}

pub fn refused(degree_hours: Str, start: Int, end: Int) -> CommandResult {
  stdout = "status refused\nmaturity {degree_hours}\ngap {start} {end}\n"
  CommandResult { exit_code: 3, stdout, stderr: "refused: gap\n" }
}

// `summary` with the lines that `--sensors` adds to it.
pub fn governed(summary: CommandResult, name: Str, sensors: [Str]) -> CommandResult {
  lines = sensors.map(sensor => "sensor {sensor}\n").join("")
  CommandResult { ..summary, stdout: "{summary.stdout}governs {name}\n{lines}" }
}

pub fn failed(message: Str) -> CommandResult {
  CommandResult { exit_code: 2, stderr: "error: {message}\n" }
}

// The target is in °C·h, and the datum and all temperatures are in hundredths of °C.
pub data Settings { target: Int, datum: Int, max_gap: Int }

// A minute and its temperature, which is none for a missed reading.
pub type Entry = (Int, Int?)

fn tenths_text(units: Int) -> Text { "{units / 12_000}.{units % 12_000 / 1200}" }

// R1 to R8 and R10 on a valid log, a minute at a time and with no division.
pub fn Settings.verdict(self, entries: [Entry]) -> CommandResult {
  var previous: (Int, Int)? = none, units = 0
  for (minute, measured) in entries {
    temperature = measured else continue
    if previous is some((start, start_temperature)) {
      if minute - start > @max_gap { return refused(tenths_text(units), start, minute) }
      for now in start + 1..=minute {
        units += max(0, start_temperature + temperature - 2 * @datum)
        if units >= 12_000 * @target { return certified(tenths_text(units), now) }
      }
    }

    previous = (minute, temperature)
  }

  (last_minute, last_temperature) = previous else return failed("empty")
  if entries.last_where(entry => entry.1 is none) is some((missed, _))
      and missed - last_minute > @max_gap {
    return refused(tenths_text(units), last_minute, missed)
  }

  if last_temperature <= @datum { return pending(tenths_text(units), "none") }

  // An estimate can be 600 million minutes away, so this strides while it stays short of the
  // target.
  var wait = 0
  for stride in [1_000_000, 1000, 1] {
    while units + 2 * (last_temperature - @datum) * (wait + stride) < 12_000 * @target {
      wait += stride
    }
  }

  pending(tenths_text(units), "{last_minute + wait + 1}")
}

// Every way to write a number's digits, point and sign, with 9 standing for any digit.
fn shapes(signs: [Str], max_digits: Int, endings: [Str]) -> List<Text> {
  var all = List<Text>()
  for sign in signs {
    for digits in 1..=max_digits {
      for ending in endings { all.push("{sign}{"9".repeat(digits)}{ending}") }
    }
  }

  all
}

const minute_shapes = shapes([""], 7, [""])
const temperature_shapes = shapes(["", "-"], 3, ["", ".9", ".99"])

fn has_shape(text: [u8], allowed: [Text]) -> Bool {
  shape = text.map(byte => if byte.is_digit() { '9' } else { byte })
  allowed.any(one => one.bytes == shape[..])
}

// The value in hundredths of a number that has one of those shapes.
fn hundredths_in(text: [u8]) -> Int {
  var value = 0, place = 100, is_past_point = false
  for byte in text {
    if byte == '.' { is_past_point = true }
    if not byte.is_digit() { continue }
    if is_past_point { place /= 10 } else { value *= 10 }
    value += place * (Int(byte) - 48)
  }

  if text[0] == '-' { -value } else { value }
}

// The outcome for any bytes at all, with the whole log in memory and no line cut short.
pub fn Settings.outcome(self, log: [u8]) -> CommandResult {
  var entries = List<Entry>()
  lines = log.split('\n').list()
  for index, ended in lines {
    line = if ended.last() == '\r' { ended[..ended.size - 1] } else { ended }
    if line.is_empty() or line[0] == '#' { continue }
    if index == lines.size - 1 { return failed("unfinished {index + 1}") }

    fields = line.split(',').list()
    is_well_formed = fields.size == 2
      and has_shape(fields[0], minute_shapes)
      and (fields[1].is_empty() or has_shape(fields[1], temperature_shapes))
    if not is_well_formed { return failed("malformed {index + 1}") }

    minute = hundredths_in(fields[0]) / 100
    measured: Int? = if fields[1].is_empty() { none } else { hundredths_in(fields[1]) }
    if minute > 1_000_000 or (measured is some(value) and not -5000 <= value <= 12_000) {
      return failed("range {index + 1}")
    }

    if entries.any(entry => entry.0 >= minute) { return failed("order {index + 1}") }
    entries.push((minute, measured))
  }

  @verdict(entries)
}

const target_shapes = shapes([""], 6, [""])
const max_gap_shapes = shapes([""], 4, [""])

// An option's value as `Settings` holds it, or none if it has the wrong form or range.
fn option_value(name: Str, text: Str) -> Int? {
  (allowed, divisor, low, high) = match name {
    "--target" => (target_shapes, 100, 1, 100_000)
    "--datum" => (temperature_shapes, 1, -2000, 2000)
    else => (max_gap_shapes, 100, 1, 1440)
  }

  if not has_shape(text, allowed) { return none }
  value = hundredths_in(text) / divisor
  if low <= value <= high { value } else { none }
}

// A whole run, with these files on the disk and `input` on standard input.
pub fn run(arguments: [Text], files: Map<Text, Text>, input: Str) -> CommandResult {
  var values = Map<Text, Int>(), file: Text? = none, open_option: Text? = none
  for argument in arguments {
    if open_option.take() is some(name) {
      values[name] = option_value(name, argument) else return failed("bad-option")
    } else if argument is "--target" | "--datum" | "--max-gap" and not values.has(argument) {
      open_option = argument
    } else if argument.starts_with("--") or file is not none {
      return failed("bad-option")
    } else {
      file = argument
    }
  }

  settings = Settings {
    target: values.get("--target") else return failed("missing-option"),
    datum: values.get("--datum") else return failed("missing-option"),
    max_gap: values.get("--max-gap") else return failed("missing-option"),
  }

  name = file else return settings.outcome(input)
  settings.outcome(files.get(name) else return failed("unreadable"))
}

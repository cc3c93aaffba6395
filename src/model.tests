// What a run should print, worked out slowly from the spec. It calls none of the program's code.
import server/scenarios { CommandResult }

pub fn certified(degree_hours: Str, strike: Int) -> CommandResult {
  CommandResult { stdout: "status certified\nmaturity {degree_hours}\nstrike {strike}\n" }
}

pub fn pending(degree_hours: Str, estimate: Str) -> CommandResult {
  CommandResult {
    exit_code: 1,
    stdout: "status pending\nmaturity {degree_hours}\nestimate {estimate}\n",
  }
}

pub fn refused(degree_hours: Str, start: Int, end: Int) -> CommandResult {
  stdout = "status refused\nmaturity {degree_hours}\ngap {start} {end}\n"
  CommandResult { exit_code: 3, stdout, stderr: "refused: gap\n" }
}

// `summary` with the lines that `--sensors` adds to it.
pub fn governed(summary: CommandResult, name: Str, sensors: [Str]) -> CommandResult {
  lines = sensors.map(sensor => "sensor {sensor}\n").join("")
  CommandResult { ..summary, stdout: "{summary.stdout}governs {name}\n{lines}" }
}

pub fn failed(message: Str) -> CommandResult {
  CommandResult { exit_code: 2, stderr: "error: {message}\n" }
}

// The target is in °C·h, and the datum, S and all temperatures are in hundredths of °C.
pub data Settings { target: Int, datum: Int, max_gap: Int, max_spike: Int? = none }

// A minute and its temperature, which is none for a missed reading.
pub type Entry = (Int, Int?)

// A minute and a temperature for each column, which is none for an empty field.
pub type Row = (Int, List<Int?>)

fn tenths_text(units: Int) -> Text { "{units / 12_000}.{units % 12_000 / 1200}" }

// R16 and R17: the log as the engineer would leave it, having blanked its spikes by hand.
pub fn blanked(entries: [Entry], max_spike: Int) -> List<Entry> {
  List.filled_by(entries.size, i => {
    (minute, measured) = entries[i]
    before = entries[..i].filter_map(entry => entry.1).last() else return entries[i]
    after = entries[i + 1..].filter_map(entry => entry.1).first() else return entries[i]
    is_spike = measured is some(temperature) and temperature > max(before, after) + max_spike
    (minute, if is_spike { none } else { measured })
  })
}

// One sensor's outcome on a valid log. For R18, it does without any reading that the coldest
// possible next line would turn into a spike.
pub fn Settings.verdict(self, entries: [Entry]) -> CommandResult {
  max_spike = @max_spike else return @summed(entries)
  (last_minute, _) = entries.last() else return failed("empty")
  if last_minute == 1_000_000 { return @summed(blanked(entries, max_spike)) }

  coldest: Entry = (last_minute + 1, -5000)
  settled = blanked(entries + [coldest], max_spike)[..entries.size]

  // R19: without its missed readings, R10 can't refuse a log.
  if entries.filter(entry => entry.1 is not none).last_items(2) is [before, last]
      and not settled.has(last)
      and max(last.0 - before.0, last_minute - last.0) <= @max_gap {
    return @summed(settled.filter(entry => entry.1 is not none))
  }

  @summed(settled)
}

// R1 to R8 and R10 on a valid log, a minute at a time and with no division.
pub fn Settings.summed(self, entries: [Entry]) -> CommandResult {
  var previous: (Int, Int)? = none, units = 0
  for (minute, measured) in entries {
    temperature = measured else continue
    if previous is some((start, start_temperature)) {
      if minute - start > @max_gap { return refused(tenths_text(units), start, minute) }
      for now in start + 1..=minute {
        units += max(0, start_temperature + temperature - 2 * @datum)
        if units >= 12_000 * @target { return certified(tenths_text(units), now) }
      }
    }

    previous = (minute, temperature)
  }

  (last_minute, last_temperature) = previous else return failed("empty")
  if entries.last_where(entry => entry.1 is none) is some((missed, _))
      and missed - last_minute > @max_gap {
    return refused(tenths_text(units), last_minute, missed)
  }

  if last_temperature <= @datum { return pending(tenths_text(units), "none") }

  // An estimate can be 600 million minutes away, so this strides while it stays short of the
  // target.
  var wait = 0
  for stride in [1_000_000, 1000, 1] {
    while units + 2 * (last_temperature - @datum) * (wait + stride) < 12_000 * @target {
      wait += stride
    }
  }

  pending(tenths_text(units), "{last_minute + wait + 1}")
}

// The names among the entries of `--sensors`, in order of first appearance.
pub fn names_in(list: [Text]) -> List<Text> { Set.of(list.filter(entry => entry != "-")).keys() }

// R12: what a log of this sensor alone would hold.
pub fn entries_of(name: Str, list: [Text], rows: [Row]) -> List<Entry> {
  rows.map(((minute, fields)) => {
    var measured = List<Int>()
    for column, field in fields {
      if list[column] == name and field is some(temperature) { measured.push(temperature) }
    }

    (minute, measured.min())
  })
}

// A sensor's outcome, and the words of its three lines, from which the pour's is worked out.
data Alone { name: Text, outcome: CommandResult, status: Text, maturity: Text, third_line: Text }

// The third line's first number. For `estimate none`, it's later than any minute.
fn Alone.minute(self) -> Int { @third_line.words().list()[1].to_int() else Int.max_value() }

fn Alone.tenths(self) -> Int {
  @maturity.replace(".", "").to_int() else panic("it's a number")
}

// R11 to R19 on a valid log.
fn Settings.pour_verdict(self, list: [Text], rows: [Row]) -> CommandResult {
  var sensors = List<Alone>()
  for name in names_in(list) {
    outcome = @verdict(entries_of(name, list, rows))
    [status, maturity, third_line] = outcome.stdout.lines() else return failed("empty {name}")
    sensors.push(Alone {
      name,
      outcome,
      status: status.trim_prefix("status "),
      maturity: maturity.trim_prefix("maturity "),
      third_line,
    })
  }

  status = ["refused", "pending"].first_where(word => sensors.any(one => one.status == word))
    else "certified"
  candidates = sensors.filter(one => one.status == status)
  minutes = candidates.map(one => one.minute())
  deciding = if status == "refused" { minutes.min() } else { minutes.max() }
  governing = candidates.filter(one => one.minute() == deciding)[0]

  var summary = copy governing.outcome
  least = sensors.sorted_by(one => one.tenths())[0].maturity
  if status != "certified" {
    summary.stdout = "status {status}\nmaturity {least}\n{governing.third_line}\n"
  }

  strikes = sensors.filter(one => one.status == "certified").map(one => one.minute())
  if status == "pending" and strikes.max() is some(latest) and latest > governing.minute() {
    summary = pending(least, "{latest}")
  }

  lines = sensors.map(one => "{one.name} {one.status} {one.maturity} {one.third_line}")
  governed(summary, governing.name, lines.map(line => line[..]))
}

// The outcome of a valid log. `list` has the entries of `--sensors`, and is empty without it.
pub fn Settings.outcome_of_rows(self, rows: [Row], list: [Text]) -> CommandResult {
  if list.is_empty() {
    return @verdict(rows.map(((minute, measured)) => (minute, measured[0])))
  }

  @pour_verdict(list, rows)
}

// Every way to write a number's digits, point and sign, with 9 standing for any digit.
fn shapes(signs: [Str], max_digits: Int, endings: [Str]) -> List<Text> {
  var all = List<Text>()
  for sign in signs {
    for digits in 1..=max_digits {
      for ending in endings { all.push("{sign}{"9".repeat(digits)}{ending}") }
    }
  }

  all
}

const minute_shapes = shapes([""], 7, [""])
const temperature_shapes = shapes(["", "-"], 3, ["", ".9", ".99"])

fn has_shape(text: [u8], allowed: [Text]) -> Bool {
  shape = text.map(byte => if byte.is_digit() { '9' } else { byte })
  allowed.any(one => one.bytes == shape[..])
}

// The value in hundredths of a number that has one of those shapes.
fn hundredths_in(text: [u8]) -> Int {
  var value = 0, place = 100, is_past_point = false
  for byte in text {
    if byte == '.' { is_past_point = true }
    if not byte.is_digit() { continue }
    if is_past_point { place /= 10 } else { value *= 10 }
    value += place * (Int(byte) - 48)
  }

  if text[0] == '-' { -value } else { value }
}

// The outcome for any bytes at all, with the whole log in memory and no line cut short.
pub fn Settings.outcome(self, log: [u8], list: [Text] = []) -> CommandResult {
  var rows = List<Row>()
  lines = log.split('\n').list()
  for index, ended in lines {
    line = if ended.last() == '\r' { ended[..ended.size - 1] } else { ended }
    if line.is_empty() or line[0] == '#' { continue }
    if index == lines.size - 1 { return failed("unfinished {index + 1}") }

    fields = line.split(',').list()
    is_well_formed = fields.size == 1 + max(list.size, 1)
      and has_shape(fields[0], minute_shapes)
      and fields[1..].all(field => field.is_empty() or has_shape(field, temperature_shapes))
    if not is_well_formed { return failed("malformed {index + 1}") }

    minute = hundredths_in(fields[0]) / 100
    measured =
      fields[1..].map(field => if field.is_empty() { none } else { some(hundredths_in(field)) })
    if minute > 1_000_000
        or measured.any(one => one is some(value) and not -5000 <= value <= 12_000) {
      return failed("range {index + 1}")
    }

    if rows.any(row => row.0 >= minute) { return failed("order {index + 1}") }
    rows.push((minute, measured))
  }

  @outcome_of_rows(rows, list)
}

const target_shapes = shapes([""], 6, [""])
const max_gap_shapes = shapes([""], 4, [""])

// An option's value as `Settings` holds it, or none if it has the wrong form or range.
fn option_value(name: Str, text: Str) -> Int? {
  (allowed, divisor, low, high) = match name {
    "--target" => (target_shapes, 100, 1, 100_000)
    "--datum" => (temperature_shapes, 1, -2000, 2000)
    "--max-spike" => (temperature_shapes, 1, 100, 10_000)
    else => (max_gap_shapes, 100, 1, 1440)
  }

  if not has_shape(text, allowed) { return none }
  value = hundredths_in(text) / divisor
  if low <= value <= high { value } else { none }
}

const name_starts = "abcdefghijklmnopqrstuvwxyzABCDEFGHIJKLMNOPQRSTUVWXYZ0123456789"

fn is_name(entry: Str) -> Bool {
  1 <= entry.size <= 16
    and name_starts.bytes.has(entry.bytes[0])
    and entry.replace("-", "").bytes.all(byte => name_starts.bytes.has(byte))
}

fn is_sensor_list(list: [Text]) -> Bool {
  names = names_in(list)
  list.size <= 16 and names.size >= 1 and names.all(name => is_name(name))
}

// A whole run, with these files on the disk and `input` on standard input.
pub fn run(arguments: [Text], files: Map<Text, Text>, input: Str) -> CommandResult {
  var values = Map<Text, Int>(), file: Text? = none, open_option: Text? = none
  var list = List<Text>()
  for argument in arguments {
    if open_option == "--sensors" {
      open_option = none
      list = argument.split(',').map(entry => copy entry)
      if not is_sensor_list(list) { return failed("bad-option") }
    } else if open_option.take() is some(name) {
      values[name] = option_value(name, argument) else return failed("bad-option")
    } else if argument == "--sensors" and list.is_empty() {
      open_option = argument
    } else if argument is "--target" | "--datum" | "--max-gap" | "--max-spike"
        and not values.has(argument) {
      open_option = argument
    } else if argument.starts_with("--") or file is not none {
      return failed("bad-option")
    } else {
      file = argument
    }
  }

  if open_option is not none { return failed("missing-option") }
  settings = Settings {
    target: values.get("--target") else return failed("missing-option"),
    datum: values.get("--datum") else return failed("missing-option"),
    max_gap: values.get("--max-gap") else return failed("missing-option"),
    max_spike: values.get("--max-spike"),
  }

  name = file else return settings.outcome(input, list)
  settings.outcome(files.get(name) else return failed("unreadable"), list)
}

// Generates runs for the tests: their arguments and their logs, valid or with faults.
import random { Rng }
import server/scenarios { CommandResult }
import ./maturity { Datum }
import ./model { Row, Settings }

// `options` spells `settings`, and `lines` spells `rows`. `list` has the entries of `--sensors`,
// and is empty for a plain log.
pub data Sample {
  settings: Settings,
  options: Text,
  list: List<Text>,
  rows: List<Row>,
  lines: List<Text>,
}

pub fn Sample.arguments(self) -> Text {
  if @list.is_empty() { @options } else { "{@options} --sensors {@list.join(",")}" }
}

// What the model says that the run gets.
pub fn Sample.expected(self) -> CommandResult { @settings.outcome_of_rows(@rows, @list) }

pub type Kind = plain | pour | spiky

// A run with no fault in its arguments or its lines.
pub fn valid(edit rng: Rng, kind: Kind) -> Sample {
  match kind {
    :plain => plain_log(edit rng)
    :pour => any_pour(edit rng)
    :spiky => spiky_pour(edit rng)
  }
}

// A log of these lines, each ended by LF.
pub fn log_of(lines: [Text]) -> Text { lines.map(line => "{line}\n").join("") }

// Runs from anywhere within the spec's Limits, with numbers in every spelling that it allows.

// Leans toward both ends of the range, at every scale.
fn number_in(edit rng: Rng, low: Int, high: Int) -> Int {
  offset = rng.between(0, (high - low) >> rng.below(20))
  match rng.below(3) {
    0 => low + offset
    1 => high - offset
    else => rng.between(low, high)
  }
}

fn whole_text(edit rng: Rng, number: Int, max_digits: Int) -> Text {
  number.zero_pad(rng.between(1, max_digits))
}

fn temperature_text(edit rng: Rng, hundredths: Int) -> Text {
  sign = if hundredths < 0 or (hundredths == 0 and rng.chance(0.5)) { "-" } else { "" }
  degrees = whole_text(edit rng, hundredths.abs() / 100, 3)
  fraction = hundredths.abs() % 100
  if fraction == 0 and rng.chance(0.5) { return "{sign}{degrees}" }
  if fraction % 10 == 0 and rng.chance(0.5) { return "{sign}{degrees}.{fraction / 10}" }
  "{sign}{degrees}.{fraction.zero_pad(2)}"
}

fn plain_rows(edit rng: Rng, max_gap: Int) -> List<Row> {
  // Each log has its own band of temperatures, and its own share of gaps and missed readings.
  coldest = number_in(edit rng, -5000, 12_000)
  trouble = [0.0, 0.0, 0.02, 0.3][rng.below(4)]
  var rows = List<Row>(), minute = number_in(edit rng, 0, 1_000_000)
  for _ in 0..number_in(edit rng, 0, 60) {
    if minute > 1_000_000 { break }
    precision = [1, 10, 100][rng.below(3)]
    temperature = number_in(edit rng, coldest, 12_000) / precision * precision
    rows.push((minute, [if rng.chance(trouble) { none } else { temperature }]))
    minute += number_in(edit rng, 1, max_gap)
    if rng.chance(trouble) { minute += number_in(edit rng, 1, 500_000) }
  }

  rows
}

fn options_for(edit rng: Rng, settings: Settings) -> Text {
  var options: List<Text> = [
    "--target {whole_text(edit rng, settings.target, 6)}",
    "--datum {temperature_text(edit rng, settings.datum)}",
    "--max-gap {whole_text(edit rng, settings.max_gap, 4)}",
  ]
  if settings.max_spike is some(limit) {
    options.push("--max-spike {temperature_text(edit rng, limit)}")
  }

  rng.shuffle(edit options)
  options.join(" ")
}

// A temperature for each column, each after a comma.
fn line_of(edit rng: Rng, minute: Int, fields: [Int?]) -> Text {
  var line = whole_text(edit rng, minute, 7)
  for field in fields {
    line.push(',')
    if field is some(value) { line.add(temperature_text(edit rng, value)) }
  }

  line
}

pub fn lines_for(edit rng: Rng, rows: [Row]) -> List<Text> {
  rows.map(((minute, fields)) => line_of(edit rng, minute, fields))
}

fn any_settings(edit rng: Rng) -> Settings {
  Settings {
    target: number_in(edit rng, 1, 100_000),
    datum: number_in(edit rng, -2000, 2000),
    max_gap: number_in(edit rng, 1, 1440),
    max_spike: if rng.chance(0.3) { number_in(edit rng, 100, 10_000) } else { none },
  }
}

fn plain_log(edit rng: Rng) -> Sample {
  settings = any_settings(edit rng)
  options = options_for(edit rng, settings)
  rows = plain_rows(edit rng, settings.max_gap)
  Sample { settings, options, list: [], rows, lines: lines_for(edit rng, rows) }
}

const sensor_names: List<Text> = [
  "a", "A", "7", "core", "edge", "edge-", "edge-2", "North-edge-09-zZ", "none", "top", "b", "c",
  "d", "e", "f", "g",
]

fn any_list(edit rng: Rng) -> List<Text> {
  var list = copy sensor_names
  rng.shuffle(edit list)
  list.truncate(if rng.chance(0.2) { 16 } else { rng.between(1, 5) })
  if rng.chance(0.5) {
    for _ in 0..rng.between(1, list.size) {
      list[rng.below(list.size)] = list[rng.below(list.size)]
    }

    for _ in 1..min(list.size, 3) { list[rng.below(list.size)] = "-" }
  }

  list
}

// Each column has its own band of temperatures and its own share of dropouts, and some die.
fn any_column(edit rng: Rng, size: Int) -> List<Int?> {
  coldest = number_in(edit rng, -5000, 12_000)
  dropouts = [0.0, 0.0, 0.0, 0.1][rng.below(4)]
  life = if rng.chance(0.1) { rng.between(0, size) } else { size }
  List.filled_by(size, i => {
    if i >= life or rng.chance(dropouts) {
      none
    } else {
      some(number_in(edit rng, coldest, 12_000))
    }
  })
}

// A pour with up to 16 columns, among them backup probes and dashes.
fn any_pour(edit rng: Rng) -> Sample {
  var settings = any_settings(edit rng)
  list = any_list(edit rng)
  minutes = plain_rows(edit rng, max(1, settings.max_gap / rng.between(1, 8))).map(row => row.0)
  var columns = list.map(_ => any_column(edit rng, minutes.size))

  // A copy makes two sensors tie.
  if rng.chance(0.3) { columns[rng.below(columns.size)] = columns[0] }

  // Most targets are within the log's reach, so that its sensors' statuses differ.
  if rng.chance(0.8) {
    settings.target = rng.between(1, 1 + minutes.size * settings.max_gap / 6)
  }

  rows = List.filled_by(minutes.size, i => (minutes[i], columns.map(column => column[i])))
  lines = lines_for(edit rng, rows)
  Sample { settings, options: options_for(edit rng, settings), list, rows, lines }
}

// A pour with `--max-spike`, whose temperatures differ by about S or twice that, so that spikes and
// near misses are both common. Some of these logs end at the last minute allowed.
fn spiky_pour(edit rng: Rng) -> Sample {
  max_spike = number_in(edit rng, 100, 5000)
  settings = Settings {
    target: rng.between(1, 150),
    datum: number_in(edit rng, -2000, 2000),
    max_gap: rng.between(60, 240),
    max_spike,
  }

  list = any_list(edit rng).first_items(3).filter(entry => entry != "-") + ["a"]
  size = rng.between(1, 12)
  start = if rng.chance(0.2) { 1_000_000 - 60 * (size - 1) } else { 0 }
  rows = List.filled_by(
    size,
    i => (
      start + 60 * i,
      list.map(_ => {
        steps = [0, 0, 0, 1, 1, 2][rng.below(6)]
        if rng.chance(0.15) { none } else { some(900 + steps * max_spike + rng.between(-1, 1)) }
      }),
    ),
  )
  lines = lines_for(edit rng, rows)
  Sample { settings, options: options_for(edit rng, settings), list, rows, lines }
}

// Small runs, which Stet generates and shrinks. Most steps and temperatures are near G and the
// datum, and the target is small, so that every status and the ties between them come up.

pub type Pause = Int where 1 <= it <= 40
pub type Warmth = Int where -2100 <= it <= 12_000
pub type SmallTarget = Int where 1 <= it <= 40
pub type SmallGap = Int where 20 <= it <= 60

// A line comes `pause` minutes after the one before it.
pub data Line { pause: Pause, temperature: Warmth? }
pub data Job { target: SmallTarget, datum: Datum, max_gap: SmallGap, lines: List<Line> }

fn degrees_text(hundredths: Int) -> Text {
  sign = if hundredths < 0 { "-" } else { "" }
  "{sign}{hundredths.abs() / 100}.{(hundredths.abs() % 100).zero_pad(2)}"
}

pub fn Job.sample(self) -> Sample {
  var rows = List<Row>(), lines = List<Text>(), minute = -1
  for line in @lines {
    minute += line.pause
    rows.push((minute, [line.temperature.map(hundredths => Int(hundredths))]))
    lines.push("{minute},{line.temperature.map(hundredths => degrees_text(hundredths)) else ""}")
  }

  settings = Settings { target: @target, datum: @datum, max_gap: @max_gap }
  options = "--target {@target} --datum {degrees_text(@datum)} --max-gap {@max_gap}"
  Sample { settings, options, list: [], rows, lines }
}

// Comments, empty lines and line ends.

pub type Filler = empty_line | comment(List<u8>)

// What to put before a line, and how to end it.
pub data Spacing { fillers: List<Filler>, is_crlf: Bool }

pub fn Spacing.around(self, line: Str) -> List<u8> {
  ending = if @is_crlf { "\r\n" } else { "\n" }
  var bytes = List<u8>()
  for filler in @fillers {
    if filler is :comment(note) {
      bytes.append(concat(["#", note.filter(byte => byte != '\n')]))
    }

    bytes.extend(ending)
  }

  concat([bytes, line, ending])
}

// The lines among comments and empty lines. The last is empty, and follows the last LF.
fn with_fillers(edit rng: Rng, readings: [Text]) -> List<List<u8>> {
  var lines = List<List<u8>>()
  for line in readings + [""] {
    if rng.chance(0.1) { lines.push([]) }
    if rng.chance(0.1) {
      lines.push(
        concat(["#", rng.bytes(rng.below([40, 200][rng.below(2)]))]).filter(b => b != '\n')
      )
    }

    lines.push(copy line.bytes)
  }

  lines
}

fn mix_line_ends(edit rng: Rng, edit lines: List<List<u8>>) {
  for edit line in lines {
    if rng.chance(0.3) { line.push('\r') }
  }
}

// A log of these readings with comments, empty lines and mixed line ends. It has no faulty line.
pub fn untidy_log(edit rng: Rng, readings: [Text]) -> List<u8> {
  var lines = with_fillers(edit rng, readings)
  mix_line_ends(edit rng, edit lines)
  lines.join(['\n'])
}

// Faults in a log or a command line.

// Fields on both sides of each limit on form and range. Paired up, they put two faults in one line.
const odd_minutes: List<Text> = [
  "", "0", "-0", "+5", "5.0", "1000000", "1000001", "9999999", "0000000", "00000000",
]

const odd_temperatures: List<Text> = [
  "", "-", "20", "20.", ".5", "20.123", "0020", "20,", "-50", "-050.00", "-50.01", "120", "120.01",
  "-999.99",
]

fn odd_byte(edit rng: Rng) -> u8 {
  if rng.chance(0.2) { return u8(rng.below(256)) }
  telling = "0019,.-+# \r\r\n/:".bytes
  telling[rng.below(telling.size)]
}

// Makes one change at line `at`, which may or may not leave the log valid.
fn disturb(edit rng: Rng, edit lines: List<List<u8>>, at: Int) {
  other = rng.below(lines.size)
  column = rng.below(lines[at].size + 1)
  minute = odd_minutes[rng.below(odd_minutes.size)]
  temperature = odd_temperatures[rng.below(odd_temperatures.size)]
  match rng.below(12) {
    0 => lines[at].insert(column, odd_byte(edit rng))
    1 => if column < lines[at].size { lines[at][column] = odd_byte(edit rng) }
    2 => if column < lines[at].size { lines[at].remove(column) }
    3 => lines[at].truncate(column)
    4 => for _ in 0..rng.below(30) { lines[at].push(odd_byte(edit rng)) }
    5 => lines[at] = concat([minute, ",", temperature])
    6 => lines.insert(at, concat([lines[other].cut(',').0, ",", temperature]))
    7 => lines.insert(at + 1, copy lines[at])
    8 => lines[at] = concat([lines[at].cut(',').0, ",{rng.between(-99, 199)}"])
    9 => lines[at] = concat(["{rng.between(900_000, 2_000_000)},", lines[at].cut(',').1 else []])
    10 => {
      var fields = lines[at].split(',').map(field => copy field)
      fields[rng.below(fields.size)] = copy temperature.bytes
      lines[at] = fields.join([','])
    }
    else => lines.swap(at, other)
  }
}

// An untidy log with up to three changes, and perhaps without its last LF.
pub fn disturbed_log(edit rng: Rng, readings: [Text]) -> List<u8> {
  var lines = with_fillers(edit rng, readings)
  for _ in 0..rng.below(4) { disturb(edit rng, edit lines, rng.below(lines.size)) }
  mix_line_ends(edit rng, edit lines)
  if rng.chance(0.2) { _ = lines.pop() }
  lines.join(['\n'])
}

// Options, names of files, and values on both sides of each limit on form and range.
const odd_arguments: List<Text> = [
  "--target", "--datum", "--max-gap", "--", "--Target", "--max", "--target=5", "-target", "", "-",
  "log", "absent", "0", "1", "-1", "1.5", "20", "20.01", "-20", "-20.01", "0020", "1440", "1441",
  "00060", "100000", "100001", "0000030", "+1", " 1", "--sensors", "--max-spike", "0.99", "100",
  "100.01",
]

const odd_lists: List<Text> = [
  "a",
  "0",
  "a,b",
  "-,a",
  "-",
  "-,-",
  "",
  "a,",
  "-a",
  "a_b",
  "a".repeat(16),
  "a".repeat(17),
  "{"-,".repeat(15)}a",
  "{"-,".repeat(16)}a",
]

// The sample's arguments, perhaps with sensors and the file `log`, and with up to three changes.
pub fn Sample.disturbed_arguments(self, edit rng: Rng) -> List<Text> {
  var words = @arguments().words().map(word => copy word)
  if rng.chance(0.3) {
    place = 2 * rng.below(4)
    words.insert(place, odd_lists[rng.below(odd_lists.size)])
    words.insert(place, "--sensors")
  }

  if rng.chance(0.5) { words.insert(2 * rng.below(4), "log") }
  for _ in 0..rng.below(4) {
    at = rng.below(words.size)
    word = odd_arguments[rng.below(odd_arguments.size)]
    match rng.below(5) {
      0 => words.insert(at, word)
      1 => words.push(word)
      2 => words.remove(at)
      3 => words.swap(at, rng.below(words.size))
      else => words[at] = word
    }
  }

  words
}

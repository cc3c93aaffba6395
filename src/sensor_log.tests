// A line that arrives whole is read in another way than one that comes in pieces, so this tries
// both.
fn readings_by_sensor(layout: Layout, log: [u8]) -> List<List<(Int, Int)>> {
  var parser = Parser.new(layout)
  for piece in log.chunks(each(1, 4096)) { parser.feed(piece) }
  parser.finish()
    .map(one => one.readings.map(reading => (Int(reading.minute), Int(reading.temperature))))
}

fn parse(log: [u8]) -> List<(Int, Int)> { readings_by_sensor(Layout.plain(), log)[0] }

fn parse_pour(list: Str, log: [u8]) -> List<List<(Int, Int)>> {
  readings_by_sensor(Layout.parse(list) else panic("not a list of sensors"), log)
}

test "lines end in LF or CRLF, and an ignored last line needs neither" {
  long_comment = "# a comment that's longer than a reading{".".repeat(max_kept_bytes)}\r"
  last = each("", "\r", "#", "# a comment\r", long_comment[..])
  expect parse("0,20{each("\n", "\r\n")}60,-1.25{each("\n", "\r\n")}{last}")
    == [(0, 2000), (60, -125)]
}

test "any other last line with no LF is unfinished, whatever it holds" {
  last = each(
    "60,-1.25",
    "60,-1.25\r",
    "60,",
    "6",
    "hot",
    " ",
    "\r\r",
    "60,121",
    "5,1",
    "0000060,-001.25\r# note",
  )
  expect parse("5,1\n\n{last}") fails Failure.unfinished(3)
}

test "unfinished comes after an earlier line's fault, and before empty" {
  expect parse("hot\n60,2") fails Failure.malformed(1)
  expect parse("0,121\n60,2") fails Failure.range(1)
  expect parse("0,\n0,\n60,2") fails Failure.order(2)
  expect parse(each("0,", "0,20")) fails Failure.unfinished(1)
}

test "missed readings, comments and empty lines leave no reading" {
  expect parse("# slab\n\n0,\n\r\n30,5\n#\n60,\r\n") == [(30, 500)]
  expect parse(concat(["#", [0xff, 0, '\r', 0xc3], "x".repeat(200), "\n0,5\n"])) == [(0, 500)]
}

test "the limits are inclusive" {
  expect parse("0,-50\n1000000,120\n") == [(0, -5000), (1_000_000, 12_000)]
  expect parse("{each("1000001,0", "1000001,", "0,-50.01", "0,120.01")}\n") fails Failure.range(1)
}

test "the longest reading is read whole, and nothing may follow it" {
  expect parse("0000060,-001.25\r\n") == [(60, -125)]
  expect parse(
    "0000060,-001.25{each("0", "\r\r", "\r0", "\r\r\r", "\r# note")}\n"
  ) fails Failure.malformed(1)
}

test "a line of any other form is malformed" {
  line = each(
    "0",
    ",",
    ",5",
    "0,5,",
    "0,,",
    "0, 5",
    " ",
    " # note",
    "-1,5",
    "00000000,5",
    "0,5\r\r",
    "\r\r",
    "0,5\r1,5",
    "\u{feff}0,5",
  )
  expect parse("{line}\n") fails Failure.malformed(1)
}

test "minutes have to rise, missed readings included" {
  lines = each("5,1\n5,1", "5,1\n4,1", "5,\n5,1", "5,1\n5,", "0,\n0,")
  expect parse("{lines}\n") fails Failure.order(2)
}

test "a line's form comes before its range, and its range before its order" {
  expect parse("5,1\n9999999,hot\n") fails Failure.malformed(2)
  expect parse("5,1\n4,121\n") fails Failure.range(2)
}

test "the first faulty line wins, and ignored lines are counted" {
  expect parse("# slab\n\n5,\n5,\nhot\n") fails Failure.order(4)
}

test "a log with no remaining readings is empty" {
  expect parse(each("", "\n", "\r", "# none\n10,\n")) fails Failure.empty(none)
}

test "it doesn't matter where the input is cut into pieces" {
  comment = "# a comment that's longer than a reading{".".repeat(max_kept_bytes)}"
  log = concat([comment, "\r\n0,-4\r\n\r\n30,\n0000060,-001.25\r\n"])
  cut = each(0..=log.size)
  var parser = Parser.new(Layout.plain())
  parser.feed(log[..cut])
  parser.feed(log[cut..])
  expect parser.finish()[0].readings
    == [Reading { minute: 0, temperature: -400 }, Reading { minute: 60, temperature: -125 }]
}

test "each sensor gets its own column's readings, and nobody gets a dash's" {
  expect parse_pour("a,-,b", "0,1,2,3\n10,,-50,4\n20,5,,\n30,,,\n")
    == [[(0, 100), (20, 500)], [(0, 300), (10, 400)]]
}

test "a sensor with backup probes gets the coldest that isn't empty" {
  expect parse_pour("a,a,b,a", "0,1,2,-9,3\n1,3,-2,,1\n2,2,3,,0\n3,,7,,\n4,,,8,\n")
    == [[(0, 100), (1, -200), (2, 0), (3, 700)], [(0, -900), (4, 800)]]
}

test "too few or too many fields is malformed, even if they're empty" {
  expect parse_pour(
    "a,-",
    "{each("0", "0,", "0,1", "0,1,2,", "0,1,2,3", "0,,,")}\n",
  ) fails Failure.malformed(1)
}

test "a dash's column and a warmer backup are checked like any other" {
  list = each("a,-", "a,a")
  expect parse_pour(list, "0,1,hot\n") fails Failure.malformed(1)
  expect parse_pour(list, "0,1,120.01\n") fails Failure.range(1)
}

test "the whole line's form comes before any range, and its ranges before its order" {
  expect parse_pour(
    "a,b",
    "5,1,1\n{each("6,121,hot", "6,121", "6,121,1,1", "9999999,1,hot")}\n",
  ) fails Failure.malformed(2)
  expect parse_pour("a,b", "5,1,1\n{each("4,1,121", "4,121,1", "4,121,")}\n") fails Failure.range(2)
}

test "the first sensor with no real reading is named, once the lines are checked" {
  expect parse_pour("-,a,b", each("", "0,1,,\n", "0,,,1\n")) fails Failure.empty("a")
  expect parse_pour("a,c,b,a", "0,,,,1\n") fails Failure.empty("c")
  expect parse_pour("a,b", "0,1,\n1,1,") fails Failure.unfinished(2)
}

test "the longest line of 16 columns is read whole, and nothing may follow it" {
  list = "{"-,".repeat(15)}a"
  line = "0000060{",-001.25".repeat(16)}"
  expect parse_pour(list, "{line}\r\n") == [[(60, -125)]]
  expect parse_pour(
    list,
    "{line}{each("0", ",", "\r\r", "\r0", "\r\r\r", "\r# note")}\n",
  ) fails Failure.malformed(1)
}

fn parse(log: [u8]) -> List<(Int, Int)> {
  var parser = Parser.new()
  parser.feed(log)
  parser.finish().readings.map(reading => (Int(reading.minute), Int(reading.temperature)))
}

test "lines end in LF or CRLF, and an ignored last line needs neither" {
  last = each("", "\r", "#", "# a comment that's longer than a reading\r")
  expect parse("0,20{each("\n", "\r\n")}60,-1.25{each("\n", "\r\n")}{last}")
    == [(0, 2000), (60, -125)]
}

test "any other last line with no LF is unfinished, whatever it holds" {
  last = each(
    "60,-1.25",
    "60,-1.25\r",
    "60,",
    "6",
    "hot",
    " ",
    "\r\r",
    "60,121",
    "5,1",
    "0000060,-001.25\r# note",
  )
  expect parse("5,1\n\n{last}") fails Failure.unfinished(3)
}

test "unfinished comes after an earlier line's fault, and before empty" {
  expect parse("hot\n60,2") fails Failure.malformed(1)
  expect parse("0,121\n60,2") fails Failure.range(1)
  expect parse("0,\n0,\n60,2") fails Failure.order(2)
  expect parse(each("0,", "0,20")) fails Failure.unfinished(1)
}

test "missed readings, comments and empty lines leave no reading" {
  expect parse("# slab\n\n0,\n\r\n30,5\n#\n60,\r\n") == [(30, 500)]
  expect parse(concat(["#", [0xff, 0, '\r', 0xc3], "x".repeat(100), "\n0,5\n"])) == [(0, 500)]
}

test "the limits are inclusive" {
  expect parse("0,-50\n1000000,120\n") == [(0, -5000), (1_000_000, 12_000)]
  expect parse("{each("1000001,0", "1000001,", "0,-50.01", "0,120.01")}\n") fails Failure.range(1)
}

test "the longest reading is read whole, and nothing may follow it" {
  expect parse("0000060,-001.25\r\n") == [(60, -125)]
  expect parse(
    "0000060,-001.25{each("0", "\r\r", "\r0", "\r\r\r", "\r# note")}\n"
  ) fails Failure.malformed(1)
}

test "a line of any other form is malformed" {
  line = each(
    "0",
    ",",
    ",5",
    "0,5,",
    "0,,",
    "0, 5",
    " ",
    " # note",
    "-1,5",
    "00000000,5",
    "0,5\r\r",
    "\r\r",
    "0,5\r1,5",
    "\u{feff}0,5",
  )
  expect parse("{line}\n") fails Failure.malformed(1)
}

test "minutes have to rise, missed readings included" {
  lines = each("5,1\n5,1", "5,1\n4,1", "5,\n5,1", "5,1\n5,", "0,\n0,")
  expect parse("{lines}\n") fails Failure.order(2)
}

test "a line's form comes before its range, and its range before its order" {
  expect parse("5,1\n9999999,hot\n") fails Failure.malformed(2)
  expect parse("5,1\n4,121\n") fails Failure.range(2)
}

test "the first faulty line wins, and ignored lines are counted" {
  expect parse("# slab\n\n5,\n5,\nhot\n") fails Failure.order(4)
}

test "a log with no remaining readings is empty" {
  expect parse(each("", "\n", "\r", "# none\n10,\n")) fails Failure.empty
}

test "it doesn't matter where the input is cut into pieces" {
  log = "# a comment that's longer than a reading\r\n0,-4\r\n\r\n30,\n0000060,-001.25\r\n".bytes
  cut = each(0..=log.size)
  var parser = Parser.new()
  parser.feed(log[..cut])
  parser.feed(log[cut..])
  expect parser.finish().readings
    == [Reading { minute: 0, temperature: -400 }, Reading { minute: 60, temperature: -125 }]
}

test "a whole number is digits alone, and no more of them than allowed" {
  expect parse_whole("0", 4) == 0
  expect parse_whole("0060", 4) == 60
  expect parse_whole("9999", 4) == 9999
  expect parse_whole(each("", "00060", "+1", "-1", "-0", " 1", "1 ", "1.0", "1_0", "1a", "١"), 4)
    is none
}

test "a temperature has up to two decimals, and its sign covers them" {
  expect parse_hundredths("20") == 2000
  expect parse_hundredths("10.5") == 1050
  expect parse_hundredths("10.05") == 1005
  expect parse_hundredths("007.50") == 750
  expect parse_hundredths("-0.5") == -50
  expect parse_hundredths("-999.99") == -99_999
  expect parse_hundredths(each("-0", "-0.00", "000")) == 0
}

test "nothing else is a temperature" {
  text = each(
    "",
    "-",
    ".",
    "1.",
    ".5",
    "-.5",
    "1.234",
    "1.2.3",
    "0020",
    "+1",
    "--1",
    "1.-5",
    "1e1",
    " 1",
    "1 ",
  )
  expect parse_hundredths(text) is none
}

test "every temperature reads back as it was written" {
  for hundredths in -99_999..=99_999 {
    sign = if hundredths < 0 { "-" } else { "" }
    text = "{sign}{hundredths.abs() / 100}.{(hundredths.abs() % 100).zero_pad(2)}"
    expect parse_hundredths(text) == hundredths
  }
}

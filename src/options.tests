import system

fn parse_words(line: Str) -> Options { parse(line.words().map(word => system.any_setting(word))) }

fn values_of(line: Str) -> (Int, Int, Int) {
  options = parse_words(line)
  (options.target, options.datum, options.max_gap)
}

test "options come in any order, and a value may start with a dash" {
  line = each(
    "--target 30 --datum -1.5 --max-gap 60",
    "--max-gap 0060 log --datum -001.50 --target 000030",
  )
  expect values_of(line) == (360_000, -150, 60)
}

test "the limits are inclusive" {
  expect values_of("--target 1 --datum -20 --max-gap 1") == (12_000, -2000, 1)
  expect values_of("--target 100000 --datum 20 --max-gap 1440") == (1_200_000_000, 2000, 1440)
}

test "a value of the wrong form or range is bad" {
  expect parse_words(
    "--target {each("0", "100001", "0000030", "-1", "1.0", "--datum")}"
  ) fails Failure.bad_option
  expect parse_words(
    "--datum {each("20.01", "-20.01", "0000", "1.", "+1")}"
  ) fails Failure.bad_option
  expect parse_words("--max-gap {each("0", "1441", "00060", "1h")}") fails Failure.bad_option
}

test "an unknown or repeated option, or a second file, is bad" {
  extra = each("--", "--help", "--target=30", "--target 30", "--datum 0", "--max-gap 60", "a b")
  expect parse_words("--target 30 --datum 0 --max-gap 60 {extra}") fails Failure.bad_option
}

test "every option is needed, with its value" {
  line = each("", "--datum 0 --max-gap 60", "--target 30 --max-gap 60", "--target 30 --datum 0")
  expect parse_words(line) fails Failure.missing_option
  expect parse_words("--target 30 --datum 0 --max-gap") fails Failure.missing_option
}

test "the first fault from the left wins" {
  expect parse_words(
    each("--target 0 --datum", "a b --datum", "--target 30 --target")
  ) fails Failure.bad_option
}

test "any argument that doesn't start with two dashes is the file" {
  expect parse_words("--target 30 --datum 0 --max-gap 60").file is none
  expect parse_words("{each("log", "-", "-x")} --target 30 --datum 0 --max-gap 60").file is not none
}

test "the list of sensors is optional, may come anywhere, and may start with a dash" {
  expect parse_words("--target 30 --datum 0 --max-gap 60").layout == Layout.plain()
  line = each(
    "--sensors -,a --target 30 --datum 0 --max-gap 60",
    "--target 30 log --datum 0 --max-gap 60 --sensors -,a",
  )
  expect parse_words(line).layout == Layout.parse("-,a")
}

test "a list of sensors that's wrong, repeated or missing fails as other options do" {
  expect parse_words(
    "--sensors {each("-", "a,", "--target", "a --sensors a", "a --sensors")}"
  ) fails Failure.bad_option
  expect parse_words("--target 30 --datum 0 --max-gap 60 --sensors") fails Failure.missing_option
}

fn max_spike_of(words: Str) -> Int? {
  parse_words("--target 30 {words} --datum 0 --max-gap 60").max_spike.map(limit => Int(limit))
}

test "S is optional, has the temperature form, and is from 1 to 100" {
  expect max_spike_of("") is none
  expect max_spike_of("--max-spike 1") == 100
  expect max_spike_of("--max-spike 015.5") == 1550
  expect max_spike_of("--max-spike 100.00") == 10_000
}

test "an S that's wrong, repeated or missing fails as other options do" {
  wrong = each("0.99", "100.01", "-15", "0015", "15.", "--target")
  expect max_spike_of("--max-spike {wrong}") fails Failure.bad_option
  expect parse_words("--max-spike 15 --max-spike {each("15", "")}") fails Failure.bad_option
  expect parse_words("--target 30 --datum 0 --max-gap 60 --max-spike") fails Failure.missing_option
}

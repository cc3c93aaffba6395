// Takes the target in °C·h, and the datum and the temperatures in hundredths of °C.
fn assess_log(degree_hours: Int, datum: Datum, max_gap: MaxGap, log: [(Int, Int)]) -> Assessment {
  readings = log.map(((minute, temperature)) => Reading { minute, temperature })
  assess(degree_hours * 12_000, datum, max_gap, readings, readings[readings.size - 1].minute)
}

test "the strike minute may fall inside an interval" {
  expect assess_log(30, 0, 60, [(0, 2000), (60, 2000), (120, 2000)])
    == Assessment { status: :certified(90), maturity: 360_000 }
}

test "the strike minute is rounded up, and the maturity is that at the strike minute" {
  expect assess_log(10, 0, 60, [(0, 2100), (60, 2200)])
    == Assessment { status: :certified(28), maturity: 120_400 }
}

test "a gap refuses only if it starts before the target is reached" {
  log = [(0, 2000), (60, 2000), (121, 2000), (300, 2000)]
  expect assess_log(30, 0, 60, log) == Assessment { status: :refused(60, 121), maturity: 240_000 }
  expect assess_log(20, 0, 60, log) == Assessment { status: :certified(60), maturity: 240_000 }
}

test "a log that runs out is pending, with an estimate from the last temperature" {
  expect assess_log(100, -1000, 60, [(0, 1000), (60, 2000)])
    == Assessment { status: :pending(210), maturity: 300_000 }
}

test "there's no estimate at or below the datum" {
  expect assess_log(5, 0, 60, [(0, each(0, -1))])
    == Assessment { status: :pending(none), maturity: 0 }
}

test "temperatures are averaged before the clamp, and cold takes no maturity away" {
  expect assess_log(100, 0, 60, [(0, 1000), (60, -400), (120, -400)])
    == Assessment { status: :pending(none), maturity: 36_000 }
}

test "time before the first reading adds nothing and is no gap" {
  expect assess_log(1, 0, 60, [(5000, 2000), (5060, 2000)])
    == Assessment { status: :certified(5003), maturity: 12_000 }
}

test "an estimate may lie far past the last minute that a log can hold" {
  expect assess_log(100_000, 2000, 1, [(1_000_000, 2001)])
    == Assessment { status: :pending(601_000_000), maturity: 0 }
}

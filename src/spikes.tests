import ./maturity { Status }

fn hourly(temperatures: [Int]) -> List<Reading> {
  List.filled_by(temperatures.size, i => Reading { minute: 60 * i, temperature: temperatures[i] })
}

// S is 15 °C.
fn kept_of(temperatures: [Int]) -> List<Int> {
  without_spikes(hourly(temperatures), 1500).map(reading => Int(reading.temperature))
}

test "a reading that's more than S warmer than both neighbours is left out" {
  expect kept_of([900, 8500, 910, 2411, 900]) == [900, 910, 900]
}

test "exactly S warmer than either neighbour isn't a spike" {
  temperatures = each([1000, 2500, 1000], [1000, 2500, 999], [999, 2500, 1000])
  expect kept_of(temperatures) == temperatures[..]
}

test "a first or last reading, a cold dip and two equally hot readings aren't spikes" {
  temperatures: List<Int> =
    each([8500], [8500, 1000], [1000, 8500], [2000, -5000, 2000], [1000, 8500, 8500, 1000])
  expect kept_of(temperatures) == temperatures
}

test "leaving out one spike never makes another" {
  expect kept_of([1000, 3000, 5000, 1000]) == [1000, 3000, 1000]
  expect kept_of([1000, 5000, 3000, 1000]) == [1000, 3000, 1000]
}

test "neighbours count however far away they are" {
  first = Reading { minute: 0, temperature: -5000 }
  last = Reading { minute: 1_000_000, temperature: -5000 }
  expect without_spikes([first, Reading { minute: 500_000, temperature: 5001 }, last], 10_000)
    == [first, last]
}

// The target is 30 °C·h, the datum 0 °C, G two hours and S 15 °C. Missed readings run on for
// `silence` minutes after the last of these.
fn status_of(temperatures: [Int], silence: Int = 0) -> Status {
  log = Log { readings: hourly(temperatures), last_minute: 60 * (temperatures.size - 1) + silence }
  assess(360_000, 0, 120, 1500, log).status
}

test "a spike only counts if there's no S" {
  log = Log { readings: hourly([1000, 8500, 1000, 1000]), last_minute: 180 }
  expect assess(360_000, 0, 120, 1500, log).status == :certified(180)
  expect assess(360_000, 0, 120, none, log).status == :certified(38)
}

test "a held reading earns no certificate until the next shows that it isn't a spike" {
  expect status_of([1000, 8500]) == :pending(180)
  expect status_of([1000, 8500, 7000]) == :certified(38)
  expect status_of([1000, 8500, 6999]) == :certified(46)
}

test "a held reading doesn't hold up a certificate that was earned before it" {
  expect status_of([3000, 3000, 8500]) == :certified(60)
}

test "a held reading counts as missed even if it would earn no certificate" {
  expect status_of([1000, 3000]) == :pending(180)
  expect status_of([1000, 3000], silence: 121) == :refused(0, 181)
}

test "only the last reading is held, however far the one before it rose" {
  expect status_of([0, 2000, 4000]) == :pending(120)
}

test "a last reading that can't become a spike earns its certificate" {
  expect status_of([2500, 4000]) == :certified(56)
  expect status_of([500, 9000, 3000]) == :certified(103)
  expect status_of([1000, 8500], silence: 999_940) == :certified(38)
}

test "a sensor is refused once it has been silent for more than G after its held reading" {
  expect status_of([1000, 8500], silence: each(60, 61, 120)) == :pending(180)
  expect status_of([1000, 8500], silence: 121) == :refused(0, 181)
  expect status_of([1000, 8500], silence: 999_939) == :refused(0, 999_999)
}

test "a held reading may come G after the one before it, and excuses no earlier gap" {
  (previous, held, status): (Int, Int, Status) =
    each((60, 180, Status.pending(180)), (60, 181, :refused(60, 300)), (121, 180, :refused(0, 121)))
  readings = [(0, 1000), (previous, 1000), (held, 8500)].map(((minute, temperature)) => Reading {
    minute,
    temperature,
  })

  expect assess(360_000, 0, 120, 1500, Log { readings, last_minute: 300 }).status == status
}

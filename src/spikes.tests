fn hourly(temperatures: [Int]) -> List<Reading> {
  List.filled_by(temperatures.size, i => Reading { minute: 60 * i, temperature: temperatures[i] })
}

// S is 15 °C.
fn kept_of(temperatures: [Int]) -> List<Int> {
  without_spikes(hourly(temperatures), 1500).map(reading => Int(reading.temperature))
}

test "a reading that's more than S warmer than both neighbours is left out" {
  expect kept_of([900, 8500, 910, 2411, 900]) == [900, 910, 900]
}

test "exactly S warmer than either neighbour isn't a spike" {
  temperatures = each([1000, 2500, 1000], [1000, 2500, 999], [999, 2500, 1000])
  expect kept_of(temperatures) == temperatures[..]
}

test "nor is a first or last reading, a cold dip, or either of two equally hot readings" {
  temperatures: List<Int> =
    each([8500], [8500, 1000], [1000, 8500], [2000, -5000, 2000], [1000, 8500, 8500, 1000])
  expect kept_of(temperatures) == temperatures
}

test "leaving out one spike never makes another" {
  expect kept_of([1000, 3000, 5000, 1000]) == [1000, 3000, 1000]
  expect kept_of([1000, 5000, 3000, 1000]) == [1000, 3000, 1000]
}

test "neighbours count however far away they are" {
  first = Reading { minute: 0, temperature: -5000 }
  last = Reading { minute: 1_000_000, temperature: -5000 }
  expect without_spikes([first, Reading { minute: 500_000, temperature: 5001 }, last], 10_000)
    == [first, last]
}

import ./maturity { Reading }

// Each sensor's maturity is its position, which shows whose the pour's is.
fn decide(statuses: [Status]) -> (Int, Status) {
  verdict =
    combine(List.filled_by(statuses.size, i => Assessment { status: statuses[i], maturity: i }))
  is_certified = verdict.overall.status is :certified(_)
  expect verdict.overall.maturity == if is_certified { verdict.governing } else { 0 }
  (verdict.governing, verdict.overall.status)
}

test "a sensor on its own governs, and its status is the pour's" {
  status: Status = each(Status.certified(5), :pending(5), :pending(none), :refused(5, 90))
  expect decide([status]) == (0, status)
}

test "the latest strike minute governs a certified pour" {
  expect decide([:certified(60), :certified(108), :certified(90)]) == (1, :certified(108))
}

test "the latest estimate governs a pending pour, and none is later than any" {
  expect decide([:certified(60), :pending(90), :pending(95)]) == (2, :pending(95))
  expect decide([:pending(601_000_000), :pending(none), :certified(60)]) == (1, :pending(none))
}

test "the gap that starts earliest governs a refused pour, wherever it ends" {
  expect decide([:pending(none), :refused(60, 130), :refused(0, 500), :certified(900)])
    == (2, :refused(0, 500))
}

test "a tie goes to the first sensor" {
  status: Status = each(Status.certified(5), :pending(5), :pending(none), :refused(5, 90))
  expect decide([:certified(1), status, status]) == (1, status)
  expect decide([:refused(5, 90), :refused(5, each(80, 100))]) == (0, :refused(5, 90))
}

test "the estimate gives way to the latest strike minute after it, but its sensor still governs" {
  expect decide([:certified(100), :pending(90), :certified(113), :certified(95)])
    == (1, :pending(113))
}

fn steady(temperature: maturity.Temperature) -> Log {
  readings = [0, 60, 120].map(minute => Reading { minute, temperature })
  Log { readings, last_minute: 120 }
}

test "each sensor is assessed on its own" {
  core = Assessment { status: :certified(60), maturity: 360_000 }
  edge = Assessment { status: :pending(180), maturity: 240_000 }
  expect assess(360_000, 0, 60, none, [steady(3000), steady(1000)])
    == Verdict { overall: edge, governing: 1, sensors: [core, edge] }
}

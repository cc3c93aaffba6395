// Checks that the generated runs reach the cases that the other tests count on them for. These
// tests ask the model, and don't run the program.
import random
import ./model
import ./samples

test "generated plain logs reach every status at the far ends of the limits" {
  var rng = random.new(1), reached = Set<(Int, Text)>()
  for _ in 0..2000 {
    sample = samples.valid(edit rng, :plain)
    code = sample.expected().exit_code
    if sample.settings.target > 10_000 { reached.add((code, "large target")) }
    if sample.settings.max_gap == 1 { reached.add((code, "least G")) }
    if sample.settings.max_gap == 1440 { reached.add((code, "greatest G")) }
    if sample.rows.any(row => row.1[0] == -5000) { reached.add((code, "coldest")) }
    if sample.rows.any(row => row.1[0] == 12_000) { reached.add((code, "hottest")) }
    if sample.rows.first() is some((start, _)) and start > 990_000 {
      reached.add((code, "late start"))
    }
  }

  for code in [0, 1, 3] {
    for end in ["large target", "least G", "greatest G", "coldest", "hottest", "late start"] {
      expect reached.has((code, copy end))
    }
  }
}

test "some generated plain logs are refused only for a dead sensor" {
  var rng = random.new(1), count = 0
  for _ in 0..200 {
    sample = samples.valid(edit rng, :plain)
    remaining = sample.rows.filter(row => row.1[0] is not none)
    if sample.expected() != sample.settings.outcome_of_rows(remaining, []) { count += 1 }
  }

  expect count > 0
}

test "generated pours reach every status with ties, with mixed sensors and with 16 of them" {
  var rng = random.new(1), reached = Set<Text>()
  for _ in 0..3000 {
    sample = samples.valid(edit rng, :pour)
    lines = sample.expected().stdout.lines()
    [status, _, third_line, governs, ..] = lines else continue
    sensors = lines[4..]
    alike = sensors.count(line => line.ends_with(third_line))
    if alike > 1 { reached.add("{status}, tie") }
    if alike == 0 { reached.add("estimate gave way") }
    if sensors.size == 16 { reached.add("{status}, 16") }
    if governs != "governs {model.names_in(sample.list)[0]}" { reached.add("{status}, not first") }
    if sensors.any(line => line.contains(" certified ")) { reached.add("{status}, one certified") }
  }

  expect reached.has("estimate gave way")
  for status in ["certified", "pending", "refused"] {
    for kind in ["tie", "16", "not first", "one certified"] {
      expect reached.has("status {status}, {kind}")
    }
  }
}

test "in generated spiky logs, spikes and held readings lead to every status that they can" {
  var rng = random.new(1), reached = Set<Text>()
  for _ in 0..3000 {
    sample = samples.valid(edit rng, :spiky)
    entries = model.entries_of("a", sample.list, sample.rows)
    blanked = model.blanked(entries, sample.settings.max_spike else panic("it has the option"))
    outcome = sample.settings.verdict(entries)
    if outcome != sample.settings.summed(blanked) {
      reached.add("held, {outcome.exit_code}")
    } else if outcome != sample.settings.summed(entries) {
      reached.add("spike, {outcome.exit_code}")
    }
  }

  expect reached.keys().sorted() == ["held, 1", "held, 3", "spike, 0", "spike, 1", "spike, 3"]
}

test "generated faulty logs reach every outcome, and each fault on early and late lines" {
  // The rarest of these comes up about once in 3,000 logs.
  var rng = random.new(1), reached = Set<Text>()
  for _ in 0..20_000 {
    sample = samples.valid(edit rng, :plain)
    outcome = sample.settings.outcome(samples.disturbed_log(edit rng, sample.lines))
    reached.add((outcome.stdout + outcome.stderr).lines()[0])
  }

  for status in ["certified", "pending", "refused"] { expect reached.has("status {status}") }
  expect reached.has("error: empty")
  for word in ["unfinished", "malformed", "range", "order"] {
    for line_number in [2, 10, 30] { expect reached.has("error: {word} {line_number}") }
  }
}

test "generated command lines reach every fault of theirs, and a verdict" {
  var rng = random.new(1), reached = Set<Text>()
  for _ in 0..200 {
    arguments = samples.valid(edit rng, :plain).disturbed_arguments(edit rng)
    reached.add(model.run(arguments, Map(), "0,25\n").stderr)
  }

  expect reached.has("")
  for word in ["missing-option", "bad-option", "unreadable"] {
    expect reached.has("error: {word}\n")
  }
}

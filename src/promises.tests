// Tests the promises of SPEC.md that compare one run with another, on generated logs.
import random
import system { FakeDisk }
import server/scenarios { CommandResult, run_command }
import ./harness { run_on_input, run_sample, with_tool }
import ./model { failed }
import ./samples { Job, Kind, Line, Sample, Spacing, log_of, untidy_log }

test "later readings don't change a certificate (P5)" (job: Job, later: List<Line>) with scenarios {
  // Twenty minutes at 120 °C add over 33 °C·h, so only a gap can keep this log from a certificate.
  hot = Line { pause: 20, temperature: 12_000 }
  lines = job.lines + [hot, hot, hot]
  with_tool(() => {
    first = run_sample(Job { ..job, lines }.sample())
    expect first.exit_code is 0 | 3
    expect run_sample(Job { ..job, lines: lines + later }.sample()) == first
  })
}

// Runs on none of the log's lines, then on one, and so on, and returns those outcomes. Once one is
// a certificate, the rest have to be the same.
fn check_line_by_line(sample: Sample) -> List<CommandResult> {
  var outcomes = List<CommandResult>()
  for count in 0..=sample.lines.size {
    outcome = run_on_input(sample.arguments(), log_of(sample.lines[..count]))
    if outcomes.last() is some(previous) and previous.exit_code == 0 { expect outcome == previous }
    outcomes.push(outcome)
  }

  outcomes
}

test "once a pour is certified, later readings don't change its output (P5)" (seed: u64)
    with Fs, Disk, FileInfo, FileControl = FakeDisk.new() {
  var rng = random.new(seed)
  _ = check_line_by_line(samples.valid(edit rng, :pour))
}

test "a spiky log matches the model after each line, and keeps any certificate (P5)" (seed: u64)
    with Fs, Disk, FileInfo, FileControl = FakeDisk.new() {
  var rng = random.new(seed)
  sample = samples.valid(edit rng, :spiky)
  for count, outcome in check_line_by_line(sample) {
    expect outcome == sample.settings.outcome_of_rows(sample.rows[..count], sample.list)
  }
}

test "comments, empty lines and CRLF don't change the output (P6)" (
  job: Job,
  first: Spacing,
  others: List<Spacing>,
) with scenarios {
  sample = job.sample()
  spacings = [first] + others
  var padded = List<u8>()
  for i, line in sample.lines + [""] { padded.append(spacings[i % spacings.size].around(line)) }
  with_tool(() => {
    expect run_command(sample.arguments(), padded) == run_sample(sample)
  })
}

fn check_cuts(seed: u64, kind: Kind) {
  var rng = random.new(seed)
  sample = samples.valid(edit rng, kind)
  log = untidy_log(edit rng, sample.lines)
  arguments = sample.arguments()
  whole = sample.expected()

  // A pour's log can be long, so it gets every cut in one stretch, which is longer than any line.
  start = if kind is :pour { rng.between(0, log.size) } else { 0 }
  end = if kind is :pour { min(start + 250, log.size) } else { log.size }
  for size in start..=end {
    outcome = run_on_input(arguments, log[..size])
    if outcome.exit_code == 0 or size == log.size { expect outcome == whole }
  }
}

test "wherever a plain log is cut, it gets the same certificate or none (P7)" (seed: u64)
    with Fs, Disk, FileInfo, FileControl = FakeDisk.new() {
  check_cuts(seed, :plain)
}

test "wherever a pour's log is cut, it gets the same certificate or none (P7)" (seed: u64)
    with Fs, Disk, FileInfo, FileControl = FakeDisk.new() {
  check_cuts(seed, :pour)
}

test "each sensor's line says what a log of it alone gets (P10)" (seed: u64)
    with Fs, Disk, FileInfo, FileControl = FakeDisk.new() {
  var rng = random.new(seed)
  sample = samples.valid(edit rng, :pour)
  together = run_on_input(sample.arguments(), log_of(sample.lines))
  for i, name in model.names_in(sample.list) {
    entries = model.entries_of(name, sample.list, sample.rows)
    lines = samples.lines_for(edit rng, entries.map(((minute, measured)) => (minute, [measured])))
    alone = run_on_input(sample.options, log_of(lines))
    if alone == failed("empty") {
      expect together == failed("empty {name}")
      return
    }

    if together.exit_code != 2 {
      words = alone.stdout.replace("status ", "").replace("maturity ", "").lines().join(" ")
      expect together.stdout.lines()[4 + i] == "sensor {name} {words}"
    }
  }

  expect together.exit_code != 2
}

fn strike_in(outcome: CommandResult) -> Int? {
  (try (try outcome.stdout.lines().get(2)).strip_prefix("strike ")).to_int()
}

test "--max-spike never brings a strike minute forward, or earns a certificate (P12)" (seed: u64)
    with Fs, Disk, FileInfo, FileControl = FakeDisk.new() {
  var rng = random.new(seed)
  for _ in 0..10 {
    sample = samples.valid(edit rng, :spiky)
    log = log_of(sample.lines)
    strike = strike_in(run_on_input(sample.arguments(), log)) else continue

    var words = sample.arguments().words().list()
    at = words.find("--max-spike") else panic("it has the option")
    words.remove_range(at, at + 2)
    expect strike_in(run_on_input(words.join(" "), log)) is some(plain) and plain <= strike
  }
}

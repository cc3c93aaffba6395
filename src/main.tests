// These tests run the real main on a simulated machine.
import random
import shlex
import system { FakeDisk }
import server/scenarios { CommandResult, run_command, write_file }
import ./harness { run_on_input, usual, with_tool }
import ./model { Entry, Settings, certified, failed, governed, pending, refused }
import ./samples { Job, Kind, Line, Sample, Spacing, log_of, untidy_log }

test "the given examples that are certified" with scenarios {
  with_tool(() => {
    expect run_command(usual, "0,20\n60,20\n120,20\n") == certified("30.0", 90)
    expect run_command("--target 20 --datum 0 --max-gap 60", "0,20\n60,20\n121,20\n")
      == certified("20.0", 60)

    write_file("slab.txt", "# slab\r\n0,-4\r\n60,2\r\n\r\n120,10.5\r\n")
    expect run_command("--target 6 --datum 0 --max-gap 60 slab.txt") == certified("6.0", 118)
  })
}

test "the given examples that are pending" with scenarios {
  with_tool(() => {
    expect run_command("--datum -10 --target 100 --max-gap 60", "0,10\n60,20\n")
      == pending("25.0", "210")
    expect run_command("--target 5 --datum 0 --max-gap 60", "0,-5\n60,-1.25\n")
      == pending("0.0", "none")
  })
}

test "the given examples that are refused" with scenarios {
  with_tool(() => {
    expect run_command(usual, "0,20\n60,20\n121,20\n") == refused("20.0", 60, 121)
    expect run_command("--target 5 --datum 0 --max-gap 30", "0,20\n30,\n60,20\n")
      == refused("0.0", 0, 60)
  })
}

test "the given examples that fail" with scenarios {
  with_tool(() => {
    expect run_command(usual, "0,20\n0,21\n") == failed("order 2")
    expect run_command("--target 30 --datum 0", "0,20\n60,20\n") == failed("missing-option")
    expect run_command(usual, "0,20\n60,hot\n") == failed("malformed 2")
    expect run_command(usual, "# none\n10,\n") == failed("empty")
    expect run_command("--target 10 --datum 0 --max-gap 60", "0,21\n60,22")
      == failed("unfinished 2")
  })
}

test "the printed maturity is rounded down" with scenarios {
  with_tool(() => {
    expect run_command(usual, "0,6\n1,5.99\n") == pending("0.0", "301")
    expect run_command(usual, "0,6\n1,6\n") == pending("0.1", "300")
  })
}

test "a faulty line after the strike minute or a gap still fails the run" with scenarios {
  with_tool(() => {
    start = each("0,60\n60,60\n", "0,20\n61,20\n")
    expect run_command(usual, "{start}hot\n") == failed("malformed 3")
    expect run_command(usual, "{start}70,121\n") == failed("range 3")
    expect run_command(usual, "{start}60,\n") == failed("order 3")
  })
}

test "a log that's cut in the middle of a number isn't certified" with scenarios {
  with_tool(() => {
    arguments = "--target 15 --datum -10 --max-gap 60"
    expect run_command(arguments, "0,20\n60,-15\n") == pending("12.5", "none")
    expect run_command(arguments, "0,20\n60,-1") == failed("unfinished 2")
  })
}

test "a last reading needs its LF, even after the strike minute, but a comment doesn't"
    with scenarios {
  with_tool(() => {
    arguments = "--target 10 --datum 0 --max-gap 60"
    write_file("slab.txt", "# slab\r\n0,20\r\n60,20\r\n120,20\r")
    expect run_command("{arguments} slab.txt") == failed("unfinished 4")
    expect run_command(usual, "0,20\n60,20\n1") == failed("unfinished 3")
    expect run_command(arguments, "0,21\n60,22\n{each("", "# end", "\r")}") == certified("10.0", 28)
  })
}

test "a sensor that has been silent for more than G minutes is refused" with scenarios {
  with_tool(() => {
    expect run_command(usual, "0,20\n60,20\n5000,\n") == refused("20.0", 60, 5000)
    expect run_command(usual, "0,20\n60,20\n90,\n121,\n5000,\n") == refused("20.0", 60, 5000)
    expect run_command(usual, "0,\n100,20\n161,\n") == refused("0.0", 100, 161)
  })
}

test "a silence of exactly G minutes is pending, and one more is refused, warm or cold"
    with scenarios {
  with_tool(() => {
    expect run_command(usual, "0,20\n60,20\n120,\n") == pending("20.0", "90")
    expect run_command(usual, "0,20\n60,20\n121,\n# end") == refused("20.0", 60, 121)
    expect run_command(usual, "0,-5\n60,\n") == pending("0.0", "none")
    expect run_command(usual, "0,-5\n61,\n") == refused("0.0", 0, 61)
  })
}

test "a dead sensor doesn't change a certificate, an earlier gap or a failure" with scenarios {
  with_tool(() => {
    expect run_command("--target 20 --datum 0 --max-gap 60", "0,20\n60,20\n5000,\n")
      == certified("20.0", 60)
    expect run_command(usual, "0,20\n61,20\n5000,\n") == refused("0.0", 0, 61)
    expect run_command(usual, "0,\n5000,\n") == failed("empty")
    expect run_command(usual, "0,20\n5000,") == failed("unfinished 2")
  })
}

test "missed readings before the first remaining one are no gap" with scenarios {
  with_tool(() => {
    expect run_command(usual, "0,\n100,\n5000,20\n") == pending("0.0", "5090")
  })
}

test "the arguments are checked before the file, and a file replaces standard input"
    with scenarios {
  with_tool(() => {
    expect run_command("absent --target 0") == failed("bad-option")
    expect run_command("absent --target 30") == failed("missing-option")
    expect run_command("{usual} {each("absent", "-", "''", ".")}", "0,20\n") == failed("unreadable")
  })
}

test "the latest strike minute governs a pour, and a sensor may die once it's certified"
    with scenarios {
  log = "0,30,10,10\n60,30,10,10\n120,5,40,40\n180,,40,40\n240,,40,\n"
  with_tool(() => {
    expect run_command("{usual} --sensors edge,core,top", log)
      == governed(certified("30.0", 108), "core", [
        "edge certified 30.0 strike 60",
        "core certified 30.0 strike 108",
        "top certified 30.0 strike 108",
      ])
  })
}

test "the latest estimate governs a pending pour" with scenarios {
  with_tool(() => {
    expect run_command("{usual} --sensors a,b,c", "0,20,25,-1\n60,20,-5,-2\n")
      == governed(pending("0.0", "none"), "b", [
        "a pending 20.0 estimate 90",
        "b pending 10.0 estimate none",
        "c pending 0.0 estimate none",
      ])
  })
}

test "the earliest gap governs a refused pour" with scenarios {
  log = "0,20,20,20\n60,20,20,\n120,20,,20\n180,20,,20\n"
  with_tool(() => {
    expect run_command("--target 100 --datum 0 --max-gap 60 --sensors top,mid,base", log)
      == governed(refused("0.0", 0, 120), "base", [
        "top pending 60.0 estimate 300",
        "mid refused 20.0 gap 60 180",
        "base refused 0.0 gap 0 120",
      ])
  })
}

test "a backup probe covers a dropout, and the air counts for nothing" with scenarios {
  with_tool(() => {
    write_file("pour.txt", "# probe, air, backup\r\n0,22,-8,20\r\n60,,-9,24\r\n120,18,,\r\n")
    expect run_command("{usual} --sensors north-edge,-,north-edge pour.txt")
      == governed(certified("30.0", 83), "north-edge", ["north-edge certified 30.0 strike 83"])
  })
}

test "a pour's estimate is no earlier than a certified sensor's strike minute" with scenarios {
  with_tool(() => {
    expect run_command("{usual} --sensors a,b", "0,20,16\n60,20,16\n120,,16\n")
      == governed(pending("20.0", "113"), "a", [
        "a pending 20.0 estimate 90",
        "b certified 30.1 strike 113",
      ])
  })
}

test "a dead sensor refuses a pour only if it's short of the target" with scenarios {
  log = "0,20,5\n60,20,5\n120,,5\n180,,5\n"
  with_tool(() => {
    expect run_command("{usual} --sensors a,b", log) == governed(refused("15.0", 60, 180), "a", [
      "a refused 20.0 gap 60 180",
      "b pending 15.0 estimate 360",
    ])
    expect run_command("--target 20 --datum 0 --max-gap 60 --sensors a,b", log)
      == governed(pending("15.0", "240"), "b", [
        "a certified 20.0 strike 60",
        "b pending 15.0 estimate 240",
      ])
  })
}

test "a pending or refused pour has the least of its sensors' maturities" with scenarios {
  arguments = "--target 100 --datum 0 --max-gap 60 --sensors a,b"
  with_tool(() => {
    expect run_command(arguments, "0,30,5\n60,30,5\n120,1,10\n")
      == governed(pending("12.5", "3390"), "a", [
        "a pending 45.5 estimate 3390",
        "b pending 12.5 estimate 645",
      ])
    expect run_command(arguments, "0,30,5\n60,30,5\n120,,5\n180,,5\n")
      == governed(refused("15.0", 60, 180), "a", [
        "a refused 30.0 gap 60 180",
        "b pending 15.0 estimate 1200",
      ])
  })
}

test "a certified pour has its governing sensor's maturity, even if it isn't the least"
    with scenarios {
  with_tool(() => {
    expect run_command("{usual} --sensors a,b", "0,20,16\n60,20,16\n120,20,16\n")
      == governed(certified("30.1", 113), "b", [
        "a certified 30.0 strike 90",
        "b certified 30.1 strike 113",
      ])
  })
}

test "the given pours that fail" with scenarios {
  arguments = "--target 10 --datum 0 --max-gap 60 --sensors"
  with_tool(() => {
    expect run_command("{arguments} a,b", "0,20,20\n60,20,20\n120,121\n") == failed("malformed 3")
    expect run_command("{arguments} a,-", "0,20,5\n60,20,5\n30,20,-51\n") == failed("range 3")
    expect run_command("{arguments} core,-,edge,top,core", "0,,,,,20\n60,20,,,,\n")
      == failed("empty edge")
  })
}

test "one name gets the longer form, and several columns need the option" with scenarios {
  with_tool(() => {
    expect run_command("{usual} --sensors a", "0,20\n")
      == governed(pending("0.0", "90"), "a", ["a pending 0.0 estimate 90"])
    expect run_command(usual, "0,20,20\n") == failed("malformed 1")
  })
}

const despiked = "--target 30 --datum 0 --max-gap 120 --max-spike 15"

test "a spike counts as a missed reading, so it can leave a gap" with scenarios {
  with_tool(() => {
    expect run_command(despiked, "0,10\n60,85\n120,10\n180,10\n240,10\n") == certified("30.0", 180)
    expect run_command("{usual} --max-spike 15", "0,10\n60,10\n120,85\n180,10\n")
      == refused("10.0", 60, 180)
  })
}

test "the given logs with readings that aren't spikes" with scenarios {
  with_tool(() => {
    expect run_command(
      "--target 100 --datum 0 --max-gap 120 --max-spike 15",
      "0,10\n60,25\n120,9.99\n180,25.01\n240,10\n",
    ) == pending("54.9", "511")
    expect run_command(
      "--target 200 --datum 0 --max-gap 60 --max-spike 15.5",
      "0,60\n60,20\n120,2\n180,20\n240,50\n300,50\n360,20\n",
    ) == pending("182.0", "414")
    expect run_command(
      "--target 40 --datum 0 --max-gap 120 --max-spike 15",
      "0,10\n30,30\n60,\n90,50\n120,\n150,10\n",
    ) == certified("40.0", 120)
  })
}

test "each sensor has its own spikes, in the coldest of its probes" with scenarios {
  arguments = "--target 40 --datum 0 --max-gap 120 --max-spike 15 --sensors core,edge,-,edge"
  log = "0,20,10,0,11\n60,85,85,40,12\n120,20,,0,85\n180,20,12,0,13\n240,20,12,0,13\n"
  with_tool(() => {
    expect run_command(arguments, log) == governed(certified("40.0", 205), "edge", [
      "core certified 40.0 strike 120",
      "edge certified 40.0 strike 205",
    ])
  })
}

test "a spike is still checked, and so is S" with scenarios {
  with_tool(() => {
    expect run_command(despiked, "0,10\n60,120.01\n120,10\n") == failed("range 2")
    expect run_command(despiked, "0,10\n60,85.000\n120,10\n") == failed("malformed 2")
    expect run_command(despiked, "0,10\n130,85\n120,10\n") == failed("order 3")
    expect run_command("--target 30 --datum 0 --max-gap 120 --max-spike 0.99", "0,10\n60,10\n")
      == failed("bad-option")
  })
}

test "a log that's cut just after a spike isn't certified by it" with scenarios {
  with_tool(() => {
    expect run_command(despiked, "0,10\n60,85\n") == pending("0.0", "180")
    expect run_command(despiked, "0,10\n60,85\n120,10\n") == pending("20.0", "180")
    expect run_command(despiked, "0,10\n60,85\n120,85\n") == certified("30.0", 38)
    expect run_command("{despiked} --sensors a,b", "0,10,40\n60,85,40\n120,,40\n")
      == governed(pending("0.0", "180"), "a", [
        "a pending 0.0 estimate 180",
        "b certified 30.0 strike 45",
      ])
  })
}

test "a hot last reading doesn't bring the estimate forward" with scenarios {
  day = log_of(List.filled_by(24, hour => "{60 * hour},9"))
  arguments = "--datum 0 --max-gap 120 --max-spike 15"
  with_tool(() => {
    expect run_command("--target 1000 {arguments}", "{day}1440,85\n") == pending("207.0", "6667")
    expect run_command("--target 100 {arguments}", "0,10\n60,10\n120,85\n")
      == pending("10.0", "600")
    expect run_command(
      "--target 100 {arguments} --sensors a,b",
      "0,10,10\n60,10,10\n120,25,25.01\n",
    )
      == governed(pending("10.0", "600"), "b", [
        "a pending 27.5 estimate 294",
        "b pending 10.0 estimate 600",
      ])
  })
}

test "a sensor is pending until more than G minutes after its held reading" with scenarios {
  with_tool(() => {
    log = "0,10\n60,85\n120,\n{each(179, 180)},\n"
    expect run_command(despiked, log) == pending("0.0", "180")
  })
}

test "a gap on either side of a held reading runs from the reading before it to the log's end"
    with scenarios {
  arguments = "--target 100 --datum 0 --max-gap 120 --max-spike 15"
  with_tool(() => {
    expect run_command(arguments, "0,10\n60,10\n120,85\n241,\n") == refused("10.0", 60, 241)
    expect run_command(arguments, "0,10\n60,10\n181,85\n200,\n") == refused("10.0", 60, 200)
    expect run_command(arguments, "0,10\n60,10\n181,85\n") == refused("10.0", 60, 181)
  })
}

test "a refusal after a held reading becomes a certificate if that reading proves to be no spike"
    with scenarios {
  with_tool(() => {
    expect run_command(despiked, "0,10\n60,85\n181,\n") == refused("0.0", 0, 181)
    expect run_command(despiked, "0,10\n60,85\n181,\n182,85\n") == certified("30.0", 38)
  })
}

test "a hot reading at the last minute allowed isn't held" with scenarios {
  with_tool(() => {
    expect run_command(despiked, "999940,10\n1000000,85\n") == certified("30.0", 999_978)
  })
}

test "a good reading between two cold dips is left out as a spike" with scenarios {
  arguments = "--target 60 --datum 0 --max-gap 60"
  log = "0,20\n60,20\n120,0\n180,20\n240,0\n300,20\n360,20\n"
  with_tool(() => {
    expect run_command(arguments, log) == certified("60.0", 300)
    expect run_command("{arguments} --max-spike 15", log) == refused("30.0", 120, 240)
  })
}

test "the latest possible estimate is printed in full" with scenarios {
  with_tool(() => {
    expect run_command("--target 100000 --datum 20 --max-gap 1", "1000000,20.01\n")
      == pending("0.0", "601000000")
  })
}

test "a lone dash names a file, and not standard input" with scenarios {
  with_tool(() => {
    write_file("-", "0,30\n60,30\n")
    expect run_command("- {usual}", "0,20\n60,20\n120,20\n") == certified("30.0", 60)
  })
}

test "a repeated option is bad, even if it's last and has no value" with scenarios {
  with_tool(() => {
    expect run_command("{usual} --target", "0,20\n") == failed("bad-option")
  })
}

test "a byte-order mark makes the first line malformed" with scenarios {
  with_tool(() => {
    expect run_command(usual, "\u{feff}0,20\n60,20\n") == failed("malformed 1")
  })
}

fn run_sample(sample: Sample) -> CommandResult {
  run_command(sample.arguments(), log_of(sample.lines))
}

test "a small log matches the model" (job: Job) with scenarios {
  sample = job.sample()
  with_tool(() => { expect run_sample(sample) == sample.expected() })
}

test "later readings don't change a certificate (P5)" (job: Job, later: List<Line>) with scenarios {
  // Twenty minutes at 120 °C add over 33 °C·h, so only a gap can keep this log from a certificate.
  hot = Line { pause: 20, temperature: 12_000 }
  lines = job.lines + [hot, hot, hot]
  with_tool(() => {
    first = run_sample(Job { ..job, lines }.sample())
    expect first.exit_code is 0 | 3
    expect run_sample(Job { ..job, lines: lines + later }.sample()) == first
  })
}

test "comments, empty lines and CRLF don't change the output (P6)" (
  job: Job,
  first: Spacing,
  others: List<Spacing>,
) with scenarios {
  sample = job.sample()
  spacings = [first] + others
  var padded = List<u8>()
  for i, line in sample.lines + [""] { padded.append(spacings[i % spacings.size].around(line)) }
  with_tool(() => {
    expect run_command(sample.arguments(), padded) == run_sample(sample)
  })
}

// Logs from the whole of the spec's Limits, first valid and then with faults.

fn check_valid_logs(seed: u64, kind: Kind, is_tidy: Bool = true) {
  var rng = random.new(seed)
  with_tool(() => {
    for _ in 0..10 {
      sample = samples.valid(edit rng, kind)
      lines = sample.lines
      log = if is_tidy { log_of(lines).into_bytes() } else { untidy_log(edit rng, lines) }
      expect run_command(sample.arguments(), log) == sample.expected()
    }
  })
}

test "a plain log from anywhere within the limits matches the model" (seed: u64) with scenarios {
  check_valid_logs(seed, :plain)
}

test "a pour from anywhere within the limits matches the model" (seed: u64) with scenarios {
  check_valid_logs(seed, :pour)
}

test "a pour with comments, empty lines and CRLF matches the model (P6)" (seed: u64)
    with scenarios {
  check_valid_logs(seed, :pour, is_tidy: false)
}

test "those samples reach every status at the far ends of the limits" {
  var rng = random.new(1), reached = Set<(Int, Text)>()
  for _ in 0..2000 {
    sample = samples.valid(edit rng, :plain)
    code = sample.expected().exit_code
    if sample.settings.target > 10_000 { reached.add((code, "large target")) }
    if sample.settings.max_gap == 1 { reached.add((code, "least G")) }
    if sample.settings.max_gap == 1440 { reached.add((code, "greatest G")) }
    if sample.rows.any(row => row.1[0] == -5000) { reached.add((code, "coldest")) }
    if sample.rows.any(row => row.1[0] == 12_000) { reached.add((code, "hottest")) }
    if sample.rows.first() is some((start, _)) and start > 990_000 {
      reached.add((code, "late start"))
    }
  }

  for code in [0, 1, 3] {
    for end in ["large target", "least G", "greatest G", "coldest", "hottest", "late start"] {
      expect reached.has((code, copy end))
    }
  }
}

test "some of those samples are refused only for a dead sensor" {
  var rng = random.new(1), count = 0
  for _ in 0..200 {
    sample = samples.valid(edit rng, :plain)
    remaining = sample.rows.filter(row => row.1[0] is not none)
    if sample.expected() != sample.settings.outcome_of_rows(remaining, []) { count += 1 }
  }

  expect count > 0
}

fn check_cuts(seed: u64, kind: Kind) {
  var rng = random.new(seed)
  sample = samples.valid(edit rng, kind)
  log = untidy_log(edit rng, sample.lines)
  arguments = sample.arguments()
  whole = sample.expected()

  // A pour's log can be long, so it gets every cut in one stretch, which is longer than any line.
  start = if kind is :pour { rng.between(0, log.size) } else { 0 }
  end = if kind is :pour { min(start + 250, log.size) } else { log.size }
  for size in start..=end {
    outcome = run_on_input(arguments, log[..size])
    if outcome.exit_code == 0 or size == log.size { expect outcome == whole }
  }
}

test "wherever a plain log is cut, it gets the same certificate or none (P7)" (seed: u64)
    with Fs, Disk, FileInfo, FileControl = FakeDisk.new() {
  check_cuts(seed, :plain)
}

test "wherever a pour's log is cut, it gets the same certificate or none (P7)" (seed: u64)
    with Fs, Disk, FileInfo, FileControl = FakeDisk.new() {
  check_cuts(seed, :pour)
}

fn check_faulty_logs(seed: u64, kind: Kind) {
  var rng = random.new(seed)
  with_tool(() => {
    for _ in 0..20 {
      sample = samples.valid(edit rng, kind)
      log = samples.disturbed_log(edit rng, sample.lines)
      expect run_command(sample.arguments(), log) == sample.settings.outcome(log, sample.list)
    }
  })
}

test "a plain log with faults fails as the model does" (seed: u64) with scenarios {
  check_faulty_logs(seed, :plain)
}

test "a pour's log with faults fails as the model does" (seed: u64) with scenarios {
  check_faulty_logs(seed, :pour)
}

test "those logs reach every outcome, and each fault on early and late lines" {
  // The rarest of these comes up about once in 3,000 logs.
  var rng = random.new(1), reached = Set<Text>()
  for _ in 0..20_000 {
    sample = samples.valid(edit rng, :plain)
    outcome = sample.settings.outcome(samples.disturbed_log(edit rng, sample.lines))
    reached.add((outcome.stdout + outcome.stderr).lines()[0])
  }

  for status in ["certified", "pending", "refused"] { expect reached.has("status {status}") }
  expect reached.has("error: empty")
  for word in ["unfinished", "malformed", "range", "order"] {
    for line_number in [2, 10, 30] { expect reached.has("error: {word} {line_number}") }
  }
}

test "a command line with faults fails as the model does" (seed: u64) with scenarios {
  var rng = random.new(seed)
  with_tool(
    () => for _ in 0..20 {
      sample = samples.valid(edit rng, :plain)
      arguments = sample.disturbed_arguments(edit rng)
      files = Map.of_pairs<Text, Text>([("log", log_of(sample.lines)), ("-", "hot")])
      for name, contents in files { write_file(name, contents) }

      input = "0,25\n1,25\n"
      expect run_command(shlex.join(arguments.map(word => word[..])), input)
        == model.run(arguments, files, input)
    }
  )
}

test "those command lines reach every fault of theirs, and a verdict" {
  var rng = random.new(1), reached = Set<Text>()
  for _ in 0..200 {
    arguments = samples.valid(edit rng, :plain).disturbed_arguments(edit rng)
    reached.add(model.run(arguments, Map(), "0,25\n").stderr)
  }

  expect reached.has("")
  for word in ["missing-option", "bad-option", "unreadable"] {
    expect reached.has("error: {word}\n")
  }
}

test "those pours reach every status with ties, with mixed sensors and with 16 of them" {
  var rng = random.new(1), reached = Set<Text>()
  for _ in 0..3000 {
    sample = samples.valid(edit rng, :pour)
    lines = sample.expected().stdout.lines()
    [status, _, third_line, governs, ..] = lines else continue
    sensors = lines[4..]
    alike = sensors.count(line => line.ends_with(third_line))
    if alike > 1 { reached.add("{status}, tie") }
    if alike == 0 { reached.add("estimate gave way") }
    if sensors.size == 16 { reached.add("{status}, 16") }
    if governs != "governs {model.names_in(sample.list)[0]}" { reached.add("{status}, not first") }
    if sensors.any(line => line.contains(" certified ")) { reached.add("{status}, one certified") }
  }

  expect reached.has("estimate gave way")
  for status in ["certified", "pending", "refused"] {
    for kind in ["tie", "16", "not first", "one certified"] {
      expect reached.has("status {status}, {kind}")
    }
  }
}

test "each sensor's line says what a log of it alone gets (P10)" (seed: u64)
    with Fs, Disk, FileInfo, FileControl = FakeDisk.new() {
  var rng = random.new(seed)
  sample = samples.valid(edit rng, :pour)
  together = run_on_input(sample.arguments(), log_of(sample.lines))
  for i, name in model.names_in(sample.list) {
    entries = model.entries_of(name, sample.list, sample.rows)
    lines = samples.lines_for(edit rng, entries.map(((minute, measured)) => (minute, [measured])))
    alone = run_on_input(sample.options, log_of(lines))
    if alone == failed("empty") {
      expect together == failed("empty {name}")
      return
    }

    if together.exit_code != 2 {
      words = alone.stdout.replace("status ", "").replace("maturity ", "").lines().join(" ")
      expect together.stdout.lines()[4 + i] == "sensor {name} {words}"
    }
  }

  expect together.exit_code != 2
}

// Runs on none of the log's lines, then on one, and so on, and returns those outcomes. Once one is
// a certificate, the rest have to be the same.
fn check_line_by_line(sample: Sample) -> List<CommandResult> {
  var outcomes = List<CommandResult>()
  for count in 0..=sample.lines.size {
    outcome = run_on_input(sample.arguments(), log_of(sample.lines[..count]))
    if outcomes.last() is some(previous) and previous.exit_code == 0 { expect outcome == previous }
    outcomes.push(outcome)
  }

  outcomes
}

test "once a pour is certified, later readings don't change its output (P5)" (seed: u64)
    with Fs, Disk, FileInfo, FileControl = FakeDisk.new() {
  var rng = random.new(seed)
  _ = check_line_by_line(samples.valid(edit rng, :pour))
}

test "a spiky log matches the model after each line, and keeps any certificate (P5)" (seed: u64)
    with Fs, Disk, FileInfo, FileControl = FakeDisk.new() {
  var rng = random.new(seed)
  sample = samples.valid(edit rng, :spiky)
  for count, outcome in check_line_by_line(sample) {
    expect outcome == sample.settings.outcome_of_rows(sample.rows[..count], sample.list)
  }
}

fn strike_in(outcome: CommandResult) -> Int? {
  (try (try outcome.stdout.lines().get(2)).strip_prefix("strike ")).to_int()
}

test "the option never brings a strike minute forward, or earns a certificate (P12)" (seed: u64)
    with Fs, Disk, FileInfo, FileControl = FakeDisk.new() {
  var rng = random.new(seed)
  for _ in 0..10 {
    sample = samples.valid(edit rng, :spiky)
    log = log_of(sample.lines)
    strike = strike_in(run_on_input(sample.arguments(), log)) else continue

    var words = sample.arguments().words().list()
    at = words.find("--max-spike") else panic("it has the option")
    words.remove_range(at, at + 2)
    expect strike_in(run_on_input(words.join(" "), log)) is some(plain) and plain <= strike
  }
}

test "in those logs, spikes and hot last readings lead to every status that they can" {
  var rng = random.new(1), reached = Set<Text>()
  for _ in 0..3000 {
    sample = samples.valid(edit rng, :spiky)
    entries = model.entries_of("a", sample.list, sample.rows)
    blanked = model.blanked(entries, sample.settings.max_spike else panic("it has the option"))
    outcome = sample.settings.verdict(entries)
    if outcome != sample.settings.summed(blanked) {
      reached.add("held back, {outcome.exit_code}")
    } else if outcome != sample.settings.summed(entries) {
      reached.add("spike, {outcome.exit_code}")
    }
  }

  expect reached.keys().sorted()
    == ["held back, 1", "held back, 3", "spike, 0", "spike, 1", "spike, 3"]
}

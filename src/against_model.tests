// Compares whole runs with the slow model, on generated logs and command lines.
//
// Stet gives each test one budget of work, so each kind of log has a test of its own.
import random
import shlex
import server/scenarios { run_command, write_file }
import ./harness { run_sample, with_tool }
import ./model
import ./samples { Job, Kind, log_of, untidy_log }

test "a small log matches the model" (job: Job) with scenarios {
  sample = job.sample()
  with_tool(() => { expect run_sample(sample) == sample.expected() })
}

fn check_valid_logs(seed: u64, kind: Kind, is_tidy: Bool = true) {
  var rng = random.new(seed)
  with_tool(() => {
    for _ in 0..10 {
      sample = samples.valid(edit rng, kind)
      lines = sample.lines
      log = if is_tidy { log_of(lines).into_bytes() } else { untidy_log(edit rng, lines) }
      expect run_command(sample.arguments(), log) == sample.expected()
    }
  })
}

test "a plain log from anywhere within the limits matches the model" (seed: u64) with scenarios {
  check_valid_logs(seed, :plain)
}

test "a pour from anywhere within the limits matches the model" (seed: u64) with scenarios {
  check_valid_logs(seed, :pour)
}

test "a pour with comments, empty lines and CRLF matches the model (P6)" (seed: u64)
    with scenarios {
  check_valid_logs(seed, :pour, is_tidy: false)
}

fn check_faulty_logs(seed: u64, kind: Kind) {
  var rng = random.new(seed)
  with_tool(() => {
    for _ in 0..20 {
      sample = samples.valid(edit rng, kind)
      log = samples.disturbed_log(edit rng, sample.lines)
      expect run_command(sample.arguments(), log) == sample.settings.outcome(log, sample.list)
    }
  })
}

test "a plain log with faults fails as the model does" (seed: u64) with scenarios {
  check_faulty_logs(seed, :plain)
}

test "a pour's log with faults fails as the model does" (seed: u64) with scenarios {
  check_faulty_logs(seed, :pour)
}

test "a command line with faults fails as the model does" (seed: u64) with scenarios {
  var rng = random.new(seed)
  with_tool(
    () => for _ in 0..20 {
      sample = samples.valid(edit rng, :plain)
      arguments = sample.disturbed_arguments(edit rng)
      files = Map.of_pairs<Text, Text>([("log", log_of(sample.lines)), ("-", "hot")])
      for name, contents in files { write_file(name, contents) }

      input = "0,25\n1,25\n"
      expect run_command(shlex.join(arguments.map(word => word[..])), input)
        == model.run(arguments, files, input)
    }
  )
}

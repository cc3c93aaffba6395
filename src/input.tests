// Whole runs on input that breaks or changes while it's read.
import random
import system { FakeDisk, FakeStdin, FsError }
import server/scenarios { CommandResult }
import ./fakes { BrokenStdin, BusyDisk, Damage, DamagedDisk, RedirectedStdin }
import ./harness { run_main, run_on_input, usual }
import ./model { certified, failed, pending, refused }
import ./samples { log_of }

with Fs, Disk, FileInfo, FileControl = FakeDisk.new(), Stdin = FakeStdin.new("")

// A log for each way that a run can end once the input has been read.
fn each_outcome() -> (Str, CommandResult) {
  each(
    ("0,20\n60,20\n120,20\n", certified("30.0", 90)),
    ("0,20\n60,20\n", pending("20.0", "90")),
    ("0,20\n61,20\n", refused("0.0", 0, 61)),
    ("0,20\n60,2", failed("unfinished 2")),
    ("0,20\nhot\n60,20\n", failed("malformed 2")),
    ("0,20\n30,121\n60,20\n", failed("range 2")),
    ("0,20\n0,20\n60,20\n", failed("order 2")),
    ("# none\n", failed("empty")),
  )
}

test "standard input that fails after any number of bytes is unreadable" {
  (log, outcome) = each_outcome()
  expect run_on_input(usual, log) == outcome

  reason = each(FsError.other, :busy, :closed, :missing)
  for good_bytes in 0..=log.size {
    with Stdin = (BrokenStdin { unread: copy log.bytes[..good_bytes], reason }) {
      expect run_main(usual) == failed("unreadable")
    }
  }
}

test "a file that fails, is cut short or keeps growing while it's read is unreadable" {
  // The comment makes the file take several reads, of which the first decides the outcome.
  (start, outcome) = each_outcome()
  log = concat([start, "#".repeat(20_000)])
  Fs.write_file("log", log)
  expect run_main("{usual} log") == outcome

  good_bytes = each(0, start.size, 4096, 10_000, log.size - 1)
  with Disk = (DamagedDisk { good_bytes, damage: each(Damage.all) }) {
    expect run_main("{usual} log") == failed("unreadable")
  }
}

test "a file whose opening is denied is tried once more, and is then unreadable" {
  (log, outcome) = each_outcome()
  Fs.write_file("log", log)
  denials = each(1, 2)
  for _ in 0..denials { Disk.open.answer_next(:failed(:denied)) }
  expect run_main("{usual} log") == if denials == 1 { outcome } else { failed("unreadable") }
}

// A file that another program writes during a run.

// The log is FILE, or standard input is redirected from it.
type Route = named | redirected

// The outcomes of runs with the overwrite before each of their reads in turn.
fn outcomes_if_overwritten(
  arguments: Str,
  route: Route,
  old_log: [u8],
  new_log: [u8],
) -> List<CommandResult> {
  var outcomes = List<CommandResult>()
  loop {
    io.save("log", old_log)
    if route is :redirected {
      Stdin.open_file.answer_next(:ok(io.open("log").into_handle()))
    }

    var disk = BusyDisk { file: io.open_to_write("log"), reads_left: outcomes.size, new_log }
    outcome = with Disk = edit disk {
      match route {
        :named => run_main("{arguments} log")
        :redirected => with Stdin = (RedirectedStdin {}) { run_main(arguments) }
      }
    }

    if disk.reads_left >= 0 { return outcomes }  // The run ended before the writer's turn.
    outcomes.push(outcome)
  }
}

test "two logs that fall short don't add up to a certificate when one overwrites the other" {
  comment = "#".repeat(5000)
  outcomes =
    outcomes_if_overwritten(usual, :named, "0,40\n{comment}\n60,10\n", "0,10\n{comment}\n60,40\n")
  expect outcomes.size > 2

  allowed = [pending("25.0", "90"), pending("25.0", "68"), failed("unreadable")]
  expect outcomes.filter(outcome => not allowed.has(outcome)) == []
}

test "a file that has shrunk isn't read again, since it may be half written" {
  // The last of these runs has read every byte before the cut. What's left would be certified.
  outcomes = outcomes_if_overwritten(usual, each(Route.all), "0,65\n60,-1\n90,5\n", "0,65\n60,-1\n")
  expect outcomes.last() == failed("unreadable")
}

// The sample's log, with a comment somewhere in it that brings it to `size` bytes.
fn padded_log(edit rng: random.Rng, sample: samples.Sample, size: Int) -> List<u8> {
  var lines = copy sample.lines
  lines.insert(rng.below(lines.size + 1), "#".repeat(size - lines.sum(line => line.size + 1) - 1))
  log_of(lines).into_bytes()
}

test "a file that's overwritten gets the outcome of one whole version, or is unreadable" (
  seed: u64,
) {
  var rng = random.new(seed)
  sample = samples.valid(edit rng, :plain)
  size = rng.between(2000, 15_000)
  old_log = padded_log(edit rng, sample, size)
  for new_size in [size - rng.between(1, 500), size, size + rng.between(1, 500)] {
    new_log = padded_log(edit rng, samples.valid(edit rng, :plain), new_size)
    allowed = [
      sample.settings.outcome(old_log),
      sample.settings.outcome(new_log),
      failed("unreadable"),
    ]
    for route in Route.all {
      outcomes = outcomes_if_overwritten(sample.arguments(), route, old_log, new_log)
      expect not outcomes.is_empty()
      expect outcomes.filter(outcome => not allowed.has(outcome)) == []
    }
  }
}

test "a file that its logger adds to gets the outcome from before or after that" (seed: u64) {
  var rng = random.new(seed)
  sample = samples.valid(edit rng, :plain)
  new_log = padded_log(edit rng, sample, rng.between(2000, 15_000))
  last_end = new_log[..rng.below(new_log.size)].find_last('\n') else -1
  old_log = new_log[..last_end + 1]
  allowed = [sample.settings.outcome(old_log), sample.settings.outcome(new_log)]
  for route in Route.all {
    outcomes = outcomes_if_overwritten(sample.arguments(), route, old_log, new_log)
    expect not outcomes.is_empty()
    expect outcomes.filter(outcome => not allowed.has(outcome)) == []
  }
}

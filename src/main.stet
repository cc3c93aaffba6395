// strike --target N --datum D --max-gap G [FILE]
//
// Reads a log of concrete temperatures, and says when the formwork may be struck.
must only panic explicitly

import io
import system
import ./failure { Failure }
import ./grammar
import ./maturity { Assessment, Readings, units_per_degree_hour }
import ./options
import ./sensor_log

const units_per_tenth = units_per_degree_hour / 10

// The input couldn't be opened, or one of its reads failed.
spec fn has_input_failed() -> Bool { io.reader_or_stdin failed _ or io.Reader.fill failed _ }

// Every read of the input has agreed with `log`, and so has the place where it ended.
spec fn input_was(log: [u8]) -> Bool {
  any io.reader_or_stdin(_) returned input { io.holds(input.name, log) }
}

fn read_log(file: Path?) -> Readings {
  claim never uses files except [files.read]
  claim never uses Stdin except [io.reader_or_stdin, io.Reader.fill]
  claim before io.reader_or_stdin(path) { identical(path, file) }
  claim io.reader_or_stdin.calls.size == 1

  // Input that breaks off is unreadable, whatever came before.
  claim (fails Failure.unreadable) == has_input_failed()

  // Otherwise the answer is the spec's, for all of the input.
  claim every log: List<u8> {
    if input_was(log) and not has_input_failed() {
      (if succeeds { grammar.reads_as(log, result) })
        and if fails failure { grammar.fails_as(log, failure) }
    }
  }

  var parser = sensor_log.Parser.new()
  {
    var input = io.reader_or_stdin(file)
    while input.fill(1) > 0 {
      invariant input.end == system.no_limit
      invariant every log: List<u8> {
        if io.holds(input.name, log) {
          input.position() <= log.size and parser.fed == log[..input.position()]
        }
      }

      parser.feed(input.buffered())
      input.skip(input.buffered().size)
    }
  } catch _ {
    fail Failure.unreadable
  }

  parser.finish()
}

// °C·h with one decimal, rounded down.
fn maturity_text(units: Size) -> Text {
  // The harm: read back, it's never more than the real maturity. Nor is it a tenth less.
  claim grammar.units_shown(result) is some(shown) and shown <= units < shown + 1200

  tenths = units / units_per_tenth
  proof number_reads_back(tenths / 10, 0)
  "{tenths / 10}.{tenths % 10}"
}

// The three lines of output.
fn report(assessment: Assessment) -> Text {
  claim grammar.is_report_of(assessment, result)

  (status, detail) = match assessment.status {
    :certified(strike) => ("certified", "strike {strike}")
    :pending(some(estimate)) => ("pending", "estimate {estimate}")
    :pending(none) => ("pending", "estimate none")
    :refused(start, end) => ("refused", "gap {start} {end}")
  }

  "status {status}\nmaturity {maturity_text(assessment.maturity)}\n{detail}\n"
}

// `assessment` is what `assess` gives for the command line's settings, and the log that it names.
spec fn is_verdict(assessment: Assessment) -> Bool {
  any options.parse(arguments) returned given {
    (any Env.args() returned real { identical(arguments, real) })
      and any read_log(file) returned readings {
        identical(file, given.file)
          and assessment == maturity.assess(given.target, given.datum, given.max_gap, readings)
      }
  }
}

fn run() -> Assessment {
  // It prints the verdict on the log, and nothing else.
  claim read_log.calls.size <= 1
  claim if succeeds { is_verdict(result) }
  claim if succeeds {
    io.printed() is some(output) and grammar.is_report_of(result, output)
  }

  // It fails only for one of these causes, and prints nothing for either of the first two.
  claim if fails failure {
    if options.parse failed failure or read_log failed failure {
      io.printed() == []
    } else {
      failure is :unwritable and io.write_stdout failed _
    }
  }

  claim if succeeds { io.write_stdout never failed }

  given = options.parse(Env.args())
  readings = read_log(given.file)
  assessment = maturity.assess(given.target, given.datum, given.max_gap, readings)
  io.write_stdout(report(assessment)) catch _ { fail Failure.unwritable }
  assessment
}

// The list of ports is the spec's Reach: no clock, network, randomness or environment variables.
fn main() -> u8 uses Env.args, files.read, Stdin, Stdout.write_unbuffered, Stderr {
  // Nothing is read or printed but what the claims above cover.
  claim run.calls.size == 1
  claim never uses Stdout except [run]
  claim never uses files except [read_log]
  claim never uses Stdin except [read_log]

  claim if run failed _ { result == 2 }
  claim every run() returned assessment { result == grammar.exit_code_of(assessment) }

  assessment = run() catch fault {
    io.print_error("error: {fault.message()}")
    return 2
  }

  match assessment.status {
    :certified(_) => 0
    :pending(_) => 1
    :refused(_, _) => {
      io.print_error("refused: gap")
      3
    }
  }
}

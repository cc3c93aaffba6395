// strike --target N --datum D --max-gap G [--sensors LIST] [--max-spike S] [FILE]
//
// Reads a log of concrete temperatures, and says when the formwork may be struck.
must only panic explicitly

import io
import ./failure { Failure }
import ./grammar
import ./input
import ./options
import ./pour { Verdict }
import ./report { report }
import ./terms

// `verdict` is what `pour.assess` gives for the command line's settings, and the log that it names.
spec fn is_verdict(verdict: Verdict) -> Bool {
  any options.parse(arguments) returned given {
    (any Env.args() returned real { identical(arguments, real) })
      and any input.read_log(file, layout) returned logs {
        identical(file, given.file)
          and layout == given.layout
          and logs.size > 0
          and verdict
            == pour.assess(given.target, given.datum, given.max_gap, given.max_spike, logs)
      }
  }
}

fn run() -> Verdict {
  // It prints the verdict on the log, and nothing else.
  claim input.read_log.calls.size <= 1
  claim if succeeds { is_verdict(result) }
  claim if succeeds {
    last options.parse(_) returned given
      and io.printed() is some(output)
      and grammar.is_report_of(given.layout, result, output)
  }

  // The harm: nobody is told to wait for a sensor that the log shows to be dead.
  claim if succeeds {
    last options.parse(_) returned given
      and last input.parse_pass(_, _) returned pass
      and result.sensors.size == given.layout.sensors.size
      and every i, sensor in given.layout.sensors {
        if result.sensors[i].status is :pending(_) {
          not terms.shows_dead_sensor(pass.fed, sensor.probes, given.max_gap)
        }
      }
  }

  // It fails only for one of these causes, and prints nothing for either of the first two.
  claim if fails failure {
    if options.parse failed failure or input.read_log failed failure {
      io.printed() == []
    } else {
      failure is :unwritable and io.write_stdout failed _
    }
  }

  claim if succeeds { io.write_stdout never failed }

  given = options.parse(Env.args())
  logs = input.read_log(given.file, given.layout)
  verdict = pour.assess(given.target, given.datum, given.max_gap, given.max_spike, logs)
  io.write_stdout(report(given.layout, verdict)) catch _ { fail Failure.unwritable }
  verdict
}

// The list of ports is the spec's Reach: no clock, network, randomness or environment variables.
// It's public so that harness.tests can run it.
pub fn main() -> u8 uses Env.args, files.read, Stdin, Stdout.write_unbuffered, Stderr {
  // Nothing is read or printed but what the claims above cover.
  claim run.calls.size == 1
  claim never uses Stdout except [run]
  claim never uses files except [input.read_log]
  claim never uses Stdin except [input.read_log]

  claim if run failed _ { result == 2 }
  claim every run() returned verdict { result == grammar.exit_code_of(verdict.overall) }

  verdict = run() catch fault {
    io.print_error("error: {fault.message()}")
    return 2
  }

  match verdict.overall.status {
    :certified(_) => 0
    :pending(_) => 1
    :refused(_, _) => {
      io.print_error("refused: gap")
      3
    }
  }
}

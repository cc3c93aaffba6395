// strike --target N --datum D --max-gap G [FILE]
//
// Reads a log of concrete temperatures, and says when the formwork may be struck.
must only panic explicitly

import io
import ./failure { Failure }
import ./maturity { Assessment, Readings, units_per_degree_hour }
import ./options
import ./sensor_log

const units_per_tenth = units_per_degree_hour / 10

fn read_log(file: Path?) -> Readings {
  var parser = sensor_log.Parser.new()
  {
    for chunk in io.reader_or_stdin(file) { parser.feed(chunk) }
  } catch _ {
    fail Failure.unreadable
  }

  parser.finish()
}

// The three lines of output.
fn report(assessment: Assessment) -> Text {
  (status, detail) = match assessment.status {
    :certified(strike) => ("certified", "strike {strike}")
    :pending(some(estimate)) => ("pending", "estimate {estimate}")
    :pending(none) => ("pending", "estimate none")
    :refused(start, end) => ("refused", "gap {start} {end}")
  }

  tenths = assessment.maturity / units_per_tenth
  "status {status}\nmaturity {tenths / 10}.{tenths % 10}\n{detail}\n"
}

fn run() -> Assessment {
  given = options.parse(Env.args())
  readings = read_log(given.file)
  assessment = maturity.assess(given.target, given.datum, given.max_gap, readings)
  io.write_stdout(report(assessment)) catch _ { fail Failure.unwritable }
  assessment
}

fn main() -> u8 {
  assessment = run() catch fault {
    io.print_error("error: {fault.message()}")
    return 2
  }

  match assessment.status {
    :certified(_) => 0
    :pending(_) => 1
    :refused(_, _) => {
      io.print_error("refused: gap")
      3
    }
  }
}

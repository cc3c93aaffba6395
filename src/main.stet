// strike --target N --datum D --max-gap G [--sensors LIST] [--max-spike S] [FILE]
//
// Reads a log of concrete temperatures, and says when the formwork may be struck.
must only panic explicitly

import io
import system
import ./failure { Failure }
import ./grammar
import ./layout { Layout }
import ./maturity { Assessment, Log, Status, units_per_degree_hour }
import ./options
import ./pour { Verdict }
import ./sensor_log { Parser }

const units_per_tenth = units_per_degree_hour / 10

// A logger adds at most a line a minute, so one of this many passes will find its file at rest.
const max_passes = 3

// The input couldn't be opened or examined, or one of its reads failed.
spec fn has_input_failed() -> Bool {
  open_log failed _ or io.open_stdin failed _ or io.File.stat failed _ or io.Reader.fill failed _
}

// Two looks at a regular file found it different.
spec fn has_file_changed() -> Bool {
  any io.File.stat(_) returned one {
    one.kind is :file and any io.File.stat(_) returned other { one != other }
  }
}

// The runtime follows links in steps, to check them against the limits, and denies an open if a
// rename comes between two steps. One rename can't spoil both tries, and each is checked afresh.
fn open_log(path: Path) -> io.File {
  claim io.open called
  claim succeeds == io.open returned _

  io.open(path) catch io.Error { reason: :denied, .. } { io.open(path) }
}

// One pass over the input, from its start to its end.
fn parse_pass(take input: io.Reader, layout: Layout) -> Parser {
  proved require input.position() == 0 and input.end == system.no_limit
  claim never uses files except [files.read]
  claim never uses Stdin except [io.Reader.fill]
  claim fails == io.Reader.fill failed _
  claim if succeeds { result.layout == layout }
  claim every log: List<u8> {
    if succeeds and io.holds((old input).name, log) { result.fed == log }
  }

  var parser = Parser.new(layout)
  while input.fill(1) > 0 {
    invariant every log: List<u8> {
      if io.holds(input.name, log) {
        input.position() <= log.size and parser.fed == log[..input.position()]
      }
    }

    parser.feed(input.buffered())
    input.skip(input.buffered().size)
  }

  parser
}

// A pass during which the file changed may have joined two logs, so it's never used. A file that
// has grown is read again, since its logger may just have added a line.
fn parse_file(file: io.File, layout: Layout) -> Parser {
  claim parse_pass.calls.size <= 1 or has_file_changed()
  claim if succeeds {
    last parse_pass(_, _) returned pass and pass.fed == result.fed
  }

  claim if succeeds { result.layout == layout }
  claim if has_input_failed() { fails }
  claim if fails { has_input_failed() or has_file_changed() }

  for _ in 0..max_passes {
    at_start = file.stat()
    parser = parse_pass(file.reader(), layout)
    if at_start.kind is not :file { return parser }  // A pipe or a device can't be read again.

    at_end = file.stat()
    if at_end == at_start { return parser }
    if at_end.size <= at_start.size { break }
  }

  fail file.error(:changed)
}

// Returns a log for each of the layout's sensors.
fn read_log(path: Path?, layout: Layout) -> List<Log> {
  // It reads FILE, or else standard input, and only reads it again if it has changed.
  claim never uses files except [io.open, io.File.stat, io.File.reader, parse_pass]
  claim never uses Stdin except [io.open_stdin, io.stdin, parse_pass]
  claim before io.open(named) { identical(some(named), path) }
  claim if path is not none { io.open_stdin never called and io.stdin never called }
  claim parse_pass.calls.size <= 1 or has_file_changed()

  // Input that breaks off is unreadable, whatever came before. Otherwise only a changing file is.
  claim if has_input_failed() { fails Failure.unreadable }
  claim if fails Failure.unreadable { has_input_failed() or has_file_changed() }

  claim if succeeds { result.size == layout.sensors.size }

  // Any other answer is the spec's, for all that the last pass read.
  claim if not fails Failure.unreadable {
    last parse_pass(_, _) returned pass
      and (if succeeds { grammar.reads_as(pass.fed, layout, result) })
      and if fails failure { grammar.fails_as(pass.fed, layout, failure) }
  }

  parser = {
    opened = if path is some(named) { some(open_log(named)) } else { io.open_stdin() }
    if opened is some(file) { parse_file(file, layout) } else { parse_pass(io.stdin(), layout) }
  } catch _ {
    fail Failure.unreadable
  }

  parser.finish()
}

// °C·h with one decimal, rounded down.
fn maturity_text(units: Size) -> Text {
  // The harm: read back, it's never more than the real maturity. Nor is it a tenth less.
  claim grammar.units_shown(result) is some(shown) and shown <= units < shown + 1200

  tenths = units / units_per_tenth
  proof number_reads_back(tenths / 10, 0)
  "{tenths / 10}.{tenths % 10}"
}

// A status's word, and the text of its third line.
fn status_words(status: Status) -> (Str, Text) {
  match status {
    :certified(strike) => ("certified", "strike {strike}")
    :pending(some(estimate)) => ("pending", "estimate {estimate}")
    :pending(none) => ("pending", "estimate none")
    :refused(start, end) => ("refused", "gap {start} {end}")
  }
}

fn three_lines(assessment: Assessment) -> Text {
  claim result == grammar.three_lines(assessment)

  (status, detail) = status_words(assessment.status)
  "status {status}\nmaturity {maturity_text(assessment.maturity)}\n{detail}\n"
}

fn sensor_line(name: Str, assessment: Assessment) -> Text {
  claim result == grammar.sensor_line(name, assessment)

  (status, detail) = status_words(assessment.status)
  "sensor {name} {status} {maturity_text(assessment.maturity)} {detail}\n"
}

// All of the output. A plain log's sensor has no name, so it only gets the three lines.
fn report(layout: Layout, verdict: Verdict) -> Text {
  require verdict.sensors.size == layout.sensors.size
  claim grammar.is_report_of(layout, verdict, result)

  var output = three_lines(verdict.overall)
  governing = layout.sensors[verdict.governing].name else return output
  output.add("governs {governing}\n")
  for i, sensor in layout.sensors {
    if sensor.name is some(name) { output.add(sensor_line(name, verdict.sensors[i])) }
  }

  output
}

// `verdict` is what `pour.assess` gives for the command line's settings, and the log that it names.
spec fn is_verdict(verdict: Verdict) -> Bool {
  any options.parse(arguments) returned given {
    (any Env.args() returned real { identical(arguments, real) })
      and any read_log(file, layout) returned logs {
        identical(file, given.file)
          and layout == given.layout
          and logs.size > 0
          and verdict
            == pour.assess(given.target, given.datum, given.max_gap, given.max_spike, logs)
      }
  }
}

fn run() -> Verdict {
  // It prints the verdict on the log, and nothing else.
  claim read_log.calls.size <= 1
  claim if succeeds { is_verdict(result) }
  claim if succeeds {
    last options.parse(_) returned given
      and io.printed() is some(output)
      and grammar.is_report_of(given.layout, result, output)
  }

  // The harm: nobody is told to wait for a sensor that the log shows to be dead.
  claim if succeeds {
    last options.parse(_) returned given
      and last parse_pass(_, _) returned pass
      and result.sensors.size == given.layout.sensors.size
      and every i, sensor in given.layout.sensors {
        if result.sensors[i].status is :pending(_) {
          not grammar.shows_dead_sensor(pass.fed, sensor.probes, given.max_gap)
        }
      }
  }

  // It fails only for one of these causes, and prints nothing for either of the first two.
  claim if fails failure {
    if options.parse failed failure or read_log failed failure {
      io.printed() == []
    } else {
      failure is :unwritable and io.write_stdout failed _
    }
  }

  claim if succeeds { io.write_stdout never failed }

  given = options.parse(Env.args())
  logs = read_log(given.file, given.layout)
  verdict = pour.assess(given.target, given.datum, given.max_gap, given.max_spike, logs)
  io.write_stdout(report(given.layout, verdict)) catch _ { fail Failure.unwritable }
  verdict
}

// The list of ports is the spec's Reach: no clock, network, randomness or environment variables.
fn main() -> u8 uses Env.args, files.read, Stdin, Stdout.write_unbuffered, Stderr {
  // Nothing is read or printed but what the claims above cover.
  claim run.calls.size == 1
  claim never uses Stdout except [run]
  claim never uses files except [read_log]
  claim never uses Stdin except [read_log]

  claim if run failed _ { result == 2 }
  claim every run() returned verdict { result == grammar.exit_code_of(verdict.overall) }

  verdict = run() catch fault {
    io.print_error("error: {fault.message()}")
    return 2
  }

  match verdict.overall.status {
    :certified(_) => 0
    :pending(_) => 1
    :refused(_, _) => {
      io.print_error("refused: gap")
      3
    }
  }
}

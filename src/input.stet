// Opens the log, from FILE or standard input, and reads it again if it grows while it's read.
import io
import system
import ./failure { Failure }
import ./grammar
import ./layout { Layout }
import ./maturity { Log }
import ./sensor_log { Parser }

// A logger adds at most a line a minute, so one of this many passes will find its file at rest.
const max_passes = 3

// The input couldn't be opened or examined, or one of its reads failed.
spec fn has_input_failed() -> Bool {
  open_log failed _ or io.open_stdin failed _ or io.File.stat failed _ or io.Reader.fill failed _
}

// Two looks at a regular file found it different.
spec fn has_file_changed() -> Bool {
  any io.File.stat(_) returned one {
    one.kind is :file and any io.File.stat(_) returned other { one != other }
  }
}

// The runtime follows links in steps, to check them against the limits, and denies an open if a
// rename comes between two steps. One rename can't spoil both tries, and each is checked afresh.
fn open_log(path: Path) -> io.File {
  claim io.open called
  claim succeeds == io.open returned _

  io.open(path) catch io.Error { reason: :denied, .. } { io.open(path) }
}

// One pass over the input, from its start to its end. It's only public for main's claims to name.
pub fn parse_pass(take input: io.Reader, layout: Layout) -> Parser {
  proved require input.position() == 0 and input.end == system.no_limit
  claim never uses files except [files.read]
  claim never uses Stdin except [io.Reader.fill]
  claim fails == io.Reader.fill failed _
  claim if succeeds { result.layout == layout }
  claim every log: List<u8> {
    if succeeds and io.holds((old input).name, log) { result.fed == log }
  }

  var parser = Parser.new(layout)
  while input.fill(1) > 0 {
    invariant every log: List<u8> {
      if io.holds(input.name, log) {
        input.position() <= log.size and parser.fed == log[..input.position()]
      }
    }

    parser.feed(input.buffered())
    input.skip(input.buffered().size)
  }

  parser
}

// A pass during which the file changed may have joined two logs, so it's never used. A file that
// has grown is read again, since its logger may just have added a line.
fn parse_file(file: io.File, layout: Layout) -> Parser {
  claim parse_pass.calls.size <= 1 or has_file_changed()
  claim if succeeds {
    last parse_pass(_, _) returned pass and pass.fed == result.fed
  }

  claim if succeeds { result.layout == layout }
  claim if has_input_failed() { fails }
  claim if fails { has_input_failed() or has_file_changed() }

  for _ in 0..max_passes {
    at_start = file.stat()
    parser = parse_pass(file.reader(), layout)
    if at_start.kind is not :file { return parser }  // A pipe or a device can't be read again.

    at_end = file.stat()
    if at_end == at_start { return parser }
    if at_end.size <= at_start.size { break }
  }

  fail file.error(:changed)
}

// Returns a log for each of the layout's sensors.
pub fn read_log(path: Path?, layout: Layout) -> List<Log> {
  // It reads FILE, or else standard input, and only reads it again if it has changed.
  claim never uses files except [io.open, io.File.stat, io.File.reader, parse_pass]
  claim never uses Stdin except [io.open_stdin, io.stdin, parse_pass]
  claim before io.open(named) { identical(some(named), path) }
  claim if path is not none { io.open_stdin never called and io.stdin never called }
  claim parse_pass.calls.size <= 1 or has_file_changed()

  // Input that breaks off is unreadable, whatever came before. Otherwise only a changing file is.
  claim if has_input_failed() { fails Failure.unreadable }
  claim if fails Failure.unreadable { has_input_failed() or has_file_changed() }

  claim if succeeds { result.size == layout.sensors.size }

  // Any other answer is the spec's, for all that the last pass read.
  claim if not fails Failure.unreadable {
    last parse_pass(_, _) returned pass
      and (if succeeds { grammar.reads_as(pass.fed, layout, result) })
      and if fails failure { grammar.fails_as(pass.fed, layout, failure) }
  }

  parser = {
    opened = if path is some(named) { some(open_log(named)) } else { io.open_stdin() }
    if opened is some(file) { parse_file(file, layout) } else { parse_pass(io.stdin(), layout) }
  } catch _ {
    fail Failure.unreadable
  }

  parser.finish()
}

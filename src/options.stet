// Reads `--target N --datum D --max-gap G [--sensors LIST] [--max-spike S] [FILE]`. This doesn't
// use std/cli, whose grammar differs from the spec's: it takes `--target=N`, `--` and `--help`, and
// rejects a FILE such as `-x`.
import system { Setting }
import ./failure { Failure }
import ./grammar
import ./layout { Layout }
import ./maturity { Datum, MaxGap, Target, units_per_degree_hour }
import ./numbers
import ./spikes { MaxSpike }

pub data Options {
  target: Target,
  datum: Datum,
  max_gap: MaxGap,
  max_spike: MaxSpike?,
  layout: Layout,
  file: Path?,
}

// The argument that follows `name` is one for which `is_it` holds.
spec fn is_given(arguments: [Setting], name: Str, is_it: fn([u8]) -> Bool) -> Bool {
  any i in 1..arguments.size { arguments[i - 1] == name and is_it(arguments[i]) }
}

// Fails with the first fault from the left, and only then for an absent option.
pub fn parse(arguments: [Setting]) -> Options {
  // Each value is the one that follows its option's name.
  claim if succeeds {
    is_given(arguments, "--target", text => grammar.target_in(text) == result.target)
      and is_given(arguments, "--datum", text => grammar.datum_in(text) == result.datum)
      and is_given(arguments, "--max-gap", text => grammar.max_gap_in(text) == result.max_gap)
  }

  // The log is only taken to be plain if no argument is `--sensors`.
  claim if succeeds {
    if any argument in arguments { argument == "--sensors" } {
      is_given(arguments, "--sensors", text => grammar.is_layout_of(text, result.layout))
    } else {
      grammar.is_plain(result.layout)
    }
  }

  // Likewise, there's an S exactly when an argument is `--max-spike`.
  claim if succeeds {
    if result.max_spike is some(value) {
      is_given(arguments, "--max-spike", text => grammar.max_spike_in(text) == value)
    } else {
      every argument in arguments { argument != "--max-spike" }
    }
  }

  var target: Target? = none, datum: Datum? = none, max_gap: MaxGap? = none, file: Path? = none
  var max_spike: MaxSpike? = none, layout: Layout? = none, at = 0
  while arguments.get(at) is some(argument) {
    invariant if target is some(value) {
      is_given(arguments, "--target", text => grammar.target_in(text) == value)
    }

    invariant if datum is some(value) {
      is_given(arguments, "--datum", text => grammar.datum_in(text) == value)
    }

    invariant if max_gap is some(value) {
      is_given(arguments, "--max-gap", text => grammar.max_gap_in(text) == value)
    }

    invariant if max_spike is some(value) {
      is_given(arguments, "--max-spike", text => grammar.max_spike_in(text) == value)
    } else {
      at <= arguments.size and every i in 0..at { arguments[i] != "--max-spike" }
    }

    invariant if layout is some(value) {
      is_given(arguments, "--sensors", text => grammar.is_layout_of(text, value))
    } else {
      at <= arguments.size and every i in 0..at { arguments[i] != "--sensors" }
    }

    if argument == "--target" and target is none {
      target = parse_target(take_value(arguments, edit at)) else fail Failure.bad_option
    } else if argument == "--datum" and datum is none {
      datum = parse_datum(take_value(arguments, edit at)) else fail Failure.bad_option
    } else if argument == "--max-gap" and max_gap is none {
      max_gap = parse_max_gap(take_value(arguments, edit at)) else fail Failure.bad_option
    } else if argument == "--max-spike" and max_spike is none {
      max_spike = parse_max_spike(take_value(arguments, edit at)) else fail Failure.bad_option
    } else if argument == "--sensors" and layout is none {
      layout = Layout.parse(take_value(arguments, edit at)) else fail Failure.bad_option
    } else if not argument.starts_with("--") and file is none {
      file = "{argument}"
    } else {
      fail Failure.bad_option  // It's unknown, repeated or a second FILE.
    }

    at += 1
  }

  Options {
    target: target else fail Failure.missing_option,
    datum: datum else fail Failure.missing_option,
    max_gap: max_gap else fail Failure.missing_option,
    max_spike,
    layout: layout else Layout.plain(),
    file,
  }
}

// Moves from an option to its value, which is the next argument whatever that looks like.
fn take_value(arguments: [Setting], edit at: Int) -> Str {
  at += 1
  arguments.get(at) else fail Failure.missing_option
}

fn parse_target(text: Str) -> Target? {
  claim result == grammar.target_in(text)

  degree_hours = try numbers.parse_whole(text, 6)
  Target.of(degree_hours * units_per_degree_hour)
}

fn parse_datum(text: Str) -> Datum? {
  claim result == grammar.datum_in(text)

  Datum.of(try numbers.parse_hundredths(text))
}

fn parse_max_gap(text: Str) -> MaxGap? {
  claim result == grammar.max_gap_in(text)

  MaxGap.of(try numbers.parse_whole(text, 4))
}

fn parse_max_spike(text: Str) -> MaxSpike? {
  claim result == grammar.max_spike_in(text)

  MaxSpike.of(try numbers.parse_hundredths(text))
}

// What a run should print, worked out slowly from the spec. It calls none of the program's code.
import server/scenarios { CommandResult }

pub fn certified(degree_hours: Str, strike: Int) -> CommandResult {
  CommandResult { stdout: "status certified\nmaturity {degree_hours}\nstrike {strike}\n" }
}

pub fn pending(degree_hours: Str, estimate: Str) -> CommandResult {
  CommandResult {
    exit_code: 1,
    stdout: "status pending\nmaturity {degree_hours}\nestimate {estimate}\n",
  }
}

pub fn refused(degree_hours: Str, start: Int, end: Int) -> CommandResult {
  stdout = "status refused\nmaturity {degree_hours}\ngap {start} {end}\n"
  CommandResult { exit_code: 3, stdout, stderr: "refused: gap\n" }
}

pub fn failed(message: Str) -> CommandResult {
  CommandResult { exit_code: 2, stderr: "error: {message}\n" }
}

// The target is in °C·h, and the datum and all temperatures are in hundredths of °C.
pub data Settings { target: Int, datum: Int, max_gap: Int }

// A minute and its temperature, which is none for a missed reading.
pub type Entry = (Int, Int?)

fn tenths_text(units: Int) -> Text { "{units / 12_000}.{units % 12_000 / 1200}" }

// R1 to R8 on a valid log, a minute at a time and with no division.
pub fn Settings.verdict(self, entries: [Entry]) -> CommandResult {
  var previous: (Int, Int)? = none, units = 0
  for (minute, measured) in entries {
    temperature = measured else continue
    if previous is some((start, start_temperature)) {
      if minute - start > @max_gap { return refused(tenths_text(units), start, minute) }
      for now in start + 1..=minute {
        units += max(0, start_temperature + temperature - 2 * @datum)
        if units >= 12_000 * @target { return certified(tenths_text(units), now) }
      }
    }

    previous = (minute, temperature)
  }

  (last_minute, last_temperature) = previous else return failed("empty")
  if last_temperature <= @datum { return pending(tenths_text(units), "none") }

  // An estimate can be 600 million minutes away, so this strides while it stays short of the
  // target.
  var wait = 0
  for stride in [1_000_000, 1000, 1] {
    while units + 2 * (last_temperature - @datum) * (wait + stride) < 12_000 * @target {
      wait += stride
    }
  }

  pending(tenths_text(units), "{last_minute + wait + 1}")
}
